// The coming nights, to brush with a mouse, a finger or the keys.
import ./brush { NightChoice }
import ./days { Day, Span }
import ./double_clicks
import ./hotels { Scope }
import ./like_nights { Swap }
import ./outlook { Outlook }
import ./pace { Pace }
import ./verdict { FlagIfBehind }
import ./wording

// `before` is put back if the drag is interrupted.
data Drag { pointer: Int, from: Day, before: NightChoice }

pub view Calendar(
  outlook: Outlook,
  scope: Scope,
  choice: NightChoice,
  click_guard: double_clicks.guard,
  on.choose: NightChoice,
) {
  var drag: Drag? = none
  live shown = outlook.nights()
  live grid = brush.grid(@shown)
  live chosen = brush.restore(@shown, choice)
  live paces = outlook.by_night(scope)
  live swaps =
    List.filled_by(@shown.size(), i => like_nights.swaps(outlook.aside, scope, @shown.first + i))

  // With Shift held, the anchor stays where it is and the cursor moves.
  live anchor = brush.ends(@shown, choice).0
  live cursor = brush.ends(@shown, choice).1

  fn choose(from: Day, to: Day) { on.choose(brush.stroke(@shown, from, to)) }

  fn day_under(event: PointerEvent) -> Day {
    brush.day_at(@shown, event.x / event.width, event.y / event.height)
  }

  fn press(event: PointerEvent) {
    day = day_under(event)
    if event.button != 0 or not @shown.has(day) { return }
    if @drag is some(held) and held.pointer != event.id { return }
    from = if event.shift { @anchor } else { day }
    @drag = Drag { pointer: event.id, from, before: choice }

    // A finger may only be about to scroll the page.
    if not event.touch { choose(from, day) }
  }

  fn follow(event: PointerEvent) {
    if @drag is some(held) and held.pointer == event.id { choose(held.from, day_under(event)) }
  }

  fn release(event: PointerEvent) {
    follow(event)
    if @drag?.pointer == event.id { @drag = none }
  }

  fn abandon() {
    if @drag.take() is some(held) { on.choose(held.before) }
  }

  // A drag has already begun by the time that a slow double click is known to be one.
  fn abandon_if_taken_back() {
    if click_guard.is_press_refused { abandon() }
  }

  fn step(event: KeyEvent) {
    if event.key == "Escape" { abandon() }
    if event.alt or event.ctrl or event.meta { return }
    night = brush.after_key(@shown, @cursor, event.key) else return
    event.prevent_default()
    choose(if event.shift { @anchor } else { night }, night)
    Window.scroll_into_view("night-{night}")
  }

  <div class="weekdays" aria-hidden="true">
    for day in @grid.first..@grid.first + 7 { <span>{wording.weekday(day)}</span> }
  </div>
  <div
    class="nights"
    role="listbox"
    tabindex="0"
    aria-label="Nights"
    aria-multiselectable="true"
    aria-activedescendant="night-{@cursor}"
    on.pointerdown={press(event)}
    on.mousedown={abandon_if_taken_back()}
    on.pointermove={follow(event)}
    on.pointerup={release(event)}
    on.pointercancel={abandon()}
    on.keydown={step(event)}
  >
    for day in @grid.first..=@grid.last {
      if @shown.has(day) {
        <Night
          night={day}
          pace={@paces[day - @shown.first]}
          swaps={@swaps[day - @shown.first]}
          chosen={@chosen}
          is_first={day == @shown.first}
        />
      } else {
        <div class="outside" aria-hidden="true">
          if day == outlook.today { "Today" }
        </div>
      }
    }
  </div>
}

view Night(night: Day, pace: Pace, swaps: List<Swap>, chosen: Span, is_first: Bool) {
  live date = days.date_of(night)
  live names_month = is_first or @date.day == 1
  live full = wording.projected_percent(pace)
  live figures = "{wording.night(night)}: {pace.standing().label}. {pace.sold} sold, against {pace.sold_last_year} at this point last year. Projected to fill {@full}%."
  live summary = ([@figures] + wording.swaps(swaps)).join(" ")

  <div
    id="night-{night}"
    class="night {pace.standing().name}"
    class.first={night == chosen.first}
    class.last={night == chosen.last}
    role="option"
    aria-selected={chosen.has(night)}
    aria-label={@summary}
    data-tip={@summary}
  >
    <div class="tile" class.swapped={not swaps.is_empty()}>
      <span class="date" class.month={@names_month}>
        if @names_month { {wording.date(night)} } else { "{@date.day}" }
      </span>
      <span class="full">
        <FlagIfBehind pace={pace}/>
        "{@full}%"
      </span>
      <i style.width="{@full}%"></i>
    </div>
  </div>
}
