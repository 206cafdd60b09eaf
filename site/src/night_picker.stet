// The calendar, with its shortcuts and its key.
import icons { Icon }
import ./brush { NightChoice }
import ./calendar { Calendar }
import ./days { Span }
import ./double_clicks
import ./hotels { Scope }
import ./outlook { Outlook }

pub view NightPicker(
  outlook: Outlook,
  scope: Scope,
  choice: NightChoice,
  click_guard: double_clicks.guard,
  on.choose: NightChoice,
) {
  live chosen = brush.restore(outlook.nights(), choice)

  <section class="panel night-picker">
    <header>
      <h2>"Coming nights"</h2>
      <p class="hint">"Drag across the ones to compare"</p>
    </header>
    <div class="segmented" role="group" aria-label="From tomorrow">
      for weeks in [1, 2, 4, 12] {
        span = Span { first: outlook.today + 1, last: outlook.today + 7 * weeks }
        <button
          class="small"
          aria-pressed={span == @chosen}
          on.click={on.choose(NightChoice.covering(span))}
        >
          {weeks.with_noun("week", "weeks")}
        </button>
      }
    </div>
    <Calendar
      outlook={outlook}
      scope={scope}
      choice={choice}
      click_guard={click_guard}
      on.choose={on.choose(value)}
    />
    <ul class="legend">
      <li class="behind toned"><Icon name={icons.flag}/>"Behind"</li>
      <li class="ahead toned"><i class="swatch"></i>"Ahead"</li>
      <li>
        if scope.channel is none {
          "% is projected occupancy"
        } else {
          "% this channel should fill"
        }
      </li>
      if not outlook.aside.is_empty() {
        <li class="on_pace"><i class="swatch swapped"></i>"Compared with another week"</li>
      }
    </ul>
  </section>
}
