// A click can scroll the page, resize a panel or close a dialog. This keeps the second half of a
// double click from choosing whatever has then come under the pointer. Stet's own guard doesn't
// cover a control that has only moved, or the calendar, which chooses as the button goes down.
import browser

// A control that chooses nights, a hotel or a channel has to be inside one of these to be guarded.
pub view Choosers(children: view(), ...div) {<div data-chooses="" ...>children()</div>}

const choosers = "[data-chooses] :is(button, [role=option])"

const longest_pause = 500ms

// How many pixels a hand may slip between the two halves.
const mouse_slip = 8.0
const finger_slip = 30.0

data Press { event: browser.PointerEvent, chooser: browser.Element? }

// Each press is accepted or refused as the pointer goes down. One that was accepted can still be
// taken back at the `mousedown` that follows, and then it counts as refused.
pub helper guard() {
  var accepted: Press? = none
  var accepted_before: Press? = none

  // The click of a refused press is dropped. A control that acts sooner has to read this at
  // `mousedown`, and undo what it did.
  pub var is_press_refused = false

  task watch {
    document.on_pointerdown(event => accept_or_refuse(event), capture: true)
    document.on_mousedown(event => take_back_if_second_half(event), capture: true)
    document.on_pointerup(_ => await_second_half(), capture: true)

    // A click that's made by a key has a count of 0.
    document.on_click(
      event => if @is_press_refused and event.detail > 0 { drop(event) },
      capture: true,
    )
  }

  fn accept_or_refuse(event: browser.PointerEvent) {
    latest = Press { event, chooser: event.target?.as<browser.Element>()?.closest(choosers) }
    @is_press_refused = await_second_half.running
      and @accepted is some(start)
      and latest.has_other_chooser(start)
      and latest.is_near(start)
    if @is_press_refused {
      drop(event)
    } else {
      (@accepted_before, @accepted) = (@accepted, latest)
    }
  }

  // Someone may have set a longer pause for their double clicks. The browser goes by that, but only
  // gives its count after the pointer has gone down.
  fn take_back_if_second_half(event: MouseEvent) {
    if event.detail > 1
        and (@accepted, @accepted_before) is (some(latest), some(start))
        and latest.has_other_chooser(start) {
      (@accepted, @is_press_refused) = (@accepted_before, true)
    }
  }

  action await_second_half() {
    restart if running

    // The time that it takes to redraw after the first half doesn't count.
    _ = await Window.next_frame()
    await sleep(longest_pause)
  }
}

fn Press.has_other_chooser(self, start: Press) -> Bool {
  @chooser is not none and @chooser != start.chooser
}

fn Press.is_near(self, start: Press) -> Bool {
  slip = if @event.pointer_type == "mouse" { mouse_slip } else { finger_slip }
  (@event.client_x - start.event.client_x).abs() <= slip
    and (@event.client_y - start.event.client_y).abs() <= slip
}

fn drop(event: Event) {
  event.prevent_default()
  event.stop_propagation()
}
