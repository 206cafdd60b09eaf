// A click can scroll the page, resize a panel or close a dialog. This keeps the second half of a
// double click from choosing whatever has then come under the pointer. Stet's own guard doesn't
// cover a control that has only moved, or the calendar, which chooses as the button goes down.
import browser

// A control that chooses nights, a hotel or a channel belongs inside an element with this
// attribute.
const choosers = "[data-chooses] :is(button, [role=option])"

const longest_pause = 500ms

// How many pixels a hand may slip between the two halves.
const mouse_slip = 8.0
const finger_slip = 30.0

data Press { event: browser.PointerEvent, chooser: browser.Element? }

// The last two presses that were let through.
var kept: Press? = none
var kept_before: Press? = none

// Whether the latest press is a later half of a double click, and has landed on another chooser.
pub var has_strayed = false

task watch {
  document.on_pointerdown(event => press(event), capture: true)
  document.on_mousedown(event => count(event), capture: true)
  document.on_pointerup(_ => await_second_half(), capture: true)

  // A click that's made by a key has a count of 0.
  document.on_click(event => if @has_strayed and event.detail > 0 { drop(event) }, capture: true)
}

fn press(event: browser.PointerEvent) {
  latest = Press { event, chooser: event.target?.as<browser.Element>()?.closest(choosers) }
  @has_strayed = await_second_half.running
    and @kept is some(start)
    and latest.has_other_chooser(start)
    and latest.is_near(start)
  if @has_strayed { drop(event) } else { (@kept_before, @kept) = (@kept, latest) }
}

// Someone may have set a longer pause for their double clicks. The browser goes by that, but only
// gives its count after the pointer has gone down.
fn count(event: MouseEvent) {
  if event.detail > 1
      and (@kept, @kept_before) is (some(latest), some(start))
      and latest.has_other_chooser(start) {
    (@kept, @has_strayed) = (@kept_before, true)
  }
}

action await_second_half() {
  restart if running

  // The time that it takes to redraw after the first half doesn't count.
  _ = await Window.next_frame()
  await sleep(longest_pause)
}

fn Press.has_other_chooser(self, start: Press) -> Bool {
  @chooser is not none and @chooser != start.chooser
}

fn Press.is_near(self, start: Press) -> Bool {
  slip = if @event.pointer_type == "mouse" { mouse_slip } else { finger_slip }
  (@event.client_x - start.event.client_x).abs() <= slip
    and (@event.client_y - start.event.client_y).abs() <= slip
}

fn drop(event: Event) {
  event.prevent_default()
  event.stop_propagation()
}
