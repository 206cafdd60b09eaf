import test_tabs { BrowserTab, css, open_blank_tab, open_tab, role, wait }
import ./bookings { Bookings }
import ./hotels { Channel, Hotel }
import ./page_helpers { cell, choice, chosen_nights, chosen_scope, opener }
import ./samples { SmallBook, march }

with test_tabs

fn shown(tab: BrowserTab) -> Text {
  "{chosen_scope(tab)}, {chosen_nights(tab)}, {tab.texts(css(".pace .verdict")).join("")}"
}

fn click_in_place(tab: BrowserTab) {
  tab.pointer_down()
  tab.pointer_up()
  wait(150ms)
}

// Clicks twice without moving, whatever has come under the pointer in between. The second click
// must leave what the first one chose, except that a row's may undo it.
fn click_twice(tab: BrowserTab, target: Str, may_undo: Bool = false) {
  wait(1s)
  before = shown(tab)
  tab.hover(target)
  click_in_place(tab)
  first = shown(tab)
  click_in_place(tab)
  second = shown(tab)
  if not (may_undo and second == before) { expect second == first }
}

test "a double click on a warning shows that warning, and a later click still counts" {
  set_time_limit(180s)
  (card, hotel, night, later) =
    each((17, "Ring Road", "Sat Mar 13", "Ahead"), (13, "Campus", "Fri Mar 19", "On pace"))

  tab = open_tab("/")
  tab.resize(1440, 900)
  tab.click("Show all 35")
  click_twice(tab, css(".warning-card:nth-child({card})"))
  expect shown(tab) == "{hotel} · All channels, {night}, Behind"
  curves = tab.bounding_box(css(".plot"))
  expect curves.y >= 0.0 and curves.y + curves.height <= 900.0

  wait(1s)
  tab.click(cell(march(31)))
  expect shown(tab) == "{hotel} · All channels, Wed Mar 31, {later}"
}

test "no warning's second click chooses anything else" {
  set_time_limit(300s)
  (width, height) = each((1440, 900), (1366, 650), (900, 700))
  tab = open_tab("/")
  tab.resize(width, height)
  tab.click("Show all 35")
  for card in 1..=35 by 3 {
    tab.scroll_by(css(".pace h2"), 0.0, -5000.0)
    click_twice(tab, css(".warning-card:nth-child({card})"))
  }
}

// The Harbor has no ordinary night, so the panels change size as it comes and goes.
const unsteady = "/?aside=Repairs.harbor.2026-02-01.2026-04-15"

test "nor does a row's, a night's or a shortcut's, as the panels change size" {
  set_time_limit(300s)
  (width, height) = each((1366, 768), (1024, 768), (390, 700))
  tab = open_blank_tab()
  tab.resize(width, height)
  tab.visit(unsteady)
  for label in Hotel.all.map(it => it.label) + Channel.all.map(it => it.label) {
    click_twice(tab, choice(label), may_undo: true)
    for all in ["All hotels", "All channels"] {
      if tab.count(role(:button, all)) == 1 { tab.press_in(all, "enter") }
    }
  }

  for target in ["12 weeks", cell(march(80)), cell(march(12)), "1 week"] {
    click_twice(tab, target)
  }
}

test "nor does a click on something that then goes away" with Bookings = SmallBook {} {
  set_time_limit(300s)
  (width, height) = each((1440, 900), (1024, 768), (390, 700))
  tab = open_blank_tab()
  tab.resize(width, height)
  for button in ["Use mine", "Add to mine", "All hotels", "All channels"] {
    tab.visit("{unsteady}&hotel=campus&channel=groups")
    click_twice(tab, button)
  }

  for button in ["How it works", opener()] {
    tab.click(button)
    click_twice(tab, "Close")
  }
}

test "a double tap is the same, though a finger doesn't land in quite the same place" {
  set_time_limit(180s)
  tab = open_tab("/")
  tab.resize(1440, 900)
  tab.click("Show all 35")
  wait(1s)
  card = css(".warning-card:nth-child(17)")
  aim = tab.bounding_box(card)
  for (under, slip) in [(card, 0.0), (css(".nights"), 12.0)] {
    box = tab.bounding_box(under)
    tab.finger_down(under, aim.x - box.x + 150.0 + slip, aim.y - box.y + 30.0 + slip)
    tab.finger_up()
    wait(150ms)
  }

  expect shown(tab) == "Ring Road · All channels, Sat Mar 13, Behind"
}

test "a deliberate click counts: later in the same place, at once in another, or by a key" {
  set_time_limit(180s)
  tab = open_tab("/")
  tab.resize(1440, 900)
  tab.click("Show all 35")
  aim = tab.bounding_box(css(".warning-card:nth-child(17)"))
  click_twice(tab, css(".warning-card:nth-child(17)"))
  wait(500ms)
  night = tab.bounding_box(cell(march(31)))
  tab.point_at(
    cell(march(31)),
    aim.x + aim.width / 2.0 - night.x,
    aim.y + aim.height / 2.0 - night.y,
  )
  tab.click(cell(march(31)))
  expect chosen_nights(tab) == "Wed Mar 31"
  tab.click(cell(march(30)))
  expect chosen_nights(tab) == "Tue Mar 30"

  // A second press on the same night may begin a drag, and one on the same row widens the page.
  tab.drag(cell(march(30)), cell(march(33)))
  tab.double_click(choice("Groups"))
  expect (chosen_scope(tab), chosen_nights(tab))
    == ("Ring Road · All channels", "Tue Mar 30 – Fri Apr 2")

  tab.scroll_by(css(".pace h2"), 0.0, -5000.0)
  click_twice(tab, css(".warning-card:nth-child(17)"))
  tab.press_in("4 weeks", "enter")
  expect chosen_nights(tab) == "Tue Mar 2 – Mon Mar 29"
}
