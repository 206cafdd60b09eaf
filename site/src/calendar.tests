import clock { FakeClock }
import test_tabs { BrowserTab, becomes_true, css, open_tab, wait }
import ./bookings { Bookings }
import ./days { Day }
import ./page_helpers { cell, chosen_nights, steps, style_percent }
import ./reservations { Reservation }
import ./samples { SmallBook, march, stays }

with test_tabs, Bookings = SmallBook {}

const at_first = "Tue Mar 2 – Mon Mar 15"

fn begin_drag(tab: BrowserTab, from: Int, to: Int) {
  tab.point_at(cell(march(from)), 20.0, 15.0)
  tab.pointer_down()
  tab.point_at(cell(march(to)), 20.0, 15.0)
}

test "each night shows its projection, and is flagged if it's behind" {
  tab = open_tab("/")
  expect tab.count(css(".night")) == 84
  expect tab.texts(css(".night:has(svg)")) == ["10 8%", "11 8%", "12 9%"]
  expect tab.texts(css(".night.ahead")) == ["13 14%"]
  expect tab.name_of(cell(march(12)))
    == "Fri Mar 12: Behind. 36 sold, against 45 at this point last year. Projected to fill 9%."
}

test "a channel narrows each night's flag and projection" {
  tab = open_tab("/?channel=corporate")
  expect tab.texts(css(".night:has(svg)")) == ["10 8%", "11 8%"]
  expect tab.texts(cell(march(13))) == ["13 0%"] and tab.is_visible("% this channel should fill")
  expect style_percent(tab, "#night-{march(10)} .tile > i", "width") == 8
}

// The other tests begin on a Monday, which is also where the grid begins.
test "on a Tuesday, each night is still under its weekday" {
  tab = open_tab("/")
  wait(16h)
  expect tab.texts(css(".weekdays span")) == ["Mon", "Tue", "Wed", "Thu", "Fri", "Sat", "Sun"]
  expect tab.texts(css(".nights > :nth-child(2)")) == ["Today"]
  expect tab.name_of(css(".nights > :nth-child(12)")).starts_with("Fri Mar 12: Behind. 36 sold")
}

test "the curves follow a drag in either direction, and stay when it ends" {
  set_time_limit(120s)
  tab = open_tab("/")
  (from, to) = each((12, 13), (13, 12))
  begin_drag(tab, from, to)
  expect steps(tab, "sold") == "90,0 50,9 30,15 25,83 20,113 15,104 12,104"
  tab.pointer_up()
  tab.hover(cell(march(25)))
  expect chosen_nights(tab) == "Fri Mar 12 – Sat Mar 13"
  expect tab.texts(css("[aria-selected=true] .date")) == ["12", "13"]
}

test "a click chooses one night, and Shift extends from it" {
  set_time_limit(120s)
  tab = open_tab("/")
  tab.click(cell(march(12)))
  expect steps(tab, "last-year") == "90,0 60,25 40,45 5,30 2,80 0,80"
  expect tab.is_visible("Today: 11 days to go")
  tab.key_down("shift")
  tab.click(cell(march(4)))
  expect chosen_nights(tab) == "Thu Mar 4 – Fri Mar 12"
  tab.click(cell(march(20)))
  expect chosen_nights(tab) == "Fri Mar 12 – Sat Mar 20"
}

test "a drag can't reach the past, and today can't be chosen" {
  set_time_limit(120s)
  tab = open_tab("/")
  begin_drag(tab, 10, 9)
  tab.point_at("Nights", -10.0, -10.0)
  tab.pointer_up()
  expect chosen_nights(tab) == "Tue Mar 2 – Wed Mar 10"
  tab.click(css(".outside", text: "Today"))
  tab.right_click(cell(march(20)))
  expect chosen_nights(tab) == "Tue Mar 2 – Wed Mar 10"
}

test "a finger brushes, a second is ignored, and an interruption undoes it" {
  set_time_limit(120s)
  tab = open_tab("/")
  tab.finger_down(cell(march(16)), 20.0, 15.0)
  tab.finger_move(cell(march(19)), 20.0, 15.0)
  tab.finger_down(cell(march(30)), 20.0, 15.0, finger: 2)
  expect chosen_nights(tab) == "Tue Mar 16 – Fri Mar 19"
  tab.cancel_touch()
  expect chosen_nights(tab) == at_first
  tab.tap(cell(march(23)))
  expect chosen_nights(tab) == "Tue Mar 23"
}

test "scrolling past the calendar with a finger leaves the page on the next two weeks" {
  set_time_limit(120s)
  tab = open_tab("/")
  tab.finger_down(cell(march(30)), 20.0, 15.0)
  tab.finger_move(cell(march(30)), 20.0, -150.0)
  tab.finger_up()
  wait(16h)
  expect chosen_nights(tab) == "Wed Mar 3 – Tue Mar 16"
}

type Interruption = escape_forward | escape_backward | scroll | incoming_call

fn abandon_a_drag(tab: BrowserTab, interruption: Interruption) {
  match interruption {
    :escape_forward | :escape_backward => {
      if interruption is :escape_forward {
        begin_drag(tab, 20, 24)
      } else {
        begin_drag(tab, 24, 20)
      }

      tab.press("escape")
      tab.pointer_up()
    }
    :scroll => {
      tab.finger_down(cell(march(24)), 20.0, 15.0)
      tab.finger_move(cell(march(24)), 20.0, -150.0)
      tab.finger_up()
    }
    :incoming_call => {
      tab.finger_down(cell(march(24)), 20.0, 15.0)
      tab.finger_move(cell(march(27)), 20.0, 15.0)
      tab.cancel_touch()
    }
  }
}

test "an abandoned drag leaves the nights and the address as they were, whatever it named" {
  set_time_limit(180s)
  address = each(
    "/",
    "/?from=2027-03-10&to=2027-03-12",
    "/?from=2027-03-12&to=2027-03-10",
    "/?from=2027-05-01&to=2027-05-31",
    "/?from=2026-02-20&to=2026-03-04",
    "/?from=2027-03-20",
  )

  tab = open_tab(address)
  before = chosen_nights(tab)
  for interruption in Interruption.all {
    abandon_a_drag(tab, interruption)
    expect chosen_nights(tab) == before
    wait(1s)
    expect tab.address() == if address == "/" { "/" } else { "{address}&aside=none" }
  }
}

test "the keys move and extend the choice, and stop at the ends" {
  tab = open_tab("/")
  tab.press_in("Nights", "home")
  for key in ["left", "up", "down", "shift+right", "shift+down"] { tab.press(key) }
  expect chosen_nights(tab) == "Tue Mar 9 – Wed Mar 17"
  for key in ["end", "right", "shift+left", "shift+left"] { tab.press(key) }
  expect chosen_nights(tab) == "Sat May 22 – Mon May 24"
}

test "a backward drag that's abandoned doesn't change which end Shift moves" {
  set_time_limit(120s)
  tab = open_tab("/")
  abandon_a_drag(tab, :escape_backward)
  tab.press("shift+right")
  expect chosen_nights(tab) == "Tue Mar 2 – Tue Mar 16"
}

table Arrow | nights: Int {
  left      | -1
  right     | 1
  up        | -7
  down      | 7
}

type Move = go(Arrow) | extend(Arrow) | two_weeks | warning

// Opening a page is slow, so this is one long walk in which each move follows every other.
fn every_pair_of_moves() -> List<Move> {
  var moves: List<Move> = [:two_weeks, :warning]
  for arrow in Arrow.all { moves.extend([:go(arrow), :extend(arrow)]) }
  moves.flat_map(first => moves.flat_map(second => [first, second]))
}

test "Shift keeps the end that a choice began at, however it was made" {
  set_time_limit(180s)
  tab = open_tab("/")
  var anchor = march(2), cursor = march(15)
  for move in every_pair_of_moves() {
    match move {
      :go(arrow) | :extend(arrow) => {
        tab.press_in("Nights", "{if move is :extend(_) { "shift+" } else { "" }}{arrow.name}")
        if march(2) <= cursor + arrow.nights <= march(85) { cursor += arrow.nights }
        if move is :go(_) { anchor = cursor }
      }
      :two_weeks => {
        tab.click("2 weeks")
        (anchor, cursor) = (march(2), march(15))
      }
      :warning => {
        tab.click(css(".warning-card", showing: "Airport"))
        (anchor, cursor) = (march(10), march(11))
      }
    }

    expect tab.attribute(css(".night.first"), "id") == "night-{min(anchor, cursor)}"
    expect tab.attribute(css(".night.last"), "id") == "night-{max(anchor, cursor)}"
    expect tab.attribute("Nights", "aria-activedescendant") == "night-{cursor}"
  }
}

// This is a laptop's window, zoomed to 200%.
const short_window = 360

fn is_cursor_in_sight(tab: BrowserTab) -> Bool {
  id = tab.attribute("Nights", "aria-activedescendant") else panic("there's always a cursor")
  box = tab.bounding_box(css("#{id}"))
  box.y > -1.0 and box.y + box.height < F64(short_window) + 1.0
}

test "every key keeps the cursor in sight, from one end of the calendar to the other" {
  set_time_limit(180s)
  held = each("", "shift+")
  tab = open_tab("/")
  tab.resize(640, short_window)
  tab.focus("Nights")

  // End and Home first jump the whole way. Left and Right come last in each direction, where they
  // cross into a week that's out of sight.
  for (key, times) in [
    ("end", 1), ("home", 1), ("down", 10), ("right", 7), ("end", 1), ("up", 10), ("left", 7),
  ] {
    for _ in 0..times {
      tab.press("{held}{key}")
      expect becomes_true(2s, () => is_cursor_in_sight(tab))
    }
  }
}

test "the browser's own shortcuts leave the choice alone" {
  tab = open_tab("/")
  for key in ["alt+down", "ctrl+end", "meta+down"] { tab.press_in("Nights", key) }
  expect chosen_nights(tab) == at_first
}

test "the shortcuts choose whole weeks from tomorrow" {
  tab = open_tab("/")
  tab.click("12 weeks")
  expect chosen_nights(tab) == "Tue Mar 2 – Mon May 24"
  expect tab.texts(css(".segmented [aria-pressed=true]")) == ["12 weeks"]
}

test "the calendar stays under the pointer when the table below it shrinks" {
  set_time_limit(120s)
  tab = open_tab("/")
  tab.scroll_by(css(".pace h2"), 0.0, 450.0)
  tab.point_at(cell(march(73)), 20.0, 15.0)
  tab.pointer_down()
  wait(200ms)
  tab.pointer_up()
  expect chosen_nights(tab) == "Wed May 12"
}

// Tomorrow's tile is as crowded as one can be, with a month, a flag and 100%.
data BehindButFilling {}

BehindButFilling is Bookings {
  fn known_on(self, today: Day) -> List<Reservation> {
    night = today + 1
    stays(60, night, 30) + stays(70, night - 364, 30) + stays(70, night - 357, 0)
  }
}

test "nothing is cut off the most crowded tile, in any layout"
    with Bookings = BehindButFilling {}, Clock = FakeClock { ms: march(88) * 24h.ms() } {
  set_time_limit(120s)
  tab = open_tab("/?hotel=harbor")
  expect tab.texts(css(".night.behind")) == ["May 28 100%"]
  for width in [320, 340, 360, 375, 390, 416, 832, 1200] {
    tab.resize(width, 800)
    tile = tab.bounding_box(css(".behind > .tile"))
    for part in tab.bounding_boxes(css(".behind > .tile :is(span, svg)")) {
      expect tile.x <= part.x and part.x + part.width <= tile.x + tile.width
      expect tile.y <= part.y and part.y + part.height <= tile.y + tile.height
    }

    expect not tab.overflows_horizontally(css(".tile"))
  }
}
