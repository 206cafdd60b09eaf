import clock { FakeClock }
import test_tabs { BrowserTab, css, open_blank_tab, open_tab, wait }
import ./bookings { Bookings }
import ./invented
import ./page_helpers { cell, choice, chosen_nights, chosen_scope, figures }
import ./reservations { Reservation }
import ./samples { SmallBook, march }
import ./wording

with test_tabs

test "the page opens on the next two weeks of the invented reservations" {
  tab = open_tab("/")
  expect tab.is_visible("Tue Mar 2 – Mon Mar 15") and tab.count(css("polyline")) == 3

  // Without last year's reservations that were later canceled, this would be 20 more.
  expect figures(tab).gap == "193 fewer than"
}

test "what's chosen is in the address, and lasts through a reload" with Bookings = SmallBook {} {
  tab = open_tab("/")
  for target in [cell(march(12)), choice("Harbor"), choice("Groups")] { tab.click(target) }
  wait(1s)
  expect tab.address() == "/?from=2027-03-12&to=2027-03-12&aside=none&hotel=harbor&channel=groups"
  tab.reload()
  expect (chosen_scope(tab), chosen_nights(tab)) == ("Harbor · Groups", "Fri Mar 12")
}

test "a link to /index.html shows its nights, hotel and channel" {
  tab = open_tab("/index.html?from=2027-03-18&to=2027-03-21&hotel=arena&channel=travel_sites")
  expect chosen_scope(tab) == "Arena · Travel sites"
  expect chosen_nights(tab) == "Thu Mar 18 – Sun Mar 21"
  expect figures(tab).sold == "59"
}

test "whatever a link holds, /index.html shows and does what / does" with Bookings = SmallBook {} {
  set_time_limit(120s)
  query = each(
    "",
    "from=2027-03-13&to=2027-03-10&hotel=harbor&channel=website",
    "from=soon&hotel=ritz&channel=website",
  )

  tabs = [open_tab("/?{query}"), open_tab("/index.html?{query}")]
  expect tabs[1].texts(css("main")) == tabs[0].texts(css("main"))
  for tab in tabs {
    tab.click(choice("Airport"))
    wait(1s)
    tab.reload()
  }

  expect tabs[1].texts(css("main")) == tabs[0].texts(css("main"))
}

test "there's nothing at any other address" with Bookings = SmallBook {} {
  tab = open_tab(each("/nowhere", "/index.htm", "/nowhere/index.html", "/index.html/more"))
  expect tab.texts(css("h1")) == ["There’s nothing at this address."]
}

test "an old or damaged link still shows coming nights" with Bookings = SmallBook {} {
  for (query, nights) in [
    ("from=2027-02-20&to=2027-03-04", "Tue Mar 2 – Thu Mar 4"),
    ("from=9999-12-31&to=2027-05-23", "Sun May 23 – Mon May 24"),
    ("from=2026-02-20&to=2026-03-04", "Tue Mar 2 – Mon Mar 15"),
    ("from=2027-03-20", "Tue Mar 2 – Mon Mar 15"),
    ("hotel=ritz&channel=7&from=soon&to=2027-02-31", "Tue Mar 2 – Mon Mar 15"),
  ] {
    expect chosen_nights(open_tab("/?{query}")) == nights
  }
}

test "at midnight the page moves on a day" with Bookings = SmallBook {} {
  // The clock starts just after nine. The page is opened then, or two minutes before midnight.
  opened_after = each(0m, 14h + 58m)
  tab = open_blank_tab()
  wait(opened_after)
  tab.visit("/?from=2027-03-02&to=2027-03-04")
  wait(14h + 58m - opened_after)
  expect tab.is_visible("Invented reservations, as of Mon Mar 1, 2027")
  wait(3m)
  expect tab.is_visible("Invented reservations, as of Tue Mar 2, 2027")
  expect chosen_nights(tab) == "Wed Mar 3 – Thu Mar 4" and tab.is_visible("Today: 1–2 days to go")
  expect tab.count(cell(march(2))) == 0 and tab.count(css(".night")) == 84
}

// A test can't move an open page's clock, but Newfoundland used to end its summer time at a minute
// past midnight, and so go back to Saturday. This is half a minute before it last did.
const newfoundland_ms = 1_289_097_030_000

test "the page follows a clock that's put back a day"
    with Bookings = SmallBook {}, Clock = FakeClock { ms: newfoundland_ms } {
  tab = open_blank_tab()
  tab.set_time_zone("America/St_Johns")
  tab.visit("/?from=2011-01-28&to=2011-01-30")
  expect tab.is_visible("Invented reservations, as of Sun Nov 7, 2010")
  expect chosen_nights(tab) == "Fri Jan 28 – Sun Jan 30"
  wait(2m)
  expect tab.is_visible("Invented reservations, as of Sat Nov 6, 2010")
  expect chosen_nights(tab) == "Fri Jan 28 – Sat Jan 29"
}

test "today is the reader's own" with Bookings = SmallBook {} {
  tab = open_blank_tab()
  tab.set_time_zone("Pacific/Honolulu")
  tab.visit("/")
  expect chosen_nights(tab) == "Mon Mar 1 – Sun Mar 14"
}

test "the explanation opens and closes" with Bookings = SmallBook {} {
  tab = open_tab("/")
  tab.click("How it works")
  expect tab.has_text(css("dialog"), "at least 10% less, and at least 5 rooms fewer")
  expect tab.has_text(css("dialog"), "52, 53, 51, 54 or 50 weeks ago that isn’t set aside")
  expect tab.has_text(css("dialog"), "A night can still end outside the range.")
  expect tab.has_text(css("dialog"), "the address carries the list too, even an empty one")
  expect tab.has_text(css("dialog"), "An address with no list uses the saved one")
  tab.click("Close")
  expect tab.count(css("dialog")) == 0
}

test "the page fits a phone, a tablet and a laptop" with Bookings = SmallBook {} {
  tab = open_tab("/?hotel=harbor&channel=website")
  for width in [360, 900, 1200] {
    tab.resize(width, 800)
    expect not tab.overflows_horizontally(css("html, .tile, .choice, .figures div"))
  }
}

// This counts the rooms in a way of its own, by going through each stay's nights.
fn tally(stays: [Reservation], first: Int, last: Int, as_of: Int) -> Int {
  var rooms = 0
  for stay in stays {
    if stay.booked > as_of or (stay.canceled else Int.max_value()) <= as_of { continue }
    for night in stay.arrival..stay.departure {
      if first <= night <= last { rooms += 1 }
    }
  }

  rooms
}

test "at full size, the page agrees with a count of the invented reservations" {
  set_time_limit(120s)
  tab = open_tab("/")
  tab.click("12 weeks")
  expect chosen_nights(tab) == "Tue Mar 2 – Mon May 24"
  tab.click(choice("Arena"))
  stays = invented.reservations_on(march(1)).filter(it => it.hotel == :arena)
  sold = tally(stays, march(2), march(85), march(1))
  sold_last_year = tally(stays, march(2) - 364, march(85) - 364, march(1) - 364)
  shown = figures(tab)
  expect shown.sold == sold.with_commas() and shown.gap == wording.difference(sold - sold_last_year)
}

test "random use breaks nothing" with Bookings = SmallBook {} {
  set_time_limit(180s)
  open_tab("/").run_random_steps(40)
}
