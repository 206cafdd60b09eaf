import test_tabs { BrowserTab, css, open_tab, wait }
import ./bookings { Bookings }
import ./samples { FiveFridays, add_offer, entry_names, opener, set_aside_as }

with test_tabs, Bookings = FiveFridays {}

fn listed(tab: BrowserTab) -> List<Text> {
  tab.click(opener())
  names = entry_names(tab)
  tab.click("Close")
  names
}

fn notices(tab: BrowserTab) -> List<Text> { tab.texts(css(".notice")) }

test "the list is saved, and keeps its dates as days pass" with Bookings = bookings.Invented {} {
  set_time_limit(120s)
  first = open_tab("/")
  add_offer(first, "Stadium concerts")
  first.close()
  tab = open_tab("/")
  expect tab.is_visible("Show all 36") and notices(tab).is_empty()

  tab.visit("/?from=2027-03-19&to=2027-03-19&hotel=arena")
  wait(15h + 1m)
  for _ in 0..2 {
    expect tab.is_visible("Invented reservations, as of Tue Mar 2, 2027")
    expect tab.has_text(css(".pace header"), "against Fri Mar 13, 2026")
    tab.reload()
  }
}

test "two tabs that change the list keep each other's changes" {
  set_time_limit(120s)
  (one, other) = (open_tab("/"), open_tab("/"))
  for tab in [one, other] { tab.click(opener()) }
  for (tab, name) in [(one, "Gig"), (other, "Fair"), (one, "Storm")] { set_aside_as(tab, name) }
  other.click(css(".entries li:first-child button"))
  wait(1s)
  for tab in [one, other] {
    expect entry_names(tab) == ["Fair", "Storm"]
    tab.reload()
    expect listed(tab) == ["Fair", "Storm"] and notices(tab).is_empty()
  }
}

test "if saving fails, the page says so and keeps working" {
  set_time_limit(120s)
  tab = open_tab("/?from=2027-03-12&to=2027-03-12")
  add_offer(tab, "Trade fair")
  tab.set_storage_full(true)
  tab.click(opener())
  for name in ["Gig", "Storm"] { set_aside_as(tab, name) }
  expect entry_names(tab) == ["Trade fair", "Gig", "Storm"]
  expect tab.has_text(css("dialog"), "couldn’t save your list")
  tab.click(css(".entries li:nth-child(2) button"))
  tab.click("Close")
  expect tab.has_text(css(".notice"), "couldn’t save your list")
  expect tab.has_text(css(".pace header"), "against Fri Mar 6, 2026")

  tab.set_storage_full(false)
  add_offer(tab, "Conference")
  expect notices(tab).is_empty() and listed(open_tab("/")) == ["Trade fair", "Storm", "Conference"]
}

test "a saved list that can't be read starts empty, and the page says so" {
  tab = open_tab("/")
  tab.store(:local, "set-aside", `{"entries":[{"name":"Gig","nights":{"first":2,"last":1}}]}`)
  tab.reload()
  expect notices(tab) == ["Your saved list couldn’t be read, so it starts empty."]
  add_offer(tab, "Trade fair")
  expect notices(tab).is_empty() and listed(tab) == ["Trade fair"]
}
