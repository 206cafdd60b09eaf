import test_tabs { BrowserTab, css, open_tab, role }
import ./bookings { Bookings }
import ./page_helpers {
  Figures, add_offer, chosen_nights, chosen_scope, entry_names, figures, opener, set_aside_as,
  steps,
}
import ./samples { FiveFridays }

with test_tabs, Bookings = FiveFridays {}

test "adding and removing an entry redraws the page, and keeps what's chosen" {
  tab = open_tab("/?from=2027-03-12&to=2027-03-12&hotel=harbor&channel=website")
  before = tab.texts(css("main"))
  expect tab.texts(css("tbody tr")) == ["Fri Mar 12 Behind 30 70 −40 +9 54% 39 72 33"]
  expect tab.count(css(".warning-card", showing: "Mar 12")) == 1
  tab.click("Set aside: 0 entries")
  for _ in 0..2 { set_aside_as(tab, "Regatta") }
  expect tab.texts(css(".entries li")) == ["Regatta Harbor · Fri Mar 13, 2026 Remove"]
  expect tab.texts(opener()) == ["Set aside: 1 entry"]
  expect tab.count(css(".warning-card", showing: "Mar 12")) == 0
  expect tab.texts(css("tbody tr")) == ["Fri Mar 12 On pace 30 33 −3 +11 57% 41 42 31"]
  expect steps(tab, "last-year") == "90,0 40,33 5,30 2,42 0,42"
  expect (chosen_scope(tab), chosen_nights(tab)) == ("Harbor · Our website", "Fri Mar 12")

  tab.click("Remove Regatta (Harbor, Fri Mar 13, 2026)")
  expect tab.is_visible("No nights are set aside.")
  tab.click("Close")
  expect tab.texts(css("main")) == before
}

fn form_values(tab: BrowserTab) -> List<Text> {
  ["Hotel", "First night", "Last night"].map(field => tab.value(field))
}

test "the form starts with the chosen hotel, and the chosen nights less 52 weeks" {
  tab = open_tab("/?from=2027-03-18&to=2027-03-20&hotel=arena")
  tab.click(opener())
  expect form_values(tab) == ["arena", "2026-03-19", "2026-03-21"]
  for target in ["Close", "All hotels", "1 week"] { tab.click(target) }
  tab.click(opener())
  expect form_values(tab) == ["", "2026-03-03", "2026-03-09"]
}

test "the form says why it refuses an entry" {
  set_time_limit(120s)
  tab = open_tab("/?from=2027-03-18&to=2027-03-20&hotel=arena")
  tab.click(opener())
  for (name, first, last, reason) in [
    ("x".repeat(41), "2026-03-19", "2026-03-21", "A name can have at most 40 characters."),
    ("   ", "2026-03-19", "2026-03-21", "Give these nights a name."),
    ("Gig", "", "2026-03-21", "The first night isn’t a valid date."),
    ("Gig", "2026-03-19", "", "The last night isn’t a valid date."),
    ("Gig", "20266-03-19", "2026-03-21", "The first night isn’t a valid date."),
    ("Gig", "2026-03-21", "2026-03-19", "The last night can’t be before the first."),
    ("Gig", "2027-03-19", "2027-03-21", "The last night can’t be after today."),
    ("Gig", "2026-12-31", "2027-03-02", "The last night can’t be after today."),
  ] {
    tab.type("First night", first)
    tab.type("Last night", last)
    set_aside_as(tab, name)
    expect tab.texts(css(".refused")) == [reason] and entry_names(tab).is_empty()
  }

  tab.type("Last night", "2027-03-01")
  tab.type("Hotel", "All hotels")
  set_aside_as(tab, "Gig")
  expect tab.texts(css(".entries .hint")) == ["All hotels · Thu Dec 31, 2026 – Mon Mar 1, 2027"]
  expect tab.count(css(".refused")) == 0
}

test "the keys alone can add and remove an entry" {
  tab = open_tab("/")
  tab.press_in(opener(), "enter")
  for _ in 0..2 { tab.press("tab") }
  expect tab.is_focused("Name")
  tab.type("Name", "Gig")
  tab.press("enter")
  expect entry_names(tab) == ["Gig"]
  for key in ["shift+tab", "enter"] { tab.press(key) }
  expect entry_names(tab).is_empty() and tab.is_focused(role(:list, "Entries"))
  tab.press("escape")
  expect tab.is_focused(opener())
}

test "the sheet fits a small phone, even with the widest name" {
  set_time_limit(120s)
  tab = open_tab("/")
  tab.resize(320, 640)
  tab.click(opener())
  set_aside_as(tab, "W".repeat(40))
  expect not tab.overflows_horizontally(css("html, dialog, dialog li"))
  for box in tab.bounding_boxes(css("dialog :is(button, input, select)")) {
    expect 0.0 <= box.x and box.x + box.width <= 320.0
  }
}

test "with the concerts set aside, the Arena is compared with ordinary nights"
    with Bookings = bookings.Invented {} {
  set_time_limit(120s)
  tab = open_tab("/?from=2027-03-19&to=2027-03-26&hotel=arena")
  expect (table_row(tab, 1), table_row(tab, 8)) == ("45 75 66", "38 39 67")
  add_offer(tab, "Stadium concerts")
  expect (table_row(tab, 1), table_row(tab, 8)) == ("45 54 69", "38 39 71")
  tab.click("All hotels")
  expect tab.texts(css("tbody tr"))[0].starts_with("Fri Mar 19 On pace 234 249 ")
  tab.click("Download CSV")
  expect tab.downloads()[0].text().lines()[1].split(',').list()[10] == "Mixed"

  tab.click("Show all 35")
  cards = tab.texts(css(".warning-card", showing: "Arena"))
  expect cards.count(card => card.starts_with("Arena −9 room nights Fri Mar 19 ·")) == 1
  expect not cards.any(card => card.contains("Mar 21"))
  expect not cards.any(card => card.contains("−100") or card.contains("concerts"))
}

// Gives a row's rooms sold, last year then and projection.
fn table_row(tab: BrowserTab, row: Int) -> Text {
  cells = "tbody tr:nth-child({row}) > "
  tab.texts(css("{cells}:nth-child(3), {cells}:nth-child(4), {cells}:nth-child(7) strong"))
    .join(" ")
}

test "ten events are offered, and one button adds them all" with Bookings = bookings.Invented {} {
  set_time_limit(120s)
  tab = open_tab("/")
  tab.click(opener())
  offers = tab.texts(css(".offers li"))
  expect offers.size == 10
  expect offers[0] == "Rival's price cut Ring Road · Mon Feb 9 – Tue Feb 17, 2026 Add"
  expect offers[9] == "Conference Campus · Mon Jun 8 – Fri Jun 12, 2026 Add"
  for offer in [
    "Trade fair All hotels · Tue Mar 3 – Fri Mar 6",
    "Stadium concerts Arena · Thu Mar 19 – Sun Mar 22",
    "Harbor festival Harbor · Fri May 15 – Mon May 18",
    "Conference Campus · Mon Feb 23 – Fri Feb 27",
    "Rail strike All hotels · Fri Apr 3 – Sat Apr 4",
  ] {
    expect offers.has("{offer}, 2026 Add")
  }

  expect tab.has_text(css("header.offers"), "extra guests runs through the night after it")
  tab.click("Add them all")
  expect tab.texts(css(".entries div")) == tab.texts(css(".offers div"))
  expect tab.count(css(".offers button", text: "Added")) == 10
  tab.click("Close")

  expect figures(tab) is Figures { sold: "4,244", gap: "25 more than", empty: "1,882", .. }
  cards = tab.texts(css(".warning-card"))
  expect cards[0].starts_with("Arena −19 room nights Tue Apr 6 – Thu Apr 8")
  expect cards[1].starts_with("Ring Road −17 room nights Tue Apr 6 – Thu Apr 8")
  expect cards[1].ends_with("Rival's price cut")
}

test "with every known event set aside, the Sunday after the concerts is on pace"
    with Bookings = bookings.Invented {} {
  set_time_limit(120s)
  tab = open_tab("/?from=2027-03-21&to=2027-03-21&hotel=arena")
  tab.click(opener())
  tab.click("Add them all")
  tab.click("Close")
  expect tab.texts(css(".pace header"))
    == ["Sun Mar 21 On pace Arena · All channels, against Sun Mar 15, 2026"]
  expect figures(tab) is Figures { sold: "29", gap: "4 fewer than", projected: "54%", .. }
  expect figures(tab).range == "Low 48%, high 55%"
  expect tab.is_visible("Show all 34")
  expect tab.texts(css(".warning-card"))[3]
    .starts_with("Airport −14 room nights Sat Apr 17 – Sun Apr 18")
}

test "an offer can be added beside a shorter entry of the same name"
    with Bookings = bookings.Invented {} {
  set_time_limit(120s)
  tab = open_tab(
    "/?hotel=arena&from=2027-03-21&to=2027-03-21&aside=Stadium+concerts.arena.2026-03-19.2026-03-21"
  )
  tab.click("Add to mine")
  expect figures(tab) is Figures { gap: "14 fewer than", projected: "49%", .. }
  expect figures(tab).range == "Low 39%, high 55%"

  tab.click(opener())
  expect tab.texts(css(".offers li", showing: "Stadium concerts"))
    == ["Stadium concerts Arena · Thu Mar 19 – Sun Mar 22, 2026 Add"]
  tab.click("Close")
  add_offer(tab, "Stadium concerts")
  expect tab.texts(opener()) == ["Set aside: 2 entries"]
  expect figures(tab) is Figures { gap: "4 fewer than", projected: "54%", .. }
  expect figures(tab).range == "Low 48%, high 55%"
}

test "the offers stay under the pointer as the list grows" {
  set_time_limit(120s)
  tab = open_tab("/")
  tab.click(opener())
  before = tab.bounding_box("Add them all").y
  tab.click("Add them all")
  expect tab.is_visible("10 entries") and tab.bounding_box("Add them all").y == before
}
