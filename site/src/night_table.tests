import test_tabs { BrowserTab, css, open_tab, role }
import ./bookings { Bookings }
import ./page_helpers {
  add_offer, cell, choice, fits_in, opener, set_aside_as, set_aside_five_fridays, style_percent,
}
import ./samples { FiveFridays, SmallBook, march }

with test_tabs, Bookings = SmallBook {}

test "the table has a row for each chosen night" {
  tab = open_tab("/")
  tab.click(choice("Harbor"))
  rows = tab.texts(css("tbody tr"))
  expect rows.size == 14
  expect rows[9..12] == [
    "Thu Mar 11 On pace 0 0 0 0 0% 0 0 72",
    "Fri Mar 12 Behind 36 45 −9 +7 60% 43 80 29",
    "Sat Mar 13 Ahead 68 20 +48 +4 100% 72 70 0",
  ]
}

test "the nights that are behind can be sorted, and download as they show" {
  tab = open_tab("/")
  tab.click("Only nights behind")
  tab.click(role(:button, "Sold"))
  expect tab.texts(css("tbody tr > :first-child")) == ["Fri Mar 12", "Wed Mar 10", "Thu Mar 11"]
  tab.click("Download CSV")
  expect tab.downloads()[0].text().lines() == [
    "Night,Hotel,Channel,Pace,Sold,Last year then,Projected,Last year's end,Available,Left empty,Compared with,Low,High",
    "2027-03-12,All,All,Behind,36,45,43,80,500,457,2026-03-13,36,71",
    "2027-03-10,All,All,Behind,40,60,40,60,500,460,2026-03-11,40,40",
    "2027-03-11,All,All,Behind,40,60,40,60,500,460,2026-03-12,40,40",
  ]
}

test "a download has every page, and choosing fewer nights doesn't strand the table" {
  tab = open_tab("/")
  tab.click("12 weeks")
  tab.click("Next page")
  tab.click("Download CSV")
  expect tab.downloads()[0].text().lines().size == 85
  tab.click("1 week")
  expect tab.count(css("tbody tr")) == 7
}

test "the table says so when no night is behind" {
  tab = open_tab("/")
  tab.click("1 week")
  tab.click("Only nights behind")
  expect tab.is_visible("None of these nights is behind.") and tab.is_disabled("Download CSV")
}

test "a channel's row doesn't count other channels' rooms as empty" {
  tab = open_tab("/?hotel=harbor&channel=travel_sites&from=2027-03-12&to=2027-03-12")
  expect tab.texts(css("tbody tr")) == ["Fri Mar 12 Behind 6 25 −19 −3 4% 3 10 29"]
  tab.click("Download CSV")
  expect tab.downloads()[0].text().lines()[1]
    == "2027-03-12,Harbor,Travel sites,Behind,6,25,3,10,72,29,2026-03-13,,"
}

test "a night's bar is drawn against the rooms available" {
  tab = open_tab("/?hotel=harbor&from=2027-03-12&to=2027-03-12")
  expect [".sold", ".changing"].map(part => style_percent(tab, "tbody {part}", "width")) == [50, 60]
}

test "from 1000 pixels up, every column fits" {
  set_time_limit(120s)
  tab = open_tab("/?hotel=harbor")
  for width in [1000, 1060, 1120, 1170, 1280, 1920] {
    tab.resize(width, 800)
    expect fits_in(tab, ".night-table", "tr > *") and tab.count(css("thead th")) == 9
    expect not tab.overflows_horizontally(css("html, .night-table :has(> table)"))
  }
}

test "on a narrower screen, the four main columns come first and fit, however they're sorted" {
  set_time_limit(120s)

  // These nights have the widest date, a flag and a night at 100%.
  tab = open_tab("/?hotel=harbor")
  tab.click(role(:button, each("Pace", "Projected", "Left empty")))
  for width in [320, 390, 448, 704, 999] {
    tab.resize(width, 800)
    expect tab.texts(css("thead th"))[..4] == ["Night", "Pace", "Projected", "Left empty"]
    expect fits_in(tab, ".night-table", "tr > :nth-child(-n+4)")
      and not tab.overflows_horizontally(css("html"))
  }
}

test "on a phone, the other figures can be scrolled to and sorted, and the download is the same" {
  set_time_limit(120s)
  tab = open_tab("/?hotel=harbor&from=2027-03-12&to=2027-03-13")
  tab.resize(320, 800)
  tab.scroll_by(css("tbody tr:first-child .verdict"), 1000.0, 0.0)
  expect fits_in(tab, ".night-table", "tr > :last-child button")
  tab.click(role(:button, "Last year’s end"))
  expect tab.texts(css("tbody tr"))
    == ["Sat Mar 13 Ahead 100% 72 0 68 20 +48 +4 70", "Fri Mar 12 Behind 60% 43 29 36 45 −9 +7 80"]
  tab.click("Download CSV")
  expect tab.downloads()[0].text().lines()[2]
    == "2027-03-12,Harbor,All,Behind,36,45,43,80,72,29,2026-03-13,36,71"
}

test "the first invented night shows without scrolling sideways"
    with Bookings = bookings.Invented {} {
  set_time_limit(120s)
  tab = open_tab("/")
  for (width, places) in [(320, [1, 2, 3, 4]), (390, [1, 2, 3, 4]), (1000, [1, 2, 7, 9])] {
    tab.resize(width, 800)
    cells = places.map(place => "tbody tr:first-child > :nth-child({place})")
    expect cells.flat_map(it => tab.texts(css(it))) == ["Tue Mar 2", "Behind", "76% 382", "118"]
    for it in cells { expect fits_in(tab, ".night-table", it) }
  }
}

test "a heading that wraps shows whole" {
  set_time_limit(120s)
  tab = open_tab("/")
  for width in [1000, 704, 320, 390] {
    tab.resize(width, 800)
    row = tab.bounding_box(css("thead tr"))
    for part in tab.bounding_boxes(css("thead th *")) {
      expect row.y <= part.y and part.y + part.height <= row.y + row.height
    }
  }

  expect tab.texts(css("th:nth-child(6)")) == ["Last year then"]
  expect fits_in(tab, ".night-table", "th:nth-child(6)")
}

test "the table and the calendar mark the nights on which a chosen hotel has another week" {
  set_time_limit(120s)
  tab = open_tab("/?from=2027-03-18&to=2027-03-26&hotel=arena")
  add_offer(tab, "Stadium concerts")
  why = "Arena: compared with Fri Mar 13, 2026, because of “Stadium concerts”."
  for next in ["Arena", "Harbor"] {
    expect tab.texts(css("tbody .swapped"))
      == ["Thu Mar 18", "Fri Mar 19", "Sat Mar 20", "Sun Mar 21"]
    expect tab.texts(css(".tile.swapped .date")) == ["18", "19", "20", "21"]
    expect (tab.attribute(cell(march(19)), "data-tip") else "").ends_with("%. {why}")
    tab.press_in("Fri Mar 19, compared with another week", "enter")
    expect tab.texts(css(".reason")) == [why]
    tab.press("escape")
    tab.click(choice(next))
  }

  expect tab.count(css("tbody .swapped, .tile.swapped")) == 0
}

test "a mark names each hotel's date, and just the entries that led to it"
    with Bookings = FiveFridays {} {
  set_time_limit(120s)
  tab = open_tab("/?from=2027-03-12&to=2027-03-12")
  tab.resize(320, 800)
  tab.click(opener())
  set_aside_as(tab, "Storm")
  tab.type("Hotel", "Harbor")
  for (name, night) in [("Regatta", "2026-03-06"), ("Repairs", "2026-03-27")] {
    for field in ["First night", "Last night"] { tab.type(field, night) }
    set_aside_as(tab, name)
  }

  tab.click("Close")
  expect fits_in(tab, ".night-table", "tr > :nth-child(-n+4)")
  tab.click(css("tbody .swapped"))
  expect tab.texts(css(".reason")) == [
    "Airport, Old Town, Arena, Campus, Ring Road: compared with Fri Mar 6, 2026, because of “Storm”.",
    "Harbor: compared with Fri Mar 20, 2026, because of “Storm”, “Regatta”.",
  ]
  expect fits_in(tab, ".night-table", ".reason")
}

test "the download says what each night is compared with" with Bookings = FiveFridays {} {
  tab = open_tab("/?from=2027-03-12&to=2027-03-12&hotel=harbor")
  tab.click(opener())
  set_aside_as(tab, "Regatta")
  tab.click("Close")
  for _ in 0..2 {
    tab.click("Download CSV")
    tab.click(choice("Harbor"))
  }

  set_aside_five_fridays(tab)
  tab.click("Download CSV")
  expect tab.downloads().map(file => "{file.text().lines()[1]}") == [
    "2027-03-12,Harbor,All,On pace,30,33,41,42,72,31,2026-03-06,34,49",
    "2027-03-12,All,All,On pace,30,33,41,42,500,459,Mixed,34,49",
    "2027-03-12,Harbor,All,Behind,30,70,39,72,72,33,2026-03-13,32,49",
  ]
}

test "the download ends with the low and the high, unless a channel is chosen"
    with Bookings = FiveFridays {} {
  tab = open_tab("/?from=2027-03-12&to=2027-03-12&hotel=harbor")
  tab.click("Download CSV")
  tab.click(choice("Our website"))
  tab.click("Download CSV")
  expect tab.downloads().map(file => "{file.text().lines()[1]}") == [
    "2027-03-12,Harbor,All,Behind,30,70,39,72,72,33,2026-03-13,32,49",
    "2027-03-12,Harbor,Our website,Behind,30,70,39,72,72,33,2026-03-13,,",
  ]
}

test "each invented night downloads with the group's low and high"
    with Bookings = bookings.Invented {} {
  tab = open_tab("/?from=2027-03-14&to=2027-03-15")
  tab.click("Download CSV")
  sheet = tab.downloads()[0].text()
  expect sheet.lines()[1].ends_with(",239,290") and sheet.lines()[2].ends_with(",335,372")
}
