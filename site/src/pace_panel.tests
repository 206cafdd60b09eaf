import test_tabs { BrowserTab, css, open_tab }
import ./bookings { Bookings }
import ./days { Day }
import ./page_helpers {
  Figures, add_offer, cell, choice, figure_in_full, figures, set_aside_five_fridays,
}
import ./reservations { Reservation }
import ./samples { FiveFridays, SmallBook, five_channels, march }

with test_tabs, Bookings = SmallBook {}

test "the figures add up the chosen nights" {
  tab = open_tab("/")
  expect tab.texts(css(".pace header")) == [
    "Tue Mar 2 – Mon Mar 15 On pace All hotels · All channels, against Tue Mar 3 – Mon Mar 16, 2026",
  ]
  expect tab.texts(css(".figures div")) == [
    "Sold so far 184 1 fewer than at this point last year",
    "Still to come +31 Usual late bookings, less cancellations",
    "Projected to fill 3% Of the rooms. Low 3%, high 5% Last year ended at 4%",
    "Left empty 6,785 Of 7,000 room nights",
  ]
}

test "a night with nothing sold in either year is level" {
  tab = open_tab("/")
  tab.click(cell(march(30)))
  expect figure_in_full(tab, "Sold so far") == "Sold so far 0 The same as at this point last year"
}

test "the verdict is for what's chosen, and has a flag only when that's behind" {
  for (query, verdict, tone, flags) in [
    ("hotel=airport", "Behind", "behind", 1),
    ("hotel=harbor", "Ahead", "ahead", 0),
    ("hotel=harbor&channel=travel_sites", "Behind", "behind", 1),
  ] {
    tab = open_tab("/?{query}")
    expect tab.texts(css(".pace .verdict.{tone}")) == [verdict]
    expect tab.count(css(".pace .verdict svg")) == flags and tab.count(css(".figures .{tone}")) == 1
  }
}

test "one channel's empty rooms are said to be those that all channels leave" {
  tab = open_tab("/?channel=corporate")
  expect figure_in_full(tab, "Left empty")
    == "Left empty 6,785 Of 7,000 room nights, after all channels"
}

test "the heading names last year's dates only if they're all used" {
  (query, against) = each(
    ("hotel=arena&from=2027-03-18&to=2027-03-20", "Thu Mar 12 – Sat Mar 14, 2026"),
    ("hotel=harbor&from=2027-03-18&to=2027-03-20", "Thu Mar 19 – Sat Mar 21, 2026"),
    ("hotel=arena&from=2027-03-17&to=2027-03-21", "a mix of last year’s weeks"),
    ("from=2027-03-19&to=2027-03-19", "a mix of last year’s weeks"),
  )

  tab = open_tab("/?{query}")
  add_offer(tab, "Stadium concerts")
  expect tab.texts(css(".pace header .hint"))[0].ends_with("All channels, against {against}")
}

test "the heading, the calendar and the download agree on a night that has another week"
    with Bookings = bookings.Invented {} {
  set_time_limit(120s)
  tab = open_tab("/?from=2027-03-03&to=2027-03-03&aside=Fair.all.2026-03-03.2026-03-06")
  expect tab.texts(css(".pace header"))[0].ends_with("against Wed Feb 25, 2026")
  expect tab.name_of(cell(march(3)))
    .ends_with("All hotels: compared with Wed Feb 25, 2026, because of “Fair”.")
  expect tab.has_text(css(".night-picker .legend"), "Compared with another week")
  tab.click("Download CSV")
  expect tab.downloads()[0].text().lines()[1]
    == "2027-03-03,All,All,On pace,359,372,379,395,500,121,2026-02-25,368,388"
}

test "the page names a chosen hotel that has no ordinary night" with Bookings = FiveFridays {} {
  tab = open_tab("/?from=2027-03-12&to=2027-03-12&hotel=harbor")
  set_aside_five_fridays(tab)
  for next in ["All hotels", "4 weeks", "1 week"] {
    expect tab.has_text(
      css(".unmatched"),
      "No ordinary night to compare with: Harbor (Fri Mar 12).",
    )
    expect tab.count(css("#night-{march(12)} .swapped")) == 0
    tab.click(next)
  }

  expect tab.count(css(".unmatched")) == 0
  tab.click("4 weeks")
  tab.click(choice("Airport"))
  expect tab.count(css(".unmatched")) == 0
}

test "it names that hotel when a channel is chosen too, and goes by 52 weeks ago"
    with Bookings = bookings.Invented {} {
  set_time_limit(120s)
  tab = open_tab(
    "/?hotel=arena&channel=travel_sites&from=2027-03-19&to=2027-03-19&aside=Works.arena.2026-03-06.2026-04-03"
  )
  expect tab.has_text(css(".unmatched"), "No ordinary night to compare with: Arena (Fri Mar 19).")
  expect tab.texts(css(".pace header"))
    == ["Fri Mar 19 Behind Arena · Travel sites, against Fri Mar 20, 2026"]
  expect figures(tab)
    is Figures { sold: "17", gap: "12 fewer than", projected: "29%", range: none, empty: "18", .. }
}

test "the page counts each hotel's chosen nights that have no ordinary one" {
  tab = open_tab("/?aside=A.harbor.2026-02-27.2026-03-27~B.arena.0001-01-01.2027-03-01")
  expect tab.has_text(css(".unmatched"), ": Arena (14 nights), Harbor (Fri Mar 12).")
}

test "saying that there's no ordinary night doesn't move the calendar under the pointer" {
  set_time_limit(120s)
  tab = open_tab("/")
  set_aside_five_fridays(tab)
  for (width, height) in [(832, 800), (1200, 600)] {
    tab.resize(width, height)
    tab.click("1 week")
    before = tab.bounding_box("Nights").height
    tab.click("2 weeks")
    expect tab.count(css(".unmatched")) == 1 and tab.bounding_box("Nights").height == before
  }
}

const harbor_friday = "/?from=2027-03-12&to=2027-03-12&hotel=harbor"

test "the low and the high show under the projection, unless a channel is chosen"
    with Bookings = FiveFridays {} {
  tab = open_tab(harbor_friday)
  expect figure_in_full(tab, "Projected to fill")
    == "Projected to fill 54% Of the rooms. Low 44%, high 68% Last year ended at 100%"
  tab.click(choice("Our website"))
  expect figure_in_full(tab, "Projected to fill")
    == "Projected to fill 54% Of the rooms. Last year ended at 100%"
}

test "the low and the high follow the list, and both show when they're equal"
    with Bookings = FiveFridays {} {
  (aside, line) = each(
    ("A.harbor.2026-03-13.2026-03-13~B.harbor.2026-03-27.2026-03-27", "Low 47%, high 56%"),
    ("A.harbor.2026-02-27.2026-03-20", "Low 68%, high 68%"),
    ("A.harbor.2026-02-27.2026-03-20~B.harbor.2026-03-27.2026-03-27", "Low 44%, high 68%"),
  )

  expect figures(open_tab("{harbor_friday}&aside={aside}")).range == line
}

data FiveChannels {}

FiveChannels is Bookings {
  fn known_on(self, _today: Day) -> List<Reservation> { five_channels() }
}

test "the low that shows has moved to meet the projection" with Bookings = FiveChannels {} {
  expect figures(open_tab(harbor_friday)).range == "Low 42%, high 43%"
}

test "the invented nights show their low and high" with Bookings = bookings.Invented {} {
  set_time_limit(120s)
  tab = open_tab("/?from=2027-03-14&to=2027-03-15")
  expect figure_in_full(tab, "Projected to fill")
    .starts_with("Projected to fill 62% Of the rooms. Low 57%, high 66% ")
  tab.visit("/?from=2027-03-26&to=2027-03-26&hotel=arena")
  expect figures(tab).range == "Low 68%, high 92%"
  add_offer(tab, "Stadium concerts")
  expect figures(tab).range == "Low 76%, high 92%"
}

test "the longest range stays in its column, and is on one line on a phone" {
  set_time_limit(120s)
  tab = open_tab(
    "/?from=2027-03-13&to=2027-03-13&hotel=harbor&aside=A.all.2026-02-28.2026-03-07~B.all.2026-03-21.2026-03-28"
  )
  expect figures(tab).range == "Low 100%, high 100%"
  for width in [320, 390, 544, 832, 1200] {
    tab.resize(width, 800)
    expect not tab.overflows_horizontally(css("html, .figures div, .range"))
    halves = tab.bounding_boxes(css(".range span"))
    if width <= 390 { expect halves[0].y == halves[1].y }
  }
}

test "the range's line doesn't move the calendar or a channel under the pointer"
    with Bookings = bookings.Invented {} {
  set_time_limit(120s)
  tab = open_tab("/")
  for width in [832, 880, 928, 1200] {
    tab.resize(width, 600)
    tab.click(cell(march(12)))
    before = tab.bounding_box("Nights").height
    tab.click("12 weeks")
    expect tab.bounding_box("Nights").height == before
  }

  tab.resize(390, 800)
  before = tab.bounding_box(css(".figures")).height
  tab.click(choice("Groups"))
  expect (tab.bounding_box(css(".figures")).height - before).abs() < 1.0
}

test "at every width, figures that are side by side are level, and the longest ones fit"
    with Bookings = bookings.Invented {} {
  set_time_limit(180s)
  tab = open_tab("/?from=2027-03-02&to=2027-05-24")

  // At 850 pixels, "Projected to fill" once wrapped. From 544, all four are in one row.
  for width in List.filled_by(36, i => 320 + 32 * i) + [850] {
    tab.resize(width, 900)
    cells = tab.bounding_boxes(css(".figures div"))
    drops = tab.bounding_boxes(css(".figures dt + dd"))
    for i in 1..4 {
      expect (drops[i].y - cells[i].y - drops[0].y + cells[0].y).abs() < 0.5
      if width >= 544 { expect drops[i].y == drops[0].y }
    }

    expect not tab.overflows_horizontally(css(".figures, .figures div"))
  }
}
