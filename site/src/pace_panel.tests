import test_tabs { css, open_tab }
import ./bookings { Bookings }
import ./samples { SmallBook, cell, march }

with test_tabs, Bookings = SmallBook {}

test "the figures add up the chosen nights" {
  tab = open_tab("/")
  expect tab.texts(css(".pace header")) == [
    "Tue Mar 2 – Mon Mar 15 On pace All hotels · All channels, against Tue Mar 3 – Mon Mar 16, 2026",
  ]
  expect tab.texts(css(".figures div")) == [
    "Sold so far 184 1 fewer than at this point last year",
    "Still to come +31 Usual late bookings, less cancellations",
    "Projected to fill 3% Of the rooms. Last year ended at 4%",
    "Left empty 6,785 Of 7,000 room nights",
  ]
}

test "a night with nothing sold in either year is level" {
  tab = open_tab("/")
  tab.click(cell(march(30)))
  expect tab.texts(css(".figures div"))[0] == "Sold so far 0 The same as at this point last year"
}

test "the verdict is for what's chosen, and has a flag only when that's behind" {
  for (query, verdict, tone, flags) in [
    ("hotel=airport", "Behind", "behind", 1),
    ("hotel=harbor", "Ahead", "ahead", 0),
    ("hotel=harbor&channel=travel_sites", "Behind", "behind", 1),
  ] {
    tab = open_tab("/?{query}")
    expect tab.texts(css(".pace .verdict.{tone}")) == [verdict]
    expect tab.count(css(".pace .verdict svg")) == flags and tab.count(css(".figures .{tone}")) == 1
  }
}

test "one channel's empty rooms are said to be those that all channels leave" {
  tab = open_tab("/?channel=corporate")
  expect tab.texts(css(".figures div"))[3]
    == "Left empty 6,785 Of 7,000 room nights, after all channels"
}
