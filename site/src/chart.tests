import test_tabs { css, open_tab }
import ./bookings { Bookings }
import ./samples { SmallBook, steps }

with test_tabs, Bookings = SmallBook {}

test "several nights are lined up by the days before each" {
  tab = open_tab("/")
  expect steps(tab, "sold") == "90,0 71,40 70,80 50,89 30,95 25,163 20,193 15,184 14,184"
  expect steps(tab, "projected") == "14,184 5,181 2,215 0,215"
  expect steps(tab, "last-year") == "90,0 71,60 70,120 60,145 40,185 5,170 2,270 0,270"
  expect tab.is_visible("Full: 7,000") and tab.is_visible("Today: 1–14 days to go")
}

test "the arrow keys read the curves, and say which points are projected" {
  tab = open_tab("/")
  tab.press_in("Read the curves", "left")
  expect tab.texts(css(".readout")) == ["15 days before This year 184 Last year 185 Gap −1"]
  for _ in 0..14 { tab.press("right") }
  expect tab.texts(css(".readout")) == ["1 day before Partly projected 215 Last year 270 Gap −55"]
  for _ in 0..2 { tab.press("right") }
  expect tab.texts(css(".readout")) == ["On the night Projected 215 Last year 270 Gap −55"]
}

test "the pointer reads the curves until it leaves" {
  tab = open_tab("/")
  tab.point_at("Read the curves", tab.bounding_box("Read the curves").width / 3.0, 50.0)
  expect tab.texts(css(".readout")) == ["60 days before This year 80 Last year 145 Gap −65"]
  tab.hover(css("figcaption"))
  expect tab.count(css(".readout")) == 0
}
