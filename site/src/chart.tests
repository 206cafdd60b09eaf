import test_tabs { BoundingBox, BrowserTab, TestColor, css, open_blank_tab, open_tab }
import ./bookings { Bookings }
import ./days { Day }
import ./hotels { Channel, Hotel }
import ./page_helpers { figures, fits_in, steps, style_percent }
import ./reservations { Reservation }
import ./samples { SmallBook, march, stays }

with test_tabs, Bookings = SmallBook {}

test "several nights are lined up by the days before each" {
  tab = open_tab("/")
  expect steps(tab, "sold") == "90,0 71,40 70,80 50,89 30,95 25,163 20,193 15,184 14,184"
  expect steps(tab, "projected") == "14,184 5,181 2,215 0,215"
  expect steps(tab, "last-year") == "90,0 71,60 70,120 60,145 40,185 5,170 2,270 0,270"
  expect tab.is_visible("Full: 7,000") and tab.is_visible("Today: 1–14 days to go")
}

test "the arrow keys read the curves, and say which points are projected" {
  tab = open_tab("/")
  tab.press_in("Read the curves", "left")
  expect tab.texts(css(".readout")) == ["15 days before This year 184 Last year 185 Gap −1"]
  for _ in 0..14 { tab.press("right") }
  expect tab.texts(css(".readout")) == ["1 day before Partly projected 215 Last year 270 Gap −55"]
  for _ in 0..2 { tab.press("right") }
  expect tab.texts(css(".readout")) == ["On the night Projected 215 Last year 270 Gap −55"]
}

test "the pointer reads the curves until it leaves" {
  tab = open_tab("/")
  tab.point_at("Read the curves", tab.bounding_box("Read the curves").width / 3.0, 50.0)
  expect tab.texts(css(".readout")) == ["60 days before This year 80 Last year 145 Gap −65"]
  tab.hover(css("figcaption"))
  expect tab.count(css(".readout")) == 0
}

test "the crosshair and its dots mark the point that's read, and the label is over today" {
  set_time_limit(120s)
  tab = open_tab("/?hotel=harbor&from=2027-03-12&to=2027-03-12")
  tab.resize(each(360, 1280), 800)
  tab.press_in("Read the curves", "left")

  // Twelve days before, the curves are at 36 and 45, and the top is 89.
  heights = [".sold", ".last-year"].map(dot => style_percent(tab, ".probe {dot}", "bottom"))
  expect heights == [40, 51] and style_percent(tab, ".probe .sold", "left") == 87
  area = tab.bounding_box(css(".plot"))
  expect (tab.bounding_box(css(".crosshair")).x - area.x - area.width * 78.0 / 90.0).abs() < 1.0
  label = tab.bounding_box(css(".today-label"))
  expect label.x < tab.bounding_box(css(".today")).x < label.x + label.width
}

test "the shading, the axis and today's line agree with the curves" {
  tab = open_tab("/?hotel=harbor&from=2027-03-12&to=2027-03-12")

  // Twelve days before, 36 rooms were sold, against 45 last year.
  for (shade, edges) in [("behind", "12,45 12,36"), ("ahead", "12,45 12,45")] {
    points = tab.attribute(css("polygon.{shade}"), "points") else ""
    expect points.words().list().filter(point => point.starts_with("12,")).join(" ") == edges
  }

  expect tab.texts(css(".rooms-tick span")) == ["0", "20", "40", "60", "80"]
  area = tab.bounding_box(css(".plot"))
  bottom = area.y + area.height
  room = (bottom - tab.bounding_box(css(".rooms-tick", text: "80")).y) / 80.0
  dot = tab.bounding_box(css(".dot.sold"))
  full = tab.bounding_box(css(".capacity"))
  expect (bottom - 43.0 * room - dot.y - dot.height / 2.0).abs() < 2.0
  expect (bottom - 72.0 * room - full.y - full.height).abs() < 2.0
  expect (bottom - 45.0 * room - tab.bounding_box(css("polygon.behind")).y).abs() < 2.0
  expect (tab.bounding_box(css(".today")).x - area.x - area.width * 79.0 / 90.0).abs() < 2.0
}

test "today's point is known, and tomorrow's is projected" {
  tab = open_tab("/?hotel=harbor&from=2027-03-12&to=2027-03-12")
  tab.press_in("Read the curves", "right")
  expect tab.texts(css(".readout")) == ["10 days before Projected 36 Last year 45 Gap −9"]
  tab.press("left")
  expect tab.texts(css(".readout")) == ["11 days before This year 36 Last year 45 Gap −9"]
  expect tab.attribute("Read the curves", "aria-valuetext")
    == "11 days before. This year: 36. Last year: 45."
}

test "the band covers the chosen nights' places on the axis" {
  // These nights are from 45 to 9 days away.
  tab = open_tab("/?from=2027-03-10&to=2027-04-15")
  expect ["left", "right"].map(side => style_percent(tab, ".today", side)) == [50, 10]
  expect tab.texts(css(".lead-tick")) == ["0", "15", "30", "45", "60", "75", "90"]
  expect style_percent(tab, ".lead-tick:first-of-type", "left") == 100
}

test "the axis reaches a full house, unless the curves are one channel's" {
  whole = open_tab("/")
  expect whole.texts(css(".rooms-tick span")) == ["0", "2,000", "4,000", "6,000"]
  expect whole.count(css(".capacity")) == 1

  // Last year peaked at 25, so the top is 28. The curves end at 3 and at 10.
  one = open_tab("/?hotel=harbor&channel=travel_sites&from=2027-03-12&to=2027-03-12")
  expect one.count(css(".capacity")) == 0
  expect [".dot.sold", ".dot.last-year"].map(dot => style_percent(one, dot, "bottom")) == [11, 36]
}

// The rooms that were sold on February 1, for Friday, March 12 and for the Saturday after it.
data Sale { hotel: Hotel = :harbor, channel: Channel = :website, friday: Size, saturday: Size }
data Weekend { sales: List<Sale> }

Weekend is Bookings {
  fn known_on(self, _today: Day) -> List<Reservation> {
    @sales.flat_map(it => {
      stays(it.friday, march(12), 39, hotel: it.hotel, channel: it.channel)
        + stays(it.saturday, march(13), 40, hotel: it.hotel, channel: it.channel)
    })
  }
}

const weekend = "/?from=2027-03-12&to=2027-03-13"

// Reads this year's curve at the end of the solid line, and on the two days after it.
fn readings(tab: BrowserTab) -> List<Text> {
  tab.focus("Read the curves")
  var found = List<Text>()
  for _ in 0..3 {
    found.push(tab.texts(css(".readout"))[0].cut_text(" Last year").0)
    tab.press("right")
  }

  found
}

test "an overbooked hotel's dotted curve stops at Full, and the real counts still show"
    with Bookings = Weekend { sales: [Sale { friday: 80, saturday: 80 }] } {
  tab = open_tab("{weekend}&hotel=harbor")
  expect readings(tab) == [
    "12 days before This year 160",
    "11 days before Partly projected 144",
    "10 days before Projected 144",
  ]
  expect tab.is_visible("Full: 144") and figures(tab).sold == "160"
  expect steps(tab, "sold") == "90,0 40,80 39,160 12,160"
  expect steps(tab, "projected") == "12,160 11,144 0,144"
  expect tab.texts(css("tbody tr"))[0] == "Fri Mar 12 Ahead 80 0 +80 −8 100% 72 0 0"
}

test "another night's spare rooms don't absorb the excess"
    with Bookings = Weekend { sales: [Sale { friday: 80, saturday: 40 }] } {
  expect readings(open_tab("{weekend}&hotel=harbor"))[..2]
    == ["12 days before This year 120", "11 days before Partly projected 112"]
}

const two_channels: List<Sale> = [
  Sale { friday: 60, saturday: 60 },
  Sale { channel: :travel_sites, friday: 20, saturday: 20 },
]

test "an overbooked night's channels share its rooms in proportion"
    with Bookings = Weekend { sales: two_channels } {
  for (channel, sold, housed) in [("website", 120, 108), ("travel_sites", 40, 36)] {
    expect readings(open_tab("{weekend}&hotel=harbor&channel={channel}"))[..2]
      == ["12 days before This year {sold}", "11 days before Partly projected {housed}"]
  }
}

const two_hotels: List<Sale> = [
  Sale { friday: 80, saturday: 80 },
  Sale { hotel: :airport, channel: :corporate, friday: 50, saturday: 50 },
]

test "another hotel's spare rooms don't absorb the excess"
    with Bookings = Weekend { sales: two_hotels } {
  expect readings(open_tab(weekend))[..2]
    == ["12 days before This year 260", "11 days before Partly projected 244"]
}

test "Sold so far is marked at its height, unless just one night is chosen" {
  tab = open_tab("/?hotel=harbor&from=2027-03-02&to=2027-03-29")
  expect tab.texts(css(".level")) == ["Full: 2,016", "Sold so far: 104"]
  expect steps(tab, "sold").ends_with(" 28,15")

  // These are 144 and 104. Last year ended at 150, so the top is 166.
  tab.visit("{weekend}&hotel=harbor")
  expect [".capacity", ".sold-so-far"].map(line => style_percent(tab, line, "bottom")) == [87, 63]
  tab.visit("/?hotel=harbor&from=2027-03-12&to=2027-03-12")
  expect tab.texts(css(".level")) == ["Full: 72"]
}

test "the axis reaches Sold so far when no curve does"
    with Bookings = Weekend { sales: [Sale { friday: 90, saturday: 90 }] } {
  // The solid line ends before these were booked, and the dotted one stops at 144. The top is 199.
  tab = open_tab("/?from=2027-03-12&to=2027-04-30&channel=website")
  expect tab.texts(css(".level")) == ["Sold so far: 180"]
  expect style_percent(tab, ".sold-so-far", "bottom") == 90
}

fn expect_clear_labels(tab: BrowserTab) {
  (area, labels) = (tab.bounding_box(css(".plot")), tab.bounding_boxes(css(".level span")))
  lines = tab.bounding_boxes(css(".level"))
    + [BoundingBox { ..tab.bounding_box(css(".today")), width: 1.0 }]
  expect labels.size == 2 and not labels[0].overlaps(labels[1])
  for label in labels {
    expect not lines.any(line => line.overlaps(label))
    expect area.x <= label.x and label.x + label.width <= area.x + area.width
    expect area.y <= label.y and label.y + label.height <= area.y + area.height
  }
}

// Against 144 rooms, these give nothing, a tie, and both sides of being close from below and above.
test "the two labels are apart, and clear of each other's lines, however much is sold"
    with Bookings = evenly(each(0, 64, 65, 72, 80, 81)) {
  set_time_limit(120s)
  tab = open_tab("{weekend}&hotel=harbor")
  for width in [320, 832, 1280] {
    tab.resize(width, 800)
    expect_clear_labels(tab)
  }
}

fn evenly(rooms: Size) -> Weekend { Weekend { sales: [Sale { friday: rooms, saturday: rooms }] } }

test "the labels move out of the way of today's line" with Bookings = bookings.Invented {} {
  set_time_limit(120s)
  tab = open_blank_tab()
  for (nearest, furthest) in [(1, 2), (1, 45), (1, 61), (2, 61), (83, 84), (1, 84)] {
    tab.visit("/?from={days.date_of(march(1) + nearest)}&to={days.date_of(march(1) + furthest)}")
    for width in [320, 832, 1280] {
      tab.resize(width, 800)
      expect_clear_labels(tab)
    }
  }

  expect tab.texts(css(".level")) == ["Full: 42,000", "Sold so far: 12,776"]
}

test "on a small phone, Full still fits to the left of today's line"
    with Bookings = bookings.Invented {} {
  set_time_limit(120s)

  // The last night is 60 days away, which is the furthest for which the labels stay at the left.
  tab = open_tab("/?from=2027-03-02&to=2027-04-30")
  tab.resize(320, 800)
  expect not tab.bounding_box(css(".capacity span")).overlaps(tab.bounding_box(css(".today")))
}

test "on a small phone, the readout of all twelve weeks stays on the screen"
    with Bookings = bookings.Invented {} {
  set_time_limit(120s)
  tab = open_tab("/?from=2027-03-02&to=2027-05-24")
  tab.resize(320, 800)
  tab.tap("Read the curves")
  readout = tab.bounding_box(css(".readout"))
  expect readout.x + readout.width <= 320.0
}

test "the labels that move along the chart stay inside its panel"
    with Bookings = bookings.Invented {} {
  set_time_limit(180s)
  tab = open_blank_tab()

  // Each layout is tried at its narrowest, and each label at the ends and around the middle.
  tab.resize(each(320, 544, 832, 1200), 800)
  for (nearest, furthest) in [(1, 1), (44, 46), (45, 46), (84, 84), (1, 84)] {
    tab.visit("/?from={days.date_of(march(1) + nearest)}&to={days.date_of(march(1) + furthest)}")
    expect fits_in(tab, ".pace", ".today-label")
  }

  width = tab.bounding_box("Read the curves").width
  for lead in [89.8, 45.0, 44.0, 0.2] {
    tab.point_at("Read the curves", width * (1.0 - lead / 90.0), 50.0)
    expect fits_in(tab, ".pace", ".readout")
  }
}
