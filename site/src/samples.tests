// Reservations and helpers for tests.
import test_tabs { BrowserTab, css }
import ./bookings { Bookings }
import ./days { Day, Span }
import ./hotels { Channel, Hotel }
import ./reservations { Reservation }
import ./set_aside { Entry, Name }

// Returns `count` stays of one night. `lead` and `canceled` are days before that night.
pub fn stays(
  count: Size,
  night: Day,
  lead: Int,
  canceled: Int? = none,
  hotel: Hotel = :harbor,
  channel: Channel = :website,
) -> List<Reservation> {
  List.filled(count, Reservation {
    hotel,
    channel,
    booked: night - lead,
    arrival: night,
    departure: night + 1,
    canceled: canceled.map(before => night - before),
  })
}

pub fn entry(first: Day, last: Day, hotel: Hotel? = :harbor, name: Name = "Regatta") -> Entry {
  Entry { name, hotel, nights: Span { first, last } }
}

// A page test's clock starts on Monday, March 1, 2027.
pub fn march(date: Int) -> Day { 20_877 + date }

// A book that's small enough to work out by hand. The Harbor has 72 rooms, and the Airport 120.
//
//                                  sold   last year then   usual gain   projected   last year's end
//   Fri 12  Harbor   website        30          20            +10          40             70
//   Fri 12  Harbor   travel sites    6          25             -3           3             10
//   Sat 13  Harbor   website        68          20            +10          72 (full)      70
//   Wed 10  Airport  corporate      40          60              0          40             60
//   Thu 11  Airport  corporate      40          60              0          40             60
//
// The usual gains are also added to the Fridays and Saturdays for two weeks on each side.
pub data SmallBook {}

pub SmallBook is Bookings {
  fn known_on(self, _today: Day) -> List<Reservation> {
    (friday, saturday) = (march(12), march(13))
    [
      stays(30, friday, 20),
      stays(9, friday, 50, canceled: 15),
      stays(6, friday, 30, channel: :travel_sites),
      stays(68, saturday, 25),
      List.filled(40, crew_stay(march(10))),
      stays(20, friday - 364, 40),
      stays(50, friday - 364, 2),
      stays(10, friday - 364, 60, channel: :travel_sites),
      stays(15, friday - 364, 60, canceled: 5, channel: :travel_sites),
      stays(20, saturday - 364, 40),
      stays(50, saturday - 364, 2),
      List.filled(60, crew_stay(march(10) - 364)),
    ].flat_map(group => group)
  }
}

// A day of March 2026. February 27 is -1.
pub fn last_march(date: Int) -> Day { march(date) - 365 }

// The Harbor's website has sold 30 rooms for Friday, March 12, and each of its like nights differs.
//
//   2026      last year then   last year's end
//   Feb 27          20               24
//   Mar 6           33               42
//   Mar 13          70               72
//   Mar 20          40               50
//   Mar 27          24               43
pub data FiveFridays {}

pub FiveFridays is Bookings {
  fn known_on(self, _today: Day) -> List<Reservation> { five_fridays() }
}

pub fn five_fridays() -> List<Reservation> {
  var book = stays(30, march(12), 30) + stays(3, last_march(6), 40, canceled: 5)
  for (date, early, late) in [(-1, 20, 4), (6, 30, 12), (13, 70, 2), (20, 40, 10), (27, 24, 19)] {
    book += stays(early, last_march(date), 40) + stays(late, last_march(date), 2)
  }

  book
}

// The same 30 rooms are sold, but each like night had one late booking, from a channel of its own.
pub fn five_channels() -> List<Reservation> {
  var book = stays(30, march(12), 30)
  for i, channel in Channel.all { book += stays(1, last_march(7 * i - 1), 2, channel: channel) }
  book
}

fn crew_stay(arrival: Day) -> Reservation {
  Reservation {
    hotel: :airport,
    channel: :corporate,
    booked: arrival - 70,
    arrival,
    departure: arrival + 2,
  }
}

// Reads one of the chart's lines from left to right, and returns its two ends and each point at
// which it changes, as "lead,rooms".
pub fn steps(tab: BrowserTab, line: Str) -> Text {
  drawn = tab.attribute(css("polyline.{line}"), "points") else panic("the line has no points")
  points = drawn.words().list().reversed()
  var kept = List<Text>()
  for i, point in points {
    if i == 0 or i == points.size - 1 or point.cut(',').1 != points[i - 1].cut(',').1 {
      kept.push(point)
    }
  }

  kept.join(" ")
}

pub fn cell(night: Day) -> Text { css("#night-{night}") }

pub fn chosen_nights(tab: BrowserTab) -> Text { tab.texts(css(".pace h2")).join("") }

pub fn choice(label: Str) -> Text { css(".choice", showing: label) }

pub fn chosen_scope(tab: BrowserTab) -> Text { tab.texts(css(".pace header strong")).join("") }

pub fn opener() -> Text { css(".opener") }

// Sends the open sheet's form under this name.
pub fn set_aside_as(tab: BrowserTab, name: Str) {
  tab.type("Name", name)
  tab.click("Set aside")
}

// Adds the first known event that has this name, and closes the sheet.
pub fn add_offer(tab: BrowserTab, name: Str) {
  tab.click(opener())
  row = tab.texts(css(".offers strong")).find(name) else panic("that isn't offered")
  tab.click(css(".offers li:nth-child({row + 1}) button"))
  tab.click("Close")
}

pub fn entry_names(tab: BrowserTab) -> List<Text> { tab.texts(css(".entries strong")) }

// Reads a length from an element's own style, to the nearest percent.
pub fn style_percent(tab: BrowserTab, selector: Str, property: Str) -> Int? {
  style = try tab.attribute(css(selector), "style")
  rest = try style.cut_text("{property}:").1
  (try rest.cut('%').0.trim().to_float()).round().to_int()
}
