// The events that make the invented years differ from each other.
import ./days { Day }
import ./hotels { Channel, Hotel }

// The diary repeats, so there's something to find on whatever day the page is opened. Its length
// doesn't divide 52, so an event never falls on the nights that it did last year.
const diary_weeks = 15

// Day 4 was a Monday.
const diary_start = 4

// An event with no `hotel` or `channel` affects them all. `factor` multiplies their demand.
pub table Event | label: Str | hotel: Hotel? | channel: Channel? | week: Int | weekday: Int
    | nights: Int | factor: F64 {
  crew       | "Airline crews away"   | :airport   | :corporate    | 8  | 0 | 11 | 0.3
  listing    | "Listing ranked lower" | :old_town  | :travel_sites | 10 | 2 | 6  | 0.45
  rival      | "Rival's price cut"    | :ring_road | none          | 2  | 0 | 9  | 0.65
  concerts   | "Stadium concerts"     | :arena     | none          | 7  | 3 | 3  | 1.6
  conference | "Conference"           | :campus    | :groups       | 4  | 0 | 4  | 3.0
  festival   | "Harbor festival"      | :harbor    | none          | 0  | 4 | 3  | 1.7
  fair       | "Trade fair"           | none       | none          | 5  | 1 | 3  | 1.22
  strike     | "Rail strike"          | none       | none          | 9  | 4 | 2  | 0.75
}

pub fn events_on(night: Day, hotel: Hotel) -> List<Event> {
  place = (night - diary_start).floor_mod(diary_weeks * 7)
  Event.all.filter(event => {
    first = event.week * 7 + event.weekday
    first <= place < first + event.nights and (event.hotel else hotel) == hotel
  })
}

test "no event falls on its nights of last year" {
  for night in 0..diary_weeks * 7 {
    for hotel in Hotel.all {
      earlier = events_on(days.last_year(night), hotel)
      expect not events_on(night, hotel).any(event => earlier.has(event))
    }
  }
}

test "the concerts fill one hotel, from Thursday to Saturday" {
  nights = List.filled_by(diary_weeks * 7, night => night)
  loud = nights.filter(night => events_on(night, :arena).has(:concerts))
  expect loud.map(days.weekday) == [3, 4, 5]
  expect not nights.any(night => events_on(night, :campus).has(:concerts))
}
