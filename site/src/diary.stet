// The events that make the invented years differ from each other.
import ./days { Day, Span }
import ./hotels { Channel, Hotel }

// The diary repeats, so there's something to find on whatever day the page is opened. Its length
// doesn't divide 52, so an event never falls on the nights that it did last year.
const diary_weeks = 15

// Day 4 was a Monday.
const diary_start = 4

// An event with no `hotel` or `channel` affects them all. `factor` multiplies their demand.
pub table Event | label: Str | hotel: Hotel? | channel: Channel? | week: Int | weekday: Int
    | nights: Int | factor: F64 {
  crew       | "Airline crews away"   | :airport   | :corporate    | 8  | 0 | 11 | 0.3
  listing    | "Listing ranked lower" | :old_town  | :travel_sites | 10 | 2 | 6  | 0.45
  rival      | "Rival's price cut"    | :ring_road | none          | 2  | 0 | 9  | 0.65
  concerts   | "Stadium concerts"     | :arena     | none          | 7  | 3 | 3  | 1.6
  conference | "Conference"           | :campus    | :groups       | 4  | 0 | 4  | 3.0
  festival   | "Harbor festival"      | :harbor    | none          | 0  | 4 | 3  | 1.7
  fair       | "Trade fair"           | none       | none          | 5  | 1 | 3  | 1.22
  strike     | "Rail strike"          | none       | none          | 9  | 4 | 2  | 0.75
}

pub fn Event.brings_extra_guests(self) -> Bool { @factor > 1.0 }

pub fn Event.is_setback(self) -> Bool { @factor < 1.0 }

pub fn events_on(night: Day, hotel: Hotel) -> List<Event> {
  place = (night - diary_start).floor_mod(diary_weeks * 7)
  Event.all.filter(event => {
    first = event.week * 7 + event.weekday
    first <= place < first + event.nights and (event.hotel else hotel) == hotel
  })
}

// Each time that an event touches `span`, with all of its nights, in the order that they begin.
pub fn events_touching(span: Span) -> List<(Event, Span)> {
  var found = List<(Event, Span)>()
  for event in Event.all {
    // This is the last time that it began, up to the span's first night.
    since = (span.first - diary_start - event.week * 7 - event.weekday).floor_mod(diary_weeks * 7)
    for first in span.first - since..=span.last by diary_weeks * 7 {
      last = first + event.nights - 1
      if last >= span.first { found.push((event, Span { first, last })) }
    }
  }

  found.sorted_by(it => it.1.first)
}

test "the events that touch some nights are those on any of them, whole" (first: u16, more: u8) {
  span = Span { first, last: Int(first) + more }
  var wanted = List<(Event, Span)>()
  for night in span.first - 14..=span.last {
    for event in Event.all {
      hotel = event.hotel else Hotel.arena
      begins = events_on(night, hotel).has(event) and not events_on(night - 1, hotel).has(event)
      if begins and night + event.nights > span.first {
        wanted.push((event, Span { first: night, last: night + event.nights - 1 }))
      }
    }
  }

  expect events_touching(span) == wanted
}

test "no event falls on its nights of last year" {
  for night in 0..diary_weeks * 7 {
    for hotel in Hotel.all {
      earlier = events_on(night - 52 * 7, hotel)
      expect not events_on(night, hotel).any(event => earlier.has(event))
    }
  }
}

test "the concerts fill one hotel, from Thursday to Saturday" {
  nights = List.filled_by(diary_weeks * 7, night => night)
  loud = nights.filter(night => events_on(night, :arena).has(:concerts))
  expect loud.map(days.weekday) == [3, 4, 5]
  expect not nights.any(night => events_on(night, :campus).has(:concerts))
}
