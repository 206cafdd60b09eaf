// Which of last year's nights a hotel's coming night is judged by.
import ./days { Day, Span }
import ./hotels { Hotel, Scope }
import ./meaning
import ./set_aside { Entry }

// The like nights are this many days ago, with the best match first. They're last year's matching
// night, and its weekday for two weeks on each side. That keeps to the season, and one odd night
// can't decide what's usual.
const all_five: List<Int> = [52, 53, 51, 54, 50].map(weeks => 7 * weeks)

const nearest = all_five.min() else panic("there are five")
const furthest = all_five.max() else panic("there are five")

// The nights of last year that are like any of the coming nights, from the first to the last.
pub fn history_needed(today: Day) -> Span {
  coming = days.coming_nights(today)
  Span { first: coming.first - furthest, last: coming.last - nearest }
}

// It's whole weeks ago, and not 365 days, so that a Friday is like a Friday. It may have been set
// aside, so a comparison has to go by `compared_with`.
pub fn best_match(night: Day) -> Day {
  claim days.weekday(result) == days.weekday(night)

  // No other day with that weekday is as near to the same date, even across a leap day.
  claim every year in 365..=366 { -3 <= night - year - result <= 3 }

  night - all_five[0]
}

fn ordinary(aside: [Entry], hotel: Hotel, night: Day) -> List<Int> {
  all_five.filter(ago => not aside.any(entry => entry.covers(hotel, night - ago)))
}

// How many days ago each night is that the projection averages. It's compared with the first.
pub fn used(aside: [Entry], hotel: Hotel, night: Day) -> List<Int> {
  claim result == meaning.like_nights(aside, hotel, night)

  left = ordinary(aside, hotel, night)
  if left.is_empty() { all_five } else { left }
}

pub fn compared_with(aside: [Entry], hotel: Hotel, night: Day) -> Day {
  claim result == night - meaning.days_back(aside, hotel, night)

  night - used(aside, hotel, night)[0]
}

// How many days back the chosen nights are compared, if that's the same for them all in every
// chosen hotel.
pub fn shared_days_back(aside: [Entry], scope: Scope, span: Span) -> Int? {
  claim every ago: Int {
    (result == ago) == every hotel in meaning.hotels_in(scope) {
      every night in span.first..=span.last { meaning.days_back(aside, hotel, night) == ago }
    }
  }

  chosen = scope.hotels()
  first = used(aside, chosen[0], span.first)[0]
  for i, hotel in chosen {
    invariant every done in chosen[..i] {
      every night in span.first..=span.last { meaning.days_back(aside, done, night) == first }
    }

    for night in span.first..=span.last {
      invariant every done in span.first..night { meaning.days_back(aside, hotel, done) == first }

      if used(aside, hotel, night)[0] != first { return none }
    }
  }

  first
}

// The nights that have all five of their like nights set aside.
pub fn with_none_ordinary(aside: [Entry], hotel: Hotel, span: Span) -> List<Day> {
  claim every night: Day {
    result.has(night) == (span.has(night) and not meaning.has_ordinary_night(aside, hotel, night))
  }

  var found = List<Day>()
  for night in span.first..=span.last {
    if ordinary(aside, hotel, night).is_empty() { found.push(night) }
  }

  found
}

// A hotel's night that's compared with another week, and the entries that cover its better matches.
pub data Swap { hotel: Hotel, compared: Day, causes: List<Entry> }

pub fn swaps(aside: [Entry], scope: Scope, night: Day) -> List<Swap> {
  scope.hotels().filter_map(hotel => swap_at(aside, hotel, night))
}

fn swap_at(aside: [Entry], hotel: Hotel, night: Day) -> Swap? {
  spec back = meaning.days_back(aside, hotel, night)
  claim (result is none) == (back == 364)
  claim if result is some(swap) { swap.hotel == hotel and swap.compared == night - back }

  compared = compared_with(aside, hotel, night)
  passed_over = all_five[..(all_five.find(night - compared) else panic("it's a like night"))]
  if passed_over.is_empty() { return none }
  causes = aside.filter(entry => passed_over.any(ago => entry.covers(hotel, night - ago)))
  Swap { hotel, compared, causes }
}
