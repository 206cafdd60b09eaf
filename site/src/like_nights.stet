// Which of last year's nights a hotel's coming night is judged by.
import ./days { Day }
import ./hotels { Hotel }
import ./meaning
import ./set_aside { Entry }

// The like nights are this many days ago, with the best match first. They're last year's matching
// night, and its weekday for two weeks on each side. That keeps to the season, and one odd night
// can't decide what's usual.
const all_five: List<Int> = [52, 53, 51, 54, 50].map(weeks => 7 * weeks)

fn ordinary(aside: [Entry], hotel: Hotel, night: Day) -> List<Int> {
  all_five.filter(ago => not aside.any(entry => entry.covers(hotel, night - ago)))
}

// How many days ago each night is that the projection averages. It's compared with the first.
pub fn used(aside: [Entry], hotel: Hotel, night: Day) -> List<Int> {
  claim result == meaning.like_nights(aside, hotel, night)

  left = ordinary(aside, hotel, night)
  if left.is_empty() { all_five } else { left }
}

pub fn compared_with(aside: [Entry], hotel: Hotel, night: Day) -> Day {
  claim result == night - meaning.days_back(aside, hotel, night)

  night - used(aside, hotel, night)[0]
}
