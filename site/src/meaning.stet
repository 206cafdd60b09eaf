// What the page's figures and curves mean, in terms of the reservations and the nights that are set
// aside. None of this is built. The code works them out in its own way, and is proved to agree.
// What follows from these definitions is in the files whose names end in _promises.
import ./capacity
import ./days { Span }
import ./demand { Curves }
import ./hotels { Channel, Hotel, Scope }
import ./pace { Pace }
import ./reservations { Reservation, max_lead, rooms_sold, within }
import ./set_aside { Entry }

pub spec fn is_set_aside(aside: [Entry], hotel: Hotel, night: Int) -> Bool {
  any entry in aside {
    (entry.hotel is none or entry.hotel == hotel)
      and entry.nights.first <= night <= entry.nights.last
  }
}

pub spec fn has_ordinary_night(aside: [Entry], hotel: Hotel, night: Int) -> Bool {
  any ago in [350, 357, 364, 371, 378] { not is_set_aside(aside, hotel, night - ago) }
}

// How many days before `night` each of the nights is that its projection averages.
pub spec fn like_nights(aside: [Entry], hotel: Hotel, night: Int) -> [Int] {
  opaque

  claim result.size > 0

  all = [364, 371, 357, 378, 350]
  if not has_ordinary_night(aside, hotel, night) { return all }
  all.filter(ago => not is_set_aside(aside, hotel, night - ago))
}

// How many days before `night` the one is that it's compared with.
pub spec fn days_back(aside: [Entry], hotel: Hotel, night: Int) -> Int {
  like_nights(aside, hotel, night)[0]
}

// What each channel had sold for `night` at the end of `day`, in the order of `Channel.all`.
pub spec fn each_sold(book: [Reservation], hotel: Hotel, day: Int, night: Int) -> [Int] {
  Channel.all.map(channel => rooms_sold(within(book, Scope { hotel, channel }), night, day))
}

// What each of them would come to at `lead`, in a hotel with no limit.
pub spec fn each_expected(
  book: [Reservation],
  aside: [Entry],
  hotel: Hotel,
  today: Int,
  night: Int,
  lead: Int,
) -> [Int] {
  like = like_nights(aside, hotel, night)
  Channel.all.map(
    channel => demand.expected(within(book, Scope { hotel, channel }), like, today, night, lead)
  )
}

// A hotel's projection is what its channels expect between them, or else all of its rooms. One
// channel's is its share of that.
pub spec fn projected_in(
  book: [Reservation],
  aside: [Entry],
  hotel: Hotel,
  channel: Channel?,
  today: Int,
  night: Int,
  lead: Int,
) -> Int {
  expected = each_expected(book, aside, hotel, today, night, lead)
  one = channel else return min(expected.sum(), hotel.rooms)
  capacity.allotted(each_sold(book, hotel, today, night), expected, hotel.rooms)[Int(one)]
}

// A point on one night's curve is a count if its day has come, and is otherwise projected.
pub spec fn this_year(
  book: [Reservation],
  aside: [Entry],
  scope: Scope,
  today: Int,
  night: Int,
  lead: Int,
) -> Int {
  if night - lead <= today { return rooms_sold(within(book, scope), night, night - lead) }
  if scope.hotel is some(hotel) {
    return projected_in(book, aside, hotel, scope.channel, today, night, lead)
  }

  Hotel.all.sum(hotel => projected_in(book, aside, hotel, scope.channel, today, night, lead))
}

// What each of a hotel's like nights gained, over all channels together.
pub spec fn gains(
  book: [Reservation],
  aside: [Entry],
  hotel: Hotel,
  today: Int,
  night: Int,
) -> [Int] {
  own = within(book, Scope { hotel })
  like_nights(aside, hotel, night).map(ago => demand.gained(own, ago, today, night))
}

pub spec fn smallest(numbers: [Int]) -> Int {
  require numbers.size > 0
  claim numbers.has(result) and every number in numbers { result <= number }

  if numbers.size == 1 { numbers[0] } else { min(numbers[0], smallest(numbers[1..])) }
}

pub spec fn largest(numbers: [Int]) -> Int {
  require numbers.size > 0
  claim numbers.has(result) and every number in numbers { result >= number }

  if numbers.size == 1 { numbers[0] } else { max(numbers[0], largest(numbers[1..])) }
}

// What's sold plus the smallest gain, but no more than the projection, and no less than nothing.
pub spec fn low_in(
  book: [Reservation],
  aside: [Entry],
  hotel: Hotel,
  today: Int,
  night: Int,
) -> Int {
  opaque

  slow = rooms_sold(within(book, Scope { hotel }), night, today)
    + smallest(gains(book, aside, hotel, today, night))
  min(max(slow, 0), projected_in(book, aside, hotel, none, today, night, 0))
}

// What's sold plus the largest gain, but no less than the projection, and no more than the rooms.
pub spec fn high_in(
  book: [Reservation],
  aside: [Entry],
  hotel: Hotel,
  today: Int,
  night: Int,
) -> Int {
  opaque

  strong = rooms_sold(within(book, Scope { hotel }), night, today)
    + largest(gains(book, aside, hotel, today, night))
  max(min(strong, hotel.rooms), projected_in(book, aside, hotel, none, today, night, 0))
}

// What a hotel had sold for `night` at the end of `day`, or else all of its rooms. One channel's is
// its share of that, in proportion to what it had sold.
pub spec fn housed_in(
  book: [Reservation],
  hotel: Hotel,
  channel: Channel?,
  night: Int,
  day: Int,
) -> Int {
  sold = each_sold(book, hotel, day, night)
  one = channel else return min(sold.sum(), hotel.rooms)
  capacity.scaled(sold, hotel.rooms)[Int(one)]
}

// What one night counts for on the curve of chosen nights that end with `last`. Where that one is
// still projected, a night that's known counts only the guests who have a room.
pub spec fn plotted(
  book: [Reservation],
  aside: [Entry],
  scope: Scope,
  today: Int,
  last: Int,
  night: Int,
  lead: Int,
) -> Int {
  if night - lead <= today < last - lead {
    return hotels_in(scope).sum(hotel => housed_in(book, hotel, scope.channel, night, night - lead))
  }

  this_year(book, aside, scope, today, night, lead)
}

// Each hotel has its own night of last year.
pub spec fn last_year(
  book: [Reservation],
  aside: [Entry],
  scope: Scope,
  night: Int,
  lead: Int,
) -> Int {
  hotels_in(scope).sum(hotel => {
    compared = night - days_back(aside, hotel, night)
    rooms_sold(within(book, Scope { ..scope, hotel }), compared, compared - lead)
  })
}

pub spec fn hotels_in(scope: Scope) -> [Hotel] {
  if scope.hotel is some(hotel) { [hotel] } else { Hotel.all }
}

pub spec fn rooms(scope: Scope) -> Int { hotels_in(scope).sum(hotel => hotel.rooms) }

// Whether these are the figures for the nights from `first` to `last`.
pub spec fn is_pace_of(
  figures: Pace,
  book: [Reservation],
  aside: [Entry],
  today: Int,
  scope: Scope,
  first: Int,
  last: Int,
) -> Bool {
  (nights, own) = (range_list(first, last + 1), within(book, scope))
  figures.available == nights.size * rooms(scope)
    and figures.sold == nights.sum(night => rooms_sold(own, night, today))
    and figures.sold_last_year
      == nights.sum(night => last_year(book, aside, scope, night, night - today))
    and figures.projected == nights.sum(night => this_year(book, aside, scope, today, night, 0))
    and figures.final_last_year == nights.sum(night => last_year(book, aside, scope, night, 0))
}

// These two are the ends of the range for those nights.
pub spec fn low(
  book: [Reservation],
  aside: [Entry],
  today: Int,
  scope: Scope,
  first: Int,
  last: Int,
) -> Int {
  range_list(first, last + 1).sum(night => {
    hotels_in(scope).sum(hotel => low_in(book, aside, hotel, today, night))
  })
}

pub spec fn high(
  book: [Reservation],
  aside: [Entry],
  today: Int,
  scope: Scope,
  first: Int,
  last: Int,
) -> Int {
  range_list(first, last + 1).sum(night => {
    hotels_in(scope).sum(hotel => high_in(book, aside, hotel, today, night))
  })
}

// Whether these are the curves for those nights, lined up by the days before each.
pub spec fn are_curves_of(
  curves: Curves,
  book: [Reservation],
  aside: [Entry],
  today: Int,
  scope: Scope,
  first: Int,
  last: Int,
) -> Bool {
  nights = range_list(first, last + 1)
  every lead in 0..=max_lead {
    curves.this_year[lead]
        == nights.sum(night => plotted(book, aside, scope, today, last, night, lead))
      and curves.last_year[lead] == nights.sum(night => last_year(book, aside, scope, night, lead))
  }
}

// How many fewer rooms those nights have sold than at this point last year.
pub spec fn shortfall(
  book: [Reservation],
  aside: [Entry],
  today: Int,
  scope: Scope,
  span: Span,
) -> Int {
  (nights, own) = (range_list(span.first, span.last + 1), within(book, scope))
  nights.sum(night => last_year(book, aside, scope, night, night - today))
    - nights.sum(night => rooms_sold(own, night, today))
}

// Whether it's a coming night that should be flagged.
pub spec fn is_behind(
  book: [Reservation],
  aside: [Entry],
  today: Int,
  scope: Scope,
  night: Int,
) -> Bool {
  now = rooms_sold(within(book, scope), night, today)
  then = last_year(book, aside, scope, night, night - today)
  today < night <= today + 84 and now <= then - 5 and 10 * now <= 9 * then
}
