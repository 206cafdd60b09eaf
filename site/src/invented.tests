import ./hotels { Scope }
import ./outlook { Outlook }
import ./samples { march }

// This is January 8, 2027.
const today = 20_826

test "the hotels sometimes sell out, and are never overbooked" {
  all = for_nights(Span { first: today, last: today + 14 })
  var sellouts = 0
  for hotel in Hotel.all {
    own = all.filter(it => it.hotel == hotel)
    for night in today..=today + 14 {
      curve = reservations.booking_curve(own, night)
      expect curve.all(rooms => rooms <= hotel.rooms)
      if curve.has(hotel.rooms) { sellouts += 1 }
    }
  }

  expect sellouts > 0
}

// A u16 reaches from 1970 to 2149.
test "whatever the date, each hotel has guests and none is overbooked" (night: u16) {
  set_time_limit(120s)
  all = for_nights(Span.single(night))
  for hotel in Hotel.all {
    curve = reservations.booking_curve(all.filter(it => it.hotel == hotel), night)
    expect curve[0] > 0 and curve.all(rooms => rooms <= hotel.rooms)
  }
}

test "some stays are long and some are canceled, between booking and arrival" {
  all = for_nights(Span.single(today))
  expect all.any(it => it.departure - it.arrival > 3) and all.any(it => it.canceled is not none)
  expect all.all(it => it.booked <= (it.canceled else it.booked) <= it.arrival)
}

test "a later visit finds the same past" {
  night = today + 20
  curves = [today, today + 5].map(day => reservations.booking_curve(reservations_on(day), night))
  expect curves[0][20..] == curves[1][20..]
  expect curves[0][..20].all(rooms => rooms == curves[0][20]) and curves[1][15] > curves[0][15]
}

// This starts from every reservation of a longer stretch, and not from those that the page is
// given.
test "last year's curves keep the stays that were later canceled, on every night that's read" {
  set_time_limit(120s)

  // The nights that are read begin on a Sunday in the first case, and end on a Monday in the
  // second.
  day = today + each(1, 3)
  (given, ever) = (reservations_on(day), for_nights(Span { first: day - 385, last: day - 259 }))
  for night in day + 1 - 378..=day + 84 - 350 {
    stays = ever.filter(it => it.arrival <= night < it.departure)
    expect stays.any(it => (it.canceled else it.booked) > it.booked)
    expect given.filter(it => it.arrival <= night < it.departure) == stays
  }
}

test "the projection comes close to how the nights turn out" {
  set_time_limit(120s)
  outlook = Outlook(reservations_on(today), today)
  outcome = for_nights(outlook.nights()).filter(it => it.canceled is none)
  var missed = 0
  for hotel in Hotel.all {
    own = outcome.filter(it => it.hotel == hotel)
    for night in today + 1..=today + 84 {
      projected = outlook.pace(Scope { hotel }, Span.single(night)).projected
      missed += (projected - own.count(it => it.covers(night))).abs()
    }
  }

  // On average, a hotel's night is missed by under 6% of its rooms.
  expect missed * 100 < 6 * 42_000
}

// README.md quotes this as a limit of the low and the high.
test "on March 1, 2027, 166 of the 504 hotel nights end outside their range" {
  set_time_limit(120s)
  outlook = Outlook(reservations_on(march(1)), march(1))
  outcome = for_nights(outlook.nights()).filter(it => it.canceled is none)
  var below = 0, above = 0
  for hotel in Hotel.all {
    own = outcome.filter(it => it.hotel == hotel)
    for night in march(2)..=march(85) {
      range = outlook.range(Scope { hotel }, Span.single(night)) else panic("no channel is chosen")
      guests = own.count(it => it.covers(night))
      if guests < range.low { below += 1 }
      if guests > range.high { above += 1 }
    }
  }

  expect (below, above) == (68, 98)
}
