// The coming nights of the whole group. It's worked out once, and then only added up.
import ./days { Day, Span, nights_ahead }
import ./demand { Curves }
import ./hotel_night { HotelNight }
import ./hotels { Channel, Hotel, Scope }
import ./meaning
import ./pace { Pace }
import ./projected_range { ProjectedRange }
import ./reservations { Reservation, max_lead }
import ./set_aside { Entry }
import ./sum_promises

pub type Outlook {
  pub readonly today: Day,
  // The reservations that it was worked out from. Only proofs read them, so they aren't stored.
  pub readonly book: ProofOnly<List<Reservation>>,
  pub readonly aside: List<Entry>,
  hotels: List<List<HotelNight>>,
}
  claim @hotels.size == Hotel.all.size
  claim every i, nights in @hotels {
    nights.size == nights_ahead and nights.all(night => night.hotel == Hotel.all[i])
  }
  claim every nights in @hotels {
    every i, night in nights {
      night.days_left == i + 1 and night.follows(@book, @aside, @today)
    }
  }

pub fn Outlook.new(reservations: [Reservation], today: Day, aside: [Entry] = []) -> Outlook {
  claim result.today == today and result.book == reservations and result.aside == aside

  Outlook {
    today,
    book: proof_only(reservations),
    aside,
    hotels: Hotel.all.map(hotel => hotel_night.project(reservations, aside, hotel, today)),
  }
}

pub fn Outlook.nights(self) -> Span {
  claim result.first == @today + 1 and result.last == @today + 84

  days.coming_nights(@today)
}

fn Outlook.at(self, hotel: Hotel, night: Day) -> read HotelNight {
  claim result.hotel == hotel and result.days_left == night - @today
  claim result.follows(@book, @aside, @today)

  @hotels[Int(hotel)][night - @today - 1]
}

pub fn Outlook.pace(self, scope: Scope, span: Span) -> Pace {
  require @nights().has(span.first) and @nights().has(span.last)
  claim meaning.is_pace_of(result, @book, @aside, @today, scope, span.first, span.last)
  claim 0 <= result.projected <= result.available
  claim result.available == (span.last - span.first + 1) * scope.hotels().sum(hotel => hotel.rooms)

  var total = Pace {}
  for night in span.first..=span.last {
    invariant meaning.is_pace_of(total, @book, @aside, @today, scope, span.first, night - 1)

    total = total.plus(@pace_on(scope, night))
  }

  total
}

fn Outlook.pace_on(self, scope: Scope, night: Day) -> Pace {
  require @nights().has(night)
  spec days_left = night - @today
  claim 0 <= result.projected <= result.available and result.available == meaning.rooms(scope)
  claim result.sold == meaning.this_year(@book, @aside, scope, @today, night, days_left)
  claim result.sold_last_year == meaning.last_year(@book, @aside, scope, night, days_left)
  claim result.projected == meaning.this_year(@book, @aside, scope, @today, night, 0)
  claim result.final_last_year == meaning.last_year(@book, @aside, scope, night, 0)

  chosen = scope.hotels()
  var total = Pace {}
  for i, hotel in chosen {
    spec done = chosen[..i]

    invariant total.available == done.sum(it => it.rooms)
    invariant total.sold == done.sum(
      it => meaning.this_year(@book, @aside, Scope { ..scope, hotel: it }, @today, night, days_left)
    )
    invariant total.sold_last_year == done.sum(
      it => meaning.last_year(@book, @aside, Scope { ..scope, hotel: it }, night, days_left)
    )
    invariant total.projected == done.sum(
      it => meaning.this_year(@book, @aside, Scope { ..scope, hotel: it }, @today, night, 0)
    )
    invariant total.final_last_year
      == done.sum(it => meaning.last_year(@book, @aside, Scope { ..scope, hotel: it }, night, 0))

    at = @at(hotel, night)
    proof hotel_night.curves_add_up(at, @book, @aside, @today, scope.channel, 0)
    proof hotel_night.curves_add_up(at, @book, @aside, @today, scope.channel, days_left)
    total = total.plus(at.pace(scope.channel))
  }

  proof sum_promises.hotels_curves_add_up(@book, @aside, scope, @today, night, 0)
  proof sum_promises.hotels_curves_add_up(@book, @aside, scope, @today, night, days_left)
  total
}

// The figures for each coming night, beginning with tomorrow's.
pub fn Outlook.by_night(self, scope: Scope) -> List<Pace> {
  claim result.size == nights_ahead
  claim every i, pace in result {
    meaning.is_pace_of(pace, @book, @aside, @today, scope, @today + 1 + i, @today + 1 + i)
  }

  List.filled_by(nights_ahead, i => @pace(scope, Span.single(@today + 1 + i)))
}

// A room that one channel doesn't sell isn't empty if another does, so this counts them all.
pub fn Outlook.left_empty(self, scope: Scope, span: Span) -> Int {
  claim result >= 0
  claim result
    == span.size() * meaning.rooms(scope) - range_list(span.first, span.last + 1).sum(night => {
      meaning.this_year(@book, @aside, Scope { hotel: scope.hotel }, @today, night, 0)
    })

  whole = @pace(Scope { hotel: scope.hotel }, span)
  whole.available - whole.projected
}

// The range is for whole hotels, so a channel has none.
pub fn Outlook.range(self, scope: Scope, span: Span) -> ProjectedRange? {
  require @nights().has(span.first) and @nights().has(span.last)
  claim (result is none) == (scope.channel is not none)
  claim if result is some(range) {
    range.low == meaning.low(@book, @aside, @today, scope, span.first, span.last)
      and range.high == meaning.high(@book, @aside, @today, scope, span.first, span.last)
  }

  // The projection is never outside the range, and the range is never past empty or full.
  spec projected = range_list(span.first, span.last + 1)
    .sum(night => meaning.this_year(@book, @aside, scope, @today, night, 0))
  claim if result is some(range) {
    0 <= range.low <= projected <= range.high <= span.size() * meaning.rooms(scope)
  }

  if scope.channel is not none { return none }
  var total = ProjectedRange {}
  for night in span.first..=span.last {
    invariant total.low == meaning.low(@book, @aside, @today, scope, span.first, night - 1)
    invariant total.high == meaning.high(@book, @aside, @today, scope, span.first, night - 1)
    invariant 0
      <= total.low
      <= range_list(span.first, night)
        .sum(it => meaning.this_year(@book, @aside, scope, @today, it, 0))
      <= total.high
      <= (night - span.first) * meaning.rooms(scope)

    total = total.plus(@range_on(scope, night))
  }

  total
}

fn Outlook.range_on(self, scope: Scope, night: Day) -> ProjectedRange {
  require @nights().has(night) and scope.channel is none
  spec hotels = meaning.hotels_in(scope)
  claim result.low == hotels.sum(it => meaning.low_in(@book, @aside, it, @today, night))
  claim result.high == hotels.sum(it => meaning.high_in(@book, @aside, it, @today, night))
  claim 0
    <= result.low
    <= meaning.this_year(@book, @aside, scope, @today, night, 0)
    <= result.high
    <= meaning.rooms(scope)

  chosen = scope.hotels()
  var total = ProjectedRange {}
  for i, hotel in chosen {
    spec done = chosen[..i]

    invariant total.low == done.sum(it => meaning.low_in(@book, @aside, it, @today, night))
    invariant total.high == done.sum(it => meaning.high_in(@book, @aside, it, @today, night))
    invariant 0
      <= total.low
      <= done.sum(it => meaning.projected_in(@book, @aside, it, none, @today, night, 0))
      <= total.high
      <= done.sum(it => it.rooms)

    total = total.plus(@range_in(hotel, night))
  }

  total
}

fn Outlook.range_in(self, hotel: Hotel, night: Day) -> ProjectedRange {
  require @nights().has(night)
  claim result.low == meaning.low_in(@book, @aside, hotel, @today, night)
  claim result.high == meaning.high_in(@book, @aside, hotel, @today, night)
  claim 0
    <= result.low
    <= meaning.projected_in(@book, @aside, hotel, none, @today, night, 0)
    <= result.high
    <= hotel.rooms

  at = @at(hotel, night)
  proof hotel_night.curves_add_up(at, @book, @aside, @today, none, 0)
  proof hotel_night.curves_add_up(at, @book, @aside, @today, none, at.days_left)
  prove at.gains == meaning.gains(@book, @aside, hotel, @today, night)

  at.range()
}

// Adds up the nights' curves, lined up by the days before each night.
pub fn Outlook.curves(self, scope: Scope, span: Span) -> Curves {
  claim meaning.are_curves_of(result, @book, @aside, @today, scope, span.first, span.last)

  // Where any of the nights is projected, the curve never goes above their rooms.
  claim every lead in 0..=max_lead {
    lead >= span.last - @today
      or result.this_year[lead] <= (span.last - span.first + 1) * meaning.rooms(scope)
  }

  var total = Curves {
    this_year: List.filled(max_lead + 1, 0),
    last_year: List.filled(max_lead + 1, 0),
  }

  for night in span.first..=span.last {
    spec done = range_list(span.first, night)

    invariant every lead in 0..=max_lead {
      total.this_year[lead]
          == done.sum(it => meaning.plotted(@book, @aside, scope, @today, span.last, it, lead))
        and total.last_year[lead]
          == done.sum(it => meaning.last_year(@book, @aside, scope, it, lead))
    }

    invariant every lead in 0..=max_lead {
      lead >= span.last - @today
        or total.this_year[lead] <= (night - span.first) * meaning.rooms(scope)
    }

    @add_night(edit total, scope, night, span.last)
  }

  total
}

// `last` is the last of the chosen nights.
fn Outlook.add_night(self, edit total: Curves, scope: Scope, night: Day, last: Day) {
  claim every lead in 0..=max_lead {
    lead >= last - @today
      or total.this_year[lead] <= (old total).this_year[lead] + meaning.rooms(scope)
  }

  claim every lead in 0..=max_lead {
    total.this_year[lead]
        == (old total).this_year[lead]
          + meaning.plotted(@book, @aside, scope, @today, last, night, lead)
      and total.last_year[lead]
        == (old total).last_year[lead] + meaning.last_year(@book, @aside, scope, night, lead)
  } by {
    sum_promises.hotels_curves_add_up(@book, @aside, scope, @today, night, lead)
    sum_promises.plotted_hotels_add_up(@book, @aside, scope, @today, last, night, lead)
  }

  chosen = scope.hotels()
  for i, hotel in chosen {
    invariant every lead in 0..=max_lead {
      lead >= last - @today
        or total.this_year[lead] <= (old total).this_year[lead] + chosen[..i].sum(it => it.rooms)
    }

    invariant every lead in 0..=max_lead {
      total.this_year[lead] - (old total).this_year[lead] == chosen[..i].sum(it => {
        meaning.plotted(@book, @aside, Scope { ..scope, hotel: it }, @today, last, night, lead)
      })
    }

    invariant every lead in 0..=max_lead {
      total.last_year[lead] - (old total).last_year[lead] == chosen[..i].sum(it => {
        meaning.last_year(@book, @aside, Scope { ..scope, hotel: it }, night, lead)
      })
    }

    @add_hotel(edit total, hotel, scope.channel, night, last)
  }
}

fn Outlook.add_hotel(
  self,
  edit total: Curves,
  hotel: Hotel,
  channel: Channel?,
  night: Day,
  last: Day,
) {
  require @nights().has(last)

  // Where any chosen night is projected, no hotel's night counts for more than its own rooms.
  claim every lead in 0..=max_lead {
    lead >= last - @today or total.this_year[lead] <= (old total).this_year[lead] + hotel.rooms
  }

  spec scope = Scope { hotel, channel }
  claim every lead in 0..=max_lead {
    total.this_year[lead]
        == (old total).this_year[lead]
          + meaning.plotted(@book, @aside, scope, @today, last, night, lead)
      and total.last_year[lead]
        == (old total).last_year[lead] + meaning.last_year(@book, @aside, scope, night, lead)
  }

  at = @at(hotel, night)
  parts = at.curves(channel)
  prove every lead in 0..=max_lead {
    parts.sum(curves => curves.this_year[lead])
        == meaning.this_year(@book, @aside, scope, @today, night, lead)
      and parts.sum(curves => curves.last_year[lead])
        == meaning.last_year(@book, @aside, scope, night, lead)
  } by {
    hotel_night.curves_add_up(at, @book, @aside, @today, channel, lead)
  }

  for lead in 0..=max_lead {
    invariant every done in 0..lead {
      total.this_year[done]
        == (old total).this_year[done]
          + meaning.plotted(@book, @aside, scope, @today, last, night, done)
    }

    // A night that's known, at a point that's still projected, counts only guests who have a room.
    if at.days_left <= lead < last - @today {
      proof hotel_night.known_point_is_counted(at, @book, @aside, @today, lead)
      total.this_year[lead] += at.housed(channel, lead)
    } else {
      total.this_year[lead] += parts.sum(curves => curves.this_year[lead])
    }
  }

  for i, curves in parts {
    invariant every lead in 0..=max_lead {
      total.last_year[lead]
        == (old total).last_year[lead] + parts[..i].sum(it => it.last_year[lead])
    }

    for lead, rooms in curves.last_year { total.last_year[lead] += rooms }
  }
}
