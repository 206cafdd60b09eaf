// That the parts add up to the whole. These are about meaning.stet, and the code's proofs use them.
import ./capacity { Counts }
import ./hotels { Channel, Hotel, Scope }
import ./meaning {
  days_back, each_expected, each_sold, high, high_in, hotels_in, last_year, low, low_in, plotted,
  this_year,
}
import ./reservations { Reservation, rooms_sold, within }
import ./set_aside { Entry }

// No reservation is lost or counted twice when the page is split by channel, or by hotel.
pub proof fn channels_add_up(book: [Reservation], hotel: Hotel?, night: Int, day: Int) {
  claim rooms_sold(within(book, Scope { hotel }), night, day)
    == Channel.all.sum(channel => rooms_sold(within(book, Scope { hotel, channel }), night, day))
}

pub proof fn hotels_add_up(book: [Reservation], channel: Channel?, night: Int, day: Int) {
  claim rooms_sold(within(book, Scope { channel }), night, day)
    == Hotel.all.sum(hotel => rooms_sold(within(book, Scope { hotel, channel }), night, day))
}

// A night's own curves, for this year and for last, are the sums of its chosen hotels'.
pub proof fn hotels_curves_add_up(
  book: [Reservation],
  aside: [Entry],
  scope: Scope,
  today: Int,
  night: Int,
  lead: Int,
) {
  claim this_year(book, aside, scope, today, night, lead) == hotels_in(scope)
    .sum(hotel => this_year(book, aside, Scope { ..scope, hotel }, today, night, lead))
  claim last_year(book, aside, scope, night, lead)
    == hotels_in(scope).sum(hotel => last_year(book, aside, Scope { ..scope, hotel }, night, lead))

  if scope.hotel is some(hotel) {
    prove identical(scope, Scope { ..scope, hotel })
  } else {
    prove identical(scope, Scope { channel: scope.channel })
    hotels_add_up(book, scope.channel, night, night - lead)
  }
}

// The group's low and high are the sums of its hotels', for any nights.
pub proof fn hotels_ranges_add_up(
  book: [Reservation],
  aside: [Entry],
  today: Int,
  first: Int,
  last: Int,
) {
  claim low(book, aside, today, Scope {}, first, last)
    == Hotel.all.sum(hotel => low(book, aside, today, Scope { hotel }, first, last))
  claim high(book, aside, today, Scope {}, first, last)
    == Hotel.all.sum(hotel => high(book, aside, today, Scope { hotel }, first, last))

  sum_by_rows_or_columns(
    range_list(first, last + 1),
    Hotel.all,
    (night, hotel) => low_in(book, aside, hotel, today, night),
    night => hotels_in(Scope {}).sum(hotel => low_in(book, aside, hotel, today, night)),
    hotel => low(book, aside, today, Scope { hotel }, first, last),
  )
  sum_by_rows_or_columns(
    range_list(first, last + 1),
    Hotel.all,
    (night, hotel) => high_in(book, aside, hotel, today, night),
    night => hotels_in(Scope {}).sum(hotel => high_in(book, aside, hotel, today, night)),
    hotel => high(book, aside, today, Scope { hotel }, first, last),
  )
}

// At every point of the curves, the hotels add up to the group, and the channels to their hotel.
pub proof fn plotted_hotels_add_up(
  book: [Reservation],
  aside: [Entry],
  scope: Scope,
  today: Int,
  last: Int,
  night: Int,
  lead: Int,
) {
  claim plotted(book, aside, scope, today, last, night, lead) == hotels_in(scope).sum(hotel => {
    plotted(book, aside, Scope { ..scope, hotel }, today, last, night, lead)
  })

  hotels_curves_add_up(book, aside, scope, today, night, lead)
}

pub proof fn plotted_channels_add_up(
  book: [Reservation],
  aside: [Entry],
  hotel: Hotel,
  today: Int,
  last: Int,
  night: Int,
  lead: Int,
) {
  spec parts = Channel.all.map(
    channel => plotted(book, aside, Scope { hotel, channel }, today, last, night, lead)
  )
  claim plotted(book, aside, Scope { hotel }, today, last, night, lead) == parts.sum()
  claim last_year(book, aside, Scope { hotel }, night, lead)
    == Channel.all.sum(channel => last_year(book, aside, Scope { hotel, channel }, night, lead))

  compared = night - days_back(aside, hotel, night)
  channels_add_up(book, hotel, compared, compared - lead)
  if night - lead > today {
    sold = each_sold(book, hotel, today, night)
    expected = each_expected(book, aside, hotel, today, night, lead)
    prove parts == capacity.allotted(sold, expected, hotel.rooms)
    capacity.allotted_adds_up(Counts { each: sold }, Counts { each: expected }, hotel.rooms)
  } else if last - lead > today {
    sold = each_sold(book, hotel, night - lead, night)
    prove parts == capacity.scaled(sold, hotel.rooms)
    capacity.scaled_adds_up(Counts { each: sold }, hotel.rooms)
  } else {
    channels_add_up(book, hotel, night, night - lead)
  }
}
