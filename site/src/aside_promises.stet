// What setting nights aside can never do. These are about meaning.stet, which the code agrees with.
import ./demand
import ./hotels { Channel, Hotel, Scope }
import ./meaning {
  has_ordinary_night, high_in, is_behind, is_set_aside, last_year, low_in, plotted, this_year,
}
import ./reservations { Reservation, max_lead, rooms_sold, within }
import ./set_aside { Entry }
import ./sum_promises

// Whether each of a hotel's channels had, on every day, sold as much for `night` in both books.
spec fn sold_alike(book: [Reservation], other: [Reservation], hotel: Hotel, night: Int) -> Bool {
  every channel: Channel {
    every day: Int {
      rooms_sold(within(book, Scope { hotel, channel }), night, day)
        == rooms_sold(within(other, Scope { hotel, channel }), night, day)
    }
  }
}

// Two books that differ only on past nights that are set aside give the same figures, curves and
// flags.
pub proof fn sales_that_are_set_aside_change_nothing(
  book: [Reservation],
  other: [Reservation],
  aside: [Entry],
  hotel: Hotel,
  channel: Channel?,
  today: Int,
  last: Int,
  night: Int,
  lead: Int,
) {
  // These take in every date, and keep the sums within what `every` goes over.
  require night.abs() <= 1_000_000_000 and today.abs() <= 1_000_000_000 and 0 <= lead <= max_lead
  require today < night and has_ordinary_night(aside, hotel, night)
  require every stayed: Int {
    (stayed <= today and is_set_aside(aside, hotel, stayed))
      or sold_alike(book, other, hotel, stayed)
  }

  spec scope = Scope { hotel, channel }
  claim last_year(book, aside, scope, night, lead) == last_year(other, aside, scope, night, lead)
  claim this_year(book, aside, scope, today, night, lead)
    == this_year(other, aside, scope, today, night, lead)
  claim plotted(book, aside, scope, today, last, night, lead)
    == plotted(other, aside, scope, today, last, night, lead)
  claim is_behind(book, aside, today, scope, night) == is_behind(other, aside, today, scope, night)

  like = meaning.like_nights(aside, hotel, night)
  unfold meaning.like_nights(aside, hotel, night)
  prove every ago in like {
    350 <= ago <= 378 and not is_set_aside(aside, hotel, night - ago)
  }

  prove every ago in like { sold_alike(book, other, hotel, night - ago) }
  prove sold_alike(book, other, hotel, night)
  prove every one: Channel {
    demand.expected(within(book, Scope { hotel, channel: one }), like, today, night, lead)
      == demand.expected(within(other, Scope { hotel, channel: one }), like, today, night, lead)
  } by {
    sums_are_alike(book, other, like, hotel, one, night, lead)
    sums_are_alike(book, other, like, hotel, one, night, night - today)
  }

  prove identical(
    meaning.each_expected(book, aside, hotel, today, night, lead),
    meaning.each_expected(other, aside, hotel, today, night, lead),
  )
  prove every day in [today, night - lead] {
    identical(
      meaning.each_sold(book, hotel, day, night),
      meaning.each_sold(other, hotel, day, night),
    )
  }

  compared = night - like[0]
  totals_are_alike(book, other, hotel, channel, compared, compared - lead)
  totals_are_alike(book, other, hotel, channel, compared, compared - (night - today))
  totals_are_alike(book, other, hotel, channel, night, night - lead)
  totals_are_alike(book, other, hotel, channel, night, today)
}

// They give the same low and high too.
pub proof fn sales_that_are_set_aside_change_no_range(
  book: [Reservation],
  other: [Reservation],
  aside: [Entry],
  hotel: Hotel,
  today: Int,
  night: Int,
) {
  require night.abs() <= 1_000_000_000 and today.abs() <= 1_000_000_000
  require today < night and has_ordinary_night(aside, hotel, night)
  require every stayed: Int {
    (stayed <= today and is_set_aside(aside, hotel, stayed))
      or sold_alike(book, other, hotel, stayed)
  }

  claim low_in(book, aside, hotel, today, night) == low_in(other, aside, hotel, today, night)
  claim high_in(book, aside, hotel, today, night) == high_in(other, aside, hotel, today, night)

  sales_that_are_set_aside_change_nothing(book, other, aside, hotel, none, today, night, night, 0)
  totals_are_alike(book, other, hotel, none, night, today)

  like = meaning.like_nights(aside, hotel, night)
  unfold meaning.like_nights(aside, hotel, night)
  prove every ago in like {
    350 <= ago <= 378 and not is_set_aside(aside, hotel, night - ago)
  }

  prove every ago in like {
    demand.gained(within(book, Scope { hotel }), ago, today, night)
      == demand.gained(within(other, Scope { hotel }), ago, today, night)
  } by {
    totals_are_alike(book, other, hotel, none, night - ago, night - ago)
    totals_are_alike(book, other, hotel, none, night - ago, today - ago)
  }

  prove identical(
    meaning.gains(book, aside, hotel, today, night),
    meaning.gains(other, aside, hotel, today, night),
  )
}

proof fn sums_are_alike(
  book: [Reservation],
  other: [Reservation],
  like: [Int],
  hotel: Hotel,
  channel: Channel,
  night: Int,
  lead: Int,
) {
  require night.abs() <= 1_000_000_000 and lead.abs() <= 2_000_000_000
  require every ago in like {
    350 <= ago <= 378 and sold_alike(book, other, hotel, night - ago)
  }

  claim demand.sold_on_like_nights(within(book, Scope { hotel, channel }), like, night, lead)
    == demand.sold_on_like_nights(within(other, Scope { hotel, channel }), like, night, lead)
}

proof fn totals_are_alike(
  book: [Reservation],
  other: [Reservation],
  hotel: Hotel,
  channel: Channel?,
  night: Int,
  day: Int,
) {
  require sold_alike(book, other, hotel, night)
  claim rooms_sold(within(book, Scope { hotel, channel }), night, day)
    == rooms_sold(within(other, Scope { hotel, channel }), night, day)

  sum_promises.channels_add_up(book, hotel, night, day)
  sum_promises.channels_add_up(other, hotel, night, day)
}

pub proof fn this_years_sales_stay(
  book: [Reservation],
  aside: [Entry],
  scope: Scope,
  today: Int,
  night: Int,
  lead: Int,
) {
  require night - lead <= today
  claim this_year(book, aside, scope, today, night, lead)
    == this_year(book, [], scope, today, night, lead)
}

// Two lists that differ only in other hotels' entries give a hotel the same figures and curves.
pub proof fn other_hotels_entries_change_nothing(
  book: [Reservation],
  aside: [Entry],
  other: [Entry],
  hotel: Hotel,
  channel: Channel?,
  today: Int,
  last: Int,
  night: Int,
  lead: Int,
) {
  require every entry in aside { (entry.hotel else hotel) != hotel or other.has(entry) }
  require every entry in other { (entry.hotel else hotel) != hotel or aside.has(entry) }

  spec scope = Scope { hotel, channel }
  claim last_year(book, aside, scope, night, lead) == last_year(book, other, scope, night, lead)
  claim this_year(book, aside, scope, today, night, lead)
    == this_year(book, other, scope, today, night, lead)
  claim plotted(book, aside, scope, today, last, night, lead)
    == plotted(book, other, scope, today, last, night, lead)
  claim low_in(book, aside, hotel, today, night) == low_in(book, other, hotel, today, night)
  claim high_in(book, aside, hotel, today, night) == high_in(book, other, hotel, today, night)

  prove every stayed: Int {
    is_set_aside(aside, hotel, stayed) == is_set_aside(other, hotel, stayed)
  }

  unfold meaning.like_nights(aside, hotel, night)
  unfold meaning.like_nights(other, hotel, night)
  prove identical(
    meaning.like_nights(aside, hotel, night),
    meaning.like_nights(other, hotel, night),
  )
}

// With an empty list, last year is 52 weeks ago, and the usual gain is a fifth of five nights'.
pub proof fn an_empty_list_changes_nothing(
  book: [Reservation],
  scope: Scope,
  hotel: Hotel,
  today: Int,
  night: Int,
  lead: Int,
) {
  claim last_year(book, [], scope, night, lead)
    == rooms_sold(within(book, scope), night - 364, night - 364 - lead)

  spec gain = [378, 371, 364, 357, 350].sum(ago => {
    rooms_sold(book, night - ago, night - ago - lead) - rooms_sold(book, night - ago, today - ago)
  })

  claim demand.expected(book, meaning.like_nights([], hotel, night), today, night, lead)
    == max(0, rooms_sold(book, night, today) + (gain + 2).floor_div(5))

  prove every one: Hotel {
    meaning.like_nights([], one, night) == [364, 371, 357, 378, 350]
  }

  if scope.hotel is some(one) {
    prove identical(scope, Scope { ..scope, hotel: one })
  } else {
    prove identical(scope, Scope { channel: scope.channel })
    sum_promises.hotels_add_up(book, scope.channel, night - 364, night - 364 - lead)
  }
}
