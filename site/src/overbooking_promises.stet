// What only an overbooked hotel can do to the curves. These are about meaning.stet, which the code
// agrees with.
import ./hotels { Hotel, Scope }
import ./meaning { hotels_in, housed_in, plotted, rooms, this_year }
import ./reservations { Reservation, rooms_sold, within }
import ./set_aside { Entry }
import ./sum_promises

// Whether a hotel has, on some day up to today, had more sold for `night` than it has rooms.
pub spec fn was_overbooked(book: [Reservation], hotel: Hotel, today: Int, night: Int) -> Bool {
  any day: Int {
    day <= today and rooms_sold(within(book, Scope { hotel }), night, day) > hotel.rooms
  }
}

// Only rooms that were really sold can take a night's curve above a full house.
pub proof fn only_overbooking_passes_full(
  book: [Reservation],
  aside: [Entry],
  hotel: Hotel?,
  today: Int,
  night: Int,
  lead: Int,
) {
  require every one in hotels_in(Scope { hotel }) { not was_overbooked(book, one, today, night) }
  claim this_year(book, aside, Scope { hotel }, today, night, lead) <= rooms(Scope { hotel })

  sum_promises.hotels_curves_add_up(book, aside, Scope { hotel }, today, night, lead)
}

// Unless a hotel has been overbooked, a night counts the same whichever others are chosen with it.
pub proof fn only_overbooking_is_cut(
  book: [Reservation],
  aside: [Entry],
  scope: Scope,
  today: Int,
  last: Int,
  night: Int,
  lead: Int,
) {
  require every hotel in hotels_in(scope) { not was_overbooked(book, hotel, today, night) }
  claim plotted(book, aside, scope, today, last, night, lead)
    == this_year(book, aside, scope, today, night, lead)

  if night - lead <= today {
    prove every hotel in hotels_in(scope) {
      housed_in(book, hotel, scope.channel, night, night - lead)
        == this_year(book, aside, Scope { ..scope, hotel }, today, night, lead)
    } by {
      sum_promises.channels_add_up(book, hotel, night, night - lead)
    }

    sum_promises.hotels_curves_add_up(book, aside, scope, today, night, lead)
  }
}
