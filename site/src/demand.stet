// Projects one channel of one hotel, by adding the late bookings that are usually still to come.
// Nothing here knows how many rooms the hotel has.
import ./days { Day, Span, nights_ahead }
import ./reservations { Curve, Reservation, booking_curve, max_lead, rooms_sold }

// What's usual is judged from last year's matching night, and from the same weekday in the two
// weeks on each side of it. That keeps to the season, and one odd night can't decide it.
const reach = 14

// `this_year` is what was sold for the leads that have passed, and is projected for the rest.
pub data Curves { this_year: Curve, last_year: Curve }

// The rooms that last year's five nights like `night` had sold between them, at one lead.
pub spec fn sold_on_similar_nights(reservations: [Reservation], night: Int, lead: Int) -> Int {
  [378, 371, 364, 357, 350].sum(ago => rooms_sold(reservations, night - ago, night - ago - lead))
}

// What's sold today, plus what the similar nights gained on average from this point until `lead`,
// to the nearest room. A gain is net of cancellations, so it can be a loss.
pub spec fn expected(reservations: [Reservation], today: Int, night: Int, lead: Int) -> Int {
  gain = sold_on_similar_nights(reservations, night, lead)
    - sold_on_similar_nights(reservations, night, night - today)
  max(0, rooms_sold(reservations, night, today) + (gain + 2).floor_div(5))
}

// Every point that has already happened counts just the reservations that were live then.
pub spec fn Curves.has_history(self, reservations: [Reservation], today: Int, night: Int) -> Bool {
  every lead in 0..=max_lead {
    @last_year[lead] == rooms_sold(reservations, night - 364, night - 364 - lead)
      and (night - lead > today
        or @this_year[lead] == rooms_sold(reservations, night, night - lead))
  }
}

// The nights of last year that a forecast reads.
pub fn history_needed(today: Day) -> Span {
  coming = days.coming_nights(today)
  Span { first: days.last_year(coming.first) - reach, last: days.last_year(coming.last) + reach }
}

// Returns the demand for each coming night, beginning with tomorrow's.
pub fn forecast(reservations: [Reservation], today: Day) -> List<Curves> {
  claim result.size == nights_ahead
  claim every i in 0..nights_ahead { result[i].has_history(reservations, today, today + 1 + i) }
  claim every i in 0..nights_ahead {
    every lead in 0..=i {
      result[i].this_year[lead] == expected(reservations, today, today + 1 + i, lead)
    }
  }

  past = history_needed(today)
  history = List.filled_by(past.size(), i => booking_curve(reservations, past.first + i))
  List.filled_by(nights_ahead, i => {
    booked = booking_curve(reservations, today + 1 + i)
    similar = similar_nights(history, i + reach)
    prove every lead in 0..=max_lead {
      similar[lead] == sold_on_similar_nights(reservations, today + 1 + i, lead)
    }

    Curves { this_year: add_late_bookings(booked, similar, i + 1), last_year: history[i + reach] }
  })
}

// Adds up the curves of the night `at`, and of its weekday in the weeks on each side.
fn similar_nights(history: [Curve], at: Int) -> Curve {
  List.filled_by(max_lead + 1, lead => [-14, -7, 0, 7, 14].sum(step => history[at + step][lead]))
}

// Replaces the part of `booked` that hasn't happened yet.
fn add_late_bookings(booked: Curve, similar: Curve, days_left: Int) -> Curve {
  List.filled_by(max_lead + 1, lead => {
    if lead >= days_left { return booked[lead] }
    max(0, booked[days_left] + nearest_fifth(similar[lead] - similar[days_left]))
  })
}

fn nearest_fifth(total: Int) -> Int { (total + 2).floor_div(5) }
