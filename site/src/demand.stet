// Projects one channel of one hotel, by adding the late bookings that are usually still to come.
// Nothing here knows how many rooms the hotel has.
import ./days { Day, nights_ahead }
import ./hotels { Hotel }
import ./like_nights
import ./meaning
import ./reservations { Curve, Reservation, booking_curve, max_lead, rooms_sold }
import ./set_aside { Entry }

// `this_year` is what was sold for the leads that have passed, and is projected for the rest.
pub data Curves { this_year: Curve, last_year: Curve }

// `gains` has what each like night gained from this point to its end, less cancellations.
pub data Forecast { curves: Curves, gains: List<Int> }

// The rooms that some like nights had sold between them, at one lead. `like` says how many days
// before `night` each of them is.
pub spec fn sold_on_like_nights(
  reservations: [Reservation],
  like: [Int],
  night: Int,
  lead: Int,
) -> Int {
  like.sum(ago => rooms_sold(reservations, night - ago, night - ago - lead))
}

// What's sold today, plus what the like nights gained on average from this point until `lead`,
// to the nearest room, with halves upward. A gain is net of cancellations, so it can be a loss.
pub spec fn expected(
  reservations: [Reservation],
  like: [Int],
  today: Int,
  night: Int,
  lead: Int,
) -> Int {
  require like.size > 0

  gain = sold_on_like_nights(reservations, like, night, lead)
    - sold_on_like_nights(reservations, like, night, night - today)
  max(0, rooms_sold(reservations, night, today) + (2 * gain + like.size).floor_div(2 * like.size))
}

// What the like night `ago` days before `night` gained from this point to its end.
pub spec fn gained(reservations: [Reservation], ago: Int, today: Int, night: Int) -> Int {
  rooms_sold(reservations, night - ago, night - ago)
    - rooms_sold(reservations, night - ago, today - ago)
}

// Every point that has already happened counts just the reservations that were live then. Last
// year's night is `ago` days before this one.
pub spec fn Curves.has_history(
  self,
  reservations: [Reservation],
  ago: Int,
  today: Int,
  night: Int,
) -> Bool {
  every lead in 0..=max_lead {
    @last_year[lead] == rooms_sold(reservations, night - ago, night - ago - lead)
      and (night - lead > today
        or @this_year[lead] == rooms_sold(reservations, night, night - lead))
  }
}

// Returns the demand for each coming night, beginning with tomorrow's.
pub fn forecast(
  reservations: [Reservation],
  aside: [Entry],
  hotel: Hotel,
  today: Day,
) -> List<Forecast> {
  claim result.size == nights_ahead
  claim every i in 0..nights_ahead {
    result[i].curves.has_history(
      reservations,
      meaning.days_back(aside, hotel, today + 1 + i),
      today,
      today + 1 + i,
    )
  }

  claim every i in 0..nights_ahead {
    like = meaning.like_nights(aside, hotel, today + 1 + i)
    every lead in 0..=i {
      result[i].curves.this_year[lead] == expected(reservations, like, today, today + 1 + i, lead)
    }
  }

  claim every i in 0..nights_ahead {
    like = meaning.like_nights(aside, hotel, today + 1 + i)
    result[i].gains == like.map(ago => gained(reservations, ago, today, today + 1 + i))
  }

  past = like_nights.history_needed(today)
  history = List.filled_by(past.size(), i => booking_curve(reservations, past.first + i))
  List.filled_by(nights_ahead, i => {
    night = today + 1 + i
    like = like_nights.used(aside, hotel, night)
    at = night - past.first
    like_total = add_up_like_nights(history, at, like)
    prove every lead in 0..=max_lead {
      like_total[lead] == sold_on_like_nights(reservations, like, night, lead)
    }

    booked = booking_curve(reservations, night)
    curves = Curves {
      this_year: add_late_bookings(booked, like_total, like.size, i + 1),
      last_year: history[at - like[0]],
    }

    Forecast { curves, gains: like.map(ago => history[at - ago][0] - history[at - ago][i + 1]) }
  })
}

// Adds up the curves of the like nights. `at` is where their coming night would be in `history`.
fn add_up_like_nights(history: [Curve], at: Int, like: [Int]) -> Curve {
  List.filled_by(max_lead + 1, lead => like.sum(ago => history[at - ago][lead]))
}

// Replaces the part of `booked` that hasn't happened yet. `like_total` adds up `count` like nights.
fn add_late_bookings(booked: Curve, like_total: Curve, count: Int, days_left: Int) -> Curve {
  List.filled_by(max_lead + 1, lead => {
    if lead >= days_left { return booked[lead] }
    max(0, booked[days_left] + average(like_total[lead] - like_total[days_left], count))
  })
}

fn average(total: Int, count: Int) -> Int {
  require count > 0

  // It's the nearest whole number, and a half goes upward.
  claim -count < 2 * (result * count - total) <= count

  (2 * total + count).floor_div(2 * count)
}
