// Reservations, and how they're counted as rooms sold.
import ./days { Day }
import ./hotels { Channel, Hotel, Scope }

// A lead is a number of days before a night. The curves go back this far.
pub const max_lead = 90

// A number of rooms for each lead, so the first is for the night itself.
pub type Curve = List<Int> where it.size == max_lead + 1

// One room, for one stay.
pub data Reservation {
  hotel: Hotel,
  channel: Channel,
  booked: Day,
  arrival: Day,
  departure: Day,
  canceled: Day? = none,
} where booked <= arrival and arrival < departure

pub fn Reservation.covers(self, night: Day) -> Bool { @arrival <= night < @departure }

// Whether it was on the books at the end of `day`, whatever became of it later.
pub fn Reservation.is_live(self, day: Day) -> Bool {
  if @canceled is some(canceled) and canceled <= day { return false }
  @booked <= day
}

// What the page means by the rooms that were sold for `night` at the end of `day`.
pub spec fn rooms_sold(reservations: [Reservation], night: Int, day: Int) -> Int {
  reservations.count(it => {
    it.arrival <= night < it.departure and it.booked <= day < (it.canceled else (day + 1))
  })
}

// What the page means by the reservations of a hotel, of a channel or of both.
pub spec fn within(reservations: [Reservation], scope: Scope) -> [Reservation] {
  reservations.filter(it => {
    (scope.hotel is none or scope.hotel == it.hotel)
      and (scope.channel is none or scope.channel == it.channel)
  })
}

pub fn booking_curve(reservations: [Reservation], night: Day) -> Curve {
  claim every lead in 0..=max_lead {
    result[lead] == rooms_sold(reservations, night, night - lead)
  }

  var curve = List.filled(max_lead + 1, 0)
  for reservation in reservations {
    if not reservation.covers(night) { continue }
    for lead in 0..=max_lead {
      if reservation.is_live(night - lead) { curve[lead] += 1 }
    }
  }

  curve
}

// A room isn't counted twice when one guest leaves it on the day that the next arrives.
pub proof fn a_changeover_is_one_room(
  leaving: Reservation,
  next: Reservation,
  night: Day,
  day: Day,
) {
  require leaving.departure == next.arrival
  claim rooms_sold([leaving, next], night, day) <= 1
}

// A cancellation never changes what the curves show for the days before it.
pub proof fn canceling_keeps_history(kept: Reservation, canceled: Day, night: Day, day: Day) {
  require kept.canceled is none and day < canceled
  claim rooms_sold([Reservation { ..kept, canceled }], night, day) == rooms_sold([kept], night, day)
}
