// Sample reservations, entries and dates for tests.
import ./bookings { Bookings }
import ./days { Day, Span }
import ./hotels { Channel, Hotel }
import ./reservations { Reservation }
import ./set_aside { Entry, Name }

// Returns `count` stays of one night. `lead` and `canceled` are days before that night.
pub fn stays(
  count: Size,
  night: Day,
  lead: Int,
  canceled: Int? = none,
  hotel: Hotel = :harbor,
  channel: Channel = :website,
) -> List<Reservation> {
  List.filled(count, Reservation {
    hotel,
    channel,
    booked: night - lead,
    arrival: night,
    departure: night + 1,
    canceled: canceled.map(before => night - before),
  })
}

pub fn entry(first: Day, last: Day, hotel: Hotel? = :harbor, name: Name = "Regatta") -> Entry {
  Entry { name, hotel, nights: Span { first, last } }
}

// A page test's clock starts on Monday, March 1, 2027.
pub fn march(date: Int) -> Day { 20_877 + date }

// A book that's small enough to work out by hand. The Harbor has 72 rooms, and the Airport 120.
//
//                                  sold   last year then   usual gain   projected   last year's end
//   Fri 12  Harbor   website        30          20            +10          40             70
//   Fri 12  Harbor   travel sites    6          25             -3           3             10
//   Sat 13  Harbor   website        68          20            +10          72 (full)      70
//   Wed 10  Airport  corporate      40          60              0          40             60
//   Thu 11  Airport  corporate      40          60              0          40             60
//
// The usual gains are also added to the Fridays and Saturdays for two weeks on each side.
pub data SmallBook {}

pub SmallBook is Bookings {
  fn known_on(self, _today: Day) -> List<Reservation> {
    (friday, saturday) = (march(12), march(13))
    [
      stays(30, friday, 20),
      stays(9, friday, 50, canceled: 15),
      stays(6, friday, 30, channel: :travel_sites),
      stays(68, saturday, 25),
      List.filled(40, crew_stay(march(10))),
      stays(20, friday - 364, 40),
      stays(50, friday - 364, 2),
      stays(10, friday - 364, 60, channel: :travel_sites),
      stays(15, friday - 364, 60, canceled: 5, channel: :travel_sites),
      stays(20, saturday - 364, 40),
      stays(50, saturday - 364, 2),
      List.filled(60, crew_stay(march(10) - 364)),
    ].flat_map(group => group)
  }
}

// A day of March 2026. February 27 is -1.
pub fn last_march(date: Int) -> Day { march(date) - 365 }

// The Harbor's website has sold 30 rooms for Friday, March 12, and each of its like nights differs.
//
//   2026      last year then   last year's end
//   Feb 27          20               24
//   Mar 6           33               42
//   Mar 13          70               72
//   Mar 20          40               50
//   Mar 27          24               43
pub data FiveFridays {}

pub FiveFridays is Bookings {
  fn known_on(self, _today: Day) -> List<Reservation> { five_fridays() }
}

pub fn five_fridays() -> List<Reservation> {
  var book = stays(30, march(12), 30) + stays(3, last_march(6), 40, canceled: 5)
  for (date, early, late) in [(-1, 20, 4), (6, 30, 12), (13, 70, 2), (20, 40, 10), (27, 24, 19)] {
    book += stays(early, last_march(date), 40) + stays(late, last_march(date), 2)
  }

  book
}

// The same 30 rooms are sold, but each like night had one late booking, from a channel of its own.
pub fn five_channels() -> List<Reservation> {
  var book = stays(30, march(12), 30)
  for i, channel in Channel.all { book += stays(1, last_march(7 * i - 1), 2, channel: channel) }
  book
}

fn crew_stay(arrival: Day) -> Reservation {
  Reservation {
    hotel: :airport,
    channel: :corporate,
    booked: arrival - 70,
    arrival,
    departure: arrival + 2,
  }
}
