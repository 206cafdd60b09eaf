// Reservations for tests.
import ./days { Day }
import ./hotels { Channel, Hotel }
import ./reservations { Reservation }

// Returns `count` stays of one night. `lead` and `canceled` are days before that night.
pub fn stays(
  count: Size,
  night: Day,
  lead: Int,
  canceled: Int? = none,
  hotel: Hotel = :harbor,
  channel: Channel = :website,
) -> List<Reservation> {
  List.filled(count, Reservation {
    hotel,
    channel,
    booked: night - lead,
    arrival: night,
    departure: night + 1,
    canceled: canceled.map(before => night - before),
  })
}
