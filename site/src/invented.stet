// Invents the reservations. Each week of each hotel has its own seed, and no stay runs on into the
// next week, so tomorrow's page has all of today's reservations and one more day's worth.
import random { Rng }
import ./days { Day, Span }
import ./hotels { Channel, Hotel, Scope }
import ./like_nights
import ./market
import ./reservations { Reservation, rooms_sold, within }

// All that had been booked by the end of `today`, with only the later cancellations left off.
spec fn as_known(ever: [Reservation], today: Int) -> [Reservation] {
  ever.filter(it => it.booked <= today).map(it => {
    if (it.canceled else today) > today { Reservation { ..it, canceled: none } } else { it }
  })
}

// Up to today, every count is what it was on its day, whatever has been canceled since. After
// today, nothing is known to change.
pub proof fn only_the_future_is_hidden(
  ever: [Reservation],
  today: Day,
  scope: Scope,
  night: Day,
  day: Day,
) {
  claim rooms_sold(within(as_known(ever, today), scope), night, day)
    == rooms_sold(within(ever, scope), night, min(day, today))
}

// The reservations that the page needs, as they're known at the end of `today`.
pub fn reservations_on(today: Day) -> List<Reservation> {
  claim result == as_known(
    for_nights(like_nights.history_needed(today)) + for_nights(days.coming_nights(today)),
    today,
  )

  var known = for_nights(like_nights.history_needed(today)) + for_nights(days.coming_nights(today))
  known.retain(it => it.booked <= today)
  for edit reservation in known {
    if reservation.is_live(today) { reservation.canceled = none }
  }

  known
}

// Every reservation that will ever be made for the weeks that `span` touches.
fn for_nights(span: Span) -> List<Reservation> {
  var all = List<Reservation>()
  for monday in days.monday_of(span.first)..=span.last by 7 {
    for hotel in Hotel.all {
      var rng = random.new(monday * Hotel.all.size + Int(hotel))
      var requests = List<Reservation>()
      for channel in Channel.all {
        requests.append(request_week(edit rng, hotel, channel, monday))
      }

      all.append(accept(requests, hotel.rooms, monday))
    }
  }

  all
}

fn request_week(edit rng: Rng, hotel: Hotel, channel: Channel, monday: Day) -> List<Reservation> {
  habits = market.habits(channel)
  var requests = List<Reservation>()
  for arrival in monday..monday + 7 {
    wanted = market.rooms_wanted(hotel, channel, arrival) / (1.0 - habits.cancels)
    arriving = whole(wanted + rng.float()) - requests.count(it => it.covers(arrival))
    for guest in 0..arriving {
      // Each guest is drawn from their own slice of the leads, which keeps the curves steady.
      booked = arrival - lead_at(habits, (F64(guest) + rng.float()) / F64(arriving))
      var departure = arrival + 1
      while departure < monday + 7 and rng.chance(habits.stays_on) { departure += 1 }
      canceled = if rng.chance(habits.cancels) { some(rng.between(booked, arrival)) } else { none }
      requests.push(Reservation { hotel, channel, booked, arrival, departure, canceled })
    }
  }

  requests
}

// Returns the lead that this `share` of guests book within. Leads fall off exponentially.
fn lead_at(habits: market.Habits, share: F64) -> Int {
  habits.least_lead + whole((F64(habits.least_lead) - habits.mean_lead) * (1.0 - share).ln())
}

fn whole(number: F64) -> Int { number.floor().to_int() else panic("the number is finite") }

// Takes one week's requests in the order they were made, and turns away those there's no room for.
fn accept(requests: [Reservation], rooms: Int, monday: Day) -> List<Reservation> {
  var accepted = List<Reservation>(), leaving = List<Reservation>()
  var taken = [0; 7]
  for request in requests.sorted_by(it => it.booked) {
    for other in leaving {
      if other.is_live(request.booked) { continue }
      for night in other.arrival..other.departure { taken[night - monday] -= 1 }
    }

    leaving.retain(other => other.is_live(request.booked))

    if taken[request.arrival - monday..request.departure - monday].has(rooms) { continue }
    for night in request.arrival..request.departure { taken[night - monday] += 1 }
    if request.canceled is not none { leaving.push(request) }
    accepted.push(request)
  }

  accepted
}
