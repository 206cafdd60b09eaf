import ./hotels { Channel }
import ./samples { stays }

const today = 1000
const night = 1010
const matching = 646

test "a full hotel's late bookings don't spill into an empty one" {
  outlook = Outlook(stays(60, night, 20) + stays(200, matching, 2, channel: :front_desk), today)
  expect outlook.pace(Scope {}, Span.single(night))
    == Pace { available: 500, sold: 60, sold_last_year: 0, projected: 72, final_last_year: 200 }
  expect outlook.pace(Scope { channel: :front_desk }, Span.single(night)).projected == 12
}

test "guests who booked today keep their rooms in a full hotel" {
  outlook = Outlook(stays(60, night, 10) + stays(200, matching, 2, channel: :front_desk), today)
  projected = [Channel.website, :front_desk].map(channel => {
    outlook.pace(Scope { hotel: :harbor, channel }, Span.single(night)).projected
  })

  expect projected == [60, 12]
}

test "an overbooked night shows what's sold, and is projected to be just full" {
  pace = Outlook(stays(80, night, 20), today).pace(Scope { hotel: :harbor }, Span.single(night))
  expect (pace.sold, pace.projected, pace.available) == (80, 72, 72)
}

test "an overbooking that was later canceled is capped at its own points, and last year's isn't" {
  book = stays(50, night, 20)
    + stays(25, night, 14, canceled: 11, channel: :groups)
    + stays(80, matching, 20)
  (outlook, span) = (Outlook(book, today), Span { first: night, last: night + 3 })
  points = [none, some(Channel.website), :groups].map(channel => {
    curve = outlook.curves(Scope { hotel: :harbor, channel }, span).this_year
    [13, 12, 11].map(lead => curve[lead])
  })

  expect points == [[75, 72, 50], [50, 48, 50], [25, 24, 0]]
  expect outlook.curves(Scope { hotel: :harbor }, span).last_year[12] == 80
}

test "with no reservations, every room is empty" {
  outlook = Outlook([], today)
  expect outlook.pace(Scope {}, outlook.nights()) == Pace { available: 42_000 }
}

type Few = Int where 0 <= it <= 6

data Sketch {
  hotel: Hotel,
  channel: Channel,
  is_last_year: Bool,
  arrives_in: Few,
  lead: Few,
  extra_nights: Few,
  canceled_after: Few?,
}

fn Sketch.reservation(self) -> Reservation {
  arrival = today + @arrives_in - (if @is_last_year { 364 } else { 0 })
  Reservation {
    hotel: @hotel,
    channel: @channel,
    booked: arrival - @lead,
    arrival,
    departure: arrival + 1 + @extra_nights,
    canceled: @canceled_after.map(after => arrival - @lead + after),
  }
}

test "the totals match a count of each stay's nights" (sketches: List<Sketch>, scope: Scope) {
  reservations = sketches.map(sketch => sketch.reservation())
  var sold = 0, sold_last_year = 0
  for it in reservations {
    if (scope.hotel else it.hotel) != it.hotel { continue }
    if (scope.channel else it.channel) != it.channel { continue }
    for stayed in it.arrival..it.departure {
      if 1002 <= stayed <= 1005 and it.booked <= 1000 < (it.canceled else 9999) { sold += 1 }
      if 638 <= stayed <= 641 and it.booked <= 636 < (it.canceled else 9999) { sold_last_year += 1 }
    }
  }

  (outlook, span) = (Outlook(reservations, today), Span { first: 1002, last: 1005 })
  (pace, curves) = (outlook.pace(scope, span), outlook.curves(scope, span))
  expect (pace.sold, pace.sold_last_year) == (sold, sold_last_year)
  expect (curves.this_year[0], curves.last_year[0]) == (pace.projected, pace.final_last_year)
}

// Blocks of rooms crowd into two hotels and three nights, so that they're often overbooked.
type BlockSize = Int where 20 <= it <= 90
type Third = Int where 0 <= it <= 2

data Block {
  is_harbor: Bool,
  channel: Channel,
  rooms: BlockSize,
  later: Third,
  lead: Few,
  canceled_after: Few?,
}

fn Block.reservations(self) -> List<Reservation> {
  (lead, hotel) = (10 + @lead, if @is_harbor { Hotel.harbor } else { :campus })
  canceled = @canceled_after.map(after => lead - after)
  stays(@rooms, night + @later, lead, canceled: canceled, hotel: hotel, channel: @channel)
}

// What a hotel's channels count for at the end of `day`, if it can take no more than `limit`.
fn counted(book: [Reservation], hotel: Hotel, stayed: Day, day: Day, limit: Int) -> List<Int> {
  held = book.filter(it => {
    it.hotel == hotel and it.arrival == stayed and it.booked <= day < (it.canceled else 9999)
  })

  running = List.filled_by(6, first => {
    held.count(it => Int(it.channel) < first) * min(limit, held.size) / max(held.size, 1)
  })

  List.filled_by(5, i => running[i + 1] - running[i])
}

// There's no last year here, so a night is expected to keep just what it has today.
test "while any night is projected, each counts only guests with a room" (blocks: List<Block>) {
  book = blocks.flat_map(block => block.reservations())
  outlook = Outlook(book, today)
  for last in night..=night + 2 {
    span = Span { first: night, last }
    whole = outlook.curves(Scope {}, span)
    parts = Channel.all.map(channel => outlook.curves(Scope { channel }, span))
    for lead in 9..=13 {
      var wanted = List.filled(5, 0)
      for hotel in [Hotel.harbor, :campus] {
        limit = if last - lead > today { hotel.rooms } else { book.size }
        for stayed in night..=last {
          day = min(stayed - lead, today)
          for i, rooms in counted(book, hotel, stayed, day, limit) { wanted[i] += rooms }
        }
      }

      expect whole.this_year[lead] == wanted.sum()
      expect parts.map(curves => curves.this_year[lead]) == wanted
    }
  }
}
