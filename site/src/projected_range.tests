import ./days { Day, Span }
import ./hotels { Channel, Hotel, Scope }
import ./invented
import ./offers
import ./outlook { Outlook }
import ./reservations { Reservation }
import ./samples { entry, five_channels, five_fridays, last_march, march, stays }
import ./set_aside { Entry }

// Gives the low, the projection and the high.
fn figures(outlook: Outlook, hotel: Hotel?, span: Span) -> (Int, Int, Int) {
  range = outlook.range(Scope { hotel }, span) else panic("no channel is chosen")
  (range.low, outlook.pace(Scope { hotel }, span).projected, range.high)
}

// These are the Harbor's, for Friday, March 12.
fn friday(book: [Reservation], aside: [Entry] = []) -> (Int, Int, Int) {
  figures(Outlook(book, march(1), aside), :harbor, Span.single(march(12)))
}

fn on(date: Int) -> Entry { entry(last_march(date), last_march(date)) }

test "the low and the high add the smallest gain and the largest" {
  expect friday(five_fridays()) == (32, 39, 49)
}

test "a night that's set aside gives neither, unless all five are" {
  expect friday(five_fridays(), [on(13)]) == (34, 41, 49)
  expect friday(five_fridays(), [on(13), on(27)]) == (34, 38, 40)

  first_four = entry(last_march(-1), last_march(20))
  expect friday(five_fridays(), [first_four]) == (49, 49, 49)
  expect friday(five_fridays(), [first_four, on(27)]) == (32, 39, 49)
}

test "where rounding by channel puts the projection outside them, the nearer one meets it" {
  expect friday(five_channels()) == (30, 30, 31)

  // Each of two channels gains half a room on average, and that's rounded up.
  expect friday(five_channels(), [entry(last_march(-1), last_march(13))]) == (31, 32, 32)
}

test "neither is above the hotel's rooms, even if it's overbooked" {
  expect friday(five_fridays() + stays(30, march(12), 30)) == (62, 69, 72)
  expect friday(five_fridays() + stays(50, march(12), 30)) == (72, 72, 72)
}

test "neither is below nothing, however many rooms the like nights lost" {
  lost = [-1, 6, 13, 20, 27].map(date => stays(25, last_march(date), 40, canceled: 5))
  expect friday(stays(10, march(12), 30) + lost[0]) == (0, 5, 10)
  expect friday(stays(10, march(12), 30) + lost.flat_map(night => night)) == (0, 0, 0)
}

test "a channel has no range" (channel: Channel, hotel: Hotel?) {
  outlook = Outlook(five_fridays(), march(1))
  expect outlook.range(Scope { hotel, channel }, outlook.nights()) is none
}

test "the invented nights have the ranges that were worked out for them" {
  set_time_limit(120s)
  book = invented.reservations_on(march(1))
  outlook = Outlook(book, march(1))
  expect figures(outlook, :arena, Span.single(march(26))) == (57, 67, 77)

  // One of its like nights lost a room.
  expect outlook.pace(Scope { hotel: :old_town }, Span.single(march(2))).sold == 69
  expect figures(outlook, :old_town, Span.single(march(2))) == (68, 70, 72)

  concerts = offers.offered(march(1)).filter(it => it.name == "Stadium concerts")
  expect figures(Outlook(book, march(1), concerts), :arena, Span.single(march(26))) == (64, 71, 77)
}

type Rooms = Int where 0 <= it <= 40
type Sold = Int where 0 <= it <= 90

// One like night. The `lapsed` rooms are canceled after this point, and the `late` ones booked.
data Week {
  lapsed: Rooms,
  lapsed_from: Channel,
  late: Rooms,
  late_from: Channel,
  is_set_aside: Bool,
}

data Night { sold: Sold, sold_by: Channel, weeks: [Week; 5] }

test "each hotel's night has its own range, and they're added up" (nights: [Night; 3]) {
  places: List<(Hotel, Day)> = [(:harbor, march(12)), (:harbor, march(13)), (:campus, march(12))]
  var book = List<Reservation>(), aside = List<Entry>()
  for i, (hotel, night) in places {
    lead = night - march(1)
    book += stays(nights[i].sold, night, lead, hotel: hotel, channel: nights[i].sold_by)
    for j, week in nights[i].weeks {
      like = night - 7 * (50 + j)
      book += stays(week.late, like, lead - 1, hotel: hotel, channel: week.late_from)
        + stays(week.lapsed, like, lead, canceled: 0, hotel: hotel, channel: week.lapsed_from)
      if week.is_set_aside { aside.push(entry(like, like, hotel: hotel)) }
    }
  }

  outlook = Outlook(book, march(1), aside)
  var total = (0, 0, 0)
  for i, (hotel, night) in places {
    Night { sold, weeks, .. } = nights[i]
    projected = outlook.pace(Scope { hotel }, Span.single(night)).projected
    var ends: List<Int> = [projected]
    for week in weeks {
      if week.is_set_aside and not weeks.all(it => it.is_set_aside) { continue }
      ends.push(max(0, min(sold + week.late - week.lapsed, hotel.rooms)))
    }

    ends.sort()
    (low, high) = (ends[0], ends[ends.size - 1])
    expect figures(outlook, hotel, Span.single(night)) == (low, projected, high)
    total = (total.0 + low, total.1 + projected, total.2 + high)
  }

  expect figures(outlook, none, Span { first: march(12), last: march(13) }) == total
}
