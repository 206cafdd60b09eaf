import ./reservations { Reservation }
import ./samples { entry, stays }

const today = 1000

// Rooms that last year had sold for the night `days_left` away, and this year hasn't.
fn lost(
  rooms: Size,
  hotel: Hotel,
  days_left: Int,
  channel: Channel = :website,
) -> List<Reservation> {
  stays(rooms, today + days_left - 364, 90, hotel: hotel, channel: channel)
}

// Returns each warning's hotel, and the days until its first and last nights.
fn warned(book: [Reservation]) -> List<(Hotel, Int, Int)> {
  find(Outlook(book, today)).map(it => (it.hotel, it.span.first - today, it.span.last - today))
}

test "the largest shortfall comes first, and of two that are equal, the sooner" {
  book = lost(8, :airport, 30) + lost(8, :harbor, 10) + lost(8, :campus, 20) + lost(9, :arena, 40)
  expect warned(book).map(it => it.0) == [:arena, :harbor, :campus, :airport]
}

test "the sooner run is the one that begins first" {
  long = lost(5, :harbor, 10) + lost(5, :harbor, 11) + lost(5, :harbor, 12)
  expect warned(lost(15, :airport, 11) + long) == [(:harbor, 10, 12), (:airport, 11, 11)]
}

test "any other tie goes by the order in which hotels and channels are listed" {
  book = lost(6, :campus, 9)
    + lost(3, :arena, 9, channel: :groups)
    + lost(3, :arena, 9, channel: :corporate)
  expect find(Outlook(book, today)).map(it => (it.hotel, it.channel, it.channel_gap))
    == [(:arena, :corporate, -3), (:campus, :website, -6)]
}

test "warnings reach from tomorrow to the last coming night, and no further" {
  book = [0, 1, 84, 85].flat_map(days_left => lost(5, :harbor, days_left))
  expect warned(book) == [(:harbor, 1, 1), (:harbor, 84, 84)]
}

fn notes_for(hotel: Hotel, first: Day, last: Day, aside: [Entry] = []) -> List<Text> {
  Warning {
    hotel,
    span: Span { first, last },
    pace: Pace {},
    channel: :website,
    channel_gap: 0,
  }.notes(aside)
}

// The rival cuts its prices on days 18 to 26, and the concerts are on days 56 to 58.
test "a note names this year's setback or last year's windfall, once" {
  expect notes_for(:ring_road, 17, 18) == ["Rival's price cut"]
  expect notes_for(:arena, 56 + 364, 58 + 364) == ["Stadium concerts last year"]
  expect notes_for(:arena, 56, 58).is_empty()
  expect notes_for(:ring_road, 18 + 364, 19 + 364).is_empty()
}

test "a note names last year's event only on a night that's really compared with" {
  expect notes_for(:arena, 56 + 364, 58 + 364, [entry(56, 58, hotel: :arena)]).is_empty()

  // The week after gives way to the concerts, and with all five set aside they count again.
  named: List<Text> = ["Stadium concerts last year"]
  expect notes_for(:arena, 63 + 364, 63 + 364, [entry(63, 63, hotel: :arena)]) == named
  expect notes_for(:arena, 56 + 364, 56 + 364, [entry(42, 70, hotel: :arena)]) == named
}
