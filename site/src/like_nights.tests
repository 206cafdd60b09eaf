import time
import ./outlook { Outlook }
import ./reservations { Reservation }
import ./samples { entry, five_fridays, last_march, march, stays }
import ./set_aside { AsideList }

const harbor = Scope { hotel: :harbor }

// Gives the verdict on Friday, March 12, last year then, last year's end and the projection.
fn friday(aside: [Entry]) -> Text {
  pace = Outlook(five_fridays(), march(1), aside).pace(harbor, Span.single(march(12)))
  "{pace.standing().label} {pace.sold_last_year} {pace.final_last_year} {pace.projected}"
}

test "a night is matched with the same weekday last year" {
  for (date, matching) in [("2027-03-05", "2026-03-06"), ("2028-03-03", "2027-03-05")] {
    friday = time.Date.parse(date) else panic("that's a date")
    expect days.weekday(friday.day_number()) == 4
    expect "{days.date_of(best_match(friday.day_number()))}" == matching
  }
}

test "a night that's set aside gives way to the week before, in just the hotel that it's for" {
  night = last_march(13)
  expect friday([]) == "Behind 70 72 39"
  expect friday([entry(night, night, hotel: :airport)]) == "Behind 70 72 39"
  expect friday([entry(night, night)]) == "On pace 33 42 41"

  outlook = Outlook(five_fridays(), march(1), [entry(night, night)])
  curve = outlook.curves(harbor, Span.single(march(12))).last_year
  expect (curve[6], curve[5]) == (33, 30)
}

test "after 52 and 53 weeks ago come 51, 54 and 50" {
  (first, third) = (entry(last_march(6), last_march(13)), entry(last_march(-1), last_march(-1)))
  var list = AsideList()
  list.add([first])
  expect friday(list.entries) == "Behind 40 50 41"
  list.add([entry(last_march(13), last_march(20), hotel: none)])
  expect friday(list.entries) == "Ahead 20 24 42"
  list.add([third])
  expect friday(list.entries) == "Ahead 24 43 49"
  list.remove(first)
  list.remove(third)
  expect friday(list.entries) == "On pace 33 42 41"
}

test "with all five set aside, a night is worked out as if none were" {
  expect friday([entry(last_march(-1), last_march(27))]) == "Behind 70 72 39"
}

type Few = Int where 0 <= it <= 9

// One of a hotel's like nights. The `lapsed` rooms are canceled after this point.
data Week { early: Few, lapsed: Few, late: Few, is_set_aside: Bool }

test "each hotel goes by its own ordinary nights" (at_harbor: [Week; 5], at_arena: [Week; 5]) {
  night = march(12)
  var book = List<Reservation>(), aside = List<Entry>()
  var then = 0, at_end = 0, projected = 0.0
  for (hotel, weeks) in [(Hotel.harbor, at_harbor), (Hotel.arena, at_arena)] {
    book += stays(30, night, 30, hotel: hotel)
    for i, week in weeks {
      like = night - 7 * (50 + i)
      book += stays(week.early, like, 11, hotel: hotel)
        + stays(week.lapsed, like, 40, canceled: 10, hotel: hotel)
        + stays(week.late, like, 10, hotel: hotel)
      if week.is_set_aside { aside.push(entry(like - 6, like + 6, hotel: hotel)) }
    }

    var left = [52, 53, 51, 54, 50].map(ago => weeks[ago - 50])
    if not left.all(week => week.is_set_aside) { left.retain(week => not week.is_set_aside) }
    then += left[0].early + left[0].lapsed
    at_end += left[0].early + left[0].late
    projected += (30.5 + F64(left.sum(week => week.late - week.lapsed)) / F64(left.size)).floor()
  }

  pace = Outlook(book, march(1), aside).pace(Scope {}, Span.single(night))
  expect (pace.sold, pace.sold_last_year, pace.final_last_year) == (60, then, at_end)
  expect F64(pace.projected) == projected
}
