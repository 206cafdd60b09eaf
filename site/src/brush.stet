// Choosing nights on the calendar, whose rows are weeks that begin on Monday.
import ./days { Day, Span }

// What the address holds. `from` is where the stroke began, so it may be the later end. The nights
// that it stands for change with the day, and with no ends it stands for the next two weeks.
pub data NightChoice { from: Day? = none, to: Day? = none }

pub fn NightChoice.covering(span: Span) -> NightChoice {
  NightChoice { from: span.first, to: span.last }
}

pub fn nearest(shown: Span, day: Day) -> Day { day.clamp(shown.first, shown.last) }

// The nights from one end of a stroke to the other, whichever way it went.
pub fn stroke(shown: Span, from: Day, to: Day) -> NightChoice {
  claim if shown.has(from) and shown.has(to) { ends(shown, result) == (from, to) }
  claim if min(from, to) <= shown.last and max(from, to) >= shown.first {
    every night in shown.first..=shown.last {
      restore(shown, result).has(night) == (from <= night <= to or to <= night <= from)
    }
  }

  NightChoice { from: nearest(shown, from), to: nearest(shown, to) }
}

// The nights that an address names. An old link keeps those that are still to come, and if there
// are none, it gets the first two weeks.
pub fn restore(shown: Span, choice: NightChoice) -> Span {
  claim shown.first <= result.first and result.last <= shown.last
  spec first = max(min(choice.from else 0, choice.to else 0), shown.first)
  spec last = min(max(choice.from else 0, choice.to else 0), shown.last)
  claim if choice.from is none or choice.to is none or first > last {
    result.first == shown.first and result.last == min(shown.first + 13, shown.last)
  } else {
    result.first == first and result.last == last
  }

  (from, to) = ends(shown, choice)
  Span { first: min(from, to), last: max(from, to) }
}

// The ends of those nights, beginning with the one that was chosen first.
pub fn ends(shown: Span, choice: NightChoice) -> (Day, Day) {
  if (choice.from, choice.to) is (some(from), some(to))
      and max(from, to) >= shown.first
      and min(from, to) <= shown.last {
    return (nearest(shown, from), nearest(shown, to))
  }

  (shown.first, nearest(shown, shown.first + 13))
}

// The whole weeks that hold the nights.
pub fn grid(shown: Span) -> Span {
  Span { first: days.monday_of(shown.first), last: days.monday_of(shown.last) + 6 }
}

// `across` and `down` are fractions of the grid. A point outside it gives the nearest cell.
pub fn day_at(shown: Span, across: F64, down: F64) -> Day {
  weeks = grid(shown).size() / 7
  column = (across * 7.0).floor().to_int_clamped(0, 6)
  row = (down * F64(weeks)).floor().to_int_clamped(0, weeks - 1)
  grid(shown).first + row * 7 + column
}

pub fn after_key(shown: Span, night: Day, key: Str) -> Day? {
  target = match key {
    "ArrowLeft" => night - 1
    "ArrowRight" => night + 1
    "ArrowUp" => night - 7
    "ArrowDown" => night + 7
    "Home" => shown.first
    "End" => shown.last
    else => return none
  }

  if shown.has(target) { target } else { night }
}

test "a point outside the grid gives the cell at its edge" {
  // Day 5 was a Tuesday.
  shown = Span { first: 5, last: 20 }
  expect grid(shown) == Span { first: 4, last: 24 }
  expect [day_at(shown, -1.0, -1.0), day_at(shown, 0.5, 0.5), day_at(shown, 1.0, 9.0)]
    == [4, 14, 24]
}
