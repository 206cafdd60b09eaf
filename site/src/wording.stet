// How numbers, dates and choices are written.
import locale
import ./days { Day, Span }
import ./hotels { Hotel, Scope }
import ./like_nights { Swap }
import ./pace { Pace, min_gap_percent, min_gap_rooms }
import ./set_aside { Entry }

// To the nearest percent, except that only a full house is 100.
pub fn percent(part: Int, whole: Int) -> Int {
  require whole > 0
  claim if 0 <= part <= whole { 0 <= result <= 100 and (result == 100) == (part == whole) }
  claim if part >= 0 {
    2 * (result * whole - 100 * part).abs() <= whole
      or (result == 99 and 99 * whole < 100 * part < 100 * whole)
  }

  nearest = (200 * part + whole) / (2 * whole)
  if part < whole { min(nearest, 99) } else { nearest }
}

pub fn projected_percent(figures: Pace) -> Int { percent(figures.projected, figures.available) }

// So the projection's percent is never outside those of its low and its high.
pub proof fn rounding_keeps_order(less: Size, more: Size, whole: Size) {
  require less <= more <= whole and whole > 0
  claim percent(less, whole) <= percent(more, whole)
}

pub fn signed(number: Int) -> Text { "{sign(number)}{number.abs().with_commas()}" }

fn sign(number: Int) -> Str {
  if number > 0 { "+" } else if number < 0 { "−" } else { "" }
}

// A percent would exaggerate a gap of a few rooms, and there's no percentage of nothing.
pub fn change(now: Int, before: Int) -> Text {
  claim result.ends_with("%") == (before != 0 and (now <= before - 5 or now >= before + 5))

  gap = now - before
  if gap.abs() < min_gap_rooms or before == 0 {
    return "{signed(gap)} {if gap.abs() == 1 { "room" } else { "rooms" }}"
  }

  tenths = change_in_tenths(now, before)
  "{sign(gap)}{tenths / 10}.{tenths % 10}%"
}

// The size of a change, in tenths of a percent.
fn change_in_tenths(now: Int, before: Int) -> Int {
  require before > 0
  spec gap = (now - before).abs()

  // If a gap has enough rooms to count, it reads as 10.0% or more just when it's behind or ahead.
  claim if gap >= 5 {
    (result < 100) == (Pace { sold: now, sold_last_year: before }.standing() is :on_pace)
  }

  // It's the nearest tenth, except just short of 10%.
  claim 2 * (result * before - 1000 * gap).abs() <= before
    or (result == 99 and 99 * before < 1000 * gap < 100 * before)

  rooms = (now - before).abs()
  nearest = (2000 * rooms + before) / (2 * before)
  if 100 * rooms >= min_gap_percent * before { return nearest }
  min(nearest, 10 * min_gap_percent - 1)
}

pub fn difference(gap: Int) -> Text {
  if gap == 0 { return "The same as" }
  "{gap.abs().with_commas()} {if gap < 0 { "fewer" } else { "more" }} than"
}

pub fn date(day: Day) -> Text { locale.date(days.date_of(day), :month_and_day) }

pub fn weekday(day: Day) -> Text { locale.date(days.date_of(day), :short_weekday) }

pub fn night(day: Day) -> Text { "{weekday(day)} {date(day)}" }

pub fn nights(span: Span) -> Text {
  if span.size() == 1 { night(span.first) } else { "{night(span.first)} – {night(span.last)}" }
}

pub fn nights_with_year(span: Span) -> Text { "{nights(span)}, {days.date_of(span.last).year}" }

// An entry can be of any length, so this gives both years if they differ.
pub fn dates(span: Span) -> Text {
  if days.date_of(span.first).year == days.date_of(span.last).year { return nights_with_year(span) }
  "{nights_with_year(Span.single(span.first))} – {nights_with_year(Span.single(span.last))}"
}

pub fn hotel_or_all(hotel: Hotel?) -> Text { hotel?.label else "All hotels" }

pub fn entry(one: Entry) -> Text {
  "{one.name} ({hotel_or_all(one.hotel)}, {dates(one.nights)})"
}

// Gives a sentence for each date and cause, with all the hotels that share them.
pub fn swaps(all: [Swap]) -> List<Text> {
  var sharing = Map<Text, List<Text>>()
  for swap in all {
    causes = swap.causes.map(cause => "“{cause.name}”").join(", ")
    ending = "compared with {nights_with_year(Span.single(swap.compared))}, because of {causes}."
    sharing.get_or_insert(ending, []).push(swap.hotel.label)
  }

  sharing.map((ending, labels) => {
    "{if labels.size == Hotel.all.size { "All hotels" } else { labels.join(", ") }}: {ending}"
  })
}

pub fn lead(days_before: Int) -> Text {
  if days_before == 0 { "On the night" } else { "{days_before.with_noun("day", "days")} before" }
}

pub fn scope(chosen: Scope) -> Text {
  "{hotel_or_all(chosen.hotel)} · {chosen.channel?.label else "All channels"}"
}

expect [0, 2, 3, 498, 500].map(part => percent(part, 500)) == [0, 0, 1, 99, 100]
expect [-1200, 0, 7].map(signed) == ["−1,200", "0", "+7"]
expect change(20, 30) == "−33.3%" and change(30, 20) == "+50.0%"

expect [15, 16, 19, 20, 21, 24, 25].map(now => change(now, 20))
  == ["−25.0%", "−4 rooms", "−1 room", "0 rooms", "+1 room", "+4 rooms", "+25.0%"]

expect [0, 1, 5, 1200].map(now => change(now, 0))
  == ["0 rooms", "+1 room", "+5 rooms", "+1,200 rooms"]

expect [-1200, 0, 7].map(difference) == ["1,200 fewer than", "The same as", "7 more than"]
