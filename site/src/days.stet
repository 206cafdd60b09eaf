// The rules count in whole days, and a night is known by the day on which it begins.
import json { Json }
import time

// A count of days from January 1, 1970, which was a Thursday.
pub type Day = Int

// The page looks this many nights ahead, beginning with tomorrow's.
pub const nights_ahead = 84

// Monday is 0 and Sunday is 6.
pub fn weekday(day: Day) -> Int { (day.floor_mod(7) + 3) % 7 }

pub fn monday_of(day: Day) -> Day { day - weekday(day) }

pub fn date_of(day: Day) -> time.Date { time.Date.from_day_number(day) }

// A run of nights, with both ends included.
pub data Span { first: Day, last: Day } where first <= last

pub Span is Json

pub fn Span.single(night: Day) -> Span { Span { first: night, last: night } }

pub fn Span.size(self) -> Int { @last - @first + 1 }

pub fn Span.has(self, night: Day) -> Bool { @first <= night <= @last }

pub fn coming_nights(today: Day) -> Span { Span { first: today + 1, last: today + nights_ahead } }
