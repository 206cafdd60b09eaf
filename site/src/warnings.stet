// One hotel's bad week can be hidden in the group's totals, so each hotel is searched on its own.
import ./days { Day, Span }
import ./diary
import ./hotels { Channel, Hotel, Scope }
import ./outlook { Outlook }
import ./pace { Pace }

// A run of nights on which a hotel is behind. `channel` is the one that has lost the most rooms.
pub data Warning { hotel: Hotel, span: Span, pace: Pace, channel: Channel, channel_gap: Int }

// The largest shortfall comes first, and of two that are equal, the sooner.
pub fn find(outlook: Outlook) -> List<Warning> {
  nights = outlook.nights()
  var found = List<Warning>()
  for hotel in Hotel.all {
    flags = outlook.by_night(Scope { hotel }).map(pace => pace.standing() is :behind)
    for span in runs(flags, nights.first) { found.push(describe(outlook, hotel, span)) }
  }

  found.sorted_by(it => (it.pace.gap(), it.span.first))
}

// Joins the flagged nights into runs. `flags` begins with the night `first`.
fn runs(flags: [Bool], first: Day) -> List<Span> {
  claim every i in 0..flags.size {
    flags[i] == any run in result { run.first <= first + i <= run.last }
  }

  claim every i in 1..result.size { result[i - 1].last + 1 < result[i].first }

  var found = List<Span>()
  for i, is_flagged in flags {
    if not is_flagged { continue }
    night = first + i
    if found.last()?.last == night - 1 {
      found[found.size - 1].last = night
    } else {
      found.push(Span.single(night))
    }
  }

  found
}

fn describe(outlook: Outlook, hotel: Hotel, span: Span) -> Warning {
  gaps = Channel.all.map(channel => (channel, outlook.pace(Scope { hotel, channel }, span).gap()))
  (channel, channel_gap) = gaps.min_by(it => it.1) else panic("there are channels")
  Warning { hotel, span, pace: outlook.pace(Scope { hotel }, span), channel, channel_gap }
}

// What the diary has that might explain it: a setback this year, or a windfall last year.
pub fn Warning.notes(self) -> List<Text> {
  var notes = List<Text>()
  for night in @span.first..=@span.last {
    setbacks = diary.events_on(night, @hotel).filter(it => it.factor < 1.0)
    windfalls = diary.events_on(days.last_year(night), @hotel).filter(it => it.factor > 1.0)
    for note in setbacks.map(it => "{it.label}") + windfalls.map(it => "{it.label} last year") {
      if not notes.has(note) { notes.push(note) }
    }
  }

  notes
}

expect runs([], 10).is_empty()
expect runs([true, true, false, true], 10) == [Span { first: 10, last: 11 }, Span.single(13)]
