// One hotel's bad week can be hidden in the group's totals, so each hotel is searched on its own.
import ./days { Day, Span }
import ./diary
import ./hotels { Channel, Hotel, Scope }
import ./like_nights
import ./meaning
import ./outlook { Outlook }
import ./pace { Pace }
import ./set_aside { Entry }

// A run of nights on which a hotel is behind. `channel` is the one that has lost the most rooms.
pub data Warning { hotel: Hotel, span: Span, pace: Pace, channel: Channel, channel_gap: Int }

spec fn is_behind(outlook: Outlook, hotel: Hotel, night: Int) -> Bool {
  opaque

  meaning.is_behind(outlook.book, outlook.aside, outlook.today, Scope { hotel }, night)
}

// The hotel is behind on each of these nights, and not on the one before or the one after.
spec fn is_whole_run(outlook: Outlook, hotel: Hotel, span: Span) -> Bool {
  opaque

  every night in span.first - 1..=span.last + 1 {
    is_behind(outlook, hotel, night) == (span.first <= night <= span.last)
  }
}

// Its figures are those of its hotel and nights, and no channel has lost more than its own.
spec fn Warning.has_true_figures(self, outlook: Outlook) -> Bool {
  opaque

  (book, aside, today, hotel) = (outlook.book, outlook.aside, outlook.today, @hotel)
  meaning.is_pace_of(@pace, book, aside, today, Scope { hotel }, @span.first, @span.last)
    and meaning.shortfall(book, aside, today, Scope { hotel, channel: @channel }, @span)
      == -@channel_gap
    and every channel: Channel {
      meaning.shortfall(book, aside, today, Scope { hotel, channel }, @span) <= -@channel_gap
    }
}

spec fn Warning.covers(self, hotel: Hotel, night: Int) -> Bool {
  @hotel == hotel and @span.first <= night <= @span.last
}

// The largest shortfall comes first, and of two that are equal, the sooner.
spec fn Warning.may_precede(self, later: Warning) -> Bool {
  own = @pace.sold_last_year - @pace.sold
  other = later.pace.sold_last_year - later.pace.sold
  own > other or (own == other and @span.first <= later.span.first)
}

pub fn find(outlook: Outlook) -> List<Warning> {
  claim every it in result {
    is_whole_run(outlook, it.hotel, it.span) and it.has_true_figures(outlook)
  }

  claim every i in 1..result.size { result[i - 1].may_precede(result[i]) }

  // A night that's behind is never missed or warned of twice, and there are no false alarms.
  claim every hotel: Hotel {
    every night: Day {
      result.count(it => it.covers(hotel, night))
        == if is_behind(outlook, hotel, night) { 1 } else { 0 }
    }
  }

  found = Hotel.all.flat_map(hotel => find_at(outlook, hotel))
  found.sorted_by(it => (it.pace.gap(), it.span.first))
}

fn find_at(outlook: Outlook, hotel: Hotel) -> List<Warning> {
  claim every it in result {
    is_whole_run(outlook, it.hotel, it.span) and it.has_true_figures(outlook)
  }

  claim every other: Hotel {
    every night: Day {
      result.count(it => it.covers(other, night))
        == if other == hotel and is_behind(outlook, hotel, night) { 1 } else { 0 }
    }
  }

  runs_behind(outlook, hotel).map(span => describe(outlook, hotel, span))
}

fn runs_behind(outlook: Outlook, hotel: Hotel) -> List<Span> {
  claim every span in result { is_whole_run(outlook, hotel, span) }
  claim every night: Day {
    result.count(span => span.first <= night <= span.last)
      == if is_behind(outlook, hotel, night) { 1 } else { 0 }
  }

  first = outlook.nights().first
  flags = outlook.by_night(Scope { hotel }).map(pace => pace.standing() is :behind)
  prove every i in 0..flags.size { flags[i] == is_behind(outlook, hotel, first + i) }
  runs(flags, first)
}

spec fn has_flag(flags: [Bool], i: Int) -> Bool { 0 <= i < flags.size and flags[i] }

// Joins the flagged nights into runs. `flags` begins with the night `first`.
fn runs(flags: [Bool], first: Day) -> List<Span> {
  claim every i in 0..flags.size {
    flags[i] == any run in result { run.first <= first + i <= run.last }
  }

  claim every i in 1..result.size { result[i - 1].last + 1 < result[i].first }
  claim every run in result {
    every night in run.first - 1..=run.last + 1 {
      has_flag(flags, night - first) == (run.first <= night <= run.last)
    }
  }

  claim every night: Day {
    result.count(span => span.first <= night <= span.last)
      == if has_flag(flags, night - first) { 1 } else { 0 }
  }

  var found = List<Span>()
  for i, is_flagged in flags {
    if not is_flagged { continue }
    night = first + i
    if found.last()?.last == night - 1 {
      found[found.size - 1].last = night
    } else {
      found.push(Span.single(night))
    }
  }

  found
}

fn describe(outlook: Outlook, hotel: Hotel, span: Span) -> Warning {
  claim result.hotel == hotel and result.span == span and result.has_true_figures(outlook)

  gaps = Channel.all.map(channel => (channel, outlook.pace(Scope { hotel, channel }, span).gap()))
  (channel, channel_gap) = gaps.min_by(it => it.1) else panic("there are channels")
  Warning { hotel, span, pace: outlook.pace(Scope { hotel }, span), channel, channel_gap }
}

// What the diary has that might explain it: a setback this year, or a windfall on a night that
// it's compared with.
pub fn Warning.notes(self, aside: [Entry]) -> List<Text> {
  var notes = List<Text>()
  for night in @span.first..=@span.last {
    setbacks = diary.events_on(night, @hotel).filter(it => it.is_setback())
    compared = like_nights.compared_with(aside, @hotel, night)
    windfalls = diary.events_on(compared, @hotel).filter(it => it.brings_extra_guests())
    for note in setbacks.map(it => "{it.label}") + windfalls.map(it => "{it.label} last year") {
      if not notes.has(note) { notes.push(note) }
    }
  }

  notes
}

expect runs([], 10).is_empty()
expect runs([true, true, false, true], 10) == [Span { first: 10, last: 11 }, Span.single(13)]
