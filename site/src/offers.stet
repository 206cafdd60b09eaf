// The entries that the sheet offers to add, from the diary's events.
import ./days { Day, Span }
import ./diary
import ./like_nights
import ./set_aside { Entry }

// The known events, good or bad, that touch any coming night's like nights.
pub fn offered(today: Day) -> List<Entry> {
  diary.events_touching(like_nights.history_needed(today)).map(((event, nights)) => {
    // If it brought extra guests, some of them stayed on.
    last = if event.factor > 1.0 { nights.last + 1 } else { nights.last }
    Entry { name: event.label, hotel: event.hotel, nights: Span { ..nights, last } }
  })
}
