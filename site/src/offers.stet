// The entries that the sheet offers to add, from the diary's events.
import ./days { Day, Span }
import ./diary
import ./like_nights
import ./set_aside { Entry }

// The known events, good or bad, that touch any coming night's like nights.
pub fn offered(today: Day) -> List<Entry> {
  diary.events_touching(like_nights.history_needed(today)).map(((event, nights)) => {
    // Some of the extra guests stayed on.
    last = if event.brings_extra_guests() { nights.last + 1 } else { nights.last }
    Entry { name: event.label, hotel: event.hotel, nights: Span { ..nights, last } }
  })
}
