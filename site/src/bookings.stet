// Where the page gets its reservations. Tests provide small books of their own.
import locale
import time
import ./days { Day }
import ./invented
import ./outlook { Outlook }
import ./reservations { Reservation }

pub port Bookings {
  known_on(today: Day) -> List<Reservation>
}

pub data Invented {}

pub Invented is Bookings {
  fn known_on(self, today: Day) -> List<Reservation> { invented.reservations_on(today) }
}

// This goes by the reader's own calendar.
pub fn today() -> Day {
  now = Clock.now()
  (locale.local_date(now) else time.date(now)).day_number()
}

pub fn load(day: Day) -> Outlook {
  claim result.today == day
  claim any Bookings.known_on(asked) returned book { asked == day and book == result.book }

  Outlook(Bookings.known_on(day), day)
}
