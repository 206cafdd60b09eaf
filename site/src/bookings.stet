// Where the page gets its reservations. Tests provide small books of their own.
import locale
import time
import ./days { Day }
import ./invented
import ./outlook { Outlook }
import ./reservations { Reservation }
import ./set_aside { AsideList }

pub port Bookings {
  known_on(today: Day) -> List<Reservation>
}

pub data Invented {}

pub Invented is Bookings {
  fn known_on(self, today: Day) -> List<Reservation> { invented.reservations_on(today) }
}

// This goes by the reader's own calendar.
pub fn today() -> Day {
  now = Clock.now()
  (locale.local_date(now) else time.date(now)).day_number()
}

// A day's reservations are kept, so that setting nights aside doesn't have to load them again.
pub data Book { today: Day, reservations: List<Reservation> }

pub fn load(day: Day) -> Book {
  claim result.today == day
  claim any Bookings.known_on(asked) returned book { asked == day and book == result.reservations }

  Book { today: day, reservations: Bookings.known_on(day) }
}

pub fn Book.outlook(self, list: AsideList) -> Outlook {
  claim result.today == @today and result.book == @reservations and result.aside == list.entries

  Outlook(@reservations, @today, list.entries)
}
