// The coming nights of the whole group. It's worked out once, and then only added up.
import ./days { Day, Span, nights_ahead }
import ./demand { Curves }
import ./hotel_night { HotelNight }
import ./hotels { Hotel, Scope }
import ./pace { Pace }
import ./reservations { Reservation, max_lead }

pub type Outlook { pub readonly today: Day, hotels: List<List<HotelNight>> }
  claim @hotels.size == Hotel.all.size
  claim every i, nights in @hotels {
    nights.size == nights_ahead and nights.all(night => night.hotel == Hotel.all[i])
  }

pub fn Outlook.new(reservations: [Reservation], today: Day) -> Outlook {
  Outlook { today, hotels: Hotel.all.map(hotel => hotel_night.project(reservations, hotel, today)) }
}

pub fn Outlook.nights(self) -> Span { days.coming_nights(@today) }

fn Outlook.at(self, hotel: Hotel, night: Day) -> read HotelNight {
  @hotels[Int(hotel)][night - @today - 1]
}

pub fn Outlook.pace(self, scope: Scope, span: Span) -> Pace {
  claim 0 <= result.projected <= result.available
  claim result.available == (span.last - span.first + 1) * scope.hotels().sum(hotel => hotel.rooms)

  chosen = scope.hotels()
  var total = Pace {}
  for i, hotel in chosen {
    invariant total.available == (span.last - span.first + 1) * chosen[..i].sum(it => it.rooms)

    spec earlier = total.available
    for night in span.first..=span.last {
      invariant total.available == earlier + (night - span.first) * hotel.rooms

      total = total.plus(@at(hotel, night).pace(scope.channel))
    }
  }

  total
}

// The figures for each coming night, beginning with tomorrow's.
pub fn Outlook.by_night(self, scope: Scope) -> List<Pace> {
  List.filled_by(nights_ahead, i => @pace(scope, Span.single(@today + 1 + i)))
}

// A room that one channel doesn't sell isn't empty if another does, so this counts them all.
pub fn Outlook.left_empty(self, scope: Scope, span: Span) -> Int {
  claim result >= 0

  whole = @pace(Scope { hotel: scope.hotel }, span)
  whole.available - whole.projected
}

// Adds up the nights' curves, lined up by the days before each night.
pub fn Outlook.curves(self, scope: Scope, span: Span) -> Curves {
  var this_year = List.filled(max_lead + 1, 0), last_year = List.filled(max_lead + 1, 0)
  for night in span.first..=span.last {
    for hotel in scope.hotels() {
      for curves in @at(hotel, night).curves(scope.channel) {
        add(edit this_year, curves.this_year)
        add(edit last_year, curves.last_year)
      }
    }
  }

  Curves { this_year, last_year }
}

fn add(edit total: [Int], curve: [Int]) {
  for lead, rooms in curve { total[lead] += rooms }
}
