import ./hotels { Hotel }
import ./samples { march }

fn had_extra_guests(night: Day, hotel: Hotel) -> Bool {
  diary.events_on(night, hotel).any(event => event is :concerts | :conference | :festival | :fair)
}

// The diary repeats every 15 weeks, so these are all the days that differ.
test "on any day, the offers cover each event and the night after a busy one, and no other night" {
  for today in march(1)..march(1) + 15 * 7 {
    offers = offered(today)
    past = like_nights.history_needed(today)
    for hotel in Hotel.all {
      for night in past.first..=past.last {
        // An event that was over before the like nights began isn't offered.
        is_swollen = night > past.first and had_extra_guests(night - 1, hotel)
        is_unusual = is_swollen or not diary.events_on(night, hotel).is_empty()
        expect offers.any(offer => offer.covers(hotel, night)) == is_unusual
      }
    }

    expect offers.map(it => it.nights.first) == diary.events_touching(past).map(it => it.1.first)
  }
}
