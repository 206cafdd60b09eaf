// How many guests the invented hotels draw, and how those guests book.
import ./days { Day }
import ./diary
import ./hotels { Channel, Hotel }

const full_turn = 6.283185307179586

// `midweek` and `weekend` are shares of the hotel's rooms, and `summer` is the season's swing.
data Trade { midweek: F64, weekend: F64, summer: F64 }

table trade(hotel: Hotel) -> Trade {
  :airport   => Trade { midweek: 0.92, weekend: 0.72, summer: 0.04 }
  :old_town  => Trade { midweek: 0.76, weekend: 1.06, summer: 0.10 }
  :arena     => Trade { midweek: 0.72, weekend: 0.90, summer: 0.03 }
  :harbor    => Trade { midweek: 0.68, weekend: 0.94, summer: 0.20 }
  :campus    => Trade { midweek: 0.82, weekend: 0.66, summer: -0.08 }
  :ring_road => Trade { midweek: 0.86, weekend: 0.58, summer: 0.03 }
}

// Each channel's share of the hotel's guests, in the order of `Channel.all`.
table mix(hotel: Hotel) -> [F64; 5] {
  :airport   => [0.22, 0.26, 0.36, 0.06, 0.10]
  :old_town  => [0.28, 0.48, 0.08, 0.10, 0.06]
  :arena     => [0.34, 0.36, 0.12, 0.12, 0.06]
  :harbor    => [0.36, 0.40, 0.06, 0.10, 0.08]
  :campus    => [0.30, 0.26, 0.18, 0.20, 0.06]
  :ring_road => [0.26, 0.24, 0.30, 0.04, 0.16]
}

// The leads are in days, and the others are chances.
pub data Habits { least_lead: Int, mean_lead: F64, cancels: F64, stays_on: F64 }

pub table habits(channel: Channel) -> Habits {
  :website      => Habits { least_lead: 0, mean_lead: 36.0, cancels: 0.12, stays_on: 0.45 }
  :travel_sites => Habits { least_lead: 0, mean_lead: 34.0, cancels: 0.28, stays_on: 0.45 }
  :corporate    => Habits { least_lead: 1, mean_lead: 22.0, cancels: 0.10, stays_on: 0.55 }
  :groups       => Habits { least_lead: 28, mean_lead: 75.0, cancels: 0.20, stays_on: 0.60 }
  :front_desk   => Habits { least_lead: 0, mean_lead: 2.5, cancels: 0.03, stays_on: 0.20 }
}

// The rooms that guests would take on one night, if the hotel never filled up.
pub fn rooms_wanted(hotel: Hotel, channel: Channel, night: Day) -> F64 {
  var rooms = F64(hotel.rooms) * mix(hotel)[Int(channel)] * busyness(hotel, night)
  for event in diary.events_on(night, hotel) {
    if (event.channel else channel) == channel { rooms *= event.factor }
  }

  rooms
}

fn busyness(hotel: Hotel, night: Day) -> F64 {
  usual = trade(hotel)
  by_weekday = match days.weekday(night) {
    1 | 2 => usual.midweek
    0 | 3 => usual.midweek * 0.92
    4 => usual.weekend * 0.95
    5 => usual.weekend * 1.05
    else => usual.midweek * 0.7
  }

  // The season peaks in mid-July. Each hotel's fortunes also drift, out of step with the year.
  season = usual.summer * wave(night - 196, 365.25)
  fortune = 0.035 * wave(night + 170 * Int(hotel), 1000.0)
  by_weekday * (1.0 + season + fortune)
}

fn wave(day: Day, period: F64) -> F64 { (full_turn * F64(day) / period).cos() }
