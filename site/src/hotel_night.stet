// One hotel's coming nights, with its channels' demand fitted into its rooms.
import ./capacity
import ./days { Day, nights_ahead }
import ./demand { Curves }
import ./hotels { Channel, Hotel, Scope }
import ./meaning { each_expected, each_sold }
import ./pace { Pace }
import ./projected_range { ProjectedRange }
import ./reservations { Reservation, max_lead, within }
import ./set_aside { Entry }
import ./sum_promises

pub type HotelNight {
  pub readonly hotel: Hotel,
  pub readonly days_left: Int,
  // These are in the order of `Channel.all`.
  pub readonly channels: List<Curves>,
  // What each like night gained from this point to its end, over all channels together.
  pub readonly gains: List<Int>,
}
  claim 1 <= @days_left <= max_lead and @channels.size == Channel.all.size
  // No point of the projection is above the hotel's rooms, or below nothing.
  claim every lead in 0..@days_left {
    @channels.sum(curves => curves.this_year[lead]) <= @hotel.rooms
      and @channels.all(curves => curves.this_year[lead] >= 0)
  }

// Each channel has its share at `lead`. Unless the hotel is overbooked, that includes every room
// that it has sold and expects to keep.
spec fn is_shared_out(
  channels: [Curves],
  lead: Int,
  sold: [Int],
  wanted: [Int],
  rooms: Int,
) -> Bool {
  every i, curves in channels {
    curves.this_year[lead] == capacity.allotted(sold, wanted, rooms)[i]
      and (sold.sum() > rooms or curves.this_year[lead] >= min(sold[i], wanted[i]))
  }
}

fn HotelNight.new(hotel: Hotel, days_left: Int, wanted: [Curves], gains: [Int]) -> HotelNight {
  require 1 <= days_left <= max_lead and wanted.size == Channel.all.size
  claim result.hotel == hotel and result.days_left == days_left and result.gains == gains

  // What has already happened is left as it was, even if the hotel is overbooked.
  claim every i, curves in result.channels {
    curves.last_year == wanted[i].last_year
      and every lead in days_left..=max_lead { curves.this_year[lead] == wanted[i].this_year[lead] }
  }

  claim every lead in 0..days_left {
    result.channels.sum(curves => curves.this_year[lead])
      == min(wanted.map(curves => curves.this_year[lead]).sum(), hotel.rooms)
  }

  // The rooms are shared out by what's sold today, and guests who have one keep it.
  spec held = wanted.map(curves => curves.this_year[days_left])
  claim every lead in 0..days_left {
    is_shared_out(
      result.channels,
      lead,
      held,
      wanted.map(curves => curves.this_year[lead]),
      hotel.rooms,
    )
  }

  sold = wanted.map(curves => curves.this_year[days_left])
  fitted = List.filled_by(days_left, lead => {
    capacity.fit(sold, wanted.map(curves => curves.this_year[lead]), hotel.rooms)
  })

  channels = List.filled_by(wanted.size, i => {
    this_year = List.filled_by(max_lead + 1, lead => {
      if lead < days_left { fitted[lead][i] } else { wanted[i].this_year[lead] }
    })

    Curves { this_year, last_year: wanted[i].last_year }
  })

  prove every lead in 0..days_left {
    channels.map(curves => curves.this_year[lead]) == fitted[lead]
  }

  HotelNight { hotel, days_left, channels, gains }
}

fn sold_by(reservations: [Reservation], hotel: Hotel, channel: Channel) -> List<Reservation> {
  claim identical(result, within(reservations, Scope { hotel, channel }))

  reservations.filter(it => it.hotel == hotel and it.channel == channel)
}

spec fn all_have_history(
  channels: [Curves],
  reservations: [Reservation],
  aside: [Entry],
  hotel: Hotel,
  today: Int,
  night: Int,
) -> Bool {
  ago = meaning.days_back(aside, hotel, night)
  every i, channel in Channel.all {
    channels[i].has_history(within(reservations, Scope { hotel, channel }), ago, today, night)
  }
}

// What has happened is counted, and the rest is projected. The hotel's projection is what its
// channels expect between them, or else all of its rooms.
pub spec fn HotelNight.follows(
  self,
  reservations: [Reservation],
  aside: [Entry],
  today: Int,
) -> Bool {
  opaque

  night = today + @days_left
  all_have_history(@channels, reservations, aside, @hotel, today, night)
    and @gains == meaning.gains(reservations, aside, @hotel, today, night)
    and every lead in 0..@days_left {
      sold = each_sold(reservations, @hotel, today, night)
      expected = each_expected(reservations, aside, @hotel, today, night, lead)
      @channels.sum(curves => curves.this_year[lead]) == min(expected.sum(), @hotel.rooms)
        and is_shared_out(@channels, lead, sold, expected, @hotel.rooms)
    }
}

// Returns the hotel's coming nights, beginning with tomorrow's.
pub fn project(
  reservations: [Reservation],
  aside: [Entry],
  hotel: Hotel,
  today: Day,
) -> List<HotelNight> {
  claim result.size == nights_ahead
  claim every i, night in result { night.hotel == hotel and night.days_left == i + 1 }
  claim every night in result { night.follows(reservations, aside, today) }

  wanted = demand_by_night(reservations, aside, hotel, today)
  List.filled_by(nights_ahead, i => HotelNight(hotel, i + 1, wanted[i].channels, wanted[i].gains))
}

// One night's demand. It has each channel's curves, and each like night's gain over them all.
data Demand { channels: List<Curves>, gains: List<Int> }

// Returns the demand for each coming night.
fn demand_by_night(
  reservations: [Reservation],
  aside: [Entry],
  hotel: Hotel,
  today: Day,
) -> List<Demand> {
  claim result.size == nights_ahead
    and result.all(wanted => wanted.channels.size == Channel.all.size)
  claim every i, wanted in result {
    all_have_history(wanted.channels, reservations, aside, hotel, today, today + 1 + i)
  }

  claim every i, wanted in result {
    every lead in 0..=i {
      wanted.channels.map(curves => curves.this_year[lead])
        == each_expected(reservations, aside, hotel, today, today + 1 + i, lead)
    }
  }

  claim every i, wanted in result {
    wanted.channels.map(curves => curves.this_year[i + 1])
      == each_sold(reservations, hotel, today, today + 1 + i)
  }

  claim every i, wanted in result {
    wanted.gains == meaning.gains(reservations, aside, hotel, today, today + 1 + i)
  }

  forecasts = Channel.all.map(
    channel => demand.forecast(sold_by(reservations, hotel, channel), aside, hotel, today)
  )
  List.filled_by(nights_ahead, i => {
    parts = forecasts.map(nights => nights[i].gains)
    gains = add_gains(parts)
    proof gains_add_up(gains, parts, reservations, aside, hotel, today, today + 1 + i)
    Demand { channels: forecasts.map(nights => nights[i].curves), gains }
  })
}

// Adds up the channels' gains, for each like night.
fn add_gains(parts: [List<Int>]) -> List<Int> {
  claim result.size == parts[0].size
  claim every like, gain in result { gain == parts.sum(part => part[like]) }

  List.filled_by(parts[0].size, like => parts.sum(part => part[like]))
}

proof fn gains_add_up(
  gains: [Int],
  parts: [List<Int>],
  book: [Reservation],
  aside: [Entry],
  hotel: Hotel,
  today: Int,
  night: Int,
) {
  spec like = meaning.like_nights(aside, hotel, night)

  require parts.size == Channel.all.size and every i, channel in Channel.all {
    parts[i]
      == like.map(ago => demand.gained(within(book, Scope { hotel, channel }), ago, today, night))
  }

  require gains.size == parts[0].size
    and every i, gain in gains { gain == parts.sum(part => part[i]) }

  claim gains == meaning.gains(book, aside, hotel, today, night)

  prove every i, ago in like {
    gains[i] == demand.gained(within(book, Scope { hotel }), ago, today, night)
  } by {
    sum_promises.channels_add_up(book, hotel, night - ago, night - ago)
    sum_promises.channels_add_up(book, hotel, night - ago, today - ago)
  }
}

// The figures for one channel, or for the whole hotel. Either way, all its rooms are available.
pub fn HotelNight.pace(self, channel: Channel?) -> Pace {
  claim 0 <= result.projected <= result.available and result.available == @hotel.rooms

  chosen = @curves(channel)
  Pace {
    available: @hotel.rooms,
    sold: chosen.sum(curves => curves.this_year[@days_left]),
    sold_last_year: chosen.sum(curves => curves.last_year[@days_left]),
    projected: chosen.sum(curves => curves.this_year[0]),
    final_last_year: chosen.sum(curves => curves.last_year[0]),
  }
}

pub fn HotelNight.range(self) -> ProjectedRange {
  whole = @pace(none)
  ProjectedRange.around(whole.projected, whole.sold, @gains, @hotel.rooms)
}

pub fn HotelNight.curves(self, channel: Channel?) -> [Curves] {
  if channel is some(one) { @channels[Int(one)..=Int(one)] } else { @channels[..] }
}

// How many of the rooms sold at `lead` the hotel really has, or one channel's share of them.
pub fn HotelNight.housed(self, channel: Channel?, lead: Int) -> Int {
  spec counts = @channels.map(curves => curves.this_year[lead])
  proved require 0 <= lead <= max_lead and counts.all(count => count >= 0)
  claim result <= @hotel.rooms
  claim if channel is some(one) {
    result == capacity.scaled(counts, @hotel.rooms)[Int(one)]
  } else {
    result == min(counts.sum(), @hotel.rooms)
  }

  sold = @channels.sum(curves => curves.this_year[lead])
  one = channel else return min(sold, @hotel.rooms)
  if sold <= @hotel.rooms { return @channels[Int(one)].this_year[lead] }
  capacity.share(@channels.map(curves => curves.this_year[lead]), @hotel.rooms)[Int(one)]
}

// At a point that's known, each channel has what the reservations give.
pub proof fn known_point_is_counted(
  night: HotelNight,
  book: [Reservation],
  aside: [Entry],
  today: Int,
  lead: Int,
) {
  require night.follows(book, aside, today) and night.days_left <= lead <= max_lead

  spec date = today + night.days_left
  claim night.channels.map(curves => curves.this_year[lead])
    == each_sold(book, night.hotel, date - lead, date)
}

// The curves of one channel, or of all of them, add up to what the reservations give.
pub proof fn curves_add_up(
  night: HotelNight,
  book: [Reservation],
  aside: [Entry],
  today: Int,
  channel: Channel?,
  lead: Int,
) {
  require night.follows(book, aside, today) and 0 <= lead <= max_lead

  spec scope = Scope { hotel: night.hotel, channel }
  spec date = today + night.days_left
  claim night.curves(channel).sum(curves => curves.this_year[lead])
    == meaning.this_year(book, aside, scope, today, date, lead)
  claim night.curves(channel).sum(curves => curves.last_year[lead])
    == meaning.last_year(book, aside, scope, date, lead)

  ago = meaning.days_back(aside, night.hotel, date)
  if channel is some(one) {
    prove night.channels[Int(one)].has_history(within(book, scope), ago, today, date)
  } else {
    prove night.channels.map(curves => curves.last_year[lead])
      == each_sold(book, night.hotel, date - ago - lead, date - ago)
    sum_promises.channels_add_up(book, night.hotel, date - ago, date - ago - lead)
    if lead >= night.days_left {
      prove night.channels.map(curves => curves.this_year[lead])
        == each_sold(book, night.hotel, date - lead, date)
      sum_promises.channels_add_up(book, night.hotel, date, date - lead)
    }
  }
}
