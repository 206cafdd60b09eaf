// The group's hotels, and the ways in which their rooms are sold.
import json { Json }
import ./meaning

pub table Hotel | label: Str  | rooms: Size {
  airport       | "Airport"   | 120
  old_town      | "Old Town"  | 96
  arena         | "Arena"     | 84
  harbor        | "Harbor"    | 72
  campus        | "Campus"    | 68
  ring_road     | "Ring Road" | 60
}

pub Hotel is Json

pub table Channel | label: Str {
  website         | "Our website"
  travel_sites    | "Travel sites"
  corporate       | "Corporate"
  groups          | "Groups"
  front_desk      | "Front desk"
}

// What the page is narrowed to. None stands for all.
pub data Scope { hotel: Hotel? = none, channel: Channel? = none }

pub fn Scope.hotels(self) -> List<Hotel> {
  claim every hotel: Hotel {
    result.count(it => it == hotel) == if @hotel is none or @hotel == hotel { 1 } else { 0 }
  }

  // This lets a proof take a sum over these hotels for the one that meaning.stet describes.
  claim identical(result[..], meaning.hotels_in(self))

  if @hotel is some(hotel) { [hotel] } else { Hotel.all }
}

pub fn Scope.toggle_hotel(self, hotel: Hotel) -> Scope {
  Scope { ..self, hotel: if @hotel == hotel { none } else { hotel } }
}

pub fn Scope.toggle_channel(self, channel: Channel) -> Scope {
  Scope { ..self, channel: if @channel == channel { none } else { channel } }
}
