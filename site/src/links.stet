// How the list is written in an address, as in "Trade fair.all.2026-03-03.2026-03-05~Gig.arena.…".
// An entry ends with a date, so a link that's cut short in the middle of one is seen to be damaged.
import time
import ./days { Day }
import ./hotels { Hotel }
import ./set_aside { AsideList, Entry }

// An address with no list stands for the saved one, so an empty list needs a word.
const empty = "none"
const all_hotels = "all"

// `left_out` counts the sound entries that the list had no room for.
pub data Received { list: AsideList, damaged: Int = 0, left_out: Int = 0 }

pub fn write(list: AsideList) -> Text {
  if list.entries.is_empty() { return empty }
  list.entries.map(write_entry).join("~")
}

fn write_entry(entry: Entry) -> Text {
  name = entry.name.replace("%", "%25").replace("~", "%7E")
  hotel = entry.hotel?.name else all_hotels
  "{name}.{hotel}.{days.date_of(entry.nights.first)}.{days.date_of(entry.nights.last)}"
}

pub fn receive(text: Str, today: Day) -> Received {
  var received = Received { list: AsideList() }
  if text == empty { return received }
  for part in text.split('~') {
    if read_entry(part, today) is some(entry) {
      received.list.add([entry]) catch _ { received.left_out += 1 }
    } else {
      received.damaged += 1
    }
  }

  received
}

fn read_entry(text: Str, today: Day) -> Entry? {
  (before_last, some(last)) = text.cut_last('.') else return none
  (before_first, some(first)) = before_last.cut_last('.') else return none
  (escaped, some(place)) = before_first.cut_last('.') else return none
  name = escaped.replace("%7E", "~").replace("%25", "%")
  hotel = if place == all_hotels { none } else { some(try Hotel.from_name(place)) }

  // It may already be tomorrow where the link was made.
  Entry.checked(name, hotel, read_day(first), read_day(last), today + 1) catch _ { return none }
}

fn read_day(text: Str) -> Day? { time.Date.parse(text)?.day_number() }
