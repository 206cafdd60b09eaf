// The list of last year's unusual nights, which a manager has set aside.
import json { Json }
import unicode
import ./days { Day, Span }
import ./hotels { Hotel }

pub const max_name_size = 40
pub const max_entries = 50

pub type Name = Text where 1 <= it.char_count() <= max_name_size

// With no `hotel`, it covers them all.
pub data Entry { name: Name, hotel: Hotel?, nights: Span }

pub Entry is Json

pub type Refusal = no_name | long_name | no_first | no_last | backward | too_late | too_many

pub fn Refusal.reason(self) -> Text {
  match self {
    :no_name => "Give these nights a name."
    :long_name => "A name can have at most {max_name_size} characters."
    :no_first => "The first night isn’t a valid date."
    :no_last => "The last night isn’t a valid date."
    :backward => "The last night can’t be before the first."
    :too_late => "The last night can’t be after today."
    :too_many => "The list can have at most {max_entries} entries, so nothing was added."
  }
}

// Makes an entry from what a form or a link holds. It can't end after `latest`.
pub fn Entry.checked(typed: Str, hotel: Hotel?, from: Day?, to: Day?, latest: Day) -> Entry {
  spec trimmed = unicode.trim(typed)
  claim succeeds
    == (1 <= trimmed.char_count() <= 40
      and from is some(first)
      and to is some(last)
      and first <= last <= latest)
  claim if succeeds {
    result.name == trimmed
      and result.hotel == hotel
      and from == result.nights.first
      and to == result.nights.last
  }

  text = unicode.trim(typed)
  name = Name.of(text) else fail if text.is_empty() { Refusal.no_name } else { Refusal.long_name }
  first = from else fail Refusal.no_first
  last = to else fail Refusal.no_last
  if last < first { fail Refusal.backward }
  if last > latest { fail Refusal.too_late }
  Entry { name, hotel, nights: Span { first, last } }
}

pub fn Entry.covers(self, hotel: Hotel, night: Day) -> Bool {
  (@hotel else hotel) == hotel and @nights.has(night)
}

pub type AsideList { pub readonly entries: List<Entry> }
  claim @entries.size <= 50
  // allow(slow-guard): the claim above keeps the list small.
  claim every later in 0..@entries.size {
    every earlier in 0..later { @entries[earlier] != @entries[later] }
  }

pub AsideList is Json

pub fn AsideList.new() -> AsideList { AsideList { entries: [] } }

// Adds those that it doesn't have yet. If they don't all fit, it adds none.
pub fn AsideList.add(edit self, more: [Entry]) {
  claim if fails {
    identical(self, old self)
  } else {
    every entry: Entry {
      @entries.has(entry) == (old @entries.has(entry) or more.has(entry))
    }
  }

  // An entry that's already there takes no room, even in a full list.
  claim if old @entries.size + more.count(it => not (old @entries).has(it)) <= 50 { succeeds }

  var entries = @entries
  for i, entry in more {
    invariant entries.size <= @entries.size + more[..i].count(it => not @entries.has(it))

    if not entries.has(entry) { entries.push(entry) }
  }

  if entries.size > max_entries { fail Refusal.too_many }
  @entries = entries
}

pub fn AsideList.remove(edit self, unwanted: Entry) {
  claim every entry: Entry {
    @entries.has(entry) == (old @entries.has(entry) and entry != unwanted)
  }

  if @entries.find(unwanted) is some(at) { _ = @entries.remove(at) }
}

// The order makes no difference to any figure.
pub fn AsideList.has_same_entries(self, other: AsideList) -> Bool {
  claim result == every entry: Entry { @entries.has(entry) == other.entries.has(entry) }

  @entries.all(it => other.entries.has(it)) and other.entries.all(it => @entries.has(it))
}
