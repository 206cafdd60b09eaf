import ./samples { entry }

fn named(name: Str) -> Entry { Entry.checked(name, none, 5, 5, 5) }

test "a name has 1 to 40 characters, not counting the spaces at its ends" {
  expect named(each("", "   ", "\u{a0}\u{3000}")) fails Refusal.no_name
  letter = each("a", "é", "🎸")
  expect named(" {letter.repeat(40)} ").name == letter.repeat(40)
  expect named(letter.repeat(41)) fails Refusal.long_name
}

test "both nights are needed, in order, and no later than today" {
  expect Entry.checked("Fair", none, none, 5, 9) fails Refusal.no_first
  expect Entry.checked("Fair", none, 5, none, 9) fails Refusal.no_last
  expect Entry.checked("Fair", none, 5, 4, 9) fails Refusal.backward
  expect Entry.checked("Fair", none, 5, 10, 9) fails Refusal.too_late
  expect Entry.checked("Fair", :arena, 5, 9, 9) == entry(5, 9, hotel: :arena, name: "Fair")
}

test "entries may overlap, but an identical one is only there once" {
  alike = [entry(1, 5), entry(1, 6), entry(1, 5, hotel: none), entry(1, 5, name: "Storm")]
  var list = AsideList()
  list.add(alike[..] + alike)
  list.add([alike[0]])
  expect list.entries == alike
  list.remove(alike[0])
  expect list.entries == alike[1..]
}

test "the list takes 50 entries, and adds none of several that don't all fit" {
  var list = AsideList()
  list.add(List.filled_by(49, night => entry(night, night)))
  expect list.add([entry(60, 60), entry(61, 61)]) fails Refusal.too_many
  expect list.entries.size == 49
  list.add([entry(60, 60), entry(60, 60), entry(0, 0)])
  list.add([entry(1, 1)])
  expect list.entries.size == 50
}
