import ./samples { entry, march }

const awkward: List<Text> = [
  "~", "%", "%7E", "%25", "7E", ".", ".all.", "none", " ", "+", "&", "🎸",
]

data Sketch { pieces: [u8; 3], rest: Text, hotel: Hotel?, ago: u16, more: u8 }

test "any list is read back as it was written" (sketches: List<Sketch>) {
  var list = AsideList()
  for it in sketches[..min(sketches.size, 50)] {
    name =
      it.pieces.map(i => awkward[Int(i) % awkward.size]).join("") + "." + it.rest.first_bytes(24)
    last = march(1) - it.ago
    list.add([Entry.checked(name, it.hotel, last - it.more, last, march(1))])
  }

  expect receive(write(list), march(1)) == Received { list }
}

test "a damaged entry is skipped, and those around it are kept" {
  damaged = each(
    "",
    "Gig",
    " .all.2026-03-03.2026-03-05",
    "{"x".repeat(41)}.all.2026-03-03.2026-03-05",
    "Gig.ritz.2026-03-03.2026-03-05",
    "Gig.all.2026-02-30.2026-03-05",
    "Gig.all.2026-03-05.2026-03-03",
    "Gig.all.2026-03-03.2027-03-03",
  )

  text = "A.all.2026-03-03.2026-03-05~{damaged}~B.ring_road.2027-03-02.2027-03-02"
  received = receive(text, march(1))
  expect received.list.entries.map(it => "{it.name}") == ["A", "B"] and received.damaged == 1
}

test "a link that's cut short never gives a different entry" {
  text = "Gig.old_town.2026-03-01.2026-03-25"
  expect receive(text[..each(0..text.size)], march(1)) == Received { list: AsideList(), damaged: 1 }
}

test "entries after the fiftieth are skipped, and a repeated one isn't counted" {
  parts = List.filled_by(53, night => write_entry(entry(night, night)))
  received = receive((parts[..2] + parts).join("~"), march(1))
  expect received.list.entries == List.filled_by(50, night => entry(night, night))
  expect (received.damaged, received.left_out) == (0, 3)
}

type Count = Int where 0 <= it <= 60

test "just the damaged entries count as damaged, wherever they are" (
  sound: Count,
  places: List<u8>,
) {
  var parts = List.filled_by(sound, night => write_entry(entry(night, night)))
  for place in places { parts.insert(Int(place) % (parts.size + 1), "Gig.ritz") }
  received = receive(if parts.is_empty() { "none" } else { parts.join("~") }, march(1))
  expect received.list.entries == List.filled_by(min(sound, 50), night => entry(night, night))
  expect (received.damaged, received.left_out) == (places.size, max(sound - 50, 0))
}
