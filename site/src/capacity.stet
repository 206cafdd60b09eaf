// A hotel's channels all sell the same rooms, so they can't each be projected on their own.

// The part of `limit` that's due to the first `count` amounts between them, rounded down.
spec fn due_to_first(amounts: [Int], count: Int, limit: Int) -> Int {
  require 0 <= count <= amounts.size and amounts.sum() > 0

  limit * amounts[..count].sum() / amounts.sum()
}

pub spec fn scaled(amounts: [Int], limit: Int) -> [Int] {
  claim result.size == amounts.size

  if amounts.sum() <= max(limit, 0) { return amounts }
  range_list(0, amounts.size).map(i => {
    due_to_first(amounts, i + 1, limit) - due_to_first(amounts, i, limit)
  })
}

// What the page means by each channel's rooms. First come those that it has sold and expects to
// keep, and then its share of the rest.
pub spec fn allotted(sold: [Int], wanted: [Int], rooms: Int) -> [Int] {
  require sold.size == wanted.size
  claim result.size == wanted.size

  channels = range_list(0, wanted.size)
  if wanted.sum() <= rooms { return wanted }
  kept = scaled(channels.map(i => min(sold[i], wanted[i])), rooms)
  late = scaled(channels.map(i => wanted[i] - kept[i]), rooms - kept.sum())
  channels.map(i => kept[i] + late[i])
}

// Rounding never gives a channel a whole room more or less than its exact share.
pub proof fn shares_are_in_proportion(amounts: [Int], limit: Int, i: Int) {
  require amounts.all(amount => amount >= 0)
    and 0 <= limit < amounts.sum()
    and 0 <= i < amounts.size

  spec given = scaled(amounts, limit)[i]
  claim (given - 1) * amounts.sum() < limit * amounts[i] < (given + 1) * amounts.sum()
}

// A lemma's plain list holds only numbers that fit an Int. These may be of any size.
pub spec data Counts { each: [Int] } where each.size <= Int.max_value()

// Sharing rooms out never loses one, and never makes one up.
pub proof fn scaled_adds_up(amounts: Counts, limit: Size) {
  claim scaled(amounts.each, limit).sum() == min(amounts.each.sum(), limit)

  if amounts.each.sum() > limit { first_shares_add_up(amounts, amounts.each.size, limit) }
}

proof fn first_shares_add_up(amounts: Counts, count: Int, limit: Size) {
  require 0 <= count <= amounts.each.size and limit < amounts.each.sum()
  claim scaled(amounts.each, limit)[..count].sum() == due_to_first(amounts.each, count, limit)

  if count > 0 { first_shares_add_up(amounts, count - 1, limit) }
}

pub proof fn allotted_adds_up(sold: Counts, wanted: Counts, rooms: Size) {
  require sold.each.size == wanted.each.size
  require sold.each.all(count => count >= 0) and wanted.each.all(count => count >= 0)
  claim allotted(sold.each, wanted.each, rooms).sum() == min(wanted.each.sum(), rooms)

  channels = range_list(0, wanted.each.size)
  held = channels.map(i => min(sold.each[i], wanted.each[i]))
  kept = scaled(held, rooms)
  scaled_adds_up(Counts { each: held }, rooms)
  rest = channels.map(i => wanted.each[i] - kept[i])
  late = scaled(rest, rooms - kept.sum())
  scaled_adds_up(Counts { each: rest }, rooms - kept.sum())
  prove channels.map(i => kept[i] + late[i]).sum() == kept.sum() + late.sum()
}

// Scales the amounts down, in proportion, if they come to more than `limit`.
pub fn share(amounts: [Int], limit: Int) -> List<Int> {
  require limit >= 0 and amounts.all(amount => amount >= 0)
  claim result == scaled(amounts, limit)
  claim result.size == amounts.size
  claim result.sum() == min(amounts.sum(), limit)
  claim every i in 0..amounts.size { 0 <= result[i] <= amounts[i] }
  claim if amounts.sum() <= limit { result == amounts }

  total = amounts.sum()
  if total <= limit { return amounts }

  // What's lost by rounding one share down is carried to the next, so no room goes missing.
  var shares = List<Int>(), carry = 0
  for i, amount in amounts {
    invariant 0 <= carry < total and shares.sum() * total + carry == limit * amounts[..i].sum()
    invariant shares.sum() == due_to_first(amounts, i, limit)
    invariant shares.size == i and every j in 0..i { shares[j] == scaled(amounts, limit)[j] }

    due = limit * amount + carry
    shares.push(due / total)
    carry = due % total
    prove shares.sum() * total + carry == limit * amounts[..i + 1].sum()
    prove shares.sum() == due_to_first(amounts, i + 1, limit)
  }

  shares
}

// Returns the rooms that each channel gets, given what it has `sold` and what it would come to in a
// hotel with no limit. Guests who have a room keep it, and late bookings share the rest.
pub fn fit(sold: [Int], wanted: [Int], rooms: Size) -> List<Int> {
  require sold.size == wanted.size
  require sold.all(count => count >= 0) and wanted.all(count => count >= 0)
  claim result == allotted(sold, wanted, rooms)
  claim result.size == wanted.size
  claim result.sum() == min(wanted.sum(), rooms)
  claim every i in 0..wanted.size { 0 <= result[i] <= wanted[i] }
  claim if wanted.sum() <= rooms { result == wanted }
  claim if sold.sum() <= rooms {
    every i in 0..wanted.size { result[i] >= min(sold[i], wanted[i]) }
  }

  if wanted.sum() <= rooms { return wanted }
  kept = share(List.filled_by(wanted.size, i => min(sold[i], wanted[i])), rooms)
  late = share(List.filled_by(wanted.size, i => wanted[i] - kept[i]), rooms - kept.sum())
  List.filled_by(wanted.size, i => kept[i] + late[i])
}

test "a hotel with room to spare turns nobody away" {
  expect fit([10, 20], [25, 18], 60) == [25, 18]
}

test "late bookings share the rooms that are left, in proportion" {
  expect fit([30, 10, 8], [30, 40, 18], 60) == [30, 19, 11]
}

test "the rooms that one channel's cancellations free go to another" {
  expect fit([40, 20], [35, 50], 60) == [35, 25]
}

test "an overbooked hotel is still projected to be just full" {
  expect fit([60, 30], [60, 30], 60) == [40, 20]
}

test "a room that can't be split isn't lost" {
  expect fit([0, 0, 0], [10, 10, 10], 20) == [6, 7, 7]
}
