// A hotel's channels all sell the same rooms, so they can't each be projected on their own.

// Scales the amounts down, in proportion, if they come to more than `limit`.
fn share(amounts: [Int], limit: Int) -> List<Int> {
  require limit >= 0 and amounts.all(amount => amount >= 0)
  claim result.size == amounts.size
  claim result.sum() == min(amounts.sum(), limit)
  claim every i in 0..amounts.size { 0 <= result[i] <= amounts[i] }
  claim if amounts.sum() <= limit { result == amounts }

  total = amounts.sum()
  if total <= limit { return amounts }

  // What's lost by rounding one share down is carried to the next, so no room goes missing.
  var shares = List<Int>(), carry = 0
  for i, amount in amounts {
    invariant 0 <= carry < total and shares.sum() * total + carry == limit * amounts[..i].sum()

    due = limit * amount + carry
    shares.push(due / total)
    carry = due % total
  }

  shares
}

// Returns the rooms that each channel gets, given what it has `sold` and what it would come to in a
// hotel with no limit. Guests who have a room keep it, and late bookings share the rest.
pub fn fit(sold: [Int], wanted: [Int], rooms: Size) -> List<Int> {
  require sold.size == wanted.size
  require sold.all(count => count >= 0) and wanted.all(count => count >= 0)
  claim result.size == wanted.size
  claim result.sum() == min(wanted.sum(), rooms)
  claim every i in 0..wanted.size { 0 <= result[i] <= wanted[i] }
  claim if wanted.sum() <= rooms { result == wanted }
  claim if sold.sum() <= rooms {
    every i in 0..wanted.size { result[i] >= min(sold[i], wanted[i]) }
  }

  if wanted.sum() <= rooms { return wanted }
  kept = share(List.filled_by(wanted.size, i => min(sold[i], wanted[i])), rooms)
  late = share(List.filled_by(wanted.size, i => wanted[i] - kept[i]), rooms - kept.sum())
  List.filled_by(wanted.size, i => kept[i] + late[i])
}

test "a hotel with room to spare turns nobody away" {
  expect fit([10, 20], [25, 18], 60) == [25, 18]
}

test "late bookings share the rooms that are left, in proportion" {
  expect fit([30, 10, 8], [30, 40, 18], 60) == [30, 19, 11]
}

test "the rooms that one channel's cancellations free go to another" {
  expect fit([40, 20], [35, 50], 60) == [35, 25]
}

test "an overbooked hotel is still projected to be just full" {
  expect fit([60, 30], [60, 30], 60) == [40, 20]
}
