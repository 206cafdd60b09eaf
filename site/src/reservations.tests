fn stay(booked: Day, arrival: Day, departure: Day, canceled: Day? = none) -> Reservation {
  Reservation { hotel: :harbor, channel: :website, booked, arrival, departure, canceled }
}

test "a stay counts once for each night, but not for the day of departure" {
  stays = [stay(90, 100, 103)]
  expect [99, 100, 101, 102, 103].map(night => booking_curve(stays, night)[0]) == [0, 1, 1, 1, 0]
}

test "each night of a stay has its own lead" {
  stays = [stay(97, 100, 102)]
  expect booking_curve(stays, 100)[..6] == [1, 1, 1, 1, 0, 0]
  expect booking_curve(stays, 101)[..6] == [1, 1, 1, 1, 1, 0]
}

test "a canceled stay counts from the day it's booked until the day before it's canceled" {
  expect booking_curve([stay(95, 100, 101, canceled: 98)], 100)[..7] == [0, 0, 0, 1, 1, 1, 0]
}

test "a stay that's canceled on the day it's booked never counts" {
  expect booking_curve([stay(95, 100, 101, canceled: 95)], 100).all(rooms => rooms == 0)
}

test "a stay that was booked before the curve begins counts all along it" {
  expect booking_curve([stay(-200, 100, 101)], 100).all(rooms => rooms == 1)
}
