import ./samples { stays }

const today = 1000
const night = 1010
const matching = 646

fn demand_for(reservations: [Reservation]) -> Curves {
  forecast(reservations, [], :harbor, today)[9].curves
}

test "late bookings are the average of five like nights, and of no others" {
  like = stays(5, matching - 14, 3)
    + stays(10, matching - 7, 3)
    + stays(20, matching, 3)
    + stays(40, matching + 7, 3)
    + stays(80, matching + 14, 1)
  unlike = stays(50, matching - 1, 3) + stays(50, matching + 21, 3) + stays(50, matching - 21, 3)
  curve = demand_for(stays(7, night, 30) + like + unlike).this_year
  expect [31, 30, 10, 4, 3, 2, 1, 0].map(lead => curve[lead]) == [0, 7, 7, 7, 22, 22, 38, 38]
}

test "what last year had sold by this point isn't still to come" {
  expect demand_for(stays(50, matching, 10) + stays(10, matching, 9)).this_year[0] == 2
}

test "the average is rounded to the nearest room" {
  expect [-8, -7, 0, 2, 3, 7, 8].map(total => average(total, 5)) == [-2, -1, 0, 0, 1, 1, 2]
}

test "half a room is rounded upward" {
  expect [average(5, 2), average(-5, 2), average(10, 4), average(-10, 4)] == [3, -2, 3, -2]
}

test "usual cancellations lower the projection, but not below nothing" {
  lapsed = stays(25, matching, 40, canceled: 5)
  expect demand_for(lapsed + stays(8, night, 20)).this_year[0] == 3
  expect demand_for(lapsed + stays(2, night, 20)).this_year[0] == 0
}

test "last year's curve has the stays that were later canceled" {
  curve = demand_for(stays(4, matching, 40, canceled: 5) + stays(1, matching, 2)).last_year
  expect [41, 40, 10, 6, 5, 0].map(lead => curve[lead]) == [0, 4, 4, 4, 0, 1]
}

test "nothing that happens after today is known" {
  curve = demand_for(stays(3, night, 10, canceled: 9) + stays(9, night, 9)).this_year
  expect curve[..=10].all(rooms => rooms == 3)
}
