import ./samples { day, home, hour, levels }

// ## Time passing

test "water that's used ends up in the sewage tank" {
  expect levels(home(1_000, 0).at(day)) == (600, 400)
  expect levels(home(1_000, 0).at(1)) == (999, 1)
}

test "the tank that stops the taps first sets the remaining time" {
  expect home(200, 0).remaining() == Remaining { seconds: 12 * hour, tank: :water }
  expect home(1_000, 1_100).remaining() == Remaining { seconds: 6 * hour, tank: :sewage }
  expect home(400, 800).remaining() == Remaining { seconds: day, tank: :water }
}

test "a full sewage tank stops the taps while water remains" {
  later = home(1_000, 1_100).at(3 * day).at(4 * day)
  expect later.is_without_service() and levels(later) == (900, 1_200)
  expect later.served_until == 6 * hour
}

test "a vacant home uses nothing, and is never without service" {
  expect levels(home(500, 500, residents: 0).at(900 * day)) == (500, 500)
  expect home(0, 1_200, residents: 0).remaining() is none
  expect not home(0, 1_200, residents: 0).is_without_service()
}

test "a clock that's behind doesn't put water back" {
  later = home(1_000, 0).at(day)
  expect later.at(hour) == later
}

test "looking at a home on the way doesn't change where it ends up" (
  estimate: Estimate,
  a: Seconds,
  b: Seconds,
) {
  expect estimate.at(min(a, b)).at(max(a, b)) == estimate.at(max(a, b))
}
