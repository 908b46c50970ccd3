import ./samples { day, home, hour, town }

fn order(estimates: [Estimate], kind: Kind, blizzard: Seconds = 0) -> List<Int> {
  queue(town(estimates), kind, blizzard).map(due => due.id)
}

test "routine visits go by how long the truck's own tank lasts" {
  homes = [home(500, 1_100), home(100, 700), home(601, 599), home(600, 600), home(100, 700)]
  expect order(homes, :water) == [1, 4, 0, 3]
  expect order(homes, :sewage) == [0, 1, 4, 3]
}

test "homes without service come first, the longest waiting at the head" {
  homes = [home(401, 0), home(300, 0), home(500, 1_200), home(100, 0), home(1_000, 1_200)]
  later = homes.map(estimate => estimate.at(day))
  expect order(later, :water) == [3, 1, 2, 0]
  expect order(later, :sewage) == [2, 4]
}

test "a vacant home is never due" {
  expect order([home(0, 1_200, residents: 0)], :water, blizzard: 9 * day).is_empty()
  expect order([], :sewage).is_empty()
}

test "a blizzard brings visits forward" {
  homes = [home(700, 0), home(801, 0), home(800, 0)]
  expect order(homes, :water).is_empty()
  expect order(homes, :water, blizzard: 2 * day) == [0, 2]
}

test "a tank that's nearly full is only topped up if that gets it through the blizzard" {
  expect order([home(901, 0, residents: 10), home(900, 0, residents: 10)], :water) == [1]
  expect order([home(950, 0)], :water, blizzard: 59 * hour) == [0]
  expect order([home(950, 0)], :water, blizzard: 60 * hour).is_empty()
}
