import ./estimates { Visit }
import ./samples { day, home, hour, numbered_homes }

fn order(estimates: [Estimate], kind: Kind, blizzard: Seconds = 0) -> List<Int> {
  queue(numbered_homes(estimates), kind, Horizon { blizzard_ends_in: blizzard }).map(due => due.id)
}

test "routine visits go by how long the truck's own tank lasts" {
  homes = [home(500, 1_100), home(100, 700), home(601, 599), home(600, 600), home(100, 700)]
  expect order(homes, :water) == [1, 4, 0, 3]
  expect order(homes, :sewage) == [0, 1, 4, 3]
}

test "homes without service come first, the longest waiting at the head" {
  homes = [home(401, 0), home(300, 0), home(500, 1_200), home(100, 0), home(1_000, 1_200)]
  later = homes.map(estimate => estimate.at(day))
  expect order(later, :water) == [3, 1, 2, 0]
  expect order(later, :sewage) == [2, 4]
}

test "a vacant home is never due" {
  expect order([home(0, 1_200, residents: 0)], :water, blizzard: 9 * day).is_empty()
  expect order([], :sewage).is_empty()
}

test "a blizzard brings visits forward" {
  homes = [home(700, 0), home(801, 0), home(800, 0)]
  expect order(homes, :water).is_empty()
  expect order(homes, :water, blizzard: 2 * day) == [0, 2]
}

test "a tank that's nearly full is only topped up if that gets it through the blizzard" {
  expect order([home(901, 0, residents: 10), home(900, 0, residents: 10)], :water) == [1]
  expect order([home(950, 0)], :water, blizzard: 59 * hour) == [0]
  expect order([home(950, 0)], :water, blizzard: 60 * hour).is_empty()
}

test "waiting for a second shift doesn't make a tank that's nearly full due" {
  homes = numbered_homes([home(901, 0), home(900, 0)])
  expect queue(homes, :water, Horizon { second_shift_ends_in: 58 * hour }).map(due => due.id) == [1]
}

// ## Against a tank that stops the taps before it's empty

type UsableLiters = Int where 500 <= it <= 1_000
type TrueUse = Int where 20 <= it <= 200
type HoursLate = Int where 0 <= it <= 96

// One person's 1,000 liter tank is refilled whenever it's due, by a driver who says what they find.
test "a home that's found dry is never left dry for longer the next time" (
  usable: UsableLiters,
  daily_liters: TrueUse,
  late: HoursLate,
) {
  var estimate = Estimate {
    ..home(1_000, 0, residents: 1),
    sewage: tanks.holding(:sewage, 100_000, 0, known_at: 0) else panic("it fits"),
  }

  estimate.record_visit(Visit { kind: :water, liters: 0, is_complete: true })
  var last_dry = 0
  for _ in 0..10 {
    filled_at = estimate.as_of
    while not is_due(estimate, :water, Horizon {}) { estimate = estimate.at(estimate.as_of + hour) }

    estimate = estimate.at(estimate.as_of + late * hour)

    elapsed = estimate.as_of - filled_at
    dry = max(elapsed - usable * day / daily_liters, 0)
    if last_dry > 0 {
      expect dry <= last_dry

      // It gets better, unless the truck is later than the lists allow for.
      if late < 36 { expect dry < last_dry }
    }

    liters = min(elapsed * daily_liters / day, usable)
    estimate.record_visit(Visit { kind: :water, liters, is_complete: true, taps_stopped: dry > 0 })
    last_dry = dry
  }
}

// ## Against a stopwatch

type Hours = Int where 0 <= it <= 14
type FewLiters = Int where 0 <= it <= 250
type Household = Int where 0 <= it <= 4

type News =
  | nothing
  | reading(kind: Kind, reserve: FewLiters)
  | partial_visit(kind: Kind, liters: FewLiters, taps_stopped: Bool)
  | household(Household)

data Stretch { hours: Hours, news: News }

// When a home's wait began, and how long its taps have run on end.
data Stopwatch { waiting_since: Seconds? = none, running: Int = 0 }

fn Stopwatch.look_at(edit self, estimate: Estimate) {
  if estimate.residents == 0 or @running >= 12 * hour { @waiting_since = none }
  if not estimate.is_without_service() { return }
  @waiting_since = @waiting_since else estimate.served_until
  @running = 0
}

// Ties keep their order, so a home only stays between two such neighbors if its wait is theirs.
fn has_waited_since(estimate: Estimate, time: Seconds) -> Bool {
  neighbor = Estimate { ..home(0, 1_200), as_of: estimate.as_of, served_until: time }
  kind: Kind = if estimate.water.reserve == 0 { :water } else { :sewage }
  order([neighbor, estimate, neighbor], kind) == [0, 1, 2]
}

test "whatever is reported, a home keeps its place until it's vacant or has had 12 hours on end" (
  stretches: List<Stretch>,
) {
  var estimate = home(0, 1_000), watch = Stopwatch { waiting_since: 0 }
  for stretch in stretches {
    watch.running += min(stretch.hours * hour, estimate.remaining()?.seconds else 0)
    estimate = estimate.at(estimate.as_of + stretch.hours * hour)
    watch.look_at(estimate)

    match stretch.news {
      :nothing => {}
      :reading(kind, reserve) =>
        estimate.record_reading(kind, if kind == :water { reserve } else { 1_200 - reserve })
      :partial_visit(kind, liters, taps_stopped) => {
        estimate.record_visit(Visit { kind, liters, is_complete: false, taps_stopped })
        if taps_stopped { watch.running = 0 }
      }
      :household(residents) => estimate.residents = residents
    }

    watch.look_at(estimate)
    if estimate.is_without_service() {
      expect watch.waiting_since is some(time) and has_waited_since(estimate, time)
    }
  }
}
