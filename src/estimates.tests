import ./samples { day, home, hour, levels }

// ## Time passing

test "water that's used ends up in the sewage tank" {
  expect levels(home(1_000, 0).at(day)) == (600, 400)
  expect levels(home(1_000, 0).at(1)) == (999, 1)
}

test "the tank that stops the taps first sets the remaining time" {
  expect home(200, 0).remaining() == Remaining { seconds: 12 * hour, tank: :water }
  expect home(1_000, 1_100).remaining() == Remaining { seconds: 6 * hour, tank: :sewage }
  expect home(400, 800).remaining() == Remaining { seconds: day, tank: :water }
}

test "a full sewage tank stops the taps while water remains" {
  later = home(1_000, 1_100).at(3 * day).at(4 * day)
  expect later.is_without_service() and levels(later) == (900, 1_200)
  expect later.served_until == 6 * hour
}

test "a vacant home uses nothing, and is never without service" {
  expect levels(home(500, 500, residents: 0).at(900 * day)) == (500, 500)
  expect home(0, 1_200, residents: 0).remaining() is none
  expect not home(0, 1_200, residents: 0).is_without_service()
}

test "a clock that's behind doesn't put water back" {
  later = home(1_000, 0).at(day)
  expect later.at(hour) == later
}

test "looking at a home on the way doesn't change where it ends up" (
  estimate: Estimate,
  a: Seconds,
  b: Seconds,
) {
  expect estimate.at(min(a, b)).at(max(a, b)) == estimate.at(max(a, b))
}

// ## Reports

fn visited(
  take estimate: Estimate,
  kind: Kind,
  liters: Liters,
  is_complete: Bool = true,
) -> Estimate {
  estimate.record_visit(Visit { kind, liters, is_complete })
  estimate
}

fn seen(take estimate: Estimate, kind: Kind, liters: Liters) -> Estimate {
  estimate.record_reading(kind, liters)
  estimate
}

test "a complete visit resets its tank, and a partial one moves it by the metered liters" {
  later = home(1_000, 0).at(2 * day)
  expect levels(visited(later, :water, 800)) == (1_000, 800)
  expect levels(visited(later, :sewage, 800)) == (200, 0)
  expect levels(visited(later, :water, 300, is_complete: false)) == (500, 800)
  expect levels(visited(later, :sewage, 300, is_complete: false)) == (200, 500)
}

test "a partial visit that would finish its tank leaves half of what the meter allows" {
  for (water, liters, shown) in [(600, 400, 700), (600, 401, 700), (0, 999, 999), (999, 1, 500)] {
    expect levels(visited(home(water, 0), :water, liters, is_complete: false)) == (shown, 0)
  }

  expect levels(visited(home(500, 0), :sewage, 1_199, is_complete: false)) == (500, 1)
}

test "a partial visit of no liters, or of a whole tankful, leaves nothing to guess" {
  for kind in Kind.all {
    expect visited(home(1_000, 0), kind, 0, is_complete: false) == home(1_000, 0)
  }

  expect levels(visited(home(0, 0), :water, 1_000, is_complete: false)) == (1_000, 0)
  expect levels(visited(home(0, 1_200), :sewage, 1_200, is_complete: false)) == (0, 0)
}

test "a reading of each tank mends use that was overestimated" {
  later = home(1_000, 0).at(2 * day)
  expect levels(seen(later, :water, 900)) == (900, 800)
  expect levels(seen(seen(later, :water, 900), :sewage, 100)) == (900, 100)
  expect levels(seen(seen(later, :sewage, 100), :water, 900)) == (900, 100)
}

test "water doesn't restore a home whose sewage tank is full" {
  filled = visited(home(1_000, 1_100).at(day), :water, 100)
  expect filled.is_without_service() and filled.at(2 * day).served_until == 6 * hour
  expect visited(filled, :sewage, 1_200).remaining()
    == Remaining { seconds: 60 * hour, tank: :water }
}

test "a partial visit changes when the taps stop only if it got them running" {
  dry = home(100, 0).at(2 * day)
  expect visited(dry, :water, 0, is_complete: false).at(3 * day).stops_at() == 6 * hour
  expect visited(dry, :sewage, 50, is_complete: false).at(3 * day).stops_at() == 6 * hour
  expect visited(dry, :water, 100, is_complete: false).at(3 * day).stops_at() == 2 * day + 6 * hour
}

test "use that the estimate missed is charged to the other tank too" {
  later = home(1_000, 0).at(day)
  expect levels(visited(later, :water, 700)) == (1_000, 700)
  expect levels(visited(later, :sewage, 700)) == (300, 0)
  expect levels(visited(later, :water, 700, is_complete: false)) == (850, 700)
  expect levels(seen(later, :water, 300)) == (300, 700)
  expect levels(visited(home(1_000, 700).at(day), :water, 700)) == (1_000, 1_200)
}

test "missed use is charged once, and in full" {
  expect levels(visited(visited(home(1_000, 0).at(day), :water, 700), :sewage, 700)) == (1_000, 0)

  pumped = visited(home(1_000, 0).at(18 * hour), :sewage, 300)
  expect levels(visited(pumped.at(day), :water, 600)) == (1_000, 300)
}

test "a surprise in one tank doesn't undo what was just seen of the other" {
  filled = visited(home(1_000, 0).at(day), :water, 400)
  expect levels(visited(filled, :sewage, 1_200)) == (1_000, 0)
  expect levels(visited(filled.at(day + 60), :sewage, 1_200)) == (971, 0)
}

test "use that was missed before a family left is still charged" {
  vacated = Estimate { ..home(1_000, 0).at(day), residents: 0 }
  expect levels(visited(vacated.at(2 * day), :sewage, 700)) == (300, 0)
}

test "less use than was estimated leaves the other tank as it is" {
  expect levels(visited(home(1_000, 0).at(day), :water, 100)) == (1_000, 400)
}

test "a reading can show that the taps have stopped" {
  stopped = seen(home(1_000, 0).at(hour), :sewage, 1_200).at(day)
  expect stopped.is_without_service() and stopped.served_until == hour
}

test "more than the tank holds is refused" {
  expect visited(home(0, 0), :water, 1_001) fails MoreThanTheTankHolds {}
  expect seen(home(0, 0), :sewage, 1_201) fails MoreThanTheTankHolds {}
}

// ## Against a home's true tanks

type Hours = Int where 1 <= it <= 72
type Unforeseen = Int where 0 <= it <= 500
type Call = reading | complete_visit | half_visit

// Time passes, in which the household uses more than is estimated. Then one tank gets a call.
data Stretch { hours: Hours, extra_liters: Unforeseen, kind: Kind, call: Call }

// After a level has had to be guessed, it takes a reading of the other tank as well.
test "however much more a household uses, seeing either tank puts both right" (
  stretches: List<Stretch>,
) {
  var estimate = home(1_000, 0), water = 1_000, sewage = 0, is_guessed = false
  for stretch in stretches {
    wanted = (estimate.rate() * stretch.hours).ceil_div(24) + stretch.extra_liters
    used = min(wanted, min(water, 1_200 - sewage))
    water -= used
    sewage += used
    estimate = estimate.at(estimate.as_of + stretch.hours * hour)

    is_water = stretch.kind == :water
    if stretch.call == :reading {
      estimate = seen(estimate, stretch.kind, if is_water { water } else { sewage })
    } else {
      needed = if is_water { 1_000 - water } else { sewage }
      liters = if stretch.call == :half_visit { needed / 2 } else { needed }
      if is_water { water += liters } else { sewage -= liters }
      if stretch.call == :half_visit
          and liters >= max(estimate.tank(stretch.kind).visit_liters(), 1) {
        is_guessed = true
      }

      estimate = visited(estimate, stretch.kind, liters, stretch.call == :complete_visit)
    }

    if stretch.call == :half_visit { continue }
    if replace(edit is_guessed, false) {
      estimate = seen(estimate, tanks.other(stretch.kind), if is_water { sewage } else { water })
    }

    expect levels(estimate) == (water, sewage)
  }
}

// ## Learning the daily use

// Four people, whose water tank a driver filled at time 0.
fn just_filled() -> Estimate { visited(home(1_000, 0), :water, 0) }

test "the first fill teaches nothing, since the level before it was a guess" {
  expect visited(home(1_000, 0).at(day), :water, 900).daily_use == 100
}

test "the daily use rises at once, and falls by at most a quarter" {
  for (liters, learned) in [(900, 225), (401, 101), (400, 100), (360, 90), (0, 75)] {
    expect visited(just_filled().at(day), :water, liters).daily_use == learned
  }
}

test "partial deliveries count toward the next fill, and pump-outs don't" {
  topped_up = visited(just_filled().at(day), :water, 300, is_complete: false)
  expect topped_up.daily_use == 100
  expect visited(visited(topped_up, :sewage, 400).at(2 * day), :water, 660).daily_use == 120
}

test "time without service doesn't pass for thrift" {
  expect visited(just_filled().at(30 * day), :water, 1_000).daily_use == 100
}

test "guests are counted for the time that they stayed" {
  var crowded = just_filled().at(day)
  crowded.residents = 8
  expect visited(crowded.at(day + 12 * hour), :water, 800).daily_use == 100
}

test "a sample that's too short is carried over" {
  early = visited(just_filled().at(hour), :water, 200)
  expect early.daily_use == 100
  expect visited(early.at(day), :water, 280).daily_use == 120
}

// ## Against the meter and a calendar

type Tankful = Int where 0 <= it <= 1_000
type Household = Int where 0 <= it <= 8

// None of it has to agree with the estimate, which may have the taps stopped meanwhile.
type News =
  | fill(Tankful)
  | visit(kind: Kind, liters: Tankful, is_complete: Bool)
  | reading(kind: Kind, liters: Tankful)
  | household(Household)

// Since the last fill that counted. The times are added up over the residents.
data Meter { liters: Int = 0, all_time: Int = 0, running_time: Int = 0 }

test "with no report, the daily use rises just to what the meter shows over all the time" (
  history: List<(Hours, News)>,
) {
  var estimate = just_filled(), meter = Meter {}
  for (hours, news) in history {
    meter.all_time += hours * hour * estimate.residents
    meter.running_time += min(hours * hour, estimate.remaining()?.seconds else 0)
      * estimate.residents
    estimate = estimate.at(estimate.as_of + hours * hour)

    before = estimate.daily_use
    visit = match news {
      :fill(liters) => Visit { kind: :water, liters, is_complete: true }
      :visit(kind, liters, is_complete) => Visit { kind, liters, is_complete }
      :reading(kind, liters) => {
        estimate.record_reading(kind, liters)
        continue
      }
      :household(residents) => {
        estimate.residents = residents
        continue
      }
    }

    estimate.record_visit(visit)
    if visit.kind == :water { meter.liters += visit.liters }
    if visit.kind == :water and visit.is_complete and meter.running_time >= day {
      metered = min((meter.liters * day).ceil_div(meter.all_time), 10_000)
      expect max(estimate.daily_use, before) == max(metered, before)
      meter = Meter {}
    } else {
      expect estimate.daily_use == before
    }
  }
}

// ## Taps that a driver found stopped

fn found_stopped(take estimate: Estimate, kind: Kind, liters: Liters) -> Estimate {
  estimate.record_visit(Visit { kind, liters, is_complete: true, taps_stopped: true })
  estimate
}

test "an unforeseen stop raises the daily use by a quarter, rounded up, to at most 10,000" {
  for (before, after) in [(1, 2), (100, 125), (101, 127), (7_999, 9_999), (8_001, 10_000)] {
    running = Estimate { ..just_filled().at(day), daily_use: before }
    expect found_stopped(running, :water, 0).daily_use == after
  }
}

test "a foreseen stop still lets the daily use rise to what was measured" {
  backed_up = seen(just_filled().at(day), :sewage, 1_200)
  expect found_stopped(backed_up, :water, 440).daily_use == 110
}

test "a report waits through fills that revise nothing" {
  first = found_stopped(home(1_000, 0), :water, 0)
  too_soon = visited(first.at(hour), :water, 10)
  expect first.daily_use == 100 and too_soon.daily_use == 100
  expect visited(too_soon.at(day), :water, 300).daily_use == 125
}

test "a foreseen stop doesn't undo the report of an unforeseen one" {
  dry = found_stopped(just_filled().at(day), :sewage, 400).at(9 * day)
  expect dry.is_without_service() and found_stopped(dry, :water, 900).daily_use == 125
}

test "a report on a vacant home counts for nothing, then or later" {
  vacated = Estimate { ..just_filled().at(day), residents: 0 }
  for kind in Kind.all {
    expect found_stopped(vacated, kind, 300) == visited(vacated, kind, 300)
  }
}
