// A whole town, whose true tanks the service can't see, is served once a day by its lists.
import server/row_ids { Id }
import ./access { Trucks }
import ./cargo { Cargo }
import ./estimates { Estimate, Visit }
import ./samples { day }

// What's really in a home's tanks, in liters. They hold 1,500 and 1,800.
data Truth { daily_liters: Int, water: Int = 1_500, sewage: Int = 0 }

// Returns false if the taps stop during the day.
fn Truth.live_a_day(edit self) -> Bool {
  used = min(@daily_liters, min(@water, 1_800 - @sewage))
  @water -= used
  @sewage += used
  @water > 0 and @sewage < 1_800
}

// Fills or empties a tank, and returns what the meter shows.
fn Truth.serve(edit self, kind: Kind) -> Int {
  if kind == :water { 1_500 - replace(edit @water, 1_500) } else { replace(edit @sewage, 0) }
}

data World { town: Town, truths: List<Truth>, today: Int = 0, visits: Int = 0 }

// Households of 1 to 6, whose people use from 40 to 160 liters a day. Each is assumed to use 100.
fn World.new() -> World {
  var truths = List<Truth>(), estimates = List<Estimate>()
  for residents in 1..=6 {
    for daily_use in 40..=160 by 20 {
      truths.push(Truth { daily_liters: residents * daily_use })
      estimates.push(Estimate {
        ..samples.home(0, 0, residents),
        water: tanks.holding(:water, 1_500, 1_500, known_at: 0) else panic("it fits"),
        sewage: tanks.holding(:sewage, 1_800, 0, known_at: 0) else panic("it fits"),
      })
    }
  }

  fleet = List.filled_by(4, id => Truck {
    id: Id<Trucks>(id),
    name: "Truck {id}",
    kind: Kind.all[id % 2],
    is_on_duty: true,
    cargo: Cargo(9_000),
  })

  World {
    town: Town {
      now: 0,
      homes: samples.town(estimates),
      fleet,
      schedules: Map(),
      assignments: [],
      blizzard: Blizzard {},
    },
    truths,
  }
}

fn World.drive_the_lists(edit self) {
  for truck in copy @town.fleet {
    for home in @town.steps(truck).filter_map(step => step.home()) {
      liters = @truths[home.id].serve(truck.kind)
      @town.homes[home.id].estimate.record_visit(Visit {
        kind: truck.kind,
        liters,
        is_complete: true,
      })

      @visits += 1
    }
  }
}

// Returns the homes whose taps really stopped.
fn World.pass_a_day(edit self) -> List<Int> {
  @today += 1
  @town.now = @today * day
  for edit home in @town.homes { home.estimate = home.estimate.at(@today * day) }

  var stopped = List<Int>()
  for id in 0..@truths.size {
    if not @truths[id].live_a_day() { stopped.push(id) }
  }

  stopped
}

// Nobody reports anything, so all that the service learns comes from the meters.
fn after_three_months() -> World {
  var world = World()
  for _ in 0..90 {
    world.drive_the_lists()
    _ = world.pass_a_day()
  }

  world
}

test "once the meters have taught it, no home runs out, and trucks don't call more than they need" {
  var world = after_three_months()
  world.visits = 0
  for _ in 0..60 {
    world.drive_the_lists()
    expect world.pass_a_day() == []
  }

  // Calling at every home every day would take more than twice as many visits.
  expect world.visits * 2 < 60 * 2 * world.truths.size
}

test "in an announced blizzard, only the homes that full tanks can't save run out" {
  var world = after_three_months()
  world.town.blizzard.ends_at = world.town.now + 3 * day
  world.drive_the_lists()
  for _ in 0..2 { _ = world.pass_a_day() }
  stopped = world.pass_a_day()
  for id, truth in world.truths { expect stopped.has(id) == (3 * truth.daily_liters >= 1_500) }
}
