// Whole towns, with no server: one that's simulated for months, and drawn ones whose lists are
// compared with a plain model's.
import time
import server/row_ids { Id }
import ./access { Trucks }
import ./cargo { Cargo }
import ./dispatches
import ./estimates { Estimate, Visit }
import ./samples { day, hour }

// ## A simulated town
// The service can't see its true tanks, which are served once a day by the lists.

// What's really in a home's tanks, in liters. They hold 1,500 and 1,800.
data Truth { daily_liters: Int, water: Int = 1_500, sewage: Int = 0 }

// Returns false if the taps stop during the day.
fn Truth.live_a_day(edit self) -> Bool {
  used = min(@daily_liters, min(@water, 1_800 - @sewage))
  @water -= used
  @sewage += used
  @water > 0 and @sewage < 1_800
}

// Fills or empties a tank, and returns what the meter shows.
fn Truth.serve(edit self, kind: Kind) -> Int {
  if kind == :water { 1_500 - replace(edit @water, 1_500) } else { replace(edit @sewage, 0) }
}

data World { town: Town, truths: List<Truth>, today: Int = 0, visits: Int = 0 }

// Households of 1 to 6, whose people use from 40 to 160 liters a day. Each is assumed to use 100.
fn World.new() -> World {
  var truths = List<Truth>(), estimates = List<Estimate>()
  for residents in 1..=6 {
    for daily_use in 40..=160 by 20 {
      truths.push(Truth { daily_liters: residents * daily_use })
      estimates.push(Estimate {
        ..samples.home(0, 0, residents),
        water: tanks.holding(:water, 1_500, 1_500, known_at: 0) else panic("it fits"),
        sewage: tanks.holding(:sewage, 1_800, 0, known_at: 0) else panic("it fits"),
      })
    }
  }

  fleet = List.filled_by(4, id => Truck {
    id: Id<Trucks>(id),
    name: "Truck {id}",
    kind: Kind.all[id % 2],
    is_on_duty: true,
    cargo: Cargo(9_000),
  })

  World {
    town: Town {
      now: 0,
      homes: samples.numbered_homes(estimates),
      fleet,
      schedules: Map(),
      assignments: [],
      blizzard: Blizzard {},
    },
    truths,
  }
}

fn World.drive_the_lists(edit self) {
  for truck in copy @town.fleet {
    for home in @town.steps(truck).filter_map(step => step.home()) {
      liters = @truths[home.id].serve(truck.kind)
      @town.homes[home.id].estimate.record_visit(Visit {
        kind: truck.kind,
        liters,
        is_complete: true,
      })

      @visits += 1
    }
  }
}

// Returns the homes whose taps really stopped.
fn World.pass_a_day(edit self) -> List<Int> {
  @today += 1
  @town.now = @today * day
  for edit home in @town.homes { home.estimate = home.estimate.at(@today * day) }

  var stopped = List<Int>()
  for id in 0..@truths.size {
    if not @truths[id].live_a_day() { stopped.push(id) }
  }

  stopped
}

// Nobody reports anything, so all that the service learns comes from the meters.
fn after_three_months() -> World {
  var world = World()
  for _ in 0..90 {
    world.drive_the_lists()
    _ = world.pass_a_day()
  }

  world
}

test "once the meters have taught it, no home runs out, and trucks don't call more than they need" {
  var world = after_three_months()
  world.visits = 0
  for _ in 0..60 {
    world.drive_the_lists()
    expect world.pass_a_day() == []
  }

  // Calling at every home every day would take more than twice as many visits.
  expect world.visits * 2 < 60 * 2 * world.truths.size
}

test "in an announced blizzard, only the homes that full tanks can't save run out" {
  var world = after_three_months()
  world.town.blizzard.ends_at = world.town.now + 3 * day
  world.drive_the_lists()
  for _ in 0..2 { _ = world.pass_a_day() }
  stopped = world.pass_a_day()
  for id, truth in world.truths { expect stopped.has(id) == (3 * truth.daily_liters >= 1_500) }
}

// ## Against a plain model of the schedules
// It writes out a calendar of shifts, and plans each list from scratch.

type Percent = Int where 0 <= it <= 100
type Household = Int where 0 <= it <= 8
type TruckSize = Int where 500 <= it <= 3_000
type HourOfWeek = Int where 0 <= it < 7 * 24

data DrawnHome { water: Percent, sewage: Percent, residents: Household }

// One in four has no schedule, and one in four is off duty.
data DrawnTruck { capacity: TruckSize, aboard: Percent, schedule: Schedule, luck: u8 }

data Drawn {
  kind: Kind,
  hours_in: HourOfWeek,
  homes: [DrawnHome; 6],
  fleet: [DrawnTruck; 3],
  closed_from: HourOfWeek?,
  blizzard_hours: HourOfWeek,
}

fn Drawn.town(self) -> Town {
  now = @hours_in * hour
  estimates = @homes.map(home => {
    Estimate { ..samples.home(home.water * 10, home.sewage * 12, home.residents), as_of: now }
  })

  var fleet = List<Truck>(), schedules = Map<Int, Schedule>()
  for id, drawn in @fleet {
    var cargo = Cargo(drawn.capacity)
    cargo.record(:load, drawn.capacity * drawn.aboard / 100)
    is_on_duty = drawn.luck % 4 != 3
    fleet.push(Truck { id: Id<Trucks>(id), name: "Truck {id}", kind: @kind, is_on_duty, cargo })
    if drawn.luck / 4 % 4 != 3 { schedules[id] = drawn.schedule }
  }

  blizzard = Blizzard {
    starts_at: @closed_from.map(from => from * hour),
    ends_at: ((@closed_from else 0) + @blizzard_hours + 1) * hour,
  }

  Town {
    now,
    homes: samples.numbered_homes(estimates),
    fleet,
    schedules,
    assignments: [],
    blizzard,
  }
}

// The start and end of each shift, for longer than any of these lists can take.
fn calendar(schedule: Schedule) -> List<(Int, Int)> {
  List
    .filled_by(130, n => time.Date.from_day_number(n - 3))
    .filter(date => schedule.days.any(named => Int(named) + 1 == date.weekday()))
    .map(
      date => date.start_of_day().seconds() + (schedule.start.minute - schedule.start.offset) * 60
    )
    .map(start => (start, start + schedule.hours * hour))
}

// The start of a step that has no time.
const no_time = Int.max_value()

fn model_start(town: Town, schedule: Schedule, free_at: Int, minutes: Int) -> Int {
  if free_at == no_time or minutes > schedule.hours * 60 { return no_time }
  for (opens, closes) in calendar(schedule) {
    for start in [max(opens, free_at), max(max(opens, free_at), town.blizzard.ends_at)] {
      end = start + minutes * 60
      is_closed =
        town.blizzard.starts_at is some(from) and from < end and start < town.blizzard.ends_at
      if end <= closes and not is_closed { return start }
    }
  }

  panic("the calendar is too short")
}

fn model_end(start: Int, minutes: Int) -> Int {
  if start == no_time { no_time } else { start + minutes * 60 }
}

fn model_liters(truck: Truck, home: Home, start: Int) -> Int {
  estimate = if start == no_time { home.estimate } else { home.estimate.at(start) }
  min(estimate.tank(truck.kind).visit_liters(), truck.cargo.capacity)
}

// Whether a shift ends or the roads close after one time, and by another.
fn model_is_parked(town: Town, schedule: Schedule, after: Int, until: Int) -> Bool {
  calendar(schedule).any(((_, end)) => after < end <= until)
    or (town.blizzard.starts_at is some(from) and after < from <= until)
}

// Each step's home, or none for a trip, and its start and liters.
fn model_list(town: Town, truck: Truck, queue: [Home]) -> List<(Int?, Int, Int)> {
  schedule = town.schedules[truck.id.value]
  (capacity, aboard) = (truck.cargo.capacity, truck.cargo.aboard)
  var spare: Int = if truck.kind == :water { aboard } else { capacity - aboard }
  var steps = List<(Int?, Int, Int)>(), free_at: Int = town.now
  needed = schedule.minutes_per_home
    + if truck.kind == :sewage { schedule.minutes_per_trip } else { 0 }
  for home in queue {
    var start = model_start(town, schedule, free_at, needed)
    has_sewage = truck.kind == :sewage and spare < capacity
    if model_liters(truck, home, start) > spare
        or (has_sewage and model_is_parked(town, schedule, free_at, start)) {
      leaves = model_start(town, schedule, free_at, schedule.minutes_per_trip)
      steps.push((none, leaves, capacity - spare))
      spare = capacity
      start = model_start(town, schedule, model_end(leaves, schedule.minutes_per_trip), needed)
    }

    steps.push((home.id, start, model_liters(truck, home, start)))
    spare -= model_liters(truck, home, start)
    free_at = model_end(start, schedule.minutes_per_home)
  }

  if truck.kind == :sewage and spare < capacity {
    steps.push(
      (none, model_start(town, schedule, free_at, schedule.minutes_per_trip), capacity - spare)
    )
  }

  steps
}

fn model_second_shift_end(town: Town, schedule: Schedule) -> Int {
  var has_first = false
  for (start, end) in calendar(schedule) {
    closed = if town.blizzard.starts_at is some(from) {
      min(end, town.blizzard.ends_at) - max(start, from)
    } else {
      0
    }

    if has_first and closed <= 0 { return end }
    if end > town.now and closed < end - start { has_first = true }
  }

  panic("the calendar is too short")
}

// Before the roads close, the usual queue is taken apart into groups, which keep their order.
fn model_regroup(town: Town, kind: Kind, usual: [Home]) -> List<Home> {
  closes_at = town.blizzard.starts_at else return copy usual
  if closes_at <= town.now { return copy usual }

  var stopped = List<Home>(), run_out = List<Home>(), saved = List<Home>(), rest = List<Home>()
  for home in usual {
    (tank, rate) = (home.estimate.tank(kind), home.estimate.rate())
    if home.estimate.is_without_service() {
      stopped.push(home)
    } else if tank.reserve <= (closes_at - town.now) * rate {
      run_out.push(home)
    } else if tank.reserve <= (town.blizzard.ends_at - town.now) * rate < tank.capacity * day {
      saved.push(home)
    } else {
      rest.push(home)
    }
  }

  stopped + run_out + saved + rest
}

// The homes of each truck in `on_duty`.
fn model_queues(town: Town, kind: Kind, on_duty: [Truck], is_dispatched: Bool) -> List<List<Home>> {
  schedules = on_duty.filter_map(truck => town.schedules.get(truck.id.value))
  is_scheduled = schedules.size == on_duty.size
  soonest = schedules.map(schedule => model_second_shift_end(town, schedule)).min()
  horizon = Horizon {
    blizzard_ends_in: max(town.blizzard.ends_at - town.now, 0),
    second_shift_ends_in: if is_scheduled and soonest is some(end) { end - town.now } else { 0 },
  }

  everyone = List.filled_by(on_duty.size, at => at)
  at_work = everyone.filter(at => {
    schedule = town.schedules.get(on_duty[at].id.value) else return true
    calendar(schedule).any(((start, end)) => start <= town.now < end)
  })

  var queues = on_duty.map(_ => List<Home>())
  for turn, home in model_regroup(town, kind, needs.queue(town.homes, kind, horizon)) {
    chosen = if not is_dispatched {
      if at_work.is_empty() { home.id % on_duty.size } else { at_work[home.id % at_work.size] }
    } else if is_scheduled {
      everyone.find_min_by(at => {
        model_list(town, on_duty[at], queues[at] + [home])
          .filter(step => step.0 is not none)[queues[at].size].1
      }) else panic("a truck is on duty")
    } else {
      turn % on_duty.size
    }

    queues[chosen].push(home)
  }

  queues
}

test "what's due, who goes and when agree with a plain model" (drawn: Drawn, is_dispatched: Bool) {
  var town = drawn.town()
  if is_dispatched { town.assignments = dispatches.deal(town, drawn.kind) }
  on_duty = town.fleet.filter(truck => truck.is_on_duty)
  if on_duty.is_empty() { return }

  for at, queue in model_queues(town, drawn.kind, on_duty, is_dispatched) {
    steps = town.steps(on_duty[at])
    expect steps.filter_map(step => step.home()) == queue
    if town.schedules.has(on_duty[at].id.value) {
      expect steps.map(step => (step.home()?.id, step.starts_at else no_time, Int(step.liters)))
        == model_list(town, on_duty[at], queue)
    } else {
      expect steps.all(step => step.starts_at is none)
    }
  }
}

type ShortWait = Int where 0 <= it <= 24
type StormHours = Int where 0 <= it <= 72

// Six homes seldom fill every group, so this town has each size of household at each level.
test "just before a blizzard, a crowded town's queues agree with that model" (
  drawn: Drawn,
  closes_in: ShortWait,
  storm: StormHours,
) {
  var town = drawn.town()
  town.homes = samples.numbered_homes(List.filled_by(36, at => {
    Estimate { ..samples.home(at % 6 * 200, at % 5 * 300, residents: at / 6 + 1), as_of: town.now }
  }))

  town.blizzard = Blizzard {
    starts_at: town.now + closes_in * hour,
    ends_at: town.now + (closes_in + storm + 1) * hour,
  }

  town.fleet[0].is_on_duty = true
  on_duty = town.fleet.filter(truck => truck.is_on_duty)
  for at, queue in model_queues(town, drawn.kind, on_duty, is_dispatched: false) {
    expect town.queue(drawn.kind, on_duty[at].id.value).map(home => home.id)
      == queue.map(home => home.id)
  }
}
