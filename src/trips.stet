// Turns a truck's queue of homes into steps, with a trip to the plant or the lagoon wherever the
// next home needs one, or sewage would freeze aboard. The order of the homes never changes to fit a
// load.
import ./cargo { Cargo }
import ./homes { Home }
import ./shifts { Schedule, Timetable }
import ./tanks { Kind, Liters, Seconds }

pub type Place = plant | lagoon | home(Home)

// `aboard` is what the truck carries once the step's liters have been pumped.
pub data Step { place: Place, liters: Liters, aboard: Liters, starts_at: Seconds? }

pub fn Step.home(self) -> Home? {
  if @place is :home(home) { home } else { none }
}

spec fn change_in_load(kind: Kind, step: Step) -> Int {
  match step.place {
    :plant => step.liters
    :lagoon => -step.liters
    :home(_) => if kind == :water { -step.liters } else { step.liters }
  }
}

// Each step starts with the load that the one before it left, and ends within the truck's capacity.
pub spec fn loads_fit(kind: Kind, cargo: Cargo, steps: [Step]) -> Bool {
  every at, step in steps {
    0 <= step.aboard <= cargo.capacity
      and step.aboard
        == (if at == 0 { cargo.aboard } else { steps[at - 1].aboard }) + change_in_load(kind, step)
  }
}

// A truck as it is at `now`. Without a timetable, its steps have no times.
pub data Planner { kind: Kind, cargo: Cargo, timetable: Timetable? = none, now: Seconds = 0 }

// ## Times

pub spec fn minutes_at(schedule: Schedule, place: Place) -> Int {
  if place is :home(_) { schedule.minutes_per_home } else { schedule.minutes_per_trip }
}

// A sewage truck's visit has to leave time for a trip to the lagoon straight after it.
spec fn minutes_needed(kind: Kind, schedule: Schedule, place: Place) -> Int {
  minutes_at(schedule, place)
    + if kind == :sewage and place is :home(_) { schedule.minutes_per_trip } else { 0 }
}

// When the step ends. Before the first step, that's now.
spec fn Planner.end_of(self, schedule: Schedule, step: Step?) -> Int {
  if step is some(last) and last.starts_at is some(time) {
    time + minutes_at(schedule, last.place) * 60
  } else {
    @now
  }
}

// The step fits within one shift with the roads open, as early as it can after the one before it.
// If no shift is long enough, it has no time, and nor have those after it.
pub spec fn Planner.is_on_time(self, before: Step?, step: Step) -> Bool {
  timetable = @timetable else return step.starts_at is none
  seconds = minutes_needed(@kind, timetable.schedule, step.place) * 60
  if seconds > timetable.schedule.hours * 3_600
      or (before is some(last) and last.starts_at is none) {
    return step.starts_at is none
  }

  start = step.starts_at else return false
  free_at = @end_of(timetable.schedule, before)
  start >= free_at
    and timetable.allows(start, seconds)
    and every time in free_at..start { not timetable.allows(time, seconds) }
}

pub spec fn Planner.keeps_time(self, steps: [Step]) -> Bool {
  every at, step in steps { @is_on_time(steps.get(at - 1), step) }
}

fn seconds_at(schedule: Schedule, place: Place) -> Seconds {
  match place {
    :home(_) => schedule.minutes_per_home * 60
    :plant | :lagoon => schedule.minutes_per_trip * 60
  }
}

fn Planner.free_after(self, before: Step?) -> Seconds? {
  timetable = try @timetable
  last = before else return @now
  (try last.starts_at) + seconds_at(timetable.schedule, last.place)
}

fn Planner.start_after(self, before: Step?, place: Place) -> Seconds? {
  timetable = try @timetable
  var seconds = seconds_at(timetable.schedule, place)
  if @kind == :sewage and place is :home(_) { seconds += seconds_at(timetable.schedule, :lagoon) }

  // A schedule may fit a visit or a trip in a shift, and not both. The home then stays on the list
  // with no time, which puts it in the shortfall.
  if seconds > timetable.schedule.hours * 3_600 { return none }
  timetable.earliest_start(try @free_after(before), seconds)
}

// ## Steps

// A tank that's larger than the truck gets a whole load, and is queued again if it needs more.
pub spec fn Planner.liters_for(self, home: Home, start: Seconds?) -> Int {
  estimate = if start is some(time) { home.estimate.at(time) } else { home.estimate }
  min(estimate.tank(@kind).visit_liters(), @cargo.capacity)
}

fn Planner.aboard_after(self, before: Step?) -> Liters { before?.aboard else @cargo.aboard }

fn Planner.trip(self, before: Step?) -> Step {
  aboard = @aboard_after(before)
  match @kind {
    :water => Step {
      place: :plant,
      liters: @cargo.capacity - aboard,
      aboard: @cargo.capacity,
      starts_at: @start_after(before, :plant),
    }
    :sewage => Step {
      place: :lagoon,
      liters: aboard,
      aboard: 0,
      starts_at: @start_after(before, :lagoon),
    }
  }
}

// Returns none if the truck hasn't the water, or the room, for what the tank will need by then.
fn Planner.visit(self, before: Step?, home: Home) -> Step? {
  place = Place.home(home)
  starts_at = @start_after(before, place)
  estimate = if starts_at is some(time) { home.estimate.at(time) } else { home.estimate }
  liters = min(estimate.tank(@kind).visit_liters(), @cargo.capacity)
  aboard = @aboard_after(before) + if @kind == :water { -liters } else { liters }
  if not (0 <= aboard <= @cargo.capacity) { return none }
  Step { place, liters, aboard, starts_at }
}

// There's sewage aboard, and the truck is parked before any visit could start.
spec fn Planner.must_drain_to_park(self, before: Step?) -> Bool {
  timetable = @timetable else return false
  if before is some(last) and last.starts_at is none { return false }
  free_at = @end_of(timetable.schedule, before)
  seconds = (timetable.schedule.minutes_per_home + timetable.schedule.minutes_per_trip) * 60
  @kind == :sewage and (before?.aboard else @cargo.aboard) > 0 and any parked_at: Int {
    parked_at > free_at
      and timetable.parks_at(parked_at)
      and every time in free_at..parked_at { not timetable.allows(time, seconds) }
  }
}

// Whether the truck would be parked with sewage aboard while it waits to make this visit.
fn Planner.would_freeze(self, before: Step?, visit: Step) -> Bool {
  if @kind != :sewage or @aboard_after(before) == 0 { return false }
  timetable = @timetable else return false
  free_at = @free_after(before) else return false
  start = visit.starts_at else return true
  start >= timetable.next_parking(free_at)
}

// The step at a home, and any trip that has to come first.
pub data Call { trip: Step?, visit: Step }

// A trip to the plant fills the truck, and one to the lagoon empties it. It's only made if the next
// step is a home that the truck couldn't have served without it, or that has to wait until the
// truck has been parked, or to get rid of the last sewage.
spec fn Planner.is_needed(self, before: Step?, trip: Step, next: Step?) -> Bool {
  match trip.place {
    :home(_) => true
    :plant => trip.aboard == @cargo.capacity
      and next is some(visit)
      and visit.place is :home(_)
      and visit.liters > trip.aboard - trip.liters
    :lagoon => trip.aboard == 0
      and trip.liters > 0
      and if next is some(visit) {
        visit.place is :home(_)
          and (trip.liters + visit.liters > @cargo.capacity or @must_drain_to_park(before))
      } else {
        true
      }
  }
}

pub spec fn Planner.wastes_no_trip(self, steps: [Step]) -> Bool {
  every at, step in steps { @is_needed(steps.get(at - 1), step, steps.get(at + 1)) }
}

// The visit wouldn't have fitted even if it had started as early as it could without the trip.
spec fn Planner.needs_trip(self, before: Step?, trip: Step, visit: Step) -> Bool {
  home = visit.home() else return false
  every start: Seconds {
    if @is_on_time(before, Step { ..visit, starts_at: start }) {
      @liters_for(home, start) > @cargo.capacity - trip.liters
    }
  }
}

pub fn Planner.call_at(self, before: Step?, home: Home) -> Call {
  claim if result.trip is some(trip) {
    @needs_trip(before, trip, result.visit) or @must_drain_to_park(before)
  }

  claim if @must_drain_to_park(before) { result.trip is not none }
  claim if result.trip is some(trip) { @is_needed(before, trip, result.visit) }

  if @visit(before, home) is some(visit) and not @would_freeze(before, visit) {
    return Call { trip: none, visit }
  }

  trip = @trip(before)
  visit = @visit(trip, home) else panic("after a trip, a whole truckload fits")
  proof waiting_saves_no_liters(self, home, @start_after(before, visit.place), visit.starts_at)
  Call { trip, visit }
}

// So a visit that didn't fit before a trip wouldn't have fitted at its later start either.
proof fn waiting_saves_no_liters(planner: Planner, home: Home, sooner: Seconds?, later: Seconds?) {
  claim if sooner is some(first) and later is some(second) and first <= second {
    planner.liters_for(home, sooner) <= planner.liters_for(home, later)
  }
}

// Sewage that's aboard after `before` isn't parked until this step has ended. The one exception is
// what's aboard now, if no trip can end in time. The lagoon is then the first step.
spec fn Planner.keeps_sewage_moving(self, before: Step?, step: Step) -> Bool {
  timetable = @timetable else return true
  if @kind != :sewage or (before?.aboard else @cargo.aboard) == 0 { return true }
  if before is some(last) and last.starts_at is none { return true }
  since = before?.starts_at else @now
  trip = timetable.schedule.minutes_per_trip * 60
  step.starts_at is not none and every time in since + 1..@end_of(timetable.schedule, step) {
    if timetable.parks_at(time) {
      before is none
        and step.place is :lagoon
        and every start in @now..=time - trip { not timetable.allows(start, trip) }
    }
  }
}

// The last visit left time for a trip, and the next is only made if the truck isn't parked first.
proof fn sewage_keeps_moving(planner: Planner, earlier: Step?, before: Step?, step: Step) {
  require planner.kind == :sewage and step.place is not :plant
  require if before is some(last) {
    planner.is_on_time(earlier, last) and (last.aboard == 0 or last.place is :home(_))
  }

  require planner.is_on_time(before, step)
  require if step.place is :home(_) { not planner.must_drain_to_park(before) }

  claim planner.keeps_sewage_moving(before, step)

  if planner.timetable is some(timetable) {
    schedule = timetable.schedule
    if before is some(last) and last.starts_at is some(start) {
      shifts.is_not_parked_at_work(
        timetable,
        start,
        minutes_needed(:sewage, schedule, last.place) * 60,
      )
      prove if last.place is :home(_) {
        timetable.allows(planner.end_of(schedule, before), schedule.minutes_per_trip * 60)
      }
    }

    // A home with no time waits for ever, and the truck is parked at some point.
    if step.starts_at is none {
      prove timetable.parks_at(timetable.next_parking(planner.now))
    }
  }
}

pub spec fn Planner.parks_empty(self, steps: [Step]) -> Bool {
  (every at, step in steps { @keeps_sewage_moving(steps.get(at - 1), step) })
    and if @kind == :sewage { (steps.last()?.aboard else @cargo.aboard) == 0 }
}

spec fn Planner.drains_first(self, steps: [Step]) -> Bool {
  every at, step in steps {
    if step.place is :home(_) { not @must_drain_to_park(steps.get(at - 1)) }
  }
}

proof fn plan_parks_empty(planner: Planner, steps: [Step]) {
  require planner.keeps_time(steps)
    and planner.wastes_no_trip(steps)
    and planner.drains_first(steps)
  require if planner.kind == :sewage {
    (steps.last()?.aboard else planner.cargo.aboard) == 0
      and every step in steps { step.place is not :plant }
  }

  claim planner.parks_empty(steps)

  if planner.kind == :sewage {
    prove every at, step in steps { planner.keeps_sewage_moving(steps.get(at - 1), step) } by {
      sewage_keeps_moving(planner, steps.get(at - 2), steps.get(at - 1), step)
    }
  }
}

pub fn Planner.plan(self, queue: [Home]) -> List<Step> {
  claim loads_fit(@kind, @cargo, result)
  claim @wastes_no_trip(result)
  claim @keeps_time(result)
  claim every at in 1..result.size {
    if result[at - 1].home() is none {
      @needs_trip(result.get(at - 2), result[at - 1], result[at])
        or @must_drain_to_park(result.get(at - 2))
    }
  }

  claim @parks_empty(result) by { plan_parks_empty(self, result) }
  claim result.filter_map(step => step.home()) == queue
  claim every step in result {
    match step.place {
      :plant => @kind == :water
      :lagoon => @kind == :sewage
      :home(home) => step.liters == @liters_for(home, step.starts_at)
    }
  }

  var steps = List<Step>()
  for at, home in queue {
    invariant steps.filter_map(step => step.home()) == queue[..at]
    invariant @wastes_no_trip(steps)
    invariant @keeps_time(steps) and @drains_first(steps)
    invariant if steps.last() is some(last) { last.place is :home(_) }

    call = @call_at(steps.last(), home)
    if call.trip is some(trip) { steps.push(trip) }
    steps.push(call.visit)
  }

  // Sewage that's left aboard would freeze.
  if @kind == :sewage and @aboard_after(steps.last()) > 0 { steps.push(@trip(steps.last())) }

  steps
}
