// Turns a truck's queue of homes into steps, with a trip to the plant or the lagoon wherever the
// next home needs one, or sewage would freeze aboard. The order of the homes never changes to fit a
// load.
//
// This file is the planner. trips/promises.stet has the terms that its claims use, and
// trips/lemmas.stet helps to prove them.
part trips/promises, trips/lemmas

import ./cargo { Cargo }
import ./homes { Home }
import ./shifts { Schedule, Timetable }
import ./tanks { Kind, Liters }
import ./times { Seconds }

pub type Place = plant | lagoon | home(Home)

// `aboard` is what the truck carries once the step's liters have been pumped.
pub data Step { place: Place, liters: Liters, aboard: Liters, starts_at: Seconds? }

pub fn Step.home(self) -> Home? {
  if @place is :home(home) { home } else { none }
}

// A truck as it is at `now`. Without a timetable, its steps have no times.
pub data Planner { kind: Kind, cargo: Cargo, timetable: Timetable? = none, now: Seconds = 0 }

// ## Steps

pub fn Planner.plan(self, queue: [Home]) -> List<Step> {
  claim result.filter_map(step => step.home()) == queue
  claim loads_fit(@kind, @cargo, result)
  claim @pumps_what_is_needed(result)
  claim @keeps_time(result)
  claim @wastes_no_trip(result)
  claim @makes_no_trip_too_soon(result)
  claim @parks_empty(result) by { plan_parks_empty(self, result) }

  var steps = List<Step>()
  for at, home in queue {
    invariant steps.filter_map(step => step.home()) == queue[..at]
    invariant @wastes_no_trip(steps)
    invariant @keeps_time(steps) and @drains_first(steps)
    invariant if steps.last() is some(last) { last.place is :home(_) }

    call = @call_at(steps.last(), home)
    if call.trip is some(trip) { steps.push(trip) }
    steps.push(call.visit)
  }

  // Sewage that's left aboard would freeze.
  if @kind == :sewage and @aboard_after(steps.last()) > 0 { steps.push(@trip(steps.last())) }

  steps
}

// The step at a home, and any trip that has to come first.
pub data Call { trip: Step?, visit: Step }

// The truck goes straight to the home after the step `before` if it can, and otherwise by way of
// the plant or the lagoon.
pub fn Planner.call_at(self, before: Step?, home: Home) -> Call {
  claim if result.trip is some(trip) {
    @no_sooner_visit_fits(before, trip, result.visit) or @must_drain_to_park(before)
  }

  claim if @must_drain_to_park(before) { result.trip is not none }
  claim if result.trip is some(trip) { @is_put_to_use(before, trip, result.visit) }

  if @visit(before, home) is some(visit) and not @would_freeze(before, visit) {
    return Call { trip: none, visit }
  }

  trip = @trip(before)
  visit = @visit(trip, home) else panic("after a trip, a whole truckload fits")
  proof waiting_saves_no_liters(self, home, @start_after(before, visit.place), visit.starts_at)
  Call { trip, visit }
}

// Returns none if the truck hasn't the water, or the room, for what the tank will need by then.
fn Planner.visit(self, before: Step?, home: Home) -> Step? {
  place = Place.home(home)
  starts_at = @start_after(before, place)
  estimate = if starts_at is some(time) { home.estimate.at(time) } else { home.estimate }
  liters = min(estimate.tank(@kind).visit_liters(), @cargo.capacity)
  aboard = @aboard_after(before) + if @kind == :water { -liters } else { liters }
  if not (0 <= aboard <= @cargo.capacity) { return none }
  Step { place, liters, aboard, starts_at }
}

// Whether the truck would be parked with sewage aboard while it waits to make this visit.
fn Planner.would_freeze(self, before: Step?, visit: Step) -> Bool {
  if @kind != :sewage or @aboard_after(before) == 0 { return false }
  timetable = @timetable else return false
  free_at = @free_after(before) else return false
  start = visit.starts_at else return true
  start >= timetable.next_parking(free_at)
}

fn Planner.trip(self, before: Step?) -> Step {
  aboard = @aboard_after(before)
  match @kind {
    :water => Step {
      place: :plant,
      liters: @cargo.capacity - aboard,
      aboard: @cargo.capacity,
      starts_at: @start_after(before, :plant),
    }
    :sewage => Step {
      place: :lagoon,
      liters: aboard,
      aboard: 0,
      starts_at: @start_after(before, :lagoon),
    }
  }
}

fn Planner.aboard_after(self, before: Step?) -> Liters { before?.aboard else @cargo.aboard }

// ## Times

fn Planner.start_after(self, before: Step?, place: Place) -> Seconds? {
  timetable = try @timetable
  var seconds = seconds_at(timetable.schedule, place)
  if @kind == :sewage and place is :home(_) { seconds += seconds_at(timetable.schedule, :lagoon) }

  // A schedule may fit a visit or a trip in a shift, and not both. The home then stays on the list
  // with no time, which puts it in the shortfall.
  if seconds > timetable.schedule.hours * 3_600 { return none }
  timetable.earliest_start(try @free_after(before), seconds)
}

fn Planner.free_after(self, before: Step?) -> Seconds? {
  timetable = try @timetable
  last = before else return @now
  (try last.starts_at) + seconds_at(timetable.schedule, last.place)
}

fn seconds_at(schedule: Schedule, place: Place) -> Seconds {
  match place {
    :home(_) => schedule.minutes_per_home * 60
    :plant | :lagoon => schedule.minutes_per_trip * 60
  }
}
