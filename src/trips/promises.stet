// What's promised of a planned list. The planner uses none of this, so that a slip in it can't
// change the claims too.
part of trips

// ## Loads

// Each step starts with the load that the one before it left, and ends within the truck's capacity.
pub spec fn loads_fit(kind: Kind, cargo: Cargo, steps: [Step]) -> Bool {
  every at, step in steps {
    0 <= step.aboard <= cargo.capacity
      and step.aboard
        == (if at == 0 { cargo.aboard } else { steps[at - 1].aboard }) + change_in_load(kind, step)
  }
}

spec fn change_in_load(kind: Kind, step: Step) -> Int {
  match step.place {
    :plant => step.liters
    :lagoon => -step.liters
    :home(_) => if kind == :water { -step.liters } else { step.liters }
  }
}

// Each home gets what its tank will need, and each trip is to the truck's own kind of place.
spec fn Planner.pumps_what_is_needed(self, steps: [Step]) -> Bool {
  every step in steps {
    match step.place {
      :plant => @kind == :water
      :lagoon => @kind == :sewage
      :home(home) => step.liters == @liters_for(home, step.starts_at)
    }
  }
}

// A tank that's larger than the truck gets a whole load, and is queued again if it needs more.
pub spec fn Planner.liters_for(self, home: Home, start: Seconds?) -> Int {
  estimate = if start is some(time) { home.estimate.at(time) } else { home.estimate }
  min(estimate.tank(@kind).visit_liters(), @cargo.capacity)
}

// ## Times

pub spec fn Planner.keeps_time(self, steps: [Step]) -> Bool {
  every at, step in steps { @is_on_time(steps.get(at - 1), step) }
}

// The step fits within one shift with the roads open, as early as it can after the one before it.
// If no shift is long enough, it has no time, and nor have those after it.
pub spec fn Planner.is_on_time(self, before: Step?, step: Step) -> Bool {
  timetable = @timetable else return step.starts_at is none
  seconds = minutes_needed(@kind, timetable.schedule, step.place) * 60
  if seconds > timetable.schedule.hours * 3_600
      or (before is some(last) and last.starts_at is none) {
    return step.starts_at is none
  }

  start = step.starts_at else return false
  free_at = @end_of(timetable.schedule, before)
  start >= free_at
    and timetable.allows(start, seconds)
    and every time in free_at..start { not timetable.allows(time, seconds) }
}

// When the step ends. Before the first step, that's now.
spec fn Planner.end_of(self, schedule: Schedule, step: Step?) -> Int {
  if step is some(last) and last.starts_at is some(time) {
    time + minutes_at(schedule, last.place) * 60
  } else {
    @now
  }
}

// A sewage truck's visit has to leave time for a trip to the lagoon straight after it.
spec fn minutes_needed(kind: Kind, schedule: Schedule, place: Place) -> Int {
  minutes_at(schedule, place)
    + if kind == :sewage and place is :home(_) { schedule.minutes_per_trip } else { 0 }
}

pub spec fn minutes_at(schedule: Schedule, place: Place) -> Int {
  if place is :home(_) { schedule.minutes_per_home } else { schedule.minutes_per_trip }
}

// ## Trips
// A trip is judged twice: by the steps as they were planned, and against a plan without it.

pub spec fn Planner.wastes_no_trip(self, steps: [Step]) -> Bool {
  every at, step in steps { @is_put_to_use(steps.get(at - 1), step, steps.get(at + 1)) }
}

// A trip to the plant fills the truck, and one to the lagoon empties it. It's only made if the next
// step is a home that the truck couldn't have served without it, or that has to wait until the
// truck has been parked, or to get rid of the last sewage.
spec fn Planner.is_put_to_use(self, before: Step?, trip: Step, next: Step?) -> Bool {
  match trip.place {
    :home(_) => true
    :plant => trip.aboard == @cargo.capacity
      and next is some(visit)
      and visit.place is :home(_)
      and visit.liters > trip.aboard - trip.liters
    :lagoon => trip.aboard == 0
      and trip.liters > 0
      and if next is some(visit) {
        visit.place is :home(_)
          and (trip.liters + visit.liters > @cargo.capacity or @must_drain_to_park(before))
      } else {
        true
      }
  }
}

// A trip delays the visit after it, whose liters grow meanwhile. That can't be what justifies it.
spec fn Planner.makes_no_trip_too_soon(self, steps: [Step]) -> Bool {
  every at in 1..steps.size {
    if steps[at - 1].home() is none {
      @no_sooner_visit_fits(steps.get(at - 2), steps[at - 1], steps[at])
        or @must_drain_to_park(steps.get(at - 2))
    }
  }
}

// The visit wouldn't have fitted even if it had started as early as it could without the trip.
spec fn Planner.no_sooner_visit_fits(self, before: Step?, trip: Step, visit: Step) -> Bool {
  home = visit.home() else return false
  every start: Seconds {
    if @is_on_time(before, Step { ..visit, starts_at: start }) {
      @liters_for(home, start) > @cargo.capacity - trip.liters
    }
  }
}

// ## Parking

pub spec fn Planner.parks_empty(self, steps: [Step]) -> Bool {
  (every at, step in steps { @keeps_sewage_moving(steps.get(at - 1), step) })
    and if @kind == :sewage { (steps.last()?.aboard else @cargo.aboard) == 0 }
}

// Sewage that's aboard after `before` isn't parked until this step has ended. The one exception is
// what's aboard now, if no trip can end in time. The lagoon is then the first step.
spec fn Planner.keeps_sewage_moving(self, before: Step?, step: Step) -> Bool {
  timetable = @timetable else return true
  if @kind != :sewage or (before?.aboard else @cargo.aboard) == 0 { return true }
  if before is some(last) and last.starts_at is none { return true }
  since = before?.starts_at else @now
  trip = timetable.schedule.minutes_per_trip * 60
  step.starts_at is not none and every time in since + 1..@end_of(timetable.schedule, step) {
    if timetable.parks_at(time) {
      before is none
        and step.place is :lagoon
        and every start in @now..=time - trip { not timetable.allows(start, trip) }
    }
  }
}

// There's sewage aboard, and the truck is parked before any visit could start.
spec fn Planner.must_drain_to_park(self, before: Step?) -> Bool {
  timetable = @timetable else return false
  if before is some(last) and last.starts_at is none { return false }
  free_at = @end_of(timetable.schedule, before)
  seconds = (timetable.schedule.minutes_per_home + timetable.schedule.minutes_per_trip) * 60
  @kind == :sewage and (before?.aboard else @cargo.aboard) > 0 and any parked_at: Int {
    parked_at > free_at
      and timetable.parks_at(parked_at)
      and every time in free_at..parked_at { not timetable.allows(time, seconds) }
  }
}
