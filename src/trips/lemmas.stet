// Steps in the proofs of the planner's claims. They promise nothing more.
part of trips

// A visit that didn't fit before a trip wouldn't have fitted at its later start either.
proof fn waiting_saves_no_liters(planner: Planner, home: Home, sooner: Seconds?, later: Seconds?) {
  claim if sooner is some(first) and later is some(second) and first <= second {
    planner.liters_for(home, sooner) <= planner.liters_for(home, later)
  }
}

// ## Why a sewage truck parks empty

spec fn Planner.drains_first(self, steps: [Step]) -> Bool {
  every at, step in steps {
    if step.place is :home(_) { not @must_drain_to_park(steps.get(at - 1)) }
  }
}

proof fn plan_parks_empty(planner: Planner, steps: [Step]) {
  require planner.keeps_time(steps)
    and planner.wastes_no_trip(steps)
    and planner.drains_first(steps)
  require if planner.kind == :sewage {
    (steps.last()?.aboard else planner.cargo.aboard) == 0
      and every step in steps { step.place is not :plant }
  }

  claim planner.parks_empty(steps)

  if planner.kind == :sewage {
    prove every at, step in steps { planner.keeps_sewage_moving(steps.get(at - 1), step) } by {
      sewage_keeps_moving(planner, steps.get(at - 2), steps.get(at - 1), step)
    }
  }
}

// The last visit left time for a trip, and the next is only made if the truck isn't parked first.
proof fn sewage_keeps_moving(planner: Planner, earlier: Step?, before: Step?, step: Step) {
  require planner.kind == :sewage and step.place is not :plant
  require if before is some(last) {
    planner.is_on_time(earlier, last) and (last.aboard == 0 or last.place is :home(_))
  }

  require planner.is_on_time(before, step)
  require if step.place is :home(_) { not planner.must_drain_to_park(before) }

  claim planner.keeps_sewage_moving(before, step)

  if planner.timetable is some(timetable) {
    schedule = timetable.schedule
    if before is some(last) and last.starts_at is some(start) {
      shifts.is_not_parked_at_work(
        timetable,
        start,
        minutes_needed(:sewage, schedule, last.place) * 60,
      )
      prove if last.place is :home(_) {
        timetable.allows(planner.end_of(schedule, before), schedule.minutes_per_trip * 60)
      }
    }

    // A home with no time waits for ever, and the truck is parked at some point.
    if step.starts_at is none {
      prove timetable.parks_at(timetable.next_parking(planner.now))
    }
  }
}
