// The town at one moment, and what follows from it: which tanks are due, which truck each falls to,
// and the steps of that truck's list. Nothing here reads the database or the clock.
import ./blizzards { Blizzard }
import ./homes { Home }
import ./needs { Horizon }
import ./rosters { Assignment, Roster }
import ./shifts { Schedule, Timetable }
import ./tanks { Kind }
import ./times { Seconds }
import ./trips { Planner, Step }
import ./trucks { Truck }

// All that the lists depend on, at one moment.
pub data Town {
  now: Seconds,
  homes: List<Home>,
  fleet: List<Truck>,
  schedules: Map<Int, Schedule>,
  assignments: List<Assignment>,
  blizzard: Blizzard,
}

// ## Who goes

pub spec fn Town.has_truck_on_duty(self, kind: Kind) -> Bool {
  any truck in @fleet { truck.kind == kind and truck.is_on_duty }
}

pub fn Town.on_duty(self, kind: Kind) -> List<Truck> {
  @fleet.filter(truck => truck.kind == kind and truck.is_on_duty)
}

fn Town.is_at_work(self, truck_id: Int) -> Bool {
  schedule = @schedules.get(truck_id) else return true
  schedule.is_in_shift(@now)
}

pub fn Town.roster(self, kind: Kind) -> Roster {
  claim every truck in @fleet {
    if truck.kind == kind and truck.is_on_duty { result.on_duty.has(truck.id.value) }
  }

  claim every id in result.on_duty {
    any truck in @fleet {
      truck.id.value == id and truck.kind == kind and truck.is_on_duty
    }
  }

  claim result.on_duty.is_empty() == not @has_truck_on_duty(kind)
  claim every assignment in @assignments {
    if assignment.kind == kind { result.assigned.has(assignment.home_id) }
  }

  claim every home_id, truck_id in result.assigned {
    @assignments.has(Assignment { kind, home_id, truck_id })
  }

  on_duty = @on_duty(kind)
  assigned = @assignments.filter(assignment => assignment.kind == kind)
  Roster(
    on_duty.map(truck => truck.id.value),
    Map.of(assigned, assignment => (assignment.home_id, assignment.truck_id)),
    id => @is_at_work(id),
  )
}

// ## What's due

fn Town.timetable(self, truck: Truck) -> Timetable? {
  claim result?.schedule == @schedules.get(truck.id.value)
  claim if result is some(timetable) {
    if timetable.closure is some(closed) {
      @blizzard.starts_at is some(start)
        and closed.from == start
        and closed.until == @blizzard.ends_at
    } else {
      @blizzard.starts_at is none
    }
  }

  Timetable { schedule: try @schedules.get(truck.id.value), closure: @blizzard.closure() }
}

// Whether schedules decide what's due, and who goes.
pub fn Town.goes_by_schedules(self, kind: Kind) -> Bool {
  claim result
    == (@has_truck_on_duty(kind) and every truck in @fleet {
      if truck.kind == kind and truck.is_on_duty { @schedules.has(truck.id.value) }
    })

  on_duty = @on_duty(kind)
  not on_duty.is_empty() and on_duty.all(truck => @schedules.has(truck.id.value))
}

pub fn Town.horizon(self, kind: Kind) -> Horizon {
  claim result.roads_close_in
    == if @blizzard.starts_at is some(start) { max(start - @now, 0) } else { 0 }
  claim result.blizzard_ends_in == max(@blizzard.ends_at - @now, 0)
  claim if not @goes_by_schedules(kind) { result.second_shift_ends_in == 0 }

  // It's the end of one truck's second shift, and no other's ends sooner.
  claim if @goes_by_schedules(kind) {
    any truck in @on_duty(kind) {
      @timetable(truck) is some(timetable)
        and timetable.ends_second_shift_at(@now, @now + result.second_shift_ends_in)
    }
  }

  claim every truck in @on_duty(kind) {
    every end in @now..@now + result.second_shift_ends_in {
      if @timetable(truck) is some(timetable) { not timetable.ends_second_shift_at(@now, end) }
    }
  }

  // A tank that's left for later isn't counting on a sliver of a shift. The look ahead takes in a
  // whole one, which is yet to start, and in which the truck can work from start to end.
  claim if @goes_by_schedules(kind) {
    any truck in @on_duty(kind) {
      @timetable(truck) is some(timetable)
        and timetable.has_whole_shift_between(@now, @now + result.second_shift_ends_in)
    }
  }

  horizon = Horizon {
    roads_close_in: @blizzard.seconds_until_closed(@now),
    blizzard_ends_in: @blizzard.seconds_until_over(@now),
  }

  if not @goes_by_schedules(kind) { return horizon }
  ends = @on_duty(kind).filter_map(truck => @timetable(truck)?.second_shift_end(@now))
  soonest = ends.min() else panic("a scheduled truck is on duty")
  Horizon { ..horizon, second_shift_ends_in: soonest - @now }
}

pub spec fn Town.is_due(self, home: Home, kind: Kind) -> Bool {
  needs.is_due(home.estimate, kind, @horizon(kind))
}

// The home's tank is due and falls to this truck, or with none, to no truck at all.
pub spec fn Town.is_job_for(self, truck_id: Int?, home: Home, kind: Kind) -> Bool {
  @is_due(home, kind) and @roster(kind).truck_for(home.id) == truck_id
}

// A truck's homes in the order to visit them, or with none, those that no truck is on duty for.
pub fn Town.queue(self, kind: Kind, truck_id: Int?) -> List<Home> {
  claim needs.puts_stopped_homes_first(result)
  claim needs.is_in_order_of_need(result, kind, @horizon(kind))
  claim if @blizzard.starts_at is some(start) and @now < start {
    needs.puts_saving_visits_first(result, kind, start - @now, @blizzard.ends_at - @now)
  }

  claim every home in @homes { result.has(home) == @is_job_for(truck_id, home, kind) }

  claim every home in result { @homes.has(home) }
  claim if @homes.all_distinct(home => home.id) { result.all_distinct(home => home.id) }

  roster = @roster(kind)
  needs.queue(@homes.filter(home => roster.truck_for(home.id) == truck_id), kind, @horizon(kind))
}

// ## A truck's steps

pub fn Town.planner(self, truck: Truck) -> Planner {
  claim result.now == @now and result.timetable == @timetable(truck)

  Planner { kind: truck.kind, cargo: truck.cargo, timetable: @timetable(truck), now: @now }
}

// The truck is within one of its shifts, and the roads are open, for as long as the step takes.
spec fn Town.may_work(self, schedule: Schedule, step: Step) -> Bool {
  start = step.starts_at else return false
  seconds = trips.minutes_at(schedule, step.place) * 60
  start >= @now
    and schedule.has_shift_for(start, seconds)
    and if @blizzard.starts_at is some(closed_at) {
      start + seconds <= closed_at or @blizzard.ends_at <= start
    }
}

pub fn Town.steps(self, truck: Truck) -> List<Step> {
  claim every step in result {
    if @schedules.get(truck.id.value) is some(schedule) {
      @may_work(schedule, step)
        or (step.starts_at is none
          and truck.kind == :sewage
          and schedule.minutes_per_home + schedule.minutes_per_trip > schedule.hours * 60)
    } else {
      step.starts_at is none
    }
  }

  claim @planner(truck).keeps_time(result)
  claim @planner(truck).parks_empty(result)
  claim trips.loads_fit(truck.kind, truck.cargo, result)
  claim @planner(truck).wastes_no_trip(result)
  claim result.filter_map(step => step.home()) == @queue(truck.kind, truck.id.value)
  claim needs.puts_stopped_homes_first(result.filter_map(step => step.home()))
  claim every home in @homes {
    result.filter_map(step => step.home()).has(home)
      == @is_job_for(truck.id.value, home, truck.kind)
  }

  @planner(truck).plan(@queue(truck.kind, truck.id.value))
}
