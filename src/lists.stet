// The trucks' lists. Each is worked out when it's read, from the estimates and from what's really
// aboard, so it can't go stale when a meter disagrees with the plan or a home's taps stop.
import json { Json }
import time { Timestamp }
import server/db { Tx }
import server/http
import server/verbs { Verbs }
import ./access { Crew, Dispatcher }
import ./blizzards { Blizzard }
import ./homes { Home }
import ./needs { Horizon, Urgency }
import ./rosters { Assignment, Roster, Runner }
import ./schedules
import ./shifts { Schedule, Timetable }
import ./tanks { Kind, Liters, Seconds }
import ./trips { Planner, Step }
import ./trucks { Truck }

pub fn add_routes(edit router: http.Router<Text>) {
  router.query("GET /lists", show_lists)
  router.query("GET /trucks/:id/list", show_list)
  router.change("POST /dispatch", dispatch)
}

// All that the lists depend on, at one moment.
pub data Town {
  now: Seconds,
  homes: List<Home>,
  fleet: List<Truck>,
  schedules: Map<Int, Schedule>,
  assignments: List<Assignment>,
  blizzard: Blizzard,
}

pub fn load_town(crew: Crew, edit tx: Tx) -> Town {
  // A home whose taps have stopped since its last report is known to be without service.
  claim if succeeds {
    last homes.now returned time
      and result.now == time
      and every home in result.homes { home.estimate.as_of >= time }
  }

  now = homes.now()
  Town {
    now,
    homes: homes.all(edit tx, access.homes(crew.caller), now),
    fleet: trucks.all(crew, edit tx),
    schedules: schedules.all(crew, edit tx),
    assignments: tx.all<Assignment>("select * from {access.assignments(crew)}"),
    blizzard: blizzards.announced(crew, edit tx),
  }
}

spec fn Town.has_truck_on_duty(self, kind: Kind) -> Bool {
  any truck in @fleet { truck.kind == kind and truck.is_on_duty }
}

fn Town.on_duty(self, kind: Kind) -> List<Truck> {
  @fleet.filter(truck => truck.kind == kind and truck.is_on_duty)
}

fn Town.is_at_work(self, truck_id: Int) -> Bool {
  schedule = @schedules.get(truck_id) else return true
  schedule.is_in_shift(@now)
}

pub fn Town.roster(self, kind: Kind) -> Roster {
  claim every truck in @fleet {
    if truck.kind == kind and truck.is_on_duty { result.on_duty.has(truck.id.value) }
  }

  claim every id in result.on_duty {
    any truck in @fleet {
      truck.id.value == id and truck.kind == kind and truck.is_on_duty
    }
  }

  claim result.on_duty.is_empty() == not @has_truck_on_duty(kind)
  claim every assignment in @assignments {
    if assignment.kind == kind { result.assigned.has(assignment.home_id) }
  }

  claim every home_id, truck_id in result.assigned {
    @assignments.has(Assignment { kind, home_id, truck_id })
  }

  on_duty = @on_duty(kind)
  assigned = @assignments.filter(assignment => assignment.kind == kind)
  Roster(
    on_duty.map(truck => truck.id.value),
    Map.of(assigned, assignment => (assignment.home_id, assignment.truck_id)),
    id => @is_at_work(id),
  )
}

fn Town.timetable(self, truck: Truck) -> Timetable? {
  claim result?.schedule == @schedules.get(truck.id.value)
  claim if result is some(timetable) {
    if timetable.closure is some(closed) {
      @blizzard.starts_at is some(start)
        and closed.from == start
        and closed.until == @blizzard.ends_at
    } else {
      @blizzard.starts_at is none
    }
  }

  Timetable { schedule: try @schedules.get(truck.id.value), closure: @blizzard.closure() }
}

// Whether schedules decide what's due, and who goes.
fn Town.goes_by_schedules(self, kind: Kind) -> Bool {
  claim result
    == (@has_truck_on_duty(kind) and every truck in @fleet {
      if truck.kind == kind and truck.is_on_duty { @schedules.has(truck.id.value) }
    })

  on_duty = @on_duty(kind)
  not on_duty.is_empty() and on_duty.all(truck => @schedules.has(truck.id.value))
}

pub fn Town.horizon(self, kind: Kind) -> Horizon {
  claim result.closing == if @blizzard.starts_at is some(start) { max(start - @now, 0) } else { 0 }
  claim result.blizzard == max(@blizzard.ends_at - @now, 0)
  claim if not @goes_by_schedules(kind) { result.second_shift == 0 }

  // It's the end of one truck's second shift, and no other's ends sooner.
  claim if @goes_by_schedules(kind) {
    any truck in @on_duty(kind) {
      @timetable(truck) is some(timetable)
        and timetable.ends_second_shift_at(@now, @now + result.second_shift)
    }
  }

  claim every truck in @on_duty(kind) {
    every end in @now..@now + result.second_shift {
      if @timetable(truck) is some(timetable) { not timetable.ends_second_shift_at(@now, end) }
    }
  }

  // A tank that's left for later isn't counting on a sliver of a shift. The look ahead takes in a
  // whole one, which is yet to start, and in which the truck can work from start to end.
  claim if @goes_by_schedules(kind) {
    any truck in @on_duty(kind) {
      @timetable(truck) is some(timetable)
        and timetable.has_whole_shift_between(@now, @now + result.second_shift)
    }
  }

  (closing, blizzard) = (@blizzard.seconds_until_closed(@now), @blizzard.seconds_until_over(@now))
  if not @goes_by_schedules(kind) { return Horizon { closing, blizzard } }
  ends = @on_duty(kind).filter_map(truck => @timetable(truck)?.second_shift_end(@now))
  soonest = ends.min() else panic("a scheduled truck is on duty")
  Horizon { closing, blizzard, second_shift: soonest - @now }
}

// The homes that are due and fall to this truck, or with none, to no truck at all.
pub fn Town.queue(self, kind: Kind, truck_id: Int?) -> List<Home> {
  claim needs.puts_stopped_homes_first(result)
  claim needs.is_in_order_of_need(result, kind, @horizon(kind))
  claim if @blizzard.starts_at is some(start) and @now < start {
    needs.puts_saving_visits_first(result, kind, start - @now, @blizzard.ends_at - @now)
  }

  claim every home in @homes {
    result.has(home)
      == (needs.is_due(home.estimate, kind, @horizon(kind))
        and @roster(kind).truck_for(home.id) == truck_id)
  }

  claim every home in result { @homes.has(home) }
  claim if @homes.all_distinct(home => home.id) { result.all_distinct(home => home.id) }

  roster = @roster(kind)
  needs.queue(@homes.filter(home => roster.truck_for(home.id) == truck_id), kind, @horizon(kind))
}

fn Town.planner(self, truck: Truck) -> Planner {
  claim result.now == @now and result.timetable == @timetable(truck)

  Planner { kind: truck.kind, cargo: truck.cargo, timetable: @timetable(truck), now: @now }
}

// The truck is within one of its shifts, and the roads are open, for as long as the step takes.
spec fn Town.may_work(self, schedule: Schedule, step: Step) -> Bool {
  start = step.starts_at else return false
  seconds = trips.minutes_at(schedule, step.place) * 60
  start >= @now
    and schedule.has_shift_for(start, seconds)
    and if @blizzard.starts_at is some(closed_at) {
      start + seconds <= closed_at or @blizzard.ends_at <= start
    }
}

pub fn Town.steps(self, truck: Truck) -> List<Step> {
  claim every step in result {
    if @schedules.get(truck.id.value) is some(schedule) {
      @may_work(schedule, step)
        or (step.starts_at is none
          and truck.kind == :sewage
          and schedule.minutes_per_home + schedule.minutes_per_trip > schedule.hours * 60)
    } else {
      step.starts_at is none
    }
  }

  claim @planner(truck).keeps_time(result)
  claim @planner(truck).parks_empty(result)
  claim trips.loads_fit(truck.kind, truck.cargo, result)
  claim @planner(truck).wastes_no_trip(result)
  claim result.filter_map(step => step.home()) == @queue(truck.kind, truck.id.value)
  claim needs.puts_stopped_homes_first(result.filter_map(step => step.home()))
  claim every home in @homes {
    result.filter_map(step => step.home()).has(home)
      == (needs.is_due(home.estimate, truck.kind, @horizon(truck.kind))
        and @roster(truck.kind).truck_for(home.id) == some(truck.id.value))
  }

  @planner(truck).plan(@queue(truck.kind, truck.id.value))
}

fn Town.deal(self, kind: Kind) -> List<Assignment> {
  claim if @has_truck_on_duty(kind) {
    result.map(dealt => dealt.home_id)
      == needs.queue(@homes, kind, @horizon(kind)).map(home => home.id)
  }

  claim every dealt in result {
    dealt.kind == kind and any truck in @fleet {
      truck.id.value == dealt.truck_id and truck.kind == kind and truck.is_on_duty
    }
  }

  queue = needs.queue(@homes, kind, @horizon(kind))
  if not @goes_by_schedules(kind) { return @roster(kind).deal(kind, queue.map(home => home.id)) }

  runners =
    @on_duty(kind).map(truck => Runner { truck_id: truck.id.value, planner: @planner(truck) })
  rosters.deal_by_time(runners, kind, queue)
}

// Shares the homes that are due among the trucks that are on duty, in place of the last dispatch.
fn dispatch(dispatcher: Dispatcher, edit tx: Tx) {
  town = load_town(access.as_crew(dispatcher), edit tx)
  rows = access.assignments_for_dispatcher(dispatcher)
  tx.execute("delete from {rows} where true")
  for kind in Kind.all { _ = tx.insert_all(rows, town.deal(kind)) }
}

// ## Replies

data HomeInLine is Json {
  id: Int,
  address: Text,
  urgency: Urgency,
  taps_stop_at: Timestamp?,
  waiting_since: Timestamp?,  // It's left out for a routine visit.
}

spec fn HomeInLine.shows(self, home: Home, kind: Kind) -> Bool {
  @id == home.id
    and @address == home.address
    and @urgency == needs.urgency(home.estimate, kind)
    and homes.is_stop_time(@taps_stop_at, home.estimate)
    and if home.estimate.waiting_since() is some(time) {
      @waiting_since is some(shown) and homes.is_time(shown, time)
    } else {
      @waiting_since is none
    }
}

fn in_line(home: Home, kind: Kind) -> HomeInLine {
  claim result.shows(home, kind)

  HomeInLine {
    id: home.id,
    address: home.address,
    urgency: needs.urgency(home.estimate, kind),
    taps_stop_at: home.estimate.stops_at().map(time => homes.timestamp(time)),
    waiting_since: home.estimate.waiting_since().map(time => homes.timestamp(time)),
  }
}

data StepView is Json {
  place: Text,
  home: HomeInLine?,
  liters: Liters,
  aboard: Liters,
  starts_at: Timestamp?,  // It's left out if the truck has no schedule.
}

spec fn StepView.shows(self, step: Step, kind: Kind) -> Bool {
  homes.shows_time(@starts_at, step.starts_at)
    and @liters == step.liters
    and @aboard == step.aboard
    and match step.place {
      :plant => @place == "plant" and @home is none
      :lagoon => @place == "lagoon" and @home is none
      :home(home) => @place == "home" and @home is some(shown) and shown.shows(home, kind)
    }
}

fn step_view(step: Step, kind: Kind) -> StepView {
  claim result.shows(step, kind)

  place = match step.place {
    :plant => "plant"
    :lagoon => "lagoon"
    :home(_) => "home"
  }

  StepView {
    place,
    home: step.home().map(home => in_line(home, kind)),
    liters: step.liters,
    aboard: step.aboard,
    starts_at: step.starts_at.map(time => homes.timestamp(time)),
  }
}

data TruckList is Json { truck: Truck, steps: List<StepView> }

spec fn TruckList.calls_at(self, home_id: Int) -> Bool {
  any step in @steps { step.home is some(home) and home.id == home_id }
}

fn Town.list(self, truck: Truck) -> TruckList {
  claim result.truck == truck
  claim result.steps.size == @steps(truck).size
  claim every at, step in @steps(truck) { result.steps[at].shows(step, truck.kind) }
  claim every home in @homes {
    if needs.is_due(home.estimate, truck.kind, @horizon(truck.kind))
        and @roster(truck.kind).truck_for(home.id) == some(truck.id.value) {
      result.calls_at(home.id)
    }
  }

  claim every id: Int {
    if result.calls_at(id) { @roster(truck.kind).truck_for(id) == some(truck.id.value) }
  }

  steps = @steps(truck)

  // Each home that's visited is in this truck's queue, and so falls to it.
  prove every step in steps {
    if step.home() is some(home) {
      @roster(truck.kind).truck_for(home.id) == some(truck.id.value)
    }
  }

  TruckList { truck, steps: steps.map(step => step_view(step, truck.kind)) }
}

fn show_list(crew: Crew, edit tx: Tx, id: Int) -> TruckList {
  claim if succeeds {
    last load_town returned town
      and last trucks.find(_, _, id) returned truck
      and result == town.list(truck)
  }

  truck = trucks.find(crew, edit tx, id)
  load_town(crew, edit tx).list(truck)
}

// Homes that are due, but on no list, since no truck of that kind is on duty.
data Unserved is Json { water: List<HomeInLine>, sewage: List<HomeInLine> }

data Lists is Json { lists: List<TruckList>, unserved: Unserved }

fn Town.unserved(self, kind: Kind) -> List<HomeInLine> {
  claim result.size == @queue(kind, none).size
  claim every at, home in @queue(kind, none) { result[at].shows(home, kind) }
  claim if @has_truck_on_duty(kind) {
    result.is_empty()
  } else {
    every home in @homes {
      if needs.is_due(home.estimate, kind, @horizon(kind)) {
        any shown in result { shown.shows(home, kind) }
      }
    }
  }

  claim every shown in result {
    any home in @homes {
      needs.is_due(home.estimate, kind, @horizon(kind)) and shown.shows(home, kind)
    }
  }

  @queue(kind, truck_id: none).map(home => in_line(home, kind))
}

spec fn Lists.sends_truck(self, kind: Kind, home_id: Int) -> Bool {
  any list in @lists {
    list.truck.kind == kind and list.truck.is_on_duty and list.calls_at(home_id)
  }
}

spec fn Lists.shows_unserved(self, kind: Kind, home_id: Int) -> Bool {
  any home in (if kind == :water { @unserved.water } else { @unserved.sewage }) {
    home.id == home_id
  }
}

fn Town.lists(self) -> Lists {
  claim result.lists.map(list => list.truck) == @fleet.filter(truck => truck.is_on_duty)
  claim every list in result.lists { list == @list(list.truck) }
  claim result.unserved.water == @unserved(:water) and result.unserved.sewage == @unserved(:sewage)

  // No tank that's due is forgotten.
  claim every kind: Kind {
    every home in @homes {
      if needs.is_due(home.estimate, kind, @horizon(kind)) {
        if @has_truck_on_duty(kind) {
          result.sends_truck(kind, home.id)
        } else {
          result.shows_unserved(kind, home.id)
        }
      }
    }
  }

  // Two trucks are never sent to the same tank.
  claim every a in result.lists {
    every b in result.lists {
      every id: Int {
        if a.truck.kind == b.truck.kind and a.calls_at(id) and b.calls_at(id) {
          a.truck.id == b.truck.id
        }
      }
    }
  }

  lists = @fleet.filter(truck => truck.is_on_duty).map(truck => @list(truck))
  unserved = Unserved { water: @unserved(:water), sewage: @unserved(:sewage) }
  prove every kind: Kind {
    every home in @homes {
      if @has_truck_on_duty(kind) and needs.is_due(home.estimate, kind, @horizon(kind)) {
        any list in lists {
          list.truck.kind == kind and list.truck.is_on_duty and list.calls_at(home.id)
        }
      }
    }
  } by {
    // The home falls to a truck that's on duty.
    spec chosen = @roster(kind).truck_for(home.id)
    prove chosen is some(id) and @roster(kind).on_duty.has(id)

    // That truck has a list, which calls at it.
    prove any list in lists {
      chosen == some(list.truck.id.value) and list.truck.kind == kind and list.truck.is_on_duty
    }
  }

  Lists { lists, unserved }
}

fn show_lists(crew: Crew, edit tx: Tx) -> Lists {
  claim if succeeds { last load_town returned town and result == town.lists() }

  load_town(crew, edit tx).lists()
}
