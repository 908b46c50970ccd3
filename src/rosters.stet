// Which truck serves which home. Between dispatches that doesn't depend on the estimates, so a
// visit or a report never moves a home to another driver's list. A change of duty can, and so can
// the start or end of any truck's shift, if no truck on duty was given the home by the last
// dispatch.
import sql { Row }
import ./homes { Home }
import ./tanks { Kind }
import ./trips { Planner, Step }

pub data Assignment is Row { kind: Kind, home_id: Int, truck_id: Int }

// The trucks of one kind, by their ids.
pub type Roster {
  pub readonly on_duty: List<Int>,
  pub readonly at_work: List<Int>,       // Those that are within a shift, or have no schedule.
  pub readonly assigned: Map<Int, Int>,  // The one that the last dispatch gave each home.
}
  claim every id in @at_work { @on_duty.has(id) }

pub fn Roster.new(
  take on_duty: List<Int>,
  take assigned: Map<Int, Int>,
  is_at_work: fn(Int) -> Bool,
) -> Roster {
  at_work = on_duty.filter(is_at_work)
  Roster { on_duty, at_work, assigned }
}

// A home that has no truck, or whose truck is off duty, gets one by its id. So no home waits for a
// dispatch to be on a list.
pub fn Roster.truck_for(self, home_id: Int) -> Int? {
  claim (result is none) == @on_duty.is_empty()
  claim if result is some(truck_id) { @on_duty.has(truck_id) }
  claim if @assigned.get(home_id) is some(truck_id) and @on_duty.has(truck_id) {
    result == some(truck_id)
  } else if result is some(shared) {
    @at_work.is_empty() or @at_work.has(shared)
  }

  if @on_duty.is_empty() { return none }
  if @assigned.get(home_id) is some(truck_id) and @on_duty.has(truck_id) { return truck_id }
  sharing = if @at_work.is_empty() { @on_duty } else { @at_work }
  sharing[home_id.floor_mod(sharing.size)]
}

// Deals a queue of homes out like cards, so that every truck starts on the most urgent ones.
pub fn Roster.deal(self, kind: Kind, queue: [Int]) -> List<Assignment> {
  claim result.size == if @on_duty.is_empty() { 0 } else { queue.size }
  claim every at, dealt in result {
    dealt.kind == kind
      and dealt.home_id == queue[at]
      and dealt.truck_id == @on_duty[at % @on_duty.size]
  }

  if @on_duty.is_empty() { return [] }
  List.filled_by(queue.size, at => {
    Assignment { kind, home_id: queue[at], truck_id: @on_duty[at % @on_duty.size] }
  })
}

// A scheduled truck, and the last step of those that a dispatch has given it so far.
pub data Runner { truck_id: Int, planner: Planner, last: Step? = none }

fn Runner.visit_to(self, home: Home) -> Step { @planner.call_at(@last, home).visit }

// Gives each home in turn to the truck whose step there would start soonest. One that has no
// time for it comes last.
pub fn deal_by_time(take runners: List<Runner>, kind: Kind, queue: [Home]) -> List<Assignment> {
  claim result.size == queue.size
  claim every at, dealt in result {
    dealt.kind == kind
      and dealt.home_id == queue[at].id
      and any runner in old runners { runner.truck_id == dealt.truck_id }
  }

  var dealt = List<Assignment>()
  for home in queue {
    edit soonest = runners.min_by(runner => {
      (runner.visit_to(home).starts_at else Int.max_value(), runner.truck_id)
    }) else panic("a truck is on duty")

    soonest.last = soonest.visit_to(home)
    dealt.push(Assignment { kind, home_id: home.id, truck_id: soonest.truck_id })
  }

  dealt
}
