// Which truck serves which home. That doesn't depend on the estimates, so a home doesn't jump to
// another driver's list while one is on the way to it.

// The trucks of one kind that are on duty, by id.
pub data Roster { on_duty: List<Int> }

pub fn Roster.truck_for(self, home_id: Int) -> Int? {
  claim (result is none) == @on_duty.is_empty()
  claim if result is some(truck_id) { @on_duty.has(truck_id) }

  if @on_duty.is_empty() { return none }
  @on_duty[home_id.floor_mod(@on_duty.size)]
}
