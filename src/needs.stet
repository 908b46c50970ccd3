// Which tanks need a truck, and in what order.
import json { Json }
import ./estimates { Estimate }
import ./homes { Home }
import ./tanks { Kind, drops_per_liter }
import ./times { Seconds }

// ## What's due

// From the start of one day's shift to the end of the next.
const routine_lookahead = 36 * 3_600

// What lies ahead of a tank. Each is in seconds from now, or 0 if there's no such thing ahead.
pub data Horizon {
  roads_close_in: Seconds = 0,
  blizzard_ends_in: Seconds = 0,
  second_shift_ends_in: Seconds = 0,  // For the truck whose second shift ends soonest.
}

// The tank won't last the blizzard, but would if it were served now.
fn visit_would_save(estimate: Estimate, kind: Kind, horizon: Horizon) -> Bool {
  estimate.tank_lasts(kind) is some(lasts)
    and lasts <= horizon.blizzard_ends_in < estimate.served_tank_lasts(kind)
}

pub fn is_due(estimate: Estimate, kind: Kind, horizon: Horizon) -> Bool {
  // A tank that has stopped the taps is never passed over.
  claim if estimate.residents > 0 and estimate.tank(kind).reserve == 0 { result }

  // Nor is one that will stop them soon, unless it's within a tenth of full, or of empty for
  // sewage.
  claim if estimate.tank_lasts(kind) is some(lasts)
      and (lasts <= 36 * 3_600
        or lasts <= horizon.second_shift_ends_in
        or lasts <= horizon.blizzard_ends_in)
      and estimate.tank(kind).reserve * 10 <= estimate.tank(kind).capacity * drops_per_liter * 9 {
    result
  }

  // Nor one that a visit would get through the blizzard.
  claim if estimate.tank_lasts(kind) is some(lasts)
      and lasts <= horizon.blizzard_ends_in
      and horizon.blizzard_ends_in < estimate.served_tank_lasts(kind) {
    result
  }

  // No other tank is due, so no truck is sent to a vacant home, to a tank that will last, or to one
  // that's nearly full for no gain.
  claim if result {
    estimate.tank_lasts(kind) is some(lasts)
      and (lasts <= 36 * 3_600
        or lasts <= horizon.second_shift_ends_in
        or lasts <= horizon.blizzard_ends_in)
      and (estimate.tank(kind).visit_liters() * 10 >= estimate.tank(kind).capacity
        or lasts <= horizon.blizzard_ends_in < estimate.served_tank_lasts(kind))
  }

  // A tank that has just been filled or emptied isn't due again.
  claim if result { estimate.tank(kind).visit_liters() > 0 }

  lasts = estimate.tank_lasts(kind) else return false
  if visit_would_save(estimate, kind, horizon) { return true }

  // Without this, a small tank would be back on the list as soon as the truck had left it.
  tank = estimate.tank(kind)
  is_worth_a_stop = tank.visit_liters() * 10 >= tank.capacity
  lookahead = max(routine_lookahead, max(horizon.second_shift_ends_in, horizon.blizzard_ends_in))
  is_worth_a_stop and lasts <= lookahead
}

// ## The order

// The most urgent is first. A home that only its other tank has stopped is also without service,
// but this truck can't restore it.
pub type Urgency = stopped_by_this_tank | stopped_by_other_tank | routine
pub Urgency is Json

pub fn urgency(estimate: Estimate, kind: Kind) -> Urgency {
  claim (result != :routine) == estimate.is_without_service()
  claim (result == :stopped_by_this_tank)
    == (estimate.residents > 0 and estimate.tank(kind).reserve == 0)

  if not estimate.is_without_service() { return :routine }
  if estimate.tank(kind).reserve == 0 { :stopped_by_this_tank } else { :stopped_by_other_tank }
}

// The order of routine visits while the roads are yet to close. At other times, all are in the
// last.
type Group = runs_out_by_closing | saved_by_a_visit | the_rest

// Homes are compared by these fields in turn. A variant has no order, so each is its position.
data PlaceInLine {
  urgency: Int,
  waiting_since: Seconds = 0,  // This is for a home without service,
  group: Int = 0,              // and these two are for a routine visit.
  tank_lasts: Seconds = 0,
}

PlaceInLine is Ordered

fn place_in_line(estimate: Estimate, kind: Kind, horizon: Horizon) -> PlaceInLine {
  rank = Int(urgency(estimate, kind))
  if estimate.waiting_since() is some(since) {
    return PlaceInLine { urgency: rank, waiting_since: since }
  }

  lasts = estimate.tank_lasts(kind) else panic("a vacant home is never due")
  group: Group = if horizon.roads_close_in == 0 {
    :the_rest
  } else if lasts <= horizon.roads_close_in {
    :runs_out_by_closing
  } else if visit_would_save(estimate, kind, horizon) {
    :saved_by_a_visit
  } else {
    :the_rest
  }

  PlaceInLine { urgency: rank, group: Int(group), tank_lasts: lasts }
}

// The homes whose tank of this kind is due, in the order to visit them. Ties keep their order.
pub fn queue(homes: [Home], kind: Kind, horizon: Horizon) -> List<Home> {
  claim is_permutation(result, homes.filter(home => is_due(home.estimate, kind, horizon)))
  claim puts_stopped_homes_first(result)
  claim is_in_order_of_need(result, kind, horizon)
  claim if horizon.roads_close_in > 0 {
    puts_saving_visits_first(result, kind, horizon.roads_close_in, horizon.blizzard_ends_in)
  }

  homes
    .filter(home => is_due(home.estimate, kind, horizon))
    .sorted_by(home => place_in_line(home.estimate, kind, horizon))
}

// ## What's promised of the order

pub spec fn puts_stopped_homes_first(line: [Home]) -> Bool {
  every later in 0..line.size {
    every earlier in 0..later {
      if line[later].estimate.is_without_service() { line[earlier].estimate.is_without_service() }
    }
  }
}

// The tank won't last this long, but would if it were served now. The code has its own
// `visit_would_save`, so that a slip there doesn't change the claims too.
spec fn is_saved_by_a_visit(estimate: Estimate, kind: Kind, seconds: Int) -> Bool {
  estimate.tank_lasts(kind) is some(lasts) and lasts <= seconds < estimate.served_tank_lasts(kind)
}

// Whether `first` may be visited before `second`. Homes that this truck can restore lead those that
// it can't, each by longest wait. Routine visits follow, by how long the tank lasts, but of two
// tanks that will last until the roads close, one that a visit would save leads.
pub spec fn may_precede(first: Estimate, second: Estimate, kind: Kind, horizon: Horizon) -> Bool {
  if first.is_without_service() != second.is_without_service() { return first.is_without_service() }
  if not first.is_without_service() {
    (first_lasts, second_lasts) = (first.tank_lasts(kind) else 0, second.tank_lasts(kind) else 0)
    is_first_saved = is_saved_by_a_visit(first, kind, horizon.blizzard_ends_in)
    if 0 < horizon.roads_close_in < min(first_lasts, second_lasts)
        and is_first_saved != is_saved_by_a_visit(second, kind, horizon.blizzard_ends_in) {
      return is_first_saved
    }

    return first_lasts <= second_lasts
  }

  (is_first_spent, is_second_spent) =
    (first.tank(kind).reserve == 0, second.tank(kind).reserve == 0)
  if is_first_spent != is_second_spent { return is_first_spent }
  (first.waiting_since() else 0) <= (second.waiting_since() else 0)
}

pub spec fn is_in_order_of_need(line: [Home], kind: Kind, horizon: Horizon) -> Bool {
  every later in 0..line.size {
    every earlier in 0..later {
      may_precede(line[earlier].estimate, line[later].estimate, kind, horizon)
    }
  }
}

// A visit that would get a tank through the blizzard is behind no other routine visit, unless that
// one would too, or its tank runs out by the time that the roads close.
pub spec fn puts_saving_visits_first(
  line: [Home],
  kind: Kind,
  roads_close_in: Int,
  blizzard_ends_in: Int,
) -> Bool {
  every later in 0..line.size {
    every earlier in 0..later {
      ahead = line[earlier].estimate
      if is_saved_by_a_visit(line[later].estimate, kind, blizzard_ends_in) {
        ahead.is_without_service()
          or is_saved_by_a_visit(ahead, kind, blizzard_ends_in)
          or (ahead.tank_lasts(kind) is some(lasts) and lasts <= roads_close_in)
      }
    }
  }
}
