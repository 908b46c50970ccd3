// The tanks that the lists won't reach in time, so that the dispatcher can add overtime or a truck.
import json { Json }
import time { Timestamp }
import server/db { Tx }
import server/http
import server/verbs { Verbs }
import ./access { Crew }
import ./estimates { Estimate }
import ./homes { Home }
import ./tanks { Kind }
import ./times { Seconds }
import ./town_rows { load_town }
import ./towns { Town }
import ./trucks { Truck }

pub fn add_routes(edit router: http.Router<Text>) { router.query("GET /shortfall", show_shortfall) }

// A tank that hasn't stopped the taps is timed as if they ran from now, since a visit to the other
// tank may have them running at any moment.
fn runs_out_at(estimate: Estimate, kind: Kind) -> Int {
  claim if estimate.tank(kind).reserve == 0 {
    estimate.stops_at() == some(result)
  } else {
    (result - 1 - estimate.as_of) * estimate.residents * estimate.daily_use
        < estimate.tank(kind).reserve
      and estimate.tank(kind).reserve
        <= (result - estimate.as_of) * estimate.residents * estimate.daily_use
  }

  lasts = estimate.tank_lasts(kind) else panic("a vacant home is never due")
  if lasts == 0 { estimate.served_until } else { estimate.as_of + lasts }
}

// A tank that's due, and what the lists plan for it.
data Prospect { home: Home, tank: Kind, truck_id: Int?, visit_at: Seconds? }

fn Prospect.runs_out_at(self) -> Int { runs_out_at(@home.estimate, @tank) }

// In terms of what the household would use by the visit, and not of when the tank runs out.
spec fn is_too_late(estimate: Estimate, kind: Kind, visit_at: Seconds?) -> Bool {
  time = visit_at else return true
  estimate.tank(kind).reserve
    <= max(time - estimate.as_of, 0) * estimate.residents * estimate.daily_use
}

fn Prospect.falls_short(self) -> Bool {
  claim result == is_too_late(@home.estimate, @tank, @visit_at)

  visit_at = @visit_at else return true

  // No visit is in time for a tank that has run out, even by a server whose clock is ahead of ours.
  @home.estimate.tank(@tank).reserve == 0 or visit_at >= @runs_out_at()
}

spec fn includes(due: [Prospect], home: Home, kind: Kind) -> Bool {
  any prospect in due { prospect.home == home and prospect.tank == kind }
}

spec fn covers(due: [Prospect], town: Town, kind: Kind, truck_id: Int?) -> Bool {
  every home in town.homes {
    if town.is_job_for(truck_id, home, kind) { includes(due, home, kind) }
  }
}

fn on_list(town: Town, truck: Truck) -> List<Prospect> {
  claim covers(result, town, truck.kind, truck.id.value)

  town.steps(truck).filter_map(step => {
    Prospect {
      home: try step.home(),
      tank: truck.kind,
      truck_id: truck.id.value,
      visit_at: step.starts_at,
    }
  })
}

fn unserved(town: Town, tank: Kind) -> List<Prospect> {
  claim covers(result, town, tank, none)

  town.queue(tank, truck_id: none)
    .map(home => Prospect { home, tank, truck_id: none, visit_at: none })
}

// A truck's list has this visit, or the tank is due and no truck is on duty for it.
spec fn Prospect.is_planned_in(self, town: Town) -> Bool {
  id = @truck_id else return @visit_at is none and town.queue(@tank, none).has(@home)
  any truck in town.fleet {
    truck.id.value == id and truck.kind == @tank and any step in town.steps(truck) {
      step.home() == some(@home) and step.starts_at == @visit_at
    }
  }
}

fn prospects(town: Town) -> List<Prospect> {
  claim every prospect in result { prospect.is_planned_in(town) }

  // No tank that's due is left out.
  claim every kind: Kind {
    every home in town.homes {
      if town.is_due(home, kind) { includes(result, home, kind) }
    }
  } by {
    spec chosen = town.roster(kind).truck_for(home.id)
    prove if chosen is some(id) {
      any truck in town.fleet { truck.id.value == id and truck.kind == kind }
    }

    prove covers(result, town, kind, chosen)
  }

  var due = unserved(town, :water) + unserved(town, :sewage)
  for at, truck in town.fleet {
    invariant every prospect in due { prospect.is_planned_in(town) }
    invariant covers(due, town, :water, none) and covers(due, town, :sewage, none)
    invariant every done in town.fleet[..at] { covers(due, town, done.kind, done.id.value) }

    due += on_list(town, truck)
  }

  due
}

fn falling_short(due: [Prospect]) -> List<Prospect> {
  claim is_permutation(result, due.filter(prospect => prospect.falls_short()))
  claim every later in 0..result.size {
    every earlier in 0..later {
      (a, b) = (result[earlier], result[later])
      (a.runs_out_at(), a.home.id, a.tank == :sewage)
        <= (b.runs_out_at(), b.home.id, b.tank == :sewage)
    }
  }

  due
    .filter(prospect => prospect.falls_short())
    .sorted_by(prospect => (prospect.runs_out_at(), prospect.home.id, Int(prospect.tank)))
}

// ## Replies

data Item {
  home: homes.View,
  tank: Kind,
  runs_out_at: Timestamp,
  truck_id: Int?,
  visit_at: Timestamp?,
}

Item is Json { writes_null = true }

spec fn Item.shows(self, prospect: Prospect) -> Bool {
  @home.shows(prospect.home)
    and @tank == prospect.tank
    and times.is_time(@runs_out_at, prospect.runs_out_at())
    and @truck_id == prospect.truck_id
    and times.is_optional_time(@visit_at, prospect.visit_at)
}

fn Prospect.item(self) -> Item {
  claim result.shows(self)

  Item {
    home: @home.view(),
    tank: @tank,
    runs_out_at: times.timestamp(@runs_out_at()),
    truck_id: @truck_id,
    visit_at: @visit_at.map(time => times.timestamp(time)),
  }
}

data Shortfall is Json { items: List<Item> }

spec fn Shortfall.warns_of(self, home: Home, kind: Kind) -> Bool {
  any item in @items { item.home.id.value == home.id and item.tank == kind }
}

fn Shortfall.new(town: Town) -> Shortfall {
  claim result.items.size == falling_short(prospects(town)).size
  claim every at, prospect in falling_short(prospects(town)) { result.items[at].shows(prospect) }

  // The dispatcher sees every tank that's due, unless its truck will find something in reserve.
  claim every prospect in prospects(town) {
    result.warns_of(prospect.home, prospect.tank)
      or (prospect.visit_at is some(time)
        and prospect.home.estimate.at(time).tank(prospect.tank).reserve > 0)
  }

  Shortfall { items: falling_short(prospects(town)).map(prospect => prospect.item()) }
}

fn show_shortfall(crew: Crew, edit tx: Tx) -> Shortfall {
  claim if succeeds { last load_town returned town and result == Shortfall(town) }

  Shortfall(load_town(crew, edit tx))
}
