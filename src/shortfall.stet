// The tanks that the lists won't reach in time, so that the dispatcher can add overtime or a truck.
import json { Json }
import time { Timestamp }
import server/db { Tx }
import server/http
import server/verbs { Verbs }
import ./access { Crew }
import ./estimates { Estimate }
import ./homes { Home }
import ./lists { Town }
import ./tanks { Kind, Seconds }
import ./trucks { Truck }

pub fn add_routes(edit router: http.Router<Text>) { router.query("GET /shortfall", show_shortfall) }

// A tank that hasn't stopped the taps is timed as if they ran from now, since a visit to the other
// tank may have them running at any moment.
fn runs_out_at(estimate: Estimate, kind: Kind) -> Int {
  claim if estimate.tank(kind).reserve == 0 {
    estimate.stops_at() == some(result)
  } else {
    (result - 1 - estimate.as_of) * estimate.residents * estimate.daily_use
        < estimate.tank(kind).reserve
      and estimate.tank(kind).reserve
        <= (result - estimate.as_of) * estimate.residents * estimate.daily_use
  }

  lasts = estimate.tank_lasts(kind) else panic("a vacant home is never due")
  if lasts == 0 { estimate.served_until } else { estimate.as_of + lasts }
}

// A tank that's due, and what the lists plan for it.
data Prospect { home: Home, tank: Kind, truck_id: Int?, visit_at: Seconds? }

fn Prospect.runs_out_at(self) -> Int { runs_out_at(@home.estimate, @tank) }

fn Prospect.falls_short(self) -> Bool {
  visit_at = @visit_at else return true

  // No visit is in time for a tank that has run out, even by a server whose clock is ahead of ours.
  @home.estimate.tank(@tank).reserve == 0 or visit_at >= @runs_out_at()
}

fn on_list(town: Town, truck: Truck) -> List<Prospect> {
  town.steps(truck).filter_map(step => {
    Prospect {
      home: try step.home(),
      tank: truck.kind,
      truck_id: truck.id.value,
      visit_at: step.starts_at,
    }
  })
}

fn unserved(town: Town, tank: Kind) -> List<Prospect> {
  town.queue(tank, truck_id: none)
    .map(home => Prospect { home, tank, truck_id: none, visit_at: none })
}

fn prospects(town: Town) -> List<Prospect> {
  town.fleet.flat_map(truck => on_list(town, truck))
    + unserved(town, :water)
    + unserved(town, :sewage)
}

fn falling_short(town: Town) -> List<Prospect> {
  prospects(town)
    .filter(prospect => prospect.falls_short())
    .sorted_by(prospect => (prospect.runs_out_at(), prospect.home.id, Int(prospect.tank)))
}

// ## Replies

data Item {
  home: homes.View,
  tank: Kind,
  runs_out_at: Timestamp,
  truck_id: Int?,
  visit_at: Timestamp?,
}

Item is Json { writes_null = true }

fn Prospect.item(self) -> Item {
  Item {
    home: @home.view(),
    tank: @tank,
    runs_out_at: homes.timestamp(@runs_out_at()),
    truck_id: @truck_id,
    visit_at: @visit_at.map(time => homes.timestamp(time)),
  }
}

data Shortfall is Json { items: List<Item> }

fn Shortfall.new(town: Town) -> Shortfall {
  Shortfall { items: falling_short(town).map(prospect => prospect.item()) }
}

fn show_shortfall(crew: Crew, edit tx: Tx) -> Shortfall {
  claim if succeeds {
    last lists.load_town returned town and result == Shortfall(town)
  }

  Shortfall(lists.load_town(crew, edit tx))
}
