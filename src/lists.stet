// The trucks' lists. Each is worked out when it's read, from the estimates and from what's really
// aboard, so it can't go stale when a meter disagrees with the plan or a home's taps stop.
import json { Json }
import time { Timestamp }
import server/db { Tx }
import server/http
import server/verbs { Verbs }
import ./access { Crew, Dispatcher }
import ./blizzards
import ./homes { Home }
import ./needs { Urgency }
import ./rosters { Assignment, Roster }
import ./tanks { Kind, Liters, Seconds }
import ./trips { Step }
import ./trucks { Truck }

pub fn add_routes(edit router: http.Router<Text>) {
  router.query("GET /lists", show_lists)
  router.query("GET /trucks/:id/list", show_list)
  router.change("POST /dispatch", dispatch)
}

// All that the lists depend on, at one moment.
data Town {
  homes: List<Home>,
  fleet: List<Truck>,
  assignments: List<Assignment>,
  blizzard: Seconds,
}

fn load_town(crew: Crew, edit tx: Tx) -> Town {
  now = homes.now()
  Town {
    homes: homes.all(edit tx, access.homes(crew.caller), now),
    fleet: trucks.all(crew, edit tx),
    assignments: tx.all<Assignment>("select * from {access.assignments(crew)}"),
    blizzard: blizzards.seconds_until_over(crew, edit tx, now),
  }
}

fn Town.roster(self, kind: Kind) -> Roster {
  on_duty = @fleet.filter(truck => truck.kind == kind and truck.is_on_duty)
  assigned = @assignments.filter(assignment => assignment.kind == kind)
  Roster {
    on_duty: on_duty.map(truck => truck.id.value),
    assigned: Map.of(assigned, assignment => (assignment.home_id, assignment.truck_id)),
  }
}

// The homes that are due and fall to this truck, or with none, to no truck at all.
fn Town.queue(self, kind: Kind, truck_id: Int?) -> List<Home> {
  roster = @roster(kind)
  needs.queue(@homes.filter(home => roster.truck_for(home.id) == truck_id), kind, @blizzard)
}

fn Town.steps(self, truck: Truck) -> List<Step> {
  claim trips.loads_fit(truck.kind, truck.cargo, result)
  claim needs.puts_stopped_homes_first(result.filter_map(step => step.home()))
  claim every home in @homes {
    result.filter_map(step => step.home()).has(home)
      == (needs.is_due(home.estimate, truck.kind, @blizzard)
        and @roster(truck.kind).truck_for(home.id) == some(truck.id.value))
  }

  trips.plan(truck.kind, truck.cargo, @queue(truck.kind, truck.id.value))
}

// Shares the homes that are due among the trucks that are on duty, in place of the last dispatch.
fn dispatch(dispatcher: Dispatcher, edit tx: Tx) {
  town = load_town(access.as_crew(dispatcher), edit tx)
  rows = access.assignments_for_dispatcher(dispatcher)
  tx.execute("delete from {rows} where true")
  for kind in Kind.all {
    queue = needs.queue(town.homes, kind, town.blizzard).map(home => home.id)
    _ = tx.insert_all(rows, town.roster(kind).deal(kind, queue))
  }
}

// ## Replies

data HomeInLine is Json { id: Int, address: Text, urgency: Urgency, taps_stop_at: Timestamp? }

fn in_line(home: Home, kind: Kind) -> HomeInLine {
  HomeInLine {
    id: home.id,
    address: home.address,
    urgency: needs.urgency(home.estimate, kind),
    taps_stop_at: home.estimate.stops_at().map(time => homes.timestamp(time)),
  }
}

data StepView is Json { place: Text, home: HomeInLine?, liters: Liters, aboard: Liters }

fn step_view(step: Step, kind: Kind) -> StepView {
  place = match step.place {
    :plant => "plant"
    :lagoon => "lagoon"
    :home(_) => "home"
  }

  StepView {
    place,
    home: step.home().map(home => in_line(home, kind)),
    liters: step.liters,
    aboard: step.aboard,
  }
}

data TruckList is Json { truck: Truck, steps: List<StepView> }

fn Town.list(self, truck: Truck) -> TruckList {
  TruckList { truck, steps: @steps(truck).map(step => step_view(step, truck.kind)) }
}

fn show_list(crew: Crew, edit tx: Tx, id: Int) -> TruckList {
  truck = trucks.find(crew, edit tx, id)
  load_town(crew, edit tx).list(truck)
}

// Homes that are due, but on no list, since no truck of that kind is on duty.
data Unserved is Json { water: List<HomeInLine>, sewage: List<HomeInLine> }

data Lists is Json { lists: List<TruckList>, unserved: Unserved }

fn Town.unserved(self, kind: Kind) -> List<HomeInLine> {
  @queue(kind, truck_id: none).map(home => in_line(home, kind))
}

fn show_lists(crew: Crew, edit tx: Tx) -> Lists {
  town = load_town(crew, edit tx)
  Lists {
    lists: town.fleet.filter(truck => truck.is_on_duty).map(truck => town.list(truck)),
    unserved: Unserved { water: town.unserved(:water), sewage: town.unserved(:sewage) },
  }
}
