// The trucks' lists, as drivers and dispatchers are shown them. towns.stet decides what's on them.
import json { Json }
import time { Timestamp }
import server/db { Tx }
import server/http
import server/verbs { Verbs }
import ./access { Crew }
import ./homes { Home }
import ./needs { Urgency }
import ./tanks { Kind, Liters }
import ./times
import ./town_rows { load_town }
import ./towns { Town }
import ./trips { Step }
import ./trucks { Truck }

pub fn add_routes(edit router: http.Router<Text>) {
  router.query("GET /lists", show_lists)
  router.query("GET /trucks/:id/list", show_list)
}

// ## One truck's list

data HomeInLine is Json {
  id: Int,
  address: Text,
  urgency: Urgency,
  taps_stop_at: Timestamp?,
  waiting_since: Timestamp?,  // It's left out for a routine visit.
}

spec fn HomeInLine.shows(self, home: Home, kind: Kind) -> Bool {
  @id == home.id
    and @address == home.address
    and @urgency == needs.urgency(home.estimate, kind)
    and times.is_optional_time(@taps_stop_at, home.estimate.stops_at())
    and times.is_optional_time(@waiting_since, home.estimate.waiting_since())
}

fn in_line(home: Home, kind: Kind) -> HomeInLine {
  claim result.shows(home, kind)

  HomeInLine {
    id: home.id,
    address: home.address,
    urgency: needs.urgency(home.estimate, kind),
    taps_stop_at: home.estimate.stops_at().map(time => times.timestamp(time)),
    waiting_since: home.estimate.waiting_since().map(time => times.timestamp(time)),
  }
}

data StepView is Json {
  place: Text,
  home: HomeInLine?,
  liters: Liters,
  aboard: Liters,
  starts_at: Timestamp?,  // It's left out if the truck has no schedule, or too short a shift.
}

spec fn StepView.shows(self, step: Step, kind: Kind) -> Bool {
  times.is_optional_time(@starts_at, step.starts_at)
    and @liters == step.liters
    and @aboard == step.aboard
    and match step.place {
      :plant => @place == "plant" and @home is none
      :lagoon => @place == "lagoon" and @home is none
      :home(home) => @place == "home" and @home is some(shown) and shown.shows(home, kind)
    }
}

fn step_view(step: Step, kind: Kind) -> StepView {
  claim result.shows(step, kind)

  place = match step.place {
    :plant => "plant"
    :lagoon => "lagoon"
    :home(_) => "home"
  }

  StepView {
    place,
    home: step.home().map(home => in_line(home, kind)),
    liters: step.liters,
    aboard: step.aboard,
    starts_at: step.starts_at.map(time => times.timestamp(time)),
  }
}

data TruckList is Json { truck: Truck, steps: List<StepView> }

spec fn TruckList.calls_at(self, home_id: Int) -> Bool {
  any step in @steps { step.home is some(home) and home.id == home_id }
}

fn TruckList.new(town: Town, truck: Truck) -> TruckList {
  claim result.truck == truck
  claim result.steps.size == town.steps(truck).size
  claim every at, step in town.steps(truck) { result.steps[at].shows(step, truck.kind) }
  claim every home in town.homes {
    if town.is_job_for(truck.id.value, home, truck.kind) { result.calls_at(home.id) }
  }

  claim every id: Int {
    if result.calls_at(id) {
      town.roster(truck.kind).truck_for(id) == some(truck.id.value)
    }
  }

  steps = town.steps(truck)

  // Each home that's visited is in this truck's queue, and so falls to it.
  prove every step in steps {
    if step.home() is some(home) {
      town.roster(truck.kind).truck_for(home.id) == some(truck.id.value)
    }
  }

  TruckList { truck, steps: steps.map(step => step_view(step, truck.kind)) }
}

fn show_list(crew: Crew, edit tx: Tx, id: Int) -> TruckList {
  claim if succeeds {
    last load_town returned town
      and last trucks.find(_, _, id) returned truck
      and result == TruckList(town, truck)
  }

  truck = trucks.find(crew, edit tx, id)
  TruckList(load_town(crew, edit tx), truck)
}

// ## Every list

// Homes that are due, but on no list, since no truck of that kind is on duty.
data Unserved is Json { water: List<HomeInLine>, sewage: List<HomeInLine> }

data Lists is Json { lists: List<TruckList>, unserved: Unserved }

fn unserved_homes(town: Town, kind: Kind) -> List<HomeInLine> {
  claim result.size == town.queue(kind, none).size
  claim every at, home in town.queue(kind, none) { result[at].shows(home, kind) }
  claim if town.has_truck_on_duty(kind) {
    result.is_empty()
  } else {
    every home in town.homes {
      if town.is_due(home, kind) {
        any shown in result { shown.shows(home, kind) }
      }
    }
  }

  claim every shown in result {
    any home in town.homes { town.is_due(home, kind) and shown.shows(home, kind) }
  }

  town.queue(kind, truck_id: none).map(home => in_line(home, kind))
}

spec fn Lists.sends_truck(self, kind: Kind, home_id: Int) -> Bool {
  any list in @lists {
    list.truck.kind == kind and list.truck.is_on_duty and list.calls_at(home_id)
  }
}

spec fn Lists.shows_unserved(self, kind: Kind, home_id: Int) -> Bool {
  any home in (if kind == :water { @unserved.water } else { @unserved.sewage }) {
    home.id == home_id
  }
}

fn Lists.new(town: Town) -> Lists {
  claim result.lists.map(list => list.truck) == town.fleet.filter(truck => truck.is_on_duty)
  claim every list in result.lists { list == TruckList(town, list.truck) }
  claim result.unserved.water == unserved_homes(town, :water)
    and result.unserved.sewage == unserved_homes(town, :sewage)

  // No tank that's due is forgotten.
  claim every kind: Kind {
    every home in town.homes {
      if town.is_due(home, kind) {
        if town.has_truck_on_duty(kind) {
          result.sends_truck(kind, home.id)
        } else {
          result.shows_unserved(kind, home.id)
        }
      }
    }
  }

  // Two trucks are never sent to the same tank.
  claim every a in result.lists {
    every b in result.lists {
      every id: Int {
        if a.truck.kind == b.truck.kind and a.calls_at(id) and b.calls_at(id) {
          a.truck.id == b.truck.id
        }
      }
    }
  }

  lists = town.fleet.filter(truck => truck.is_on_duty).map(truck => TruckList(town, truck))
  unserved = Unserved { water: unserved_homes(town, :water), sewage: unserved_homes(town, :sewage) }
  prove every kind: Kind {
    every home in town.homes {
      if town.has_truck_on_duty(kind) and town.is_due(home, kind) {
        any list in lists {
          list.truck.kind == kind and list.truck.is_on_duty and list.calls_at(home.id)
        }
      }
    }
  } by {
    // The home falls to a truck that's on duty.
    spec chosen = town.roster(kind).truck_for(home.id)
    prove chosen is some(id) and town.roster(kind).on_duty.has(id)

    // That truck has a list, which calls at it.
    prove any list in lists {
      chosen == some(list.truck.id.value) and list.truck.kind == kind and list.truck.is_on_duty
    }
  }

  Lists { lists, unserved }
}

fn show_lists(crew: Crew, edit tx: Tx) -> Lists {
  claim if succeeds { last load_town returned town and result == Lists(town) }

  Lists(load_town(crew, edit tx))
}
