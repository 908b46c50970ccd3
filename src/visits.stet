// What drivers record at a home. One transaction changes the truck's books and the home's estimate,
// so the liters count in both or in neither.
import json { Json }
import server/db { Tx }
import server/http { Created }
import server/verbs { Verbs }
import ./access { Crew }
import ./cargo { Movement }
import ./estimates { Estimate, Visit }
import ./homes
import ./logbook { Event, Report }
import ./tanks { Liters }
import ./trucks { Truck }

pub fn add_routes(edit router: http.Router<Text>) {
  router.change("POST /trucks/:id/deliveries", record_delivery)
  router.change("POST /trucks/:id/pump-outs", record_pump_out)
}

// `filled` and `emptied` have no default, since a wrong guess would show a home as safe.
data Delivery is Json { home_id: Int, liters: Liters, filled: Bool, taps_stopped: Bool = false }
data PumpOut is Json { home_id: Int, liters: Liters, emptied: Bool, taps_stopped: Bool = false }

data Recorded is Json { truck: Truck, home: homes.View }

fn record_delivery(crew: Crew, edit tx: Tx, id: Int, delivery: Delivery) -> Created<Recorded> {
  visit = Visit {
    kind: :water,
    liters: delivery.liters,
    is_complete: delivery.filled,
    taps_stopped: delivery.taps_stopped,
  }

  Created(record(crew, edit tx, id, delivery.home_id, visit))
}

fn record_pump_out(crew: Crew, edit tx: Tx, id: Int, pump_out: PumpOut) -> Created<Recorded> {
  visit = Visit {
    kind: :sewage,
    liters: pump_out.liters,
    is_complete: pump_out.emptied,
    taps_stopped: pump_out.taps_stopped,
  }

  Created(record(crew, edit tx, id, pump_out.home_id, visit))
}

fn record(crew: Crew, edit tx: Tx, truck_id: Int, home_id: Int, visit: Visit) -> Recorded {
  // The same liters are entered once each for the truck, the home and the logbook.
  claim if succeeds {
    trucks.move.calls.size == 1
      and last trucks.move(_, _, id, movement, liters, only) returned truck
      and id == truck_id
      and liters == visit.liters
      and only == some(visit.kind)
      and movement == (if visit.kind == :water { Movement.deliver } else { Movement.load })
      and result.truck == truck
  }

  claim if succeeds {
    Estimate.record_visit.calls.size == 1
      and last Estimate.record_visit(_, recorded) returned _
      and recorded == visit
      and last homes.update(_, _, id, _) returned home
      and id == home_id
      and result.home.shows(home)
  }

  claim if succeeds {
    logbook.add.calls.size == 1
      and last logbook.add(_, _, report) returned _
      and report == Report {
        event: if visit.kind == :water { :delivery } else { :pump_out },
        home_id,
        truck_id,
        liters: visit.liters,
        taps_stopped: visit.taps_stopped,
      }
  }

  (movement, event) = match visit.kind {
    :water => (Movement.deliver, Event.delivery)
    :sewage => (Movement.load, Event.pump_out)
  }

  truck = trucks.move(crew, edit tx, truck_id, movement, visit.liters, only: visit.kind)
  visited = homes.update(edit tx, access.homes(crew.caller), home_id, home => {
    home.estimate.record_visit(visit)
  })

  logbook.add(crew.caller, edit tx, Report {
    event,
    home_id,
    truck_id,
    liters: visit.liters,
    taps_stopped: visit.taps_stopped,
  })

  Recorded { truck, home: visited.view() }
}
