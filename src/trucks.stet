// The fleet, and what drivers record at the plant and the lagoon.
import error
import json { Json }
import sql { Row }
import server/db { Tx }
import server/http { Created }
import server/row
import server/row_ids { Id }
import server/verbs { Verbs }
import ./access { Crew, Dispatcher, Trucks }
import ./cargo { Cargo, Movement, Refusal }
import ./logbook { Report }
import ./tanks { Capacity, Kind, Liters }

pub fn add_routes(edit router: http.Router<Text>) {
  router.query("GET /trucks", list_trucks)
  router.query("GET /trucks/:id", find)
  router.change("POST /trucks", add_truck)
  router.change("PUT /trucks/:id/duty", set_duty)
  router.change("POST /trucks/:id/loads", record_load)
  router.change("POST /trucks/:id/drains", record_drain)
}

pub data Truck is Json, Row {
  id: Id<Trucks>,
  name: Text,
  kind: Kind,
  is_on_duty: Bool,
  cargo: Cargo,
}

pub fn find(crew: Crew, edit tx: Tx, id: Int) -> Truck {
  error.found(tx.find<Truck>(access.trucks(crew), id))
}

pub fn all(crew: Crew, edit tx: Tx) -> List<Truck> {
  tx.all<Truck>("select * from {access.trucks(crew)} order by id")
}

data Fleet is Json { items: List<Truck> }

fn list_trucks(crew: Crew, edit tx: Tx) -> Fleet { Fleet { items: all(crew, edit tx) } }

type Name = Text where 1 <= it.char_count() <= 100

data NewTruck is Json { name: Name, kind: Kind, capacity: Capacity }

fn add_truck(dispatcher: Dispatcher, edit tx: Tx, new: NewTruck) -> Created<Truck> {
  Created(row.required(tx.execute_one<Truck>("""
    insert into {access.trucks_for_dispatcher(dispatcher)} (name, kind, capacity)
    values ({new.name}, {new.kind}, {new.capacity}) returning *
    """)))
}

data Duty is Json { is_on_duty: Bool }

// A driver may do this too, since they're the first to know of a breakdown.
fn set_duty(crew: Crew, edit tx: Tx, id: Int, duty: Duty) -> Truck {
  error.found(
    tx.execute_one<Truck>(
      "update {access.trucks(crew)} set is_on_duty = {duty.is_on_duty} where id = {id} returning *"
    )
  )
}

// Enters liters in a truck's books. With `only`, it refuses a truck of the other kind.
pub fn move(
  crew: Crew,
  edit tx: Tx,
  id: Int,
  movement: Movement,
  liters: Liters,
  only: Kind?,
) -> Truck {
  rows = access.trucks(crew)
  before = error.found(tx.find_for_update<Truck>(rows, id))
  if only is some(kind) and before.kind != kind {
    fail error.conflict("that's a job for the other kind of truck", code: "wrong_kind_of_truck")
  }

  var truck = copy before
  truck.cargo.record(movement, liters) catch refusal { fail as_error(refusal) }
  tx.save(rows, before, truck)
  truck
}

fn as_error(refusal: Refusal) -> error.Error {
  match refusal {
    :over_capacity => error.conflict("the truck hasn't room for that", code: "over_truck_capacity")
    :not_aboard => error.conflict("the truck hasn't that much aboard", code: "not_aboard")
  }
}

data Metered is Json { liters: Liters }

// A sewage truck's load is for liters found still aboard, as after a drain that was overstated.
fn record_load(crew: Crew, edit tx: Tx, id: Int, metered: Metered) -> Created<Truck> {
  truck = move(crew, edit tx, id, :load, metered.liters, only: none)
  logbook.add(crew.caller, edit tx, Report { event: :load, truck_id: id, liters: metered.liters })
  Created(truck)
}

fn record_drain(crew: Crew, edit tx: Tx, id: Int, metered: Metered) -> Created<Truck> {
  truck = move(crew, edit tx, id, :drain, metered.liters, only: none)
  logbook.add(crew.caller, edit tx, Report { event: :drain, truck_id: id, liters: metered.liters })
  Created(truck)
}
