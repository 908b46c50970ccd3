// The dispatcher gives a truck its schedule, which puts times on its list.
import error
import sql { Row }
import server/db { Tx }
import server/http
import server/verbs { Verbs }
import ./access { Crew, Dispatcher }
import ./shifts { Schedule }
import ./trucks

pub fn add_routes(edit router: http.Router<Text>) {
  router.query("GET /trucks/:id/schedule", show_schedule)
  router.change("PUT /trucks/:id/schedule", set_schedule)
  router.change("DELETE /trucks/:id/schedule", delete_schedule)
}

data Stored is Row { truck_id: Int, schedule: Schedule }

// By the truck's id.
pub fn all(crew: Crew, edit tx: Tx) -> Map<Int, Schedule> {
  rows = tx.all<Stored>("select * from {access.schedules(crew)}")
  Map.of(rows, stored => (stored.truck_id, stored.schedule))
}

fn show_schedule(crew: Crew, edit tx: Tx, id: Int) -> Schedule {
  error.found(tx.one<Schedule>("select * from {access.schedules(crew)} where truck_id = {id}"))
}

fn set_schedule(dispatcher: Dispatcher, edit tx: Tx, id: Int, schedule: Schedule) -> Schedule {
  delete_schedule(dispatcher, edit tx, id)
  tx.insert(access.schedules_for_dispatcher(dispatcher), Stored { truck_id: id, schedule })
  schedule
}

// Fails with 404 if there's no such truck.
fn delete_schedule(dispatcher: Dispatcher, edit tx: Tx, id: Int) {
  _ = trucks.find(access.as_crew(dispatcher), edit tx, id)
  tx.execute("delete from {access.schedules_for_dispatcher(dispatcher)} where truck_id = {id}")
}
