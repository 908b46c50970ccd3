// A dispatch shares the homes that are due among the trucks that are on duty, in place of the last.
import server/db { Tx }
import server/http
import server/verbs { Verbs }
import ./access { Dispatcher }
import ./needs
import ./rosters { Assignment, Runner }
import ./tanks { Kind }
import ./town_rows { load_town }
import ./towns { Town }

pub fn add_routes(edit router: http.Router<Text>) { router.change("POST /dispatch", dispatch) }

pub fn deal(town: Town, kind: Kind) -> List<Assignment> {
  claim if town.has_truck_on_duty(kind) {
    result.map(dealt => dealt.home_id)
      == needs.queue(town.homes, kind, town.horizon(kind)).map(home => home.id)
  }

  claim every dealt in result {
    dealt.kind == kind and any truck in town.fleet {
      truck.id.value == dealt.truck_id and truck.kind == kind and truck.is_on_duty
    }
  }

  queue = needs.queue(town.homes, kind, town.horizon(kind))
  if not town.goes_by_schedules(kind) {
    return town.roster(kind).deal(kind, queue.map(home => home.id))
  }

  runners = town.on_duty(kind)
    .map(truck => Runner { truck_id: truck.id.value, planner: town.planner(truck) })
  rosters.deal_by_time(runners, kind, queue)
}

fn dispatch(dispatcher: Dispatcher, edit tx: Tx) {
  town = load_town(access.as_crew(dispatcher), edit tx)
  rows = access.assignments_for_dispatcher(dispatcher)
  tx.execute("delete from {rows} where true")
  for kind in Kind.all { _ = tx.insert_all(rows, deal(town, kind)) }
}
