// These tests try every route of the real server. Each feature's own scenes are in scenes/.
import server/access_test { Customer }
import server/request_search
import server/scenarios { Reply, TestClient, anonymous }
import server/two_worlds
import ./scenes/helpers {
  add_dispatcher, add_driver, add_home, add_resident, add_truck, admin, announce_blizzard, deliver,
  drain, load, pump_out, schedule, set_schedule,
}

with main

// ## Every route

fn set_up_household(name: Str) -> Customer {
  id = add_home("{name}'s house", 500, 500)
  resident = add_resident(name, id)
  _ = resident.put("/homes/{id}/household", `{"residents":5}`)
  _ = resident.post("/homes/{id}/readings", `{"tank":"water","liters":400}`)

  truck = add_truck("{name}'s truck", "water", 5_000)
  set_schedule(truck, schedule())
  _ = announce_blizzard(12, starts_in_hours: 6)
  _ = load(admin(), truck, 1_000)
  _ = drain(admin(), truck, 1)
  _ = deliver(admin(), truck, id, 10)
  _ = pump_out(admin(), add_truck("{name}'s pumper", "sewage", 5_000), id, 10)

  Customer {
    people: [resident],
    staff: [admin(), add_dispatcher("dee-{name}"), add_driver("dan-{name}")],
    staff_only: [
      "/accounts/*", "POST /homes", "PUT /homes/:id", "/trucks/*", "/outlook", "/lists",
      "/blizzard", "/dispatch", "/shortfall",
    ],
  }
}

// This finds each route by itself, including any that's added later.
test "each route keeps households apart" {
  set_time_limit(5m)
  access_test.run(with_server, set_up_household)
}

fn set_up_crew(name: Str) -> Customer {
  Customer { people: [admin(), add_driver("eva-{name}")] + set_up_household(name).people }
}

test "no sequence of requests panics or gets a 500" (seed: request_search.Seed) {
  set_time_limit(5m)
  request_search.run(with_server, seed, set_up_crew)
}

// ## What a neighbor can tell

// Bo reports before and after each secret, so that a gap or a count in his own log would show it.
fn hide_from_neighbor(secret: concurrent fn(Int, TestClient) -> Reply) {
  two_worlds.run(with_server, worlds => {
    (anns_home, bos_home) = (add_home("House 1", 500, 500), add_home("House 2", 500, 500))
    (ann, bo) = (add_resident("ann", anns_home), add_resident("bo", bos_home))
    _ = load(admin(), add_truck("W1", "water", 5_000), 1_000)
    _ = bo.put("/homes/{bos_home}/household", `{"residents":2}`)
    _ = worlds.secretly(owner: ann, outsiders: [bo, anonymous()], () => secret(anns_home, ann))
    _ = bo.put("/homes/{bos_home}/household", `{"residents":3}`)
    worlds.also_get(["/homes?limit=1", "/homes/{bos_home}/log?limit=1"])
  })
}

test "a neighbor can't tell that a family has left its home empty" {
  set_time_limit(5m)
  hide_from_neighbor((home, ann) => ann.put("/homes/{home}/household", `{"residents":0}`))
}

test "a neighbor can't tell that a home's taps have stopped" {
  set_time_limit(5m)
  hide_from_neighbor(
    (home, ann) => ann.post("/homes/{home}/readings", `{"tank":"water","liters":0}`)
  )
}

test "a neighbor can't tell that a truck has called" {
  set_time_limit(5m)
  hide_from_neighbor((home, _) => deliver(admin(), truck: 1, home: home, liters: 500))
}
