// The fleet, and its books at the plant and the lagoon.
import ../main { with_server }
import ./helpers {
  add_driver, add_home, add_home_with, add_truck, admin, books, drain, events, load, pump_out,
  steps_of,
}

with main

test "a truck can't load more than it holds, or drain more than it has" {
  with_server(() => {
    (dan, truck) = (add_driver(), add_truck("W1", "water", 5_000))
    expect load(dan, truck, 4_000).status() == 201
    expect load(dan, truck, 1_001).text_at("code") == "over_truck_capacity"
    expect load(dan, truck, 1_000).status() == 201
    expect drain(dan, truck, 5_001).text_at("code") == "not_aboard"
    expect drain(dan, truck, -1).status() == 400
    expect drain(dan, truck, 300).status() == 201
    expect books(truck) == [5_000, 0, 300, 4_700]
    expect load(dan, add_truck("S1", "sewage", 5_000), 1).status() == 201
  })
}

test "a load that's sent again counts once, and its key can't be used for another" {
  with_server(() => {
    truck = add_truck("W1", "water", 20_000)
    retrying = add_driver().with_header("idempotency-key", "first load")
    for _ in 0..2 { expect load(retrying, truck, 500).status() == 201 }
    refused = load(retrying, truck, 600)
    expect refused.status() == 409 and refused.text_at("code") == "key_reused"
    expect books(truck) == [500, 0, 0, 500]
    expect events(admin().get("/trucks/{truck}/log")) == ["load"]
  })
}

test "a sewage truck's overstated drain is put right by a load" {
  with_server(() => {
    (dan, truck) = (add_driver(), add_truck("S1", "sewage", 9_000))
    home = add_home_with("School", water: (1_000, 1_000), sewage: (7_500, 7_500))
    _ = pump_out(dan, truck, add_home_with("Hotel", (1_000, 1_000), (6_000, 6_000)), 6_000)
    _ = drain(dan, truck, 6_000)
    expect steps_of(truck) == ["School 7500/7500", "lagoon 7500/0"]

    expect load(dan, truck, 2_000).status() == 201
    expect steps_of(truck) == ["lagoon 2000/0", "School 7500/7500", "lagoon 7500/0"]
    refused = load(dan, truck, 7_001)
    expect refused.status() == 409 and refused.text_at("code") == "over_truck_capacity"
    expect books(truck) == [8_000, 0, 6_000, 2_000]
    expect events(dan.get("/trucks/{truck}/log")) == ["load", "drain", "pump_out"]
    expect events(dan.get("/homes/{home}/log")) == ["survey"]
  })
}

test "whatever a truck's books say is aboard, one record makes it what's really there" {
  (kind, booked, found) = (each("water", "sewage"), each(0, 400, 900), each(0, 400, 900))
  with_server(() => {
    (dan, truck, home) = (add_driver(), add_truck("T1", kind, 900), add_home("House 1", 0, 1_200))
    _ = if kind == "water" { load(dan, truck, booked) } else { pump_out(dan, truck, home, booked) }
    before = dan.get("/homes/{home}").body
    correction = if found > booked {
      load(dan, truck, found - booked)
    } else {
      drain(dan, truck, booked - found)
    }

    expect correction.status() == 201
    expect correction.int_at("cargo.aboard") == found and dan.get("/homes/{home}").body == before
  })
}

test "only a dispatcher adds a truck, and a driver can take one off duty" {
  with_server(() => {
    (dan, truck) = (add_driver(), add_truck("W1", "water", 5_000))
    expect dan.post("/trucks", `{"name":"W2","kind":"water","capacity":9}`).status() == 403
    expect admin().post("/trucks", `{"name":"W1","kind":"water","capacity":9}`).status() == 409
    expect dan.put("/trucks/{truck}/duty", `{"is_on_duty":false}`).status() == 200
    expect dan.get("/trucks").json_at("items.0.is_on_duty") == "false"
  })
}
