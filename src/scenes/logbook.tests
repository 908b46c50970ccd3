// The logs of homes and of trucks.
import ../main { with_server }
import ./helpers {
  add_driver, add_home, add_resident, add_truck, admin, deliver, drain, events, load, pump_out,
  skip,
}

with main

test "the logbook has each report that was accepted, newest first" {
  with_server(() => {
    (dan, home, truck) = (add_driver(), add_home("House 1", 0, 0), add_truck("W1", "water", 5_000))
    ann = add_resident("ann", home)
    _ = load(dan, truck, 5_000)
    _ = deliver(dan, truck, home, 990)
    _ = deliver(dan, truck, home, 1_001)
    _ = drain(dan, truck, 10)
    _ = ann.put("/homes/{home}/household", `{"residents":5}`)
    _ = ann.post("/homes/{home}/readings", `{"tank":"sewage","liters":50}`)

    log = ann.get("/homes/{home}/log")
    expect events(log) == ["sewage_reading", "household", "delivery", "survey"]
    expect log.int_at("items.2.liters") == 990 and log.int_at("items.2.account_id") == 2
    expect events(dan.get("/trucks/{truck}/log")) == ["drain", "delivery", "load"]
    expect ann.get("/homes/{add_home("House 2", 0, 0)}/log").status() == 404
  })
}

test "each log has its own entries, with what was reported" {
  with_server(() => {
    home = add_home("House 1", 0, 0)
    (water, sewage) = (add_truck("W1", "water", 5_000), add_truck("S1", "sewage", 5_000))
    _ = load(admin(), water, 70)
    _ = pump_out(admin(), sewage, home, 60)
    _ = admin().post("/homes/{home}/readings", `{"tank":"water","liters":50}`)
    _ = admin().put("/homes/{home}/household", `{"residents":7}`)
    expect events(admin().get("/trucks/{water}/log")) == ["load"]
    expect events(admin().get("/trucks/{sewage}/log")) == ["pump_out"]

    log = admin().get("/homes/{home}/log")
    expect events(log) == ["household", "water_reading", "pump_out", "survey"]
    expect log.int_at("items.0.residents") == 7 and log.int_at("items.1.liters") == 50
    expect log.int_at("items.2.truck_id") == sewage and log.int_at("items.3.residents") == 4
  })
}

test "both logs show whether a visit found the taps stopped, even at a vacant home" {
  residents = each(0, 4)
  with_server(() => {
    water = add_truck("W1", "water", 9_000, aboard: 9_000)
    sewage = add_truck("S1", "sewage", 9_000)
    home = add_home("House 1", 0, 1_200, residents)
    _ = deliver(admin(), water, home, 800, taps_stopped: true)
    _ = deliver(admin(), water, home, 0)
    _ = pump_out(admin(), sewage, home, 800, taps_stopped: true)
    _ = pump_out(admin(), sewage, home, 0)
    for (path, at) in [
      ("homes/{home}", 0),
      ("homes/{home}", 2),
      ("trucks/{water}", 0),
      ("trucks/{sewage}", 0),
    ] {
      log = admin().get("/{path}/log")
      expect log.json_at("items.{at}.taps_stopped") == "false"
      expect log.json_at("items.{at + 1}.taps_stopped") == "true"
    }

    // A survey and a load say nothing of the taps.
    expect not admin().get("/homes/{home}/log").json_at("items.4").contains("taps_stopped")
    expect not admin().get("/trucks/{water}/log").json_at("items.2").contains("taps_stopped")
  })
}

test "a home's log is numbered from 1, and its pages hold still as it grows" {
  with_server(() => {
    (other, home) = (add_home("House 1", 0, 0), add_home("House 2", 0, 0))
    ann = add_resident("ann", home)
    for id in [home, other, home] { _ = admin().put("/homes/{id}/household", `{"residents":5}`) }
    first = ann.get("/homes/{home}/log?limit=2")
    expect (first.int_at("items.0.id"), first.int_at("items.1.id")) == (3, 2)

    _ = ann.put("/homes/{home}/household", `{"residents":6}`)
    second = ann.get("/homes/{home}/log?limit=2&after={first.text_at("next")}")
    expect events(second) == ["survey"] and second.int_at("items.0.id") == 1
  })
}

test "a resident may send a hundred reports a day" {
  with_server(() => {
    home = add_home("House 1", 0, 0)
    (ann, path) = (add_resident("ann", home), "/homes/{home}/household")
    for _ in 0..100 { expect ann.put(path, `{"residents":5}`).status() == 200 }
    expect ann.put(path, `{"residents":6}`).status() == 429
    expect ann.get("/homes/{home}").int_at("residents") == 5
    expect admin().put(path, `{"residents":6}`).status() == 200
    skip(25h)
    expect ann.put(path, `{"residents":7}`).status() == 200
  })
}
