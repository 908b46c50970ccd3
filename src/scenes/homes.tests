// Registering and surveying homes, and what their residents report.
import json
import ../main { with_server }
import ./helpers { add_driver, add_home, add_resident, admin, levels, skip, survey }

with main

// ## Surveys

test "a home's tanks are estimated as time passes, until one stops the taps" {
  with_server(() => {
    id = add_home("House 1", water: 1_000, sewage: 600)
    skip(24h)
    home = admin().get("/homes/{id}")
    expect levels(home) == (600, 1_000) and home.text_at("limiting_tank") == "sewage"
    expect home.int_at("seconds_left") == 12 * 3_600
    expect home.json_at("is_without_service") == "false"
    expect admin().get("/homes").json_at("items.0") == home.body

    skip(48h)
    stopped = admin().get("/homes/{id}")
    expect levels(stopped) == (400, 1_200) and stopped.int_at("seconds_left") == 0
    expect stopped.json_at("is_without_service") == "true"
    expect stopped.text_at("taps_stop_at") == home.text_at("taps_stop_at")
    expect stopped.text_at("taps_stop_at").starts_with("2027-03-02T21:00:")
  })
}

test "a home needs its own address, and levels that fit its tanks" {
  with_server(() => {
    _ = add_home("House 1", 0, 0, residents: 0)
    expect admin().post("/homes", survey("House 1", 0, 0)).status() == 409
    expect admin().post("/homes", survey("House 2", 0, 1_201)).text_at("field") == "sewage.liters"
    expect admin().post("/homes", survey("House 2", -1, 0)).status() == 400
    expect add_driver().post("/homes", survey("House 2", 0, 0)).status() == 403

    listed = admin().get("/homes")
    expect listed.int_at("items.size") == 1 and listed.json_at("items.0.seconds_left") == "null"
    expect admin().get("/homes/9").status() == 404
  })
}

test "a home's residents, daily use and tanks each have a limit" {
  (residents, daily_liters, capacity, status) = each(
    (1_000, 10_000, 1_000_000, 201),
    (1_001, 10_000, 1_000_000, 400),
    (1_000, 10_001, 1_000_000, 400),
    (1_000, 10_000, 1_000_001, 400),
  )

  with_server(() => {
    body = json.object()
      .put("address", "House 1")
      .put("residents", residents)
      .put("daily_liters_per_person", daily_liters)
      .object("water", json.object().put("capacity", capacity).put("liters", 0))
      .object("sewage", json.object().put("capacity", 1_200).put("liters", 0))
    expect admin().post("/homes", body.finish()).status() == status
  })
}

test "a new survey replaces the estimate, but not the time that the taps stopped" {
  with_server(() => {
    id = add_home("House 1", water: 100, sewage: 0)
    skip(24h)
    still_dry = admin().put("/homes/{id}", survey("House 1A", 0, 700, residents: 2))
    expect still_dry.text_at("taps_stop_at") == "2027-03-01T15:00:00Z"

    home = admin().get("/homes/{id}")
    expect levels(home) == (0, 700) and home.text_at("address") == "House 1A"
    expect home.int_at("residents") == 2
  })
}

test "a survey's daily use replaces the one that was assumed" {
  with_server(() => {
    id = add_home("House 1", 0, 0)
    body = survey("House 1", 1_000, 0).trim_suffix("}") + `,"daily_liters_per_person":50}`
    expect admin().put("/homes/{id}", body).int_at("seconds_left") == 5 * 24 * 3_600
  })
}

// ## Residents

test "a change in the household counts from when it's reported" {
  with_server(() => {
    id = add_home("House 1", water: 1_000, sewage: 0)
    ann = add_resident("ann", id)
    skip(24h)
    expect ann.put("/homes/{id}/household", `{"residents":12}`).int_at("seconds_left") == 12 * 3_600
    skip(6h)
    expect levels(ann.get("/homes/{id}")) == (300, 700)
    expect ann.put("/homes/{id}/household", `{"residents":-1}`).status() == 400
  })
}

test "a resident reports what a tank holds" {
  with_server(() => {
    id = add_home("House 1", water: 1_000, sewage: 0)
    ann = add_resident("ann", id)
    expect ann.post("/homes/{id}/readings", `{"tank":"sewage","liters":1201}`).status() == 409
    expect ann.post("/homes/{id}/readings", `{"tank":"sewage","liters":1200}`).status() == 200
    expect ann.get("/homes/{id}").json_at("is_without_service") == "true"
  })
}

test "a resident has one home, and reaches no other" {
  with_server(() => {
    (own, other) = (add_home("House 1", 500, 0), add_home("House 2", 500, 0))
    ann = add_resident("ann", own)
    expect ann.get("/homes").int_at("items.size") == 1
    expect add_driver().get("/homes").int_at("items.size") == 2
    expect ann.get("/homes/{other}").status() == 404
    expect ann.put("/homes/{other}/household", `{"residents":0}`).status() == 404
    expect ann.post("/homes/{other}/readings", `{"tank":"water","liters":1000}`).status() == 404

    expect admin().post("/accounts", `{"name":"Bo","role":"resident"}`).status() == 400
    expect admin().post("/accounts", `{"name":"Bo","role":"resident","home_id":9}`).status() == 404
    expect admin().post("/accounts", `{"name":"Bo","role":"driver","home_id":1}`).status() == 400
  })
}
