// A truck's list, and the order of the homes on it.
import json
import ../main { with_server }
import ./helpers {
  add_driver, add_home, add_home_with, add_resident, add_truck, addresses_on, admin, deliver, load,
  pump_out, skip, steps_of, survey, take_off_duty, waiting_since,
}

with main

test "a list follows what the driver records and what residents report" {
  with_server(() => {
    (dan, truck) = (add_driver(), add_truck("W1", "water", 2_000))
    _ = add_home("Low", water: 100, sewage: 0)
    dry = add_home("Dry", water: 0, sewage: 0)
    full = add_home("Full", water: 1_000, sewage: 0)
    _ = add_home("Half", water: 500, sewage: 0)
    expect steps_of(truck)
      == ["plant 2000/2000", "Dry 1000/1000", "Low 900/100", "plant 1900/2000", "Half 500/1500"]

    _ = load(dan, truck, 1_800)
    _ = deliver(dan, truck, dry, 980)
    expect steps_of(truck) == ["plant 1180/2000", "Low 900/1100", "Half 500/600"]

    _ = add_resident("ann", full).post("/homes/{full}/readings", `{"tank":"water","liters":0}`)
    expect steps_of(truck)[..3] == ["plant 1180/2000", "Full 1000/1000", "Low 900/100"]
    expect dan.get("/trucks/{truck}/list").text_at("steps.1.home.urgency") == "stopped_by_this_tank"
    expect dan.get("/trucks/99/list").status() == 404
  })
}

test "homes that run dry with nobody reporting go to the head of the list, by longest wait" {
  with_server(() => {
    truck = add_truck("W1", "water", 5_000)
    _ = add_home("Routine", water: 900, sewage: 0)
    _ = add_home("Dry at noon", water: 50, sewage: 0)
    first = add_home("Dry at once", water: 0, sewage: 0)
    skip(24h)
    _ = add_home("Found dry", water: 0, sewage: 0)
    expect addresses_on(truck) == ["Dry at once", "Dry at noon", "Found dry", "Routine"]

    // A delivery that gets its taps running, for six hours here, doesn't end a home's wait.
    _ = load(admin(), truck, 100)
    _ = deliver(admin(), truck, first, 100, filled: false)
    skip(7h)
    expect addresses_on(truck) == ["Dry at once", "Dry at noon", "Found dry", "Routine"]
    expect admin().get("/trucks/{truck}/list").text_at("steps.1.home.taps_stop_at")
      == "2027-03-02T15:00:00Z"
  })
}

// ## Waiting for service

// A has been dry for two days, and B for one. Then A gets some water, at 09:00 on March 3.
fn give_a_little(liters: Int) -> Int {
  truck = add_truck("W1", "water", 9_000, aboard: 9_000)
  _ = add_home_with("B", water: (400, 1_200), sewage: (0, 1_500))
  home = add_home_with("A", water: (0, 1_200), sewage: (0, 1_500))
  skip(48h)
  _ = deliver(admin(), truck, home, liters, filled: false)
  truck
}

test "a few liters don't cost a home its place" {
  with_server(() => {
    truck = give_a_little(50)
    running = admin().get("/trucks/{truck}/list")
    expect addresses_on(truck) == ["B", "A"]
      and running.text_at("steps.1.home.urgency") == "routine"
    expect not running.json_at("steps.1.home").contains("waiting_since")

    skip(4h)
    expect addresses_on(truck) == ["A", "B"]
    first = admin().get("/trucks/{truck}/list")
    expect first.text_at("steps.0.home.waiting_since") == "2027-03-01T09:00:00Z"
    expect first.text_at("steps.0.home.taps_stop_at") == "2027-03-03T12:00:00Z"
    expect admin().get("/outlook?hours=0").text_at("items.0.home.address") == "B"

    take_off_duty(truck)
    expect admin().get("/lists").json_at("unserved.water.0") == first.json_at("steps.0.home")
  })
}

test "twelve hours of service end a wait, and a little less doesn't" {
  is_enough = each(true, false)
  with_server(() => {
    truck = give_a_little(if is_enough { 200 } else { 199 })
    skip(13h)
    expect addresses_on(truck) == if is_enough { ["B", "A"] } else { ["A", "B"] }
    if is_enough {
      expect admin().get("/trucks/{truck}/list").text_at("steps.1.home.waiting_since")
        == "2027-03-03T21:00:00Z"
    }
  })
}

test "a wait outlasts a reading or a survey, and goes on if the other tank stops the taps" {
  is_survey = each(true, false)
  with_server(() => {
    (truck, home) = (add_truck("S1", "sewage", 5_000), add_home("House 1", 0, 1_150))
    skip(24h)
    restarted = if is_survey {
      admin().put("/homes/{home}", survey("House 1", 900, 1_150))
    } else {
      admin().post("/homes/{home}/readings", `{"tank":"water","liters":900}`)
    }

    expect restarted.int_at("seconds_left") == 3 * 3_600
    skip(48h)
    expect waiting_since(truck) == "2027-03-01T09:00:00Z"
  })
}

test "a wait ends if the home is vacant, even for a moment" {
  is_survey = each(true, false)
  with_server(() => {
    truck = add_truck("W1", "water", 9_000, aboard: 9_000)
    home = add_home("House 1", 0, 0)
    skip(24h)
    for residents in [0, 4] {
      _ = if is_survey {
        admin().put("/homes/{home}", survey("House 1", 0, 0, residents))
      } else {
        admin().put("/homes/{home}/household", json.object().put("residents", residents).finish())
      }
    }

    expect waiting_since(truck) == "2027-03-02T09:00:00Z"
  })
}

test "taps that a driver found stopped haven't run on end" {
  is_reported = each(true, false)
  with_server(() => {
    truck = add_truck("W1", "water", 9_000, aboard: 9_000)
    home = add_home("House 1", 0, 0)
    sewage = add_truck("S1", "sewage", 5_000)
    _ = deliver(admin(), truck, home, 250, filled: false)
    skip(6h)
    _ = pump_out(admin(), sewage, home, 100, taps_stopped: is_reported)
    skip(24h)
    expect waiting_since(truck)
      == if is_reported { "2027-03-01T09:00:00Z" } else { "2027-03-02T00:00:00Z" }
  })
}
