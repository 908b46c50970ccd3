// A truck's schedule, and what it does to the truck's list.
import tasks
import ../main { with_server }
import ./helpers {
  add_dispatcher, add_driver, add_families, add_home, add_resident, add_scheduled_truck, add_truck,
  addresses_on, admin, deliver, schedule, set_schedule, shortfall_now, skip, skip_to, steps_of,
  take_off_duty, timed_steps,
}

with main

// ## Setting one

test "a dispatcher sets, replaces and deletes a truck's schedule, and a driver reads it" {
  with_server(() => {
    (dan, other) = (add_driver(), add_truck("W1", "water", 5_000))
    path = "/trucks/{add_truck("W2", "water", 5_000)}/schedule"
    set_schedule(other, schedule(["wed"]))
    expect dan.get(path).status() == 404
    for body in [schedule(), schedule(["sun", "mon"], "23:59+05:45", 24, 1_440, 1)] {
      expect admin().put(path, body).body == body and dan.get(path).body == body
    }

    for _ in 0..2 { expect admin().delete(path).status() == 204 }
    expect dan.get(path).status() == 404
    expect dan.get("/trucks/{other}/schedule").body == schedule(["wed"])
    expect admin().put("/trucks/9/schedule", schedule()).status() == 404
    expect admin().delete("/trucks/9/schedule").status() == 404
  })
}

test "a schedule that's refused changes nothing" {
  with_server(() => {
    (dan, ann) = (add_driver(), add_resident("ann", add_home("House 1", 0, 0)))
    truck = add_truck("W1", "water", 5_000)
    path = "/trucks/{truck}/schedule"
    set_schedule(truck, schedule())
    for body in [
      schedule(days: []),
      schedule(days: ["monday"]),
      schedule(start: "08:00"),
      schedule(start: "24:00-05:00"),
      schedule(hours: 0),
      schedule(hours: 25),
      schedule(hours: 1, per_trip: 61),
      schedule(hours: 1, per_home: 61),
      schedule(per_home: 0),
      schedule(per_trip: 0),
      schedule().replace(`:12`, `:12.5`),
      schedule().replace(`"hours":10,`, ""),
    ] {
      expect admin().put(path, body).status() == 400
    }

    expect dan.put(path, schedule(hours: 9)).status() == 403 and dan.delete(path).status() == 403
    expect ann.get(path).status() == 403
    expect dan.get(path).body == schedule()
  })
}

test "dispatchers who set a truck's first schedule at once both succeed, and one schedule stands" {
  with_server(() => {
    path = "/trucks/{add_truck("W1", "water", 5_000)}/schedule"
    dispatchers = [admin(), add_dispatcher("dee")]
    bodies = [schedule(["mon"], hours: 8), schedule(["tue"], hours: 9)]
    expect tasks.map_index(2, i => dispatchers[i].put(path, bodies[i]).status()) == [200, 200]
    expect bodies.has(admin().get(path).body)
  })
}

// ## Times on the lists

test "a scheduled truck's steps have times, and plan the liters that will be needed by then" {
  with_server(() => {
    skip_to("Mon", 7h)
    truck = add_truck("W1", "water", 2_000)
    set_schedule(truck, schedule())
    add_families("water", [100, 200, 300])
    expect timed_steps(truck) == [
      "plant Mon 08:00 2000",
      "A Mon 08:36 1140",
      "plant Mon 08:48 1140",
      "B Mon 09:24 1060",
      "plant Mon 09:36 1060",
      "C Mon 10:12 980",
    ]
    expect admin().get("/lists").json_at("lists.0") == admin().get("/trucks/{truck}/list").body
    expect shortfall_now().is_empty()

    _ = admin().delete("/trucks/{truck}/schedule")
    expect steps_of(truck)
      == ["plant 2000/2000", "A 1100/900", "plant 1100/2000", "B 1000/1000", "C 900/100"]
    expect not admin().get("/lists").contains("starts_at")
    expect shortfall_now() == [
      "A water Mon 11:00, 1 at null",
      "B water Mon 15:00, 1 at null",
      "C water Mon 19:00, 1 at null",
    ]
  })
}

test "a visit that wouldn't end by the end of the shift waits for the next" {
  with_server(() => {
    skip_to("Sat", 17h + 36m)
    truck = add_scheduled_truck("W1", "water")
    add_families("water", [100, 200, 300])
    expect timed_steps(truck) == ["A Sat 17:36 1100", "B Sat 17:48 1005", "C Mon+1 08:00 1200"]
    expect shortfall_now() == ["C water Sun 05:36, 1 at Mon+1 08:00"]

    skip(1s)
    expect timed_steps(truck) == ["A Sat 17:36:01 1101", "B Mon+1 08:00 1200", "C Mon+1 08:12 1200"]
    expect shortfall_now()
      == ["B water Sun 01:36, 1 at Mon+1 08:00", "C water Sun 05:36, 1 at Mon+1 08:12"]

    // A record is accepted at any hour.
    skip(6h)
    expect deliver(admin(), truck, 1, 1_200).status() == 201
  })
}

test "a night shift runs past midnight, and the last trip to the lagoon has to fit in one too" {
  with_server(() => {
    skip_to("Mon", 5h)
    truck = add_truck("S1", "sewage", 9_000)
    set_schedule(truck, schedule(["sun", "mon"], "22:00-05:00", hours: 8, per_home: 30))
    add_families("sewage", [1_000], capacity: 1_500)
    expect timed_steps(truck) == ["A Mon 22:00 1425", "lagoon Mon 22:30 1425"]
    skip_to("Tue", 4h + 54m)
    expect timed_steps(truck) == ["A Tue 04:54 1500", "lagoon Tue 05:24 1500"]
  })
}

// ## Looking ahead

test "on Saturday, a tank is due if it won't outlast Monday's shift" {
  with_server(() => {
    skip_to("Sat", 8h)
    truck = add_scheduled_truck("W1", "water")
    add_families("water", [1_450, 1_451], capacity: 3_000)
    _ = add_truck("S1", "sewage", 9_000)
    expect addresses_on(truck) == ["A"]

    // That takes a schedule for every water truck on duty, and then the soonest one counts.
    other = add_truck("W2", "water", 20_000)
    expect addresses_on(truck).is_empty() and addresses_on(other).is_empty()
    set_schedule(other, schedule(["tue"]))
    expect addresses_on(truck) + addresses_on(other) == ["A"]
    set_schedule(other, schedule(["sat", "sun"]))
    expect addresses_on(truck).is_empty() and addresses_on(other).is_empty()

    take_off_duty(other)
    expect addresses_on(truck) == ["A"]
    take_off_duty(truck)
    expect admin().get("/lists").int_at("unserved.water.size") == 0
  })
}

test "shifts never shorten the 36 hours of looking ahead" {
  with_server(() => {
    skip_to("Tue", 8h)
    truck = add_scheduled_truck("W1", "water")
    add_families("water", [900, 901], capacity: 3_000)
    expect addresses_on(truck) == ["A"]
  })
}
