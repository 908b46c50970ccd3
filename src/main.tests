// These tests run the real server, as main.fakes sets it up.
import tasks
import server/access_test { Customer }
import server/request_search
import server/scenarios { Reply, TestClient, anonymous }
import server/two_worlds
import ./scenes/helpers {
  add_dispatcher, add_driver, add_families, add_home, add_resident, add_scheduled_truck, add_truck,
  addresses_on, admin, announce_blizzard, deliver, drain, load, pump_out, schedule, set_schedule,
  shortfall_now, skip, skip_to, steps_of, take_off_duty, timed_steps,
}

with main

// ## Schedules

test "a dispatcher sets, replaces and deletes a truck's schedule, and a driver reads it" {
  with_server(() => {
    (dan, other) = (add_driver(), add_truck("W1", "water", 5_000))
    path = "/trucks/{add_truck("W2", "water", 5_000)}/schedule"
    set_schedule(other, schedule(["wed"]))
    expect dan.get(path).status() == 404
    for body in [schedule(), schedule(["sun", "mon"], "23:59+05:45", 24, 1_440, 1)] {
      expect admin().put(path, body).body == body and dan.get(path).body == body
    }

    for _ in 0..2 { expect admin().delete(path).status() == 204 }
    expect dan.get(path).status() == 404
    expect dan.get("/trucks/{other}/schedule").body == schedule(["wed"])
    expect admin().put("/trucks/9/schedule", schedule()).status() == 404
    expect admin().delete("/trucks/9/schedule").status() == 404
  })
}

test "a schedule that's refused changes nothing" {
  with_server(() => {
    (dan, ann) = (add_driver(), add_resident("ann", add_home("House 1", 0, 0)))
    truck = add_truck("W1", "water", 5_000)
    path = "/trucks/{truck}/schedule"
    set_schedule(truck, schedule())
    for body in [
      schedule(days: []),
      schedule(days: ["monday"]),
      schedule(start: "08:00"),
      schedule(start: "24:00-05:00"),
      schedule(hours: 0),
      schedule(hours: 25),
      schedule(hours: 1, per_trip: 61),
      schedule(hours: 1, per_home: 61),
      schedule(per_home: 0),
      schedule(per_trip: 0),
      schedule().replace(`:12`, `:12.5`),
      schedule().replace(`"hours":10,`, ""),
    ] {
      expect admin().put(path, body).status() == 400
    }

    expect dan.put(path, schedule(hours: 9)).status() == 403 and dan.delete(path).status() == 403
    expect ann.get(path).status() == 403
    expect dan.get(path).body == schedule()
  })
}

test "dispatchers who set a truck's first schedule at once both succeed, and one schedule stands" {
  with_server(() => {
    path = "/trucks/{add_truck("W1", "water", 5_000)}/schedule"
    dispatchers = [admin(), add_dispatcher("dee")]
    bodies = [schedule(["mon"], hours: 8), schedule(["tue"], hours: 9)]
    expect tasks.map_index(2, i => dispatchers[i].put(path, bodies[i]).status()) == [200, 200]
    expect bodies.has(admin().get(path).body)
  })
}

// ## Times on the lists
// These are in the town's own time, which is UTC-05:00. Each scene begins on a Monday at 04:00.

test "a scheduled truck's steps have times, and plan the liters that will be needed by then" {
  with_server(() => {
    skip_to("Mon", 7h)
    truck = add_truck("W1", "water", 2_000)
    set_schedule(truck, schedule())
    add_families("water", [100, 200, 300])
    expect timed_steps(truck) == [
      "plant Mon 08:00 2000",
      "A Mon 08:36 1140",
      "plant Mon 08:48 1140",
      "B Mon 09:24 1060",
      "plant Mon 09:36 1060",
      "C Mon 10:12 980",
    ]
    expect admin().get("/lists").json_at("lists.0") == admin().get("/trucks/{truck}/list").body
    expect shortfall_now().is_empty()

    _ = admin().delete("/trucks/{truck}/schedule")
    expect steps_of(truck)
      == ["plant 2000/2000", "A 1100/900", "plant 1100/2000", "B 1000/1000", "C 900/100"]
    expect not admin().get("/lists").contains("starts_at")
    expect shortfall_now() == [
      "A water Mon 11:00, 1 at null",
      "B water Mon 15:00, 1 at null",
      "C water Mon 19:00, 1 at null",
    ]
  })
}

test "a visit that wouldn't end by the end of the shift waits for the next" {
  with_server(() => {
    skip_to("Sat", 17h + 36m)
    truck = add_scheduled_truck("W1", "water")
    add_families("water", [100, 200, 300])
    expect timed_steps(truck) == ["A Sat 17:36 1100", "B Sat 17:48 1005", "C Mon+1 08:00 1200"]
    expect shortfall_now() == ["C water Sun 05:36, 1 at Mon+1 08:00"]

    skip(1s)
    expect timed_steps(truck) == ["A Sat 17:36:01 1101", "B Mon+1 08:00 1200", "C Mon+1 08:12 1200"]
    expect shortfall_now()
      == ["B water Sun 01:36, 1 at Mon+1 08:00", "C water Sun 05:36, 1 at Mon+1 08:12"]

    // A record is accepted at any hour.
    skip(6h)
    expect deliver(admin(), truck, 1, 1_200).status() == 201
  })
}

test "a night shift runs past midnight, and the last trip to the lagoon has to fit in one too" {
  with_server(() => {
    skip_to("Mon", 5h)
    truck = add_truck("S1", "sewage", 9_000)
    set_schedule(truck, schedule(["sun", "mon"], "22:00-05:00", hours: 8, per_home: 30))
    add_families("sewage", [1_000], capacity: 1_500)
    expect timed_steps(truck) == ["A Mon 22:00 1425", "lagoon Mon 22:30 1425"]
    skip_to("Tue", 4h + 54m)
    expect timed_steps(truck) == ["A Tue 04:54 1500", "lagoon Tue 05:24 1500"]
  })
}

// ## What's due, and who goes

test "on Saturday, a tank is due if it won't outlast Monday's shift" {
  with_server(() => {
    skip_to("Sat", 8h)
    truck = add_scheduled_truck("W1", "water")
    add_families("water", [1_450, 1_451], capacity: 3_000)
    _ = add_truck("S1", "sewage", 9_000)
    expect addresses_on(truck) == ["A"]

    // That takes a schedule for every water truck on duty, and then the soonest one counts.
    other = add_truck("W2", "water", 20_000)
    expect addresses_on(truck).is_empty() and addresses_on(other).is_empty()
    set_schedule(other, schedule(["tue"]))
    expect addresses_on(truck) + addresses_on(other) == ["A"]
    set_schedule(other, schedule(["sat", "sun"]))
    expect addresses_on(truck).is_empty() and addresses_on(other).is_empty()

    take_off_duty(other)
    expect addresses_on(truck) == ["A"]
    take_off_duty(truck)
    expect admin().get("/lists").int_at("unserved.water.size") == 0
  })
}

test "shifts never shorten the 36 hours of looking ahead" {
  with_server(() => {
    skip_to("Tue", 8h)
    truck = add_scheduled_truck("W1", "water")
    add_families("water", [900, 901], capacity: 3_000)
    expect addresses_on(truck) == ["A"]
  })
}

// ## Parking sewage trucks empty

test "a sewage truck drains before its shift ends, and the other homes wait for the next" {
  with_server(() => {
    skip_to("Mon", 16h + 48m)
    truck = add_scheduled_truck("S1", "sewage")
    add_families("sewage", [1_400, 1_300, 1_200, 1_100], capacity: 1_500)
    expect timed_steps(truck) == [
      "A Mon 16:48 1400",
      "B Mon 17:00 1305",
      "C Mon 17:12 1210",
      "lagoon Mon 17:24 3915",
      "D Tue 08:00 1480",
      "lagoon Tue 08:12 1480",
    ]
    expect shortfall_now().is_empty()

    skip(1s)
    expect timed_steps(truck) == [
      "A Mon 16:48:01 1401",
      "B Mon 17:00:01 1306",
      "lagoon Mon 17:12:01 2707",
      "C Tue 08:00 1500",
      "D Tue 08:12 1485",
      "lagoon Tue 08:24 2985",
    ]
    expect shortfall_now() == ["C sewage Tue 04:48, 1 at Tue 08:00"]
  })
}

test "a sewage truck drains before the roads close" {
  with_server(() => {
    skip_to("Mon", 8h)
    truck = add_scheduled_truck("S1", "sewage")
    add_families("sewage", [1_400, 1_300, 1_200, 1_100], capacity: 1_500)
    _ = announce_blizzard(72, starts_in_hours: 1)
    expect timed_steps(truck) == [
      "A Mon 08:00 1400",
      "B Mon 08:12 1305",
      "lagoon Mon 08:24 2705",
      "C Thu 08:00 1500",
      "D Thu 08:12 1500",
      "lagoon Thu 08:24 3000",
    ]
    expect shortfall_now()
      == ["C sewage Mon 20:00, 1 at Thu 08:00", "D sewage Tue 00:00, 1 at Thu 08:12"]

    _ = announce_blizzard(0)
    _ = announce_blizzard(72)
    expect timed_steps(truck) == [
      "A Mon 08:00 1400",
      "B Mon 08:12 1305",
      "C Mon 08:24 1210",
      "D Mon 08:36 1115",
      "lagoon Mon 08:48 5030",
    ]
  })
}

test "a sewage truck drains between shifts, even if the next follows at once" {
  with_server(() => {
    skip_to("Tue", 7h + 12m)
    truck = add_scheduled_truck(
      "S1",
      "sewage",
      schedule(["mon", "tue", "wed", "thu", "fri", "sat", "sun"], hours: 24),
    )
    add_families("sewage", [1_400, 1_300], capacity: 1_500)
    expect timed_steps(truck)
      == ["A Tue 07:12 1400", "lagoon Tue 07:24 1400", "B Tue 08:00 1320", "lagoon Tue 08:12 1320"]
  })
}

test "sewage that's already aboard is drained before parking, and an empty truck makes no trip" {
  with_server(() => {
    skip_to("Mon", 17h + 20m)
    truck = add_scheduled_truck("S1", "sewage")
    add_families("sewage", [1_400], capacity: 1_500)
    expect timed_steps(truck) == ["A Tue 08:00 1500", "lagoon Tue 08:12 1500"]
    _ = load(admin(), truck, 3_000)
    expect timed_steps(truck)
      == ["lagoon Mon 17:20 3000", "A Tue 08:00 1500", "lagoon Tue 08:12 1500"]
  })
}

test "waiting for a shift to start adds no trip" {
  with_server(() => {
    skip_to("Mon", 7h)
    truck = add_scheduled_truck("S1", "sewage")
    _ = load(admin(), truck, 3_000)
    add_families("sewage", [1_400], capacity: 1_500)
    expect timed_steps(truck) == ["A Mon 08:00 1425", "lagoon Mon 08:12 4425"]

    // But the roads' closing parks a truck even between shifts.
    _ = announce_blizzard(25, starts_in_hours: 1)
    expect timed_steps(truck)
      == ["lagoon Tue 08:00 3000", "A Tue 08:36 1500", "lagoon Tue 08:48 1500"]
  })
}

test "if it's too late to drain what's aboard, the trip still keeps to a shift" {
  with_server(() => {
    skip_to("Mon", 17h + 24m)
    truck = add_scheduled_truck("S1", "sewage")
    _ = load(admin(), truck, 3_000)
    add_families("sewage", [1_400], capacity: 1_500)
    expect timed_steps(truck)[0] == "lagoon Mon 17:24 3000"
    skip(1s)
    expect timed_steps(truck)
      == ["lagoon Tue 08:00 3000", "A Tue 08:36 1500", "lagoon Tue 08:48 1500"]

    // Once it has been parked, the home comes before the next time that it is.
    skip_to("Mon", 18h)
    expect timed_steps(truck) == ["A Tue 08:00 1500", "lagoon Tue 08:12 4500"]
  })
}

test "a visit after a trip for room also has to leave time for the lagoon" {
  with_server(() => {
    skip_to("Mon", 16h + 48m)
    truck = add_scheduled_truck("S1", "sewage", capacity: 2_000)
    add_families("sewage", [1_400, 1_300], capacity: 1_500)
    expect timed_steps(truck)
      == ["A Mon 16:48 1400", "lagoon Mon 17:00 1400", "B Tue 08:00 1500", "lagoon Tue 08:12 1500"]
  })
}

test "a home without service waits too, if there'd be no time for the lagoon after it" {
  with_server(() => {
    skip_to("Mon", 17h + 20m)
    truck = add_scheduled_truck("S1", "sewage")
    add_families("sewage", [1_500], capacity: 1_500)
    expect timed_steps(truck) == ["A Tue 08:00 1500", "lagoon Tue 08:12 1500"]
  })
}

test "a truck without a schedule, or one that carries water, leaves no time for a trip" {
  with_server(() => {
    skip_to("Mon", 16h + 48m)
    unscheduled = add_truck("S1", "sewage", 9_000)
    add_families("sewage", [1_400, 1_300, 1_200, 1_100], capacity: 1_500)
    expect timed_steps(unscheduled) == [
      "A untimed 1400",
      "B untimed 1300",
      "C untimed 1200",
      "D untimed 1100",
      "lagoon untimed 5000",
    ]

    skip_to("Mon", 17h + 48m)
    water = add_scheduled_truck("W1", "water")
    add_families("water", [100, 200])
    expect timed_steps(water) == ["E Mon 17:48 1100", "F Tue 08:00 1200"]
  })
}

test "if a shift is too short for a home and a trip, its homes have no times and fall short" {
  with_server(() => {
    skip_to("Mon", 8h)
    short = add_scheduled_truck("S1", "sewage", schedule(hours: 1, per_home: 24))
    add_families("sewage", [1_400], capacity: 1_500)
    expect timed_steps(short) == ["A Mon 08:00 1400", "lagoon Mon 08:24 1400"]

    set_schedule(short, schedule(hours: 1, per_home: 25))
    expect admin().post("/dispatch", "").status() == 204
    expect timed_steps(short) == ["A untimed 1400", "lagoon untimed 1400"]
    expect shortfall_now() == ["A sewage Mon 12:00, 1 at null"]

    // A dispatch prefers any truck that has a time for the home, however late.
    other = add_scheduled_truck("S2", "sewage", schedule(["sun"]))
    _ = admin().post("/dispatch", "")
    expect timed_steps(short).is_empty()
    expect timed_steps(other) == ["A Sun 08:00 1500", "lagoon Sun 08:12 1500"]

    // What's already aboard can still be drained in time.
    take_off_duty(other)
    _ = load(admin(), short, 500)
    expect timed_steps(short) == ["lagoon Mon 08:00 500", "A untimed 1400", "lagoon untimed 1400"]
  })
}

// ## Every route

fn set_up_household(name: Str) -> Customer {
  id = add_home("{name}'s house", 500, 500)
  resident = add_resident(name, id)
  _ = resident.put("/homes/{id}/household", `{"residents":5}`)
  _ = resident.post("/homes/{id}/readings", `{"tank":"water","liters":400}`)

  truck = add_truck("{name}'s truck", "water", 5_000)
  set_schedule(truck, schedule())
  _ = announce_blizzard(12, starts_in_hours: 6)
  _ = load(admin(), truck, 1_000)
  _ = drain(admin(), truck, 1)
  _ = deliver(admin(), truck, id, 10)
  _ = pump_out(admin(), add_truck("{name}'s pumper", "sewage", 5_000), id, 10)

  Customer {
    people: [resident],
    staff: [admin(), add_dispatcher("dee-{name}"), add_driver("dan-{name}")],
    staff_only: [
      "/accounts/*", "POST /homes", "PUT /homes/:id", "/trucks/*", "/outlook", "/lists",
      "/blizzard", "/dispatch", "/shortfall",
    ],
  }
}

// This finds each route by itself, including any that's added later.
test "each route keeps households apart" {
  set_time_limit(5m)
  access_test.run(with_server, set_up_household)
}

fn set_up_crew(name: Str) -> Customer {
  Customer { people: [admin(), add_driver("eva-{name}")] + set_up_household(name).people }
}

test "no sequence of requests panics or gets a 500" (seed: request_search.Seed) {
  set_time_limit(5m)
  request_search.run(with_server, seed, set_up_crew)
}

// ## What a neighbor can tell

// Bo reports before and after each secret, so that a gap or a count in his own log would show it.
fn hide_from_neighbor(secret: concurrent fn(Int, TestClient) -> Reply) {
  two_worlds.run(with_server, worlds => {
    (anns_home, bos_home) = (add_home("House 1", 500, 500), add_home("House 2", 500, 500))
    (ann, bo) = (add_resident("ann", anns_home), add_resident("bo", bos_home))
    _ = load(admin(), add_truck("W1", "water", 5_000), 1_000)
    _ = bo.put("/homes/{bos_home}/household", `{"residents":2}`)
    _ = worlds.secretly(owner: ann, outsiders: [bo, anonymous()], () => secret(anns_home, ann))
    _ = bo.put("/homes/{bos_home}/household", `{"residents":3}`)
    worlds.also_get(["/homes?limit=1", "/homes/{bos_home}/log?limit=1"])
  })
}

test "a neighbor can't tell that a family has left its home empty" {
  set_time_limit(5m)
  hide_from_neighbor((home, ann) => ann.put("/homes/{home}/household", `{"residents":0}`))
}

test "a neighbor can't tell that a home's taps have stopped" {
  set_time_limit(5m)
  hide_from_neighbor(
    (home, ann) => ann.post("/homes/{home}/readings", `{"tank":"water","liters":0}`)
  )
}

test "a neighbor can't tell that a truck has called" {
  set_time_limit(5m)
  hide_from_neighbor((home, _) => deliver(admin(), truck: 1, home: home, liters: 500))
}
