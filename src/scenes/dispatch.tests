// Which truck a home falls to, with a dispatch and without one.
import ../main { with_server }
import ./helpers {
  add_driver, add_families, add_home, add_scheduled_truck, add_truck, addresses_on, admin, deliver,
  drain, load, schedule, set_schedule, shortfall_now, skip, skip_to, steps_of, take_off_duty,
  timed_steps,
}

with main

// ## Without a dispatch

test "a truck that goes off duty hands its homes on, or they're shown as unserved" {
  with_server(() => {
    (first, second) = (add_truck("S1", "sewage", 5_000), add_truck("S2", "sewage", 5_000))
    _ = add_home("A", water: 1_000, sewage: 1_000)
    _ = add_home("B", water: 1_000, sewage: 1_200)
    expect steps_of(first) == ["B 1200/1200", "lagoon 1200/0"]
    expect steps_of(second) == ["A 1000/1000", "lagoon 1000/0"]

    take_off_duty(first)
    expect steps_of(first).is_empty()
    expect steps_of(second) == ["B 1200/1200", "A 1000/2200", "lagoon 2200/0"]
    expect admin().get("/lists").int_at("lists.0.steps.size") == 3
    expect admin().get("/lists").json_at("unserved") == `{"water":[],"sewage":[]}`

    take_off_duty(second)
    lists = admin().get("/lists")
    expect lists.int_at("lists.size") == 0 and lists.int_at("unserved.sewage.size") == 2
    expect lists.text_at("unserved.sewage.0.address") == "B"
  })
}

test "homes that weren't dispatched go to the trucks at work, or to all on duty if none is" {
  with_server(() => {
    first = add_scheduled_truck("W1", "water")
    second = add_scheduled_truck("W2", "water", schedule(["tue"]))
    skip_to("Mon", 8h - 1s)
    add_families("water", [100, 200, 300, 400, 500, 600])
    expect addresses_on(first) == ["B", "D", "F"] and addresses_on(second) == ["A", "C", "E"]
    skip(1s)
    expect addresses_on(first).size == 6 and addresses_on(second).is_empty()

    unscheduled = add_truck("W3", "water", 20_000)
    expect addresses_on(first) == ["B", "D", "F"] and addresses_on(unscheduled) == ["A", "C", "E"]
    skip_to("Mon", 18h)
    expect addresses_on(unscheduled).size == 6

    // With a truck that has no schedule, a dispatch deals evenly among all on duty.
    _ = admin().post("/dispatch", "")
    expect addresses_on(first) == ["A", "D"] and addresses_on(second) == ["B", "E"]
    expect addresses_on(unscheduled) == ["C", "F"]
  })
}

// ## With one

test "a dispatch shares the homes without service among the trucks" {
  with_server(() => {
    (first, second) = (add_truck("W1", "water", 5_000), add_truck("W2", "water", 5_000))
    for (address, water) in [("A", 0), ("B", 200), ("C", 0), ("D", 100)] {
      _ = add_home(address, water, 0)
    }

    expect steps_of(first)[1..] == ["D 900/4100", "B 800/3300"]

    expect add_driver().post("/dispatch", "").status() == 403
    for _ in 0..2 { expect admin().post("/dispatch", "").status() == 204 }
    expect steps_of(first)[1..] == ["A 1000/4000", "D 900/3100"]
    expect steps_of(second)[1..] == ["C 1000/4000", "B 800/3200"]

    // One driver's progress doesn't move homes between lists, but a breakdown does.
    _ = load(admin(), first, 5_000)
    _ = deliver(admin(), first, 1, 1_000)
    expect steps_of(first) == ["D 900/3100"]
    take_off_duty(second)
    expect steps_of(first) == ["C 1000/3000", "D 900/2100", "B 800/1300"]
  })
}

test "a dispatch gives each home to the truck that would get there soonest" {
  with_server(() => {
    skip_to("Mon", 8h)
    first = add_scheduled_truck("W1", "water")
    second = add_scheduled_truck("W2", "water", schedule(per_home: 24))
    add_families("water", [100, 200, 300, 400, 500, 600])
    _ = admin().post("/dispatch", "")
    expect addresses_on(first) == ["A", "C", "D", "F"] and addresses_on(second) == ["B", "E"]

    // A home stays with its truck until the next dispatch, even outside that truck's shifts.
    set_schedule(second, schedule(["tue"], per_home: 24))
    expect timed_steps(second) == ["B Tue 08:00 1200", "E Tue 08:24 1200"]
    _ = admin().post("/dispatch", "")
    expect addresses_on(first).size == 6 and addresses_on(second).is_empty()
  })
}

test "a dispatch outlives its visit, until the next dispatch" {
  with_server(() => {
    skip_to("Mon", 8h)
    mondays = add_scheduled_truck("W1", "water", schedule(["mon"]))
    usual = add_scheduled_truck("W2", "water")
    add_families("water", [100])
    _ = admin().post("/dispatch", "")
    expect timed_steps(mondays) == ["A Mon 08:00 1100"]
    _ = deliver(admin(), mondays, home: 1, liters: 1_100)

    skip_to("Thu", 8h)
    expect timed_steps(mondays) == ["A Mon+1 08:00 1200"]
    expect shortfall_now() == ["A water Wed 08:00, 1 at Mon+1 08:00"]
    _ = admin().post("/dispatch", "")
    expect timed_steps(usual) == ["A Thu 08:00 1200"] and timed_steps(mondays).is_empty()
  })
}

test "a dispatch counts the trip that a truck would have to make first" {
  with_server(() => {
    skip_to("Mon", 8h)
    empty = add_scheduled_truck("W1", "water")
    full = add_scheduled_truck("W2", "water")
    _ = drain(admin(), empty, 20_000)
    add_families("water", [100, 200, 300, 400, 500])
    _ = admin().post("/dispatch", "")
    expect timed_steps(empty) == ["plant Mon 08:00 20000", "D Mon 08:36 815"]
    expect addresses_on(full) == ["A", "B", "C", "E"]
  })
}

test "a dispatch goes by the times that leave a sewage truck empty" {
  with_server(() => {
    skip_to("Mon", 16h + 48m)
    day = add_scheduled_truck("S1", "sewage")
    night = add_scheduled_truck("S2", "sewage", schedule(start: "22:00-05:00", hours: 8))
    add_families("sewage", [1_400, 1_300, 1_200, 1_100], capacity: 1_500)
    _ = admin().post("/dispatch", "")
    expect timed_steps(day)
      == ["A Mon 16:48 1400", "B Mon 17:00 1305", "C Mon 17:12 1210", "lagoon Mon 17:24 3915"]
    expect timed_steps(night) == ["D Mon 22:00 1230", "lagoon Mon 22:12 1230"]
  })
}

test "if some truck has no schedule, a dispatch deals evenly, even to one whose shift is too short" {
  with_server(() => {
    skip_to("Mon", 8h)
    short = add_scheduled_truck("S1", "sewage", schedule(hours: 1, per_home: 25))
    usual = add_scheduled_truck("S2", "sewage")
    unscheduled = add_truck("S3", "sewage", 9_000)
    add_families("sewage", [1_400, 1_300, 1_200], capacity: 1_500)
    _ = admin().post("/dispatch", "")
    expect timed_steps(short) == ["A untimed 1400", "lagoon untimed 1400"]
    expect addresses_on(usual) == ["B"] and addresses_on(unscheduled) == ["C"]
    expect shortfall_now().has("A sewage Mon 12:00, 1 at null")
  })
}
