// Sewage freezes in a parked truck, so a list drains it before a shift ends or the roads close.
import ../main { with_server }
import ./helpers {
  add_families, add_scheduled_truck, add_truck, admin, announce_blizzard, load, schedule,
  set_schedule, shortfall_now, skip, skip_to, take_off_duty, timed_steps,
}

with main

test "a sewage truck drains before its shift ends, and the other homes wait for the next" {
  with_server(() => {
    skip_to("Mon", 16h + 48m)
    truck = add_scheduled_truck("S1", "sewage")
    add_families("sewage", [1_400, 1_300, 1_200, 1_100], capacity: 1_500)
    expect timed_steps(truck) == [
      "A Mon 16:48 1400",
      "B Mon 17:00 1305",
      "C Mon 17:12 1210",
      "lagoon Mon 17:24 3915",
      "D Tue 08:00 1480",
      "lagoon Tue 08:12 1480",
    ]
    expect shortfall_now().is_empty()

    skip(1s)
    expect timed_steps(truck) == [
      "A Mon 16:48:01 1401",
      "B Mon 17:00:01 1306",
      "lagoon Mon 17:12:01 2707",
      "C Tue 08:00 1500",
      "D Tue 08:12 1485",
      "lagoon Tue 08:24 2985",
    ]
    expect shortfall_now() == ["C sewage Tue 04:48, 1 at Tue 08:00"]
  })
}

test "a sewage truck drains before the roads close" {
  with_server(() => {
    skip_to("Mon", 8h)
    truck = add_scheduled_truck("S1", "sewage")
    add_families("sewage", [1_400, 1_300, 1_200, 1_100], capacity: 1_500)
    _ = announce_blizzard(72, starts_in_hours: 1)
    expect timed_steps(truck) == [
      "A Mon 08:00 1400",
      "B Mon 08:12 1305",
      "lagoon Mon 08:24 2705",
      "C Thu 08:00 1500",
      "D Thu 08:12 1500",
      "lagoon Thu 08:24 3000",
    ]
    expect shortfall_now()
      == ["C sewage Mon 20:00, 1 at Thu 08:00", "D sewage Tue 00:00, 1 at Thu 08:12"]

    _ = announce_blizzard(0)
    _ = announce_blizzard(72)
    expect timed_steps(truck) == [
      "A Mon 08:00 1400",
      "B Mon 08:12 1305",
      "C Mon 08:24 1210",
      "D Mon 08:36 1115",
      "lagoon Mon 08:48 5030",
    ]
  })
}

test "a sewage truck drains between shifts, even if the next follows at once" {
  with_server(() => {
    skip_to("Tue", 7h + 12m)
    truck = add_scheduled_truck(
      "S1",
      "sewage",
      schedule(["mon", "tue", "wed", "thu", "fri", "sat", "sun"], hours: 24),
    )
    add_families("sewage", [1_400, 1_300], capacity: 1_500)
    expect timed_steps(truck)
      == ["A Tue 07:12 1400", "lagoon Tue 07:24 1400", "B Tue 08:00 1320", "lagoon Tue 08:12 1320"]
  })
}

test "sewage that's already aboard is drained before parking, and an empty truck makes no trip" {
  with_server(() => {
    skip_to("Mon", 17h + 20m)
    truck = add_scheduled_truck("S1", "sewage")
    add_families("sewage", [1_400], capacity: 1_500)
    expect timed_steps(truck) == ["A Tue 08:00 1500", "lagoon Tue 08:12 1500"]
    _ = load(admin(), truck, 3_000)
    expect timed_steps(truck)
      == ["lagoon Mon 17:20 3000", "A Tue 08:00 1500", "lagoon Tue 08:12 1500"]
  })
}

test "waiting for a shift to start adds no trip" {
  with_server(() => {
    skip_to("Mon", 7h)
    truck = add_scheduled_truck("S1", "sewage")
    _ = load(admin(), truck, 3_000)
    add_families("sewage", [1_400], capacity: 1_500)
    expect timed_steps(truck) == ["A Mon 08:00 1425", "lagoon Mon 08:12 4425"]

    // But the roads' closing parks a truck even between shifts.
    _ = announce_blizzard(25, starts_in_hours: 1)
    expect timed_steps(truck)
      == ["lagoon Tue 08:00 3000", "A Tue 08:36 1500", "lagoon Tue 08:48 1500"]
  })
}

test "if it's too late to drain what's aboard, the trip still keeps to a shift" {
  with_server(() => {
    skip_to("Mon", 17h + 24m)
    truck = add_scheduled_truck("S1", "sewage")
    _ = load(admin(), truck, 3_000)
    add_families("sewage", [1_400], capacity: 1_500)
    expect timed_steps(truck)[0] == "lagoon Mon 17:24 3000"
    skip(1s)
    expect timed_steps(truck)
      == ["lagoon Tue 08:00 3000", "A Tue 08:36 1500", "lagoon Tue 08:48 1500"]

    // Once it has been parked, the home comes before the next time that it is.
    skip_to("Mon", 18h)
    expect timed_steps(truck) == ["A Tue 08:00 1500", "lagoon Tue 08:12 4500"]
  })
}

test "sewage aboard a truck that's off duty shows only on its own list" {
  with_server(() => {
    skip_to("Mon", 8h)
    truck = add_scheduled_truck("S1", "sewage")
    _ = load(admin(), truck, 3_000)
    take_off_duty(truck)
    expect timed_steps(truck) == ["lagoon Mon 08:00 3000"]
    expect admin().get("/lists").int_at("lists.size") == 0 and shortfall_now().is_empty()
  })
}

test "a visit after a trip for room also has to leave time for the lagoon" {
  with_server(() => {
    skip_to("Mon", 16h + 48m)
    truck = add_scheduled_truck("S1", "sewage", capacity: 2_000)
    add_families("sewage", [1_400, 1_300], capacity: 1_500)
    expect timed_steps(truck)
      == ["A Mon 16:48 1400", "lagoon Mon 17:00 1400", "B Tue 08:00 1500", "lagoon Tue 08:12 1500"]
  })
}

test "a home without service waits too, if there'd be no time for the lagoon after it" {
  with_server(() => {
    skip_to("Mon", 17h + 20m)
    truck = add_scheduled_truck("S1", "sewage")
    add_families("sewage", [1_500], capacity: 1_500)
    expect timed_steps(truck) == ["A Tue 08:00 1500", "lagoon Tue 08:12 1500"]
  })
}

test "a truck without a schedule, or one that carries water, leaves no time for a trip" {
  with_server(() => {
    skip_to("Mon", 16h + 48m)
    unscheduled = add_truck("S1", "sewage", 9_000)
    add_families("sewage", [1_400, 1_300, 1_200, 1_100], capacity: 1_500)
    expect timed_steps(unscheduled) == [
      "A untimed 1400",
      "B untimed 1300",
      "C untimed 1200",
      "D untimed 1100",
      "lagoon untimed 5000",
    ]

    skip_to("Mon", 17h + 48m)
    water = add_scheduled_truck("W1", "water")
    add_families("water", [100, 200])
    expect timed_steps(water) == ["E Mon 17:48 1100", "F Tue 08:00 1200"]
  })
}

test "if a shift is too short for a home and a trip, its homes have no times and fall short" {
  with_server(() => {
    skip_to("Mon", 8h)
    short = add_scheduled_truck("S1", "sewage", schedule(hours: 1, per_home: 24))
    add_families("sewage", [1_400], capacity: 1_500)
    expect timed_steps(short) == ["A Mon 08:00 1400", "lagoon Mon 08:24 1400"]

    set_schedule(short, schedule(hours: 1, per_home: 25))
    expect admin().post("/dispatch", "").status() == 204
    expect timed_steps(short) == ["A untimed 1400", "lagoon untimed 1400"]
    expect shortfall_now() == ["A sewage Mon 12:00, 1 at null"]

    // A dispatch prefers any truck that has a time for the home, however late.
    other = add_scheduled_truck("S2", "sewage", schedule(["sun"]))
    _ = admin().post("/dispatch", "")
    expect timed_steps(short).is_empty()
    expect timed_steps(other) == ["A Sun 08:00 1500", "lagoon Sun 08:12 1500"]

    // What's already aboard can still be drained in time.
    take_off_duty(other)
    _ = load(admin(), short, 500)
    expect timed_steps(short) == ["lagoon Mon 08:00 500", "A untimed 1400", "lagoon untimed 1400"]
  })
}
