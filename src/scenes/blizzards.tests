// Announcing a blizzard, and what that does to the lists. A sewage truck's last trip before the
// roads close is in parking.tests.
import tasks
import ../main { with_server }
import ./helpers {
  add_dispatcher, add_driver, add_families, add_home, add_scheduled_truck, add_truck, addresses_on,
  admin, announce_blizzard, deliver, load, local, shortfall_now, skip, skip_to, steps_of,
  take_off_duty, timed_steps,
}

with main

// ## Announcing one

// As in "Mon 08:00 to Thu 08:00", or "open to Thu 08:00" if it has no start.
fn closure_now() -> Text {
  shown = admin().get("/blizzard")
  from = if shown.json_at("starts_at") == "null" {
    "open"
  } else {
    local(shown.text_at("starts_at"))
  }

  "{from} to {local(shown.text_at("ends_at"))}"
}

test "a blizzard shows when the roads close, until it's over or called off" {
  with_server(() => {
    (dan, over) = (add_driver(), `{"starts_at":null,"ends_at":null}`)
    closing = `{"starts_at":"2027-03-01T10:00:00Z","ends_at":"2027-03-04T09:00:00Z"}`
    expect dan.get("/blizzard").body == over
    expect announce_blizzard(72, starts_in_hours: 1).body == closing
    for (hours, start) in [(72, 72), (72, -1), (0, 0)] {
      expect announce_blizzard(hours, starts_in_hours: start).status() == 400
    }

    skip(71h)
    expect dan.get("/blizzard").body == closing
    skip(1h)
    expect dan.get("/blizzard").body == over

    expect announce_blizzard(1, starts_in_hours: 0).text_at("starts_at") == "2027-03-04T09:00:00Z"
    _ = announce_blizzard(0)
    _ = announce_blizzard(1)
    expect dan.get("/blizzard").body == `{"starts_at":null,"ends_at":"2027-03-04T10:00:00Z"}`
  })
}

test "a blizzard may last a year, and no longer" {
  with_server(() => {
    expect announce_blizzard(8_761).status() == 400 and announce_blizzard(8_760).status() == 200
  })
}

test "extending a blizzard keeps the roads closed" {
  body = each(`{"hours":96}`, `{"hours":96,"starts_in_hours":null}`)
  with_server(() => {
    skip_to("Mon", 8h)
    truck = add_scheduled_truck("W1", "water")
    add_families("water", [600], capacity: 3_000)
    _ = announce_blizzard(72, starts_in_hours: 0)
    skip(1h)
    extended = admin().put("/blizzard", body)
    expect timed_steps(truck) == ["A Fri 09:00 3000"]
    expect shortfall_now() == ["A water Tue 08:00, 1 at Fri 09:00"]
    expect closure_now() == "Mon 08:00 to Fri 09:00"
    expect extended.body == admin().get("/blizzard").body
  })
}

test "a new start replaces the old one, even if the roads were closed" {
  with_server(() => {
    skip_to("Mon", 8h)
    truck = add_scheduled_truck("W1", "water")
    add_families("water", [600], capacity: 3_000)
    _ = announce_blizzard(72, starts_in_hours: 0)
    skip(1h)
    expect timed_steps(truck) == ["A Thu 08:00 3000"]
    expect shortfall_now() == ["A water Tue 08:00, 1 at Thu 08:00"]

    _ = announce_blizzard(72, starts_in_hours: 2)
    expect closure_now() == "Mon 11:00 to Thu 09:00"
    expect timed_steps(truck) == ["A Mon 09:00 2425"] and shortfall_now().is_empty()
  })
}

test "a blizzard can't be made to end before it starts, but it can be called off" {
  with_server(() => {
    skip_to("Mon", 8h)
    _ = announce_blizzard(72, starts_in_hours: 24)
    for hours in [1, 24] {
      refused = announce_blizzard(hours)
      expect refused.status() == 409 and refused.text_at("code") == "ends_before_it_starts"
      expect closure_now() == "Tue 08:00 to Thu 08:00"
    }

    _ = announce_blizzard(25)
    expect closure_now() == "Tue 08:00 to Tue 09:00"
    expect announce_blizzard(0).body == `{"starts_at":null,"ends_at":null}`
    _ = announce_blizzard(48)
    expect closure_now() == "open to Wed 08:00"
  })
}

test "a blizzard passes its start on until the second that it's over" {
  (later, closure) = each((2h - 1s, "Mon 09:00 to Wed 09:59:59"), (2h, "open to Wed 10:00"))
  with_server(() => {
    skip_to("Mon", 8h)
    _ = announce_blizzard(2, starts_in_hours: 1)
    skip(later)
    _ = announce_blizzard(48)
    expect closure_now() == closure
  })
}

test "a dispatcher who extends a blizzard doesn't undo the start that another gives it at once" {
  first = each(0, 1)
  with_server(() => {
    skip_to("Mon", 8h)
    dispatchers = [admin(), add_dispatcher("dee")]
    announcements: List<(Int, Int?)> = [(96, none), (72, 1)]
    _ = announce_blizzard(72, starts_in_hours: 24)
    statuses = tasks.map_index(2, i => {
      (hours, starts_in_hours) = announcements[(first + i) % 2]
      announce_blizzard(hours, starts_in_hours, by: dispatchers[i]).status()
    })

    expect statuses == [200, 200]
    expect ["Mon 09:00 to Thu 08:00", "Mon 09:00 to Fri 08:00"].has(closure_now())
  })
}

// ## What it makes due

test "an announced blizzard lengthens the lists, until it's called off or over" {
  with_server(() => {
    (dan, truck) = (add_driver(), add_truck("W1", "water", 2_000))
    _ = add_home("Alone", water: 400, sewage: 0, residents: 1)
    expect steps_of(truck).is_empty() and dan.get("/blizzard").json_at("ends_at") == "null"
    expect announce_blizzard(96, by: dan).status() == 403

    _ = announce_blizzard(96)
    expect steps_of(truck) == ["plant 2000/2000", "Alone 600/1400"]
    _ = announce_blizzard(0)
    expect steps_of(truck).is_empty()

    // Its end stays where it was put, so a home that will outlast it doesn't come to be listed.
    _ = announce_blizzard(95)
    skip(24h)
    expect steps_of(truck).is_empty()
    expect dan.get("/blizzard").text_at("ends_at") == "2027-03-05T08:00:00Z"
    skip(72h)
    expect dan.get("/blizzard").json_at("ends_at") == "null"
  })
}

test "a dispatch also shares sewage tanks, and those that only a blizzard makes due" {
  with_server(() => {
    (first, second) = (add_truck("S1", "sewage", 5_000), add_truck("S2", "sewage", 5_000))
    for (address, sewage) in [("A", 400), ("Empty", 0), ("B", 300)] {
      _ = add_home(address, 1_000, sewage)
    }

    _ = announce_blizzard(60)
    expect addresses_on(first).is_empty() and addresses_on(second) == ["A", "B"]
    _ = admin().post("/dispatch", "")
    expect addresses_on(first) == ["A"] and addresses_on(second) == ["B"]
  })
}

test "no step is planned on closed roads, and the list looks past the shifts that they take" {
  with_server(() => {
    skip_to("Mon", 8h)
    truck = add_scheduled_truck("W1", "water")
    closing = announce_blizzard(72, starts_in_hours: 1)
    expect local(closing.text_at("starts_at")) == "Mon 09:00"
    add_families("water", [100, 200, 300, 400, 500, 600])
    add_families("water", [2_050, 2_051], capacity: 3_000)
    first_five = [
      "A Mon 08:00 1100", "B Mon 08:12 1005", "C Mon 08:24 910", "D Mon 08:36 815",
      "E Mon 08:48 720",
    ].map(step => Text(step))
    expect timed_steps(truck) == first_five + ["F Thu 08:00 1200", "G Thu 08:12 2755"]
    expect shortfall_now() == ["F water Tue 08:00, 1 at Thu 08:00"]

    _ = announce_blizzard(0)
    _ = announce_blizzard(72)
    expect timed_steps(truck) == first_five + ["F Mon 09:00 625"]
    expect shortfall_now().is_empty()
  })
}

test "a shift that a blizzard cuts short at either end doesn't hide a home" {
  (now, hours, closes_in, planned) = each<(Duration, Int, Int, List<Text>)>(
    (8h + 5m, 82, 24, ["A Mon 08:05 850"]),
    (8h, 82, 33, ["A Mon 08:00 850"]),
    (8h, 82, 34, []),
    (8h + 5m, 72, 10, ["A Mon 08:05 850"]),
    (8h, 72, 10, []),
  )

  with_server(() => {
    skip_to("Mon", now)
    truck = add_scheduled_truck("W1", "water")
    add_families("water", [2_150], capacity: 3_000)
    _ = announce_blizzard(hours, closes_in)
    expect timed_steps(truck) == planned
  })
}

test "if the second shift is cut short, the look ahead runs to the end of the next whole one" {
  with_server(() => {
    skip_to("Mon", 8h + 5m)
    truck = add_scheduled_truck("W1", "water")

    // At 25 an hour, Friday 18:00 is 2,647.9 away.
    add_families("water", [2_647, 2_648], capacity: 3_000)
    _ = announce_blizzard(82, starts_in_hours: 24)
    expect addresses_on(truck) == ["A"]
  })
}

// ## The order before the roads close

test "a driver who follows the list before a blizzard reaches every home, and tops up none" {
  with_server(() => {
    skip_to("Mon", 8h)
    truck = add_scheduled_truck("W1", "water")
    _ = announce_blizzard(72, starts_in_hours: 10)
    add_families("water", List.filled(25, 600))
    add_families("water", List.filled(5, 1_500), capacity: 3_000)
    planned = timed_steps(truck)
    expect [planned[0], planned[4], planned[5]]
      == ["Z Mon 08:00 1500", "DD Mon 08:48 1520", "A Mon 09:00 625"]

    var visited = List<Int>(), free_at = 8h, last_start = ""
    while visited.size < 30 {
      skip_to("Mon", free_at)
      list = admin().get("/trucks/{truck}/list")
      last_start = local(list.text_at("steps.0.starts_at"))
      if list.text_at("steps.0.place") == "plant" {
        expect load(admin(), truck, list.int_at("steps.0.liters")).status() == 201
        free_at += 36m
      } else {
        home = list.int_at("steps.0.home.id")
        expect deliver(admin(), truck, home, list.int_at("steps.0.liters")).status() == 201
        visited.push(home)
        free_at += 12m
      }
    }

    expect visited == [26, 27, 28, 29, 30] + List.filled_by(25, at => at + 1)
    expect last_start == "Mon 14:24"
  })
}

// Against roads that close in 10 hours and open in 72: E is without service, C runs out just as
// they close, and a visit would get B and G through.
fn add_mixed_families(kind: Str) {
  for (reserve, capacity) in [
    (600, 1_200),
    (1_500, 3_000),
    (250, 1_200),
    (251, 1_200),
    (0, 1_200),
    (1_000, 1_800),
    (1_000, 1_801),
    (2_000, 3_000),
  ] {
    add_families(kind, [if kind == "water" { reserve } else { capacity - reserve }], capacity)
  }
}

fn order_on(truck: Int) -> Text { addresses_on(truck).join(" ") }

test "tanks that a visit would save move up the list, only while the roads are yet to close" {
  kind = each("water", "sewage")
  with_server(() => {
    skip_to("Mon", 8h)
    truck = add_scheduled_truck("T1", kind)
    add_mixed_families(kind)
    _ = announce_blizzard(72)
    expect order_on(truck) == "E C D A F G B"
    _ = announce_blizzard(72, starts_in_hours: 0)
    expect order_on(truck) == "E C D A F G B H"
    _ = announce_blizzard(72, starts_in_hours: 10)
    expect order_on(truck) == "E C G B D A F H"

    _ = admin().delete("/trucks/{truck}/schedule")
    expect order_on(truck) == "E C G B D A F"

    take_off_duty(truck)
    lists = admin().get("/lists")
    expect List.filled_by(lists.int_at("unserved.{kind}.size"), at => {
      lists.int_at("unserved.{kind}.{at}.id")
    }) == [5, 3, 7, 2, 4, 1, 6]
  })
}

test "a dispatch deals out the tanks that a visit would save before the rest" {
  kind = each("water", "sewage")
  with_server(() => {
    skip_to("Mon", 8h)
    first = add_scheduled_truck("T1", kind)
    second = add_scheduled_truck("T2", kind)
    add_mixed_families(kind)
    _ = announce_blizzard(72, starts_in_hours: 10)
    _ = admin().post("/dispatch", "")
    expect (order_on(first), order_on(second)) == ("E G D F", "C B A H")

    _ = admin().delete("/trucks/{second}/schedule")
    _ = admin().post("/dispatch", "")
    expect (order_on(first), order_on(second)) == ("E G D F", "C B A")
  })
}
