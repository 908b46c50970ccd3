// The tanks that the lists won't reach in time.
import ../main { with_server }
import ./helpers {
  add_driver, add_families, add_home, add_home_with, add_resident, add_scheduled_truck, add_truck,
  admin, shortfall_now, skip_to, timed_steps,
}

with main

test "a tank falls short if its visit starts just as it runs out, or no truck is on duty for it" {
  liters = each(5, 6)
  with_server(() => {
    skip_to("Mon", 8h)
    truck = add_scheduled_truck("W1", "water")
    home = add_home_with("A", (0, 1_200), (1_400, 1_500), residents: 6)
    add_families("water", [liters])
    expect timed_steps(truck) == ["A Mon 08:00 1200", "B Mon 08:12 {1_205 - liters}"]

    var expected: List<Text> = [
      "A water Mon 08:00, 1 at Mon 08:00",
      "A sewage Mon 12:00, null at null",
    ]
    if liters == 5 { expected.insert(1, "B water Mon 08:12, 1 at Mon 08:12") }
    expect shortfall_now() == expected
    expect add_driver().get("/shortfall").json_at("items.0.home")
      == admin().get("/outlook?hours=0").json_at("items.0.home")
    expect add_resident("ann", home).get("/shortfall").status() == 403
  })
}

test "tanks that ran out together go by home, and then water first" {
  with_server(() => {
    expect admin().get("/shortfall").body == `{"items":[]}`
    _ = add_truck("S1", "sewage", 9_000)
    _ = add_home("A", water: 100, sewage: 1_100)
    _ = add_home("B", water: 100, sewage: 1_000)
    _ = add_home("C", water: 0, sewage: 0)
    _ = add_home("Vacant", water: 0, sewage: 1_200, residents: 0)
    skip_to("Tue", 8h)
    expect shortfall_now() == [
      "C water Mon 04:00, null at null",
      "A water Mon 10:00, null at null",
      "A sewage Mon 10:00, 1 at null",
      "B water Mon 10:00, null at null",
      "B sewage Tue 14:00, 1 at null",
    ]
  })
}
