// Which homes won't last if no truck comes for a while.
import ../main { with_server }
import ./helpers { add_home, add_truck, admin, deliver, levels, load, pump_out, skip }

with main

test "the outlook has the homes that won't last, soonest first, with what each needs" {
  with_server(() => {
    _ = add_home("Lasts", water: 1_000, sewage: 0)
    _ = add_home("Vacant", water: 0, sewage: 1_200, residents: 0)
    _ = add_home("Runs dry at the end", water: 800, sewage: 0)
    _ = add_home("Crowded", water: 1_000, sewage: 0, residents: 10)
    _ = add_home("Backed up", water: 1_000, sewage: 1_200)

    outlook = admin().get("/outlook?hours=48")
    found = List.filled_by(
      outlook.int_at("items.size"),
      i => (
        outlook.text_at("items.{i}.home.address"),
        outlook.json_at("items.{i}.needs"),
        outlook.json_at("items.{i}.lasts_if_served_now"),
      ),
    )
    expect found == [
      ("Backed up", `["sewage"]`, "true"),
      ("Crowded", `["water","sewage"]`, "false"),
      ("Runs dry at the end", `["water"]`, "true"),
    ]
    expect outlook.int_at("items.1.seconds_if_served") == 24 * 3_600

    expect admin().get("/outlook?hours=0").int_at("items.size") == 1
    expect admin().get("/outlook?hours=8760").int_at("items.size") == 4
    expect admin().get("/outlook").status() == 400
    skip(24h)
    expect admin().get("/outlook?hours=48").int_at("items.size") == 4
  })
}

test "the outlook has a home that its meters show won't last" {
  with_server(() => {
    home = add_home("House 1", water: 1_000, sewage: 0)
    (water, sewage) = (add_truck("W1", "water", 5_000), add_truck("S1", "sewage", 5_000))
    _ = load(admin(), water, 5_000)

    // The family uses a steady 700 liters a day, so 350 of those pumped out were used since the
    // fill. Even at the 400 a day that's assumed, the 650 that are left last only 39 hours.
    skip(24h)
    _ = deliver(admin(), water, home, 700)
    skip(12h)
    _ = pump_out(admin(), sewage, home, 1_050)
    expect admin().get("/outlook?hours=42").int_at("items.size") == 1
    expect levels(admin().get("/homes/{home}")) == (650, 0)
  })
}
