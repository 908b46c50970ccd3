// How a home's daily use is learned from the meter, and from drivers' reports.
import ../main { with_server }
import ./helpers {
  add_driver, add_home, add_home_with, add_truck, admin, daily_use, deliver, levels, load, pump_out,
  skip, survey,
}

with main

// Its water tank is full, and has had the first fill, from which its use is measured.
fn add_filled_home(address: Str, truck: Int, water: Int, sewage: Int, residents: Int = 4) -> Int {
  home = add_home_with(address, (water, water), (0, sewage), residents)
  _ = deliver(admin(), truck, home, 0)
  home
}

test "what the meter teaches is kept, even through a new survey" {
  with_server(() => {
    (dan, home, truck) = (add_driver(), add_home("House 1", 0, 0), add_truck("W1", "water", 5_000))
    _ = load(dan, truck, 5_000)
    _ = deliver(dan, truck, home, 1_000)
    skip(24h)
    _ = deliver(dan, truck, home, 600)
    expect levels(dan.get("/homes/{home}")) == (1_000, 600)
    expect admin().put("/homes/{home}", survey("House 1", 0, 0)).int_at("daily_liters_per_person")
      == 150
  })
}

test "a fill that's too soon to count adds its liters to the next" {
  with_server(() => {
    water = add_truck("W1", "water", 9_000, aboard: 9_000)
    sewage = add_truck("S1", "sewage", 9_000)
    home = add_home_with("House 1", water: (1_200, 1_200), sewage: (1_450, 1_500))
    _ = deliver(admin(), water, home, 0)
    skip(24h)
    expect daily_use(deliver(admin(), water, home, 600)) == 100
    expect daily_use(pump_out(admin(), sewage, home, 1_500)) == 100
    skip(24h)
    filled = deliver(admin(), water, home, 1_000)
    expect daily_use(filled) == 200 and filled.int_at("home.seconds_left") == 15 * 3_600
  })
}

test "after a dry spell, the daily use catches up at a fill that comes before the taps stop" {
  with_server(() => {
    truck = add_truck("W1", "water", 9_000, aboard: 9_000)
    home = add_filled_home("House 1", truck, water: 800, sewage: 100_000)
    skip(24h)
    _ = admin().post("/homes/{home}/readings", `{"tank":"water","liters":0}`)
    skip(24h)
    expect daily_use(deliver(admin(), truck, home, 800)) == 100
    skip(12h)
    expect daily_use(deliver(admin(), truck, home, 400)) == 200
  })
}

test "water that's let out of a vacant home counts as used, unless a survey records the return" {
  (is_surveyed, learned, sewage, minutes_left) =
    each((false, 1_000, 1_000, 72), (true, 100, 100, 60 * 60))
  with_server(() => {
    truck = add_truck("W1", "water", 9_000, aboard: 9_000)
    home = add_filled_home("House 1", truck, water: 1_000, sewage: 1_200)
    skip(6h)
    _ = admin().put("/homes/{home}/household", `{"residents":0}`)
    skip(10 * 24h)
    _ = if is_surveyed {
      admin().put("/homes/{home}", survey("House 1", water: 0, sewage: 100))
    } else {
      admin().put("/homes/{home}/household", `{"residents":4}`)
    }

    filled = deliver(admin(), truck, home, 1_000)
    expect daily_use(filled) == learned and filled.int_at("home.sewage.liters") == sewage
    expect filled.int_at("home.seconds_left") == minutes_left * 60
  })
}

// ## Taps that a driver found stopped

test "a stop that the estimate missed raises the daily use, at one fill" {
  with_server(() => {
    truck = add_truck("W1", "water", 9_000, aboard: 9_000)
    reported = add_filled_home("Reported", truck, water: 1_000, sewage: 100_000, residents: 1)
    silent = add_filled_home("Silent", truck, water: 1_000, sewage: 100_000, residents: 1)
    skip(204h)
    expect daily_use(deliver(admin(), truck, silent, 800)) == 95
    expect daily_use(deliver(admin(), truck, reported, 800, taps_stopped: true)) == 125
    skip(144h)
    expect daily_use(deliver(admin(), truck, reported, 600)) == 100
  })
}

test "a stop that the estimate foresaw keeps the daily use from falling" {
  with_server(() => {
    truck = add_truck("W1", "water", 9_000, aboard: 9_000)
    reported = add_filled_home("Reported", truck, water: 1_200, sewage: 5_000)
    silent = add_filled_home("Silent", truck, water: 1_200, sewage: 5_000)
    skip(96h)
    expect admin().get("/homes/{reported}").json_at("is_without_service") == "true"
    expect daily_use(deliver(admin(), truck, silent, 900)) == 75
    expect daily_use(deliver(admin(), truck, reported, 900, taps_stopped: true)) == 100
  })
}

test "a report at a pump-out counts at the next fill, and two reports raise the daily use once" {
  with_server(() => {
    water = add_truck("W1", "water", 9_000, aboard: 9_000)
    sewage = add_truck("S1", "sewage", 9_000)
    cases = [(800, true, 125), (1_200, true, 150), (800, false, 125)]
    homes = List.filled_by(cases.size, i => add_filled_home("House {i}", water, 1_200, 5_000))
    skip(48h)
    for i, (liters, is_reported_again, learned) in cases {
      expect daily_use(pump_out(admin(), sewage, homes[i], 800, taps_stopped: true)) == 100
      filled = deliver(admin(), water, homes[i], liters, taps_stopped: is_reported_again)
      expect daily_use(filled) == learned
    }
  })
}

test "a new survey drops a report that hasn't counted yet" {
  with_server(() => {
    truck = add_truck("W1", "water", 9_000, aboard: 9_000)
    home = add_home("House 1", 1_000, 0)
    _ = deliver(admin(), truck, home, 0, taps_stopped: true)
    _ = admin().put("/homes/{home}", survey("House 1", 1_000, 0))
    _ = deliver(admin(), truck, home, 0)
    skip(24h)
    expect daily_use(deliver(admin(), truck, home, 360)) == 90
  })
}

// ## Taps that were wrongly thought stopped

test "a fill raises the daily use no further than its liters over all the time since the last" {
  with_server(() => {
    truck = add_truck("W1", "water", 9_000, aboard: 9_000)
    cases = [
      (800, false, 100),
      (800, true, 100),
      (1_200, false, 150),
      (120, false, 100),
      (60, false, 75),
    ]
    homes =
      List.filled_by(cases.size, i => add_home_with("House {i}", (1_200, 1_200), (1_400, 1_500)))
    for home in homes { _ = deliver(admin(), truck, home, 0) }
    skip(48h)
    for i, (liters, is_reported, learned) in cases {
      filled = deliver(admin(), truck, homes[i], liters, taps_stopped: is_reported)
      expect daily_use(filled) == learned
    }
  })
}

test "a family that's back from an unreported trip keeps its daily use" {
  with_server(() => {
    water = add_truck("W1", "water", 9_000, aboard: 9_000)
    sewage = add_truck("S1", "sewage", 9_000)
    home = add_home("House 1", water: 1_000, sewage: 300)
    skip(48h)
    _ = deliver(admin(), water, home, 0)
    skip(48h)
    _ = admin().post("/homes/{home}/readings", `{"tank":"water","liters":200}`)
    _ = admin().post("/homes/{home}/readings", `{"tank":"sewage","liters":1100}`)
    _ = pump_out(admin(), sewage, home, 1_100)
    filled = deliver(admin(), water, home, 800)
    expect daily_use(filled) == 100 and filled.int_at("home.seconds_left") == 60 * 3_600
  })
}
