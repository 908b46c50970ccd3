// What a delivery or a pump-out does to the truck's books and the home's levels.
import tasks
import ../main { with_server }
import ./helpers {
  add_driver, add_home, add_home_with, add_truck, admin, books, deliver, drain, levels, load,
  pump_out, skip,
}

with main

test "visits move liters between trucks and homes, and restore service" {
  with_server(() => {
    (dan, home) = (add_driver(), add_home("House 1", water: 0, sewage: 1_200))
    (water, sewage) = (add_truck("W1", "water", 5_000), add_truck("S1", "sewage", 5_000))
    _ = load(dan, water, 5_000)
    expect deliver(dan, water, home, 300, filled: false).int_at("home.water.liters") == 300
    expect deliver(dan, water, home, 650).json_at("home.is_without_service") == "true"
    expect pump_out(dan, sewage, home, 200, emptied: false).int_at("home.seconds_left")
      == 12 * 3_600
    expect pump_out(dan, sewage, home, 990).int_at("home.seconds_left") == 60 * 3_600
    expect levels(dan.get("/homes/{home}")) == (1_000, 0)

    _ = drain(dan, sewage, 1_000)
    expect books(water) == [5_000, 950, 0, 4_050] and books(sewage) == [1_190, 0, 1_000, 190]
  })
}

test "a visit that's refused changes neither the truck nor the home" {
  with_server(() => {
    (dan, home) = (add_driver(), add_home("House 1", water: 100, sewage: 900))
    (water, sewage) = (add_truck("W1", "water", 5_000), add_truck("S1", "sewage", 800))
    expect deliver(dan, water, home, 1).text_at("code") == "not_aboard"
    _ = load(dan, water, 5_000)
    expect deliver(dan, water, home, 1_001).text_at("code") == "over_tank_capacity"
    expect deliver(dan, water, 99, 900).status() == 404
    expect deliver(dan, 99, home, 900).status() == 404
    expect deliver(dan, sewage, home, 0).text_at("code") == "wrong_kind_of_truck"
    expect pump_out(dan, water, home, 0).text_at("code") == "wrong_kind_of_truck"
    expect pump_out(dan, sewage, home, 900).text_at("code") == "over_truck_capacity"
    expect levels(dan.get("/homes/{home}")) == (100, 900)
    expect books(water) == [5_000, 0, 0, 5_000] and books(sewage) == [0, 0, 0, 0]
  })
}

test "drivers at work together lose no liters, and never deliver the same ones twice" {
  with_server(() => {
    (drivers, home) = ([add_driver("dan"), add_driver("eva")], add_home("House 1", 0, 1_200))
    (water, sewage) = (add_truck("W1", "water", 5_000), add_truck("S1", "sewage", 5_000))
    _ = load(admin(), water, 250)
    statuses = tasks.map_index(6, i => {
      if i < 4 {
        return deliver(drivers[i % 2], water, home, 100, filled: false).status()
      }

      pump_out(drivers[i % 2], sewage, home, 100, emptied: false).status()
    })

    expect statuses.sorted() == [201, 201, 201, 201, 409, 409]
    expect books(water) == [250, 200, 0, 50] and books(sewage) == [200, 0, 0, 200]
    expect admin().get("/homes/{home}").int_at("water.liters") == 200
  })
}

test "a delivery that's sent again counts once, whatever fails" {
  set_time_limit(5m)
  with_server(() => {
    (dan, truck) = (add_driver(), add_truck("W1", "water", 5_000))
    home = add_home("House 1", 0, 0, residents: 0)
    _ = load(dan, truck, 5_000)
    retrying = dan.with_header("idempotency-key", "first stop")
    _ = simulate(() => deliver(retrying, truck, home, 300, filled: false))
    expect deliver(retrying, truck, home, 300, filled: false).status() == 201
    expect books(truck) == [5_000, 300, 0, 4_700] and levels(dan.get("/homes/{home}")) == (300, 0)
  })
}

// ## Partial visits

// The levels that a home shows after a partial visit that finds 600 liters estimated in each tank.
fn after_partial_visit(kind: Str, liters: Int) -> (Int, Int) {
  water = add_truck("W1", "water", 9_000, aboard: 9_000)
  sewage = add_truck("S1", "sewage", 9_000)
  home = add_home_with("House 1", water: (700, 1_200), sewage: (500, 1_500))
  skip(6h)
  if kind == "water" {
    _ = deliver(admin(), water, home, liters, filled: false)
  } else {
    _ = pump_out(admin(), sewage, home, liters, emptied: false)
  }

  levels(admin().get("/homes/{home}"))
}

test "a tank that wasn't emptied isn't shown as empty" {
  (liters, shown) = each((700, (500, 400)), (599, (600, 1)))
  with_server(() => { expect after_partial_visit("sewage", liters) == shown })
}

test "a tank that wasn't filled isn't shown as full" {
  (liters, shown) = each((601, (900, 601)), (600, (900, 600)), (599, (1_199, 600)))
  with_server(() => { expect after_partial_visit("water", liters) == shown })
}

test "use that one truck's meter shows counts in full, just after the other's partial visit" {
  is_pump_out_first = each(true, false)
  with_server(() => {
    water = add_truck("W1", "water", 9_000, aboard: 9_000)
    sewage = add_truck("S1", "sewage", 9_000)
    home = add_home_with("House 1", water: (1_500, 1_500), sewage: (0, 1_500))
    skip(36h)
    if is_pump_out_first {
      _ = pump_out(admin(), sewage, home, 601, emptied: false)
      expect levels(admin().get("/homes/{home}")) == (899, 450)
      skip(1m)
      _ = deliver(admin(), water, home, 1_400)
    } else {
      _ = deliver(admin(), water, home, 601, filled: false)
      skip(1m)
      _ = pump_out(admin(), sewage, home, 1_400)
    }

    shown = admin().get("/homes/{home}")
    expect levels(shown) == if is_pump_out_first { (1_500, 1_249) } else { (251, 0) }
    expect shown.int_at("seconds_left") / 3_600 == 15
  })
}
