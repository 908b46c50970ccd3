import ./estimates { Estimate }
import ./samples { home, numbered_homes }
import ./tanks { Capacity }

fn planned(kind: Kind, capacity: Capacity, aboard: Liters, queue: [Estimate]) -> Text {
  var truck = Cargo(capacity)
  truck.record(:load, aboard)
  Planner { kind, cargo: truck }.plan(numbered_homes(queue))
    .map(step => match step.place {
      :plant => "plant {step.liters}"
      :lagoon => "lagoon {step.liters}"
      :home(visited) => "#{visited.id} {step.liters}"
    })
    .join(", ")
}

test "a water truck uses what it has aboard, and tops up when the next home needs more" {
  queue = [home(400, 0), home(0, 0), home(0, 0), home(900, 0)]
  expect planned(:water, 2_000, 700, queue)
    == "#0 600, plant 1900, #1 1000, #2 1000, plant 2000, #3 100"
}

test "a sewage truck goes to the lagoon when the next home wouldn't fit, and at the end" {
  queue = [home(0, 1_200), home(0, 800), home(0, 1)]
  expect planned(:sewage, 2_000, 900, queue)
    == "lagoon 900, #0 1200, #1 800, lagoon 2000, #2 1, lagoon 1"
}

test "a tank that's larger than the truck gets one whole load" {
  expect planned(:water, 600, 600, [home(0, 0), home(0, 0)]) == "#0 600, plant 600, #1 600"
  expect planned(:sewage, 600, 0, [home(0, 1_200)]) == "#0 600, lagoon 600"
}

test "with no homes to visit, there's only sewage to get rid of" {
  expect planned(:water, 600, 5, []) == "" and planned(:sewage, 600, 0, []) == ""
  expect planned(:sewage, 600, 5, []) == "lagoon 5"
}
