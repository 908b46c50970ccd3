// Turns a truck's queue of homes into steps, with a trip to the plant or the lagoon wherever the
// next home needs one. The order of the homes never changes to fit a load.
import ./cargo { Cargo }
import ./homes { Home }
import ./tanks { Kind, Liters }

pub type Place = plant | lagoon | home(Home)

// `aboard` is what the truck carries once the step's liters have been pumped.
pub data Step { place: Place, liters: Liters, aboard: Liters }

pub fn Step.home(self) -> Home? {
  if @place is :home(home) { home } else { none }
}

spec fn change_in_load(kind: Kind, step: Step) -> Int {
  match step.place {
    :plant => step.liters
    :lagoon => -step.liters
    :home(_) => if kind == :water { -step.liters } else { step.liters }
  }
}

// Each step starts with the load that the one before it left, and ends within the truck's capacity.
pub spec fn loads_fit(kind: Kind, cargo: Cargo, steps: [Step]) -> Bool {
  every at, step in steps {
    0 <= step.aboard <= cargo.capacity
      and step.aboard
        == (if at == 0 { cargo.aboard } else { steps[at - 1].aboard }) + change_in_load(kind, step)
  }
}

// A trip to the plant fills the truck, and one to the lagoon empties it. It's only made if the next
// step is a home that the truck couldn't have served without it, or to get rid of the last sewage.
spec fn is_needed(cargo: Cargo, trip: Step, next: Step?) -> Bool {
  match trip.place {
    :home(_) => true
    :plant => trip.aboard == cargo.capacity
      and next is some(visit)
      and visit.place is :home(_)
      and visit.liters > trip.aboard - trip.liters
    :lagoon => trip.aboard == 0
      and trip.liters > 0
      and if next is some(visit) {
        visit.place is :home(_) and trip.liters + visit.liters > cargo.capacity
      } else {
        true
      }
  }
}

pub spec fn wastes_no_trip(cargo: Cargo, steps: [Step]) -> Bool {
  every at, step in steps { is_needed(cargo, step, steps.get(at + 1)) }
}

// A tank that's larger than the truck gets a whole load, and is queued again if it needs more.
pub fn plan(kind: Kind, cargo: Cargo, queue: [Home]) -> List<Step> {
  claim loads_fit(kind, cargo, result)
  claim wastes_no_trip(cargo, result)
  claim if kind == :sewage { (result.last()?.aboard else cargo.aboard) == 0 }
  claim result.filter_map(step => step.home()) == queue
  claim every step in result {
    match step.place {
      :plant => kind == :water
      :lagoon => kind == :sewage
      :home(home) => step.liters == min(home.estimate.tank(kind).visit_liters(), cargo.capacity)
    }
  }

  var steps = List<Step>(), aboard = cargo.aboard
  for at, home in queue {
    invariant aboard == (steps.last()?.aboard else cargo.aboard)
    invariant steps.filter_map(step => step.home()) == queue[..at]
    invariant wastes_no_trip(cargo, steps)
    invariant if steps.last() is some(last) { last.place is :home(_) }

    liters = min(home.estimate.tank(kind).visit_liters(), cargo.capacity)
    match kind {
      :water => {
        if liters > aboard {
          steps.push(Step {
            place: :plant,
            liters: cargo.capacity - aboard,
            aboard: cargo.capacity,
          })

          aboard = cargo.capacity
        }

        aboard -= liters
      }
      :sewage => {
        if liters > cargo.capacity - aboard {
          steps.push(Step { place: :lagoon, liters: aboard, aboard: 0 })
          aboard = 0
        }

        aboard += liters
      }
    }

    steps.push(Step { place: :home(home), liters, aboard })
  }

  // Sewage that's left aboard would freeze.
  if kind == :sewage and aboard > 0 {
    steps.push(Step { place: :lagoon, liters: aboard, aboard: 0 })
  }

  steps
}
