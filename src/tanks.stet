// A home's tank, of either kind, and the units that the estimates use.
import json { Json }
import sql { Row }
import ./times { Seconds }

pub type Kind = water | sewage
pub Kind is Json
pub Kind is Row

pub table other(kind: Kind) -> Kind {
  :water  => :sewage
  :sewage => :water
}

claim every kind: Kind { other(kind) != kind }

pub const max_liters = 1_000_000
pub type Liters = Int where 0 <= it <= max_liters
pub type Capacity = Int where 1 <= it <= max_liters

// A drop is what flows in one second at one liter a day. Counted in drops, the use over any whole
// number of seconds is exact, so no rounding piles up between visits.
pub const drops_per_liter = 86_400
pub type Drops = Int where 0 <= it <= max_liters * drops_per_liter

// `reserve` is how much the household can use before this tank stops its taps. That's the water in
// a water tank, and the empty room in a sewage tank.
// `known_at` is when its level was last seen, and not just estimated.
pub data Tank { capacity: Capacity, reserve: Drops, known_at: Seconds }
  where reserve <= capacity * drops_per_liter

pub spec fn Tank.drops_inside(self, kind: Kind) -> Int {
  if kind == :water { @reserve } else { @capacity * 86_400 - @reserve }
}

// Returns none if the liters don't fit in the tank.
pub fn holding(kind: Kind, capacity: Capacity, liters: Liters, known_at: Seconds) -> Tank? {
  claim (result is none) == (liters > capacity)
  claim if result is some(tank) { tank.capacity == capacity and tank.level(kind) == liters }
  claim if result is some(tank) {
    tank.drops_inside(kind) == liters * 86_400 and tank.known_at == known_at
  }

  if liters > capacity { return none }
  reserve = match kind {
    :water => liters
    :sewage => capacity - liters
  }

  Tank { capacity, reserve: reserve * drops_per_liter, known_at }
}

// What it takes to fill a water tank or to empty a sewage tank, rounded up.
pub fn Tank.visit_liters(self) -> Liters {
  claim (result - 1) * 86_400 < @capacity * 86_400 - @reserve <= result * 86_400

  @capacity - @reserve / drops_per_liter
}

// The liters in the tank. Water is rounded down and sewage up, so neither looks better than it is.
pub fn Tank.level(self, kind: Kind) -> Liters {
  claim if kind == :water { 0 <= @drops_inside(kind) - result * 86_400 < 86_400 }
  claim if kind == :sewage { 0 <= result * 86_400 - @drops_inside(kind) < 86_400 }

  match kind {
    :water => @capacity - @visit_liters()
    :sewage => @visit_liters()
  }
}
