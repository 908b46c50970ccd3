// A truck's books. A water truck loads at the plant, delivers to homes, and drains what would
// freeze in it. A sewage truck loads at homes, and drains at the lagoon.
import json { Json }
import sql { Row }
import ./tanks { Capacity, Liters }

pub type Cargo {
  pub readonly capacity: Capacity,
  pub readonly loaded: Size = 0,
  pub readonly delivered: Size = 0,
  pub readonly drained: Size = 0,
  pub readonly aboard: Liters = 0,
}
  claim @loaded == @delivered + @drained + @aboard
  claim @aboard <= @capacity

pub Cargo is Json
pub Cargo is Row

pub fn Cargo.new(capacity: Capacity) -> Cargo { Cargo { capacity } }

pub type Movement = load | deliver | drain
pub type Refusal = over_capacity | not_aboard

pub fn Cargo.record(edit self, movement: Movement, liters: Liters) {
  claim fails
    == if movement == :load { old @aboard + liters > @capacity } else { liters > old @aboard }
  claim if fails { identical(self, old self) }
  claim @capacity == old @capacity
  claim if succeeds {
    @loaded == old @loaded + (if movement == :load { liters } else { 0 })
      and @delivered == old @delivered + (if movement == :deliver { liters } else { 0 })
      and @drained == old @drained + (if movement == :drain { liters } else { 0 })
  }

  if movement == :load {
    if liters > @capacity - @aboard { fail Refusal.over_capacity }
    @loaded += liters
    @aboard += liters
    return
  }

  if liters > @aboard { fail Refusal.not_aboard }
  @aboard -= liters
  if movement == :deliver { @delivered += liters } else { @drained += liters }
}
