// Homes and schedules for the tests of the rules.
import ./estimates { Estimate, Residents }
import ./homes { Home }
import ./shifts { Days, Schedule, ShiftHours, StartTime }
import ./tanks { Liters }

pub const hour = 3_600
pub const day = 24 * hour

// A home at time 0, with tanks of 1,000 and 1,200 liters, where each person uses 100 a day.
pub fn home(water: Liters, sewage: Liters, residents: Residents = 4) -> Estimate {
  Estimate {
    as_of: 0,
    residents,
    daily_use: 100,
    water: tanks.holding(:water, 1_000, water, known_at: 0) else panic("too much water"),
    sewage: tanks.holding(:sewage, 1_200, sewage, known_at: 0) else panic("too much sewage"),
    served_until: 0,
  }
}

// The liters of water and of sewage.
pub fn levels(estimate: Estimate) -> (Int, Int) {
  (estimate.water.level(:water), estimate.sewage.level(:sewage))
}

// Each home's id is its position.
pub fn numbered_homes(estimates: [Estimate]) -> List<Home> {
  List.filled_by(estimates.size, id => Home { id, address: "House {id}", estimate: estimates[id] })
}

// Time 0 is midnight UTC on a Thursday. A visit takes 12 minutes, and a trip 36.
pub fn shifts_on(days: Days, start: Str, hours: ShiftHours) -> Schedule {
  Schedule {
    days,
    start: StartTime.read(start) else panic("that's no start time"),
    hours,
    minutes_per_home: 12,
    minutes_per_trip: 36,
  }
}
