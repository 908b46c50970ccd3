// Learns how much a home's people use from the water truck's meter. Between one full tank and the
// next, the liters that were delivered are exactly the liters that were used.
import ./tanks { drops_per_liter }

pub const max_daily_use = 10_000
pub type DailyUse = Int where 1 <= it <= max_daily_use  // in liters for each person

pub const typical_daily_use = 100

// What has been delivered since the water tank was full, and for how long people had running taps.
pub data Sample { liters: Size = 0, person_seconds: Size = 0 }

// In less than one person's day, a single bath would pass for a habit.
pub fn Sample.is_long_enough(self) -> Bool { @person_seconds >= 86_400 }

// `after` is the lowest daily use that's neither under what was measured nor more than a quarter
// below `before`, or the most that's accepted if that's less.
pub spec fn is_revision(before: Int, after: Int, liters: Int, person_seconds: Int) -> Bool {
  after * 4 >= before * 3
    and (after == 10_000 or after * person_seconds >= liters * 86_400)
    and ((after - 1) * 4 < before * 3 or (after - 1) * person_seconds < liters * 86_400)
}

// The estimate rises at once to what was measured, but falls by at most a quarter. So a family that
// went out on the land without saying so isn't left dry when it comes back.
pub fn revised(daily_use: DailyUse, sample: Sample) -> DailyUse {
  require sample.is_long_enough()

  claim result * 4 >= daily_use * 3
  claim result == max_daily_use or result * sample.person_seconds >= sample.liters * 86_400
  claim is_revision(daily_use, result, sample.liters, sample.person_seconds)

  // It's no higher than it has to be: a liter less would be under what was measured, or would be a
  // fall of more than a quarter.
  claim (result - 1) * sample.person_seconds < sample.liters * 86_400
    or (result - 1) * 4 < daily_use * 3

  measured = (sample.liters * drops_per_liter).ceil_div(sample.person_seconds)
  measured.clamp(daily_use - daily_use / 4, max_daily_use)
}
