// Learns how much a home's people use from the water truck's meter. Between one full tank and the
// next, the liters that were delivered are exactly the liters that were used.
import sql { Row }
import ./tanks { drops_per_liter }

pub const max_daily_use = 10_000
pub type DailyUse = Int where 1 <= it <= max_daily_use  // in liters for each person

pub const typical_daily_use = 100

// What has been delivered since the water tank was full, and how long people have been there.
pub data Sample {
  liters: Size = 0,
  person_seconds: Size = 0,          // While their taps were thought to be running.
  stopped_person_seconds: Size = 0,  // While they were thought to have stopped.
}

pub fn Sample.all_person_seconds(self) -> Int { @person_seconds + @stopped_person_seconds }

// In less than one person's day, a single bath would pass for a habit.
pub fn Sample.is_long_enough(self) -> Bool { @person_seconds >= 86_400 }

// A driver found the taps stopped, so the meter shows less than the household would have used. The
// stop was unforeseen if the estimate still had them running.
pub type ReportedStop = foreseen | unforeseen
pub ReportedStop is Row

// The daily use has to be at least this many quarters of what it was.
pub spec fn least_quarters(stop: ReportedStop?) -> Int {
  if stop is none { 3 } else if stop is some(:foreseen) { 4 } else { 5 }
}

// `use` accounts for the liters in the time that the taps were thought to run. Or it's no fall from
// `before`, and accounts for them over all the time.
spec fn explains(use: Int, before: Int, liters: Int, sample: Sample) -> Bool {
  all_time = sample.person_seconds + sample.stopped_person_seconds
  use * sample.person_seconds >= liters * 86_400
    or (use >= before and use * all_time >= liters * 86_400)
}

// `after` is the lowest daily use that explains the liters and isn't under its least share of
// `before`, or the most that's accepted if that's less. `sample` gives the times.
pub spec fn is_revision(
  before: Int,
  after: Int,
  liters: Int,
  sample: Sample,
  stop: ReportedStop?,
) -> Bool {
  least = before * least_quarters(stop)
  (after == 10_000 or (after * 4 >= least and explains(after, before, liters, sample)))
    and ((after - 1) * 4 < least or not explains(after - 1, before, liters, sample))
}

// The estimate rises at once to what was measured, but falls by at most a quarter. So a family that
// went out on the land without saying so isn't left dry when it comes back. After a reported stop
// it doesn't fall at all, and after an unforeseen one it rises by at least a quarter.
pub fn revised(daily_use: DailyUse, sample: Sample, stop: ReportedStop?) -> DailyUse {
  require sample.is_long_enough()

  claim result * 4 >= daily_use * 3
  claim if stop is not none { result >= daily_use }
  claim result == max_daily_use or result * sample.all_person_seconds() >= sample.liters * 86_400
  claim is_revision(daily_use, result, sample.liters, sample, stop)

  // It's no higher than it has to be: a liter less would be under what was measured, or under its
  // least share of what it was.
  claim (result - 1) * sample.person_seconds < sample.liters * 86_400
    or (result - 1) * 4 < daily_use * least_quarters(stop)

  least = match stop {
    none => daily_use - daily_use / 4
    some(:foreseen) => daily_use
    some(:unforeseen) => daily_use + daily_use.ceil_div(4)
  }

  // Taps that were thought stopped may have run all along, so a rise goes by all the time.
  drops = sample.liters * drops_per_liter
  most = max(drops.ceil_div(sample.all_person_seconds()), daily_use)
  measured = min(drops.ceil_div(sample.person_seconds), most)
  min(max(measured, least), max_daily_use)
}
