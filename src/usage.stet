// Learns how much a home's people use from the water truck's meter. Between one full tank and the
// next, the liters that were delivered are exactly the liters that were used.
import sql { Row }
import ./tanks { drops_per_liter }

pub const max_daily_use = 10_000
pub type DailyUse = Int where 1 <= it <= max_daily_use  // in liters for each person

pub const typical_daily_use = 100

// Time at home, added up over the residents, by whether their taps were thought to be running.
pub data PersonSeconds { running: Size = 0, stopped: Size = 0 }

pub fn PersonSeconds.total(self) -> Int { @running + @stopped }

// What has been delivered since the water tank was full, and how long people have been there.
pub data Sample { liters: Size = 0, time: PersonSeconds = PersonSeconds {} }

// In less than one person's day, a single bath would pass for a habit.
pub fn Sample.is_long_enough(self) -> Bool { @time.running >= 86_400 }

// A driver found the taps stopped, so the meter shows less than the household would have used. The
// stop was unforeseen if the estimate still had them running.
pub type ReportedStop = foreseen | unforeseen
pub ReportedStop is Row

// ## Revising the daily use

// The daily use after a fill that ends this sample.
pub fn revised(daily_use: DailyUse, sample: Sample, stop: ReportedStop?) -> DailyUse {
  require sample.is_long_enough()

  claim is_revision(daily_use, result, sample.liters, sample.time, stop)

  min(max(measured(daily_use, sample), least_allowed(daily_use, stop)), max_daily_use)
}

// Taps that were thought stopped may have run all along, or not at all. So the figure only moves as
// far as it would either way: up to the use over all the time, or down to that over the running
// time.
fn measured(daily_use: DailyUse, sample: Sample) -> Int {
  drops = sample.liters * drops_per_liter
  over_all_time = drops.ceil_div(sample.time.total())
  if over_all_time > daily_use { return over_all_time }
  min(drops.ceil_div(sample.time.running), daily_use)
}

// It falls by at most a quarter, so a family that went out on the land without saying so isn't left
// dry when it comes back. After a reported stop it doesn't fall at all, and after an unforeseen one
// it rises by at least a quarter.
fn least_allowed(daily_use: DailyUse, stop: ReportedStop?) -> Int {
  match stop {
    none => daily_use - daily_use / 4
    some(:foreseen) => daily_use
    some(:unforeseen) => daily_use + daily_use.ceil_div(4)
  }
}

// ## What's promised of it

// `after` is the lowest daily use that explains the liters and isn't under its least share of
// `before`, or the most that's accepted if that's less.
pub spec fn is_revision(
  before: Int,
  after: Int,
  liters: Int,
  time: PersonSeconds,
  stop: ReportedStop?,
) -> Bool {
  least = before * least_quarters(stop)
  (after == 10_000 or (after * 4 >= least and explains(after, before, liters, time)))
    and ((after - 1) * 4 < least or not explains(after - 1, before, liters, time))
}

// `use` accounts for the liters in the time that the taps were thought to run. Or it's no fall from
// `before`, and accounts for them over all the time.
spec fn explains(use: Int, before: Int, liters: Int, time: PersonSeconds) -> Bool {
  use * time.running >= liters * 86_400
    or (use >= before and use * (time.running + time.stopped) >= liters * 86_400)
}

// The daily use has to be at least this many quarters of what it was.
pub spec fn least_quarters(stop: ReportedStop?) -> Int {
  if stop is none { 3 } else if stop is some(:foreseen) { 4 } else { 5 }
}
