// The estimate of a home's two tanks. Whatever leaves the water tank enters the sewage tank, at a
// steady rate, until one of them stops the taps. Then both stand still.
import ./tanks { Capacity, Drops, Kind, Liters, Tank, drops_per_liter }
import ./times { Seconds }
import ./usage { DailyUse, ReportedStop, Sample }

const max_residents = 1_000
pub type Residents = Int where 0 <= it <= max_residents

// A home's wait for service, which goes on through any shorter run of its taps than this.
const service_that_ends_a_wait = 12 * 3_600

// If the taps are running, they have been since `last_stopped_at`.
pub data Wait { since: Seconds, last_stopped_at: Seconds }

pub data Estimate {
  as_of: Seconds,
  residents: Residents,
  daily_use: DailyUse,
  water: Tank,
  sewage: Tank,
  served_until: Seconds,  // If the home is without service, this is when its taps stopped.
  sample: Sample? = none,  // It's none until a driver first fills the water tank.
  reported_stop: ReportedStop? = none,  // It's kept until the daily use is next revised.
  wait: Wait? = none,  // `at` begins and ends it, so every report finds it up to date.
}
  where water.known_at <= as_of
    and sewage.known_at <= as_of
    and (sample?.time.total() else 0) <= max_residents * as_of

pub fn Estimate.tank(self, kind: Kind) -> Tank {
  claim if kind == :water { result == @water } else { result == @sewage }

  match kind {
    :water => @water
    :sewage => @sewage
  }
}

// In liters a day, which is also drops a second.
pub fn Estimate.rate(self) -> Size { @residents * @daily_use }

// How much the household can use before its taps stop.
fn Estimate.usable(self) -> Drops { min(@water.reserve, @sewage.reserve) }

// Nobody goes without in a vacant home, whatever its tanks hold.
pub fn Estimate.is_without_service(self) -> Bool {
  claim result == (@residents > 0 and (@water.reserve == 0 or @sewage.reserve == 0))

  @residents > 0 and @usable() == 0
}

// How long this tank would last if the other never stopped the taps, or none for a vacant home.
pub fn Estimate.tank_lasts(self, kind: Kind) -> Seconds? {
  claim (result is none) == (@residents == 0)
  claim if result is some(seconds) {
    (seconds - 1) * @residents * @daily_use < @tank(kind).reserve
      and @tank(kind).reserve <= seconds * @residents * @daily_use
  }

  if @residents == 0 { return none }
  @tank(kind).reserve.ceil_div(@rate())
}

// How long this tank would last after a complete visit.
pub fn Estimate.served_tank_lasts(self, kind: Kind) -> Seconds {
  require @residents > 0

  claim (result - 1) * @residents * @daily_use < @tank(kind).capacity * 86_400
  claim @tank(kind).capacity * 86_400 <= result * @residents * @daily_use

  (@tank(kind).capacity * drops_per_liter).ceil_div(@rate())
}

// The time until the taps stop, and the tank that stops them.
pub data Remaining { seconds: Seconds, tank: Kind }

// Returns none for a vacant home. If both tanks stop the taps together, it names the water tank.
pub fn Estimate.remaining(self) -> Remaining? {
  claim (result is none) == (@residents == 0)
  claim if result is some(left) {
    (left.seconds - 1) * @rate() < @usable() <= left.seconds * @rate()
  }

  claim if result is some(left) {
    @tank_lasts(left.tank) == some(left.seconds) and every kind: Kind {
      @tank_lasts(kind) is some(seconds) and left.seconds <= seconds
    }
  }

  tank: Kind = if @sewage.reserve < @water.reserve { :sewage } else { :water }
  Remaining { seconds: try @tank_lasts(tank), tank }
}

pub fn Estimate.stops_within(self, seconds: Seconds) -> Bool {
  claim result
    == (@residents > 0
      and min(@water.reserve, @sewage.reserve) <= seconds * @residents * @daily_use)

  @remaining() is some(left) and left.seconds <= seconds
}

// When the taps will stop, or when they stopped. It's none for a vacant home.
pub fn Estimate.stops_at(self) -> Int? {
  claim (result is none) == (@residents == 0)
  claim if @remaining() is some(left) {
    result is some(time)
      and time == if left.seconds == 0 { @served_until } else { @as_of + left.seconds }
  }

  if @is_without_service() { return @served_until }
  @as_of + (try @remaining()).seconds
}

// When the home's wait first began, or none unless it's without service now.
pub fn Estimate.waiting_since(self) -> Seconds? {
  claim (result is not none) == @is_without_service()
  claim if result is some(time) { some(time) == (@wait?.since else @stops_at()) }

  if not @is_without_service() { return none }
  @wait?.since else @served_until
}

// The estimate at a later time, if nothing is reported until then. One server's clock may be behind
// another's, so an earlier time counts as no time having passed.
pub fn Estimate.at(self, now: Seconds) -> Estimate {
  // Every drop that leaves the water tank enters the sewage tank.
  claim @water.reserve - result.water.reserve == @sewage.reserve - result.sewage.reserve
  claim result.water.reserve <= @water.reserve
  claim result.residents == @residents

  // The household uses its daily amount, for as long as both tanks let it.
  claim result.as_of == max(now, @as_of)
  claim @water.reserve - result.water.reserve
    == min((result.as_of - @as_of) * @residents * @daily_use, min(@water.reserve, @sewage.reserve))
  claim result.daily_use == @daily_use and result.reported_stop == @reported_stop
  claim result.water == Tank { ..@water, reserve: result.water.reserve }
  claim result.sewage == Tank { ..@sewage, reserve: result.sewage.reserve }

  // The taps stop at the time that was foretold, and waiting never moves that. If they haven't
  // stopped, a report that stops them is dated now.
  claim result.stops_at() == @stops_at()
  claim result.is_without_service() or result.served_until == result.as_of

  // A home is waiting for as long as it's without service.
  claim if @is_without_service() { result.waiting_since() == @waiting_since() }
  claim if result.is_without_service() {
    result.wait is some(wait) and wait.last_stopped_at == result.as_of
  }

  // While its taps run, its wait goes on until they've done so for 12 hours, or it's vacant. If
  // they stop after that, a new one begins.
  claim if not @is_without_service() {
    if @wait is some(wait)
        and @stops_at() is some(stop)
        and min(stop, result.as_of) - wait.last_stopped_at < 12 * 3_600 {
      result.wait == @wait or result.waiting_since() == some(wait.since)
    } else if result.is_without_service() {
      result.waiting_since() is some(since) and @stops_at() is some(stop) and since == stop
    } else {
      result.wait is none
    }
  }

  // A sample counts each resident for all the time, and apart from that, for the time that the taps
  // ran.
  claim (result.sample is none) == (@sample is none)
  claim if @sample is some(before) and result.sample is some(after) {
    ran = (@remaining()?.seconds else 0) - (result.remaining()?.seconds else 0)
    after.liters == before.liters
      and after.time.running == before.time.running + ran * @residents
      and after.time.total() == before.time.total() + (result.as_of - @as_of) * @residents
  }

  elapsed = max(now - @as_of, 0)
  running = if @remaining() is some(left) { min(elapsed, left.seconds) } else { elapsed }
  used = min(elapsed * @rate(), @usable())

  var later = copy self
  later.as_of += elapsed
  later.water.reserve -= used
  later.sewage.reserve -= used
  if not @is_without_service() {
    later.served_until = @as_of + running
    if later.is_wait_over() { later.wait = none }
  }

  if later.waiting_since() is some(since) {
    later.wait = Wait { since, last_stopped_at: later.as_of }
  }

  if edit later.sample is some(sample) {
    sample.time.running += running * @residents
    sample.time.stopped += (elapsed - running) * @residents
  }

  spec (before, after) = (@remaining()?.seconds else 0, later.remaining()?.seconds else 0)
  prove if @residents > 0 { after == before - running } by {
    time_counts_down(@usable(), @rate(), elapsed, before, after)
  }

  later
}

fn Estimate.is_wait_over(self) -> Bool {
  @residents == 0
    or (@wait is some(wait) and @served_until - wait.last_stopped_at >= service_that_ends_a_wait)
}

// `before` and `after` are the seconds that some drops last, rounded up, at each end of `elapsed`.
proof fn time_counts_down(drops: Int, rate: Int, elapsed: Int, before: Int, after: Int) {
  require rate > 0, elapsed >= 0, drops >= 0
  require (before - 1) * rate < drops <= before * rate
  require (after - 1) * rate < drops - min(elapsed * rate, drops) <= after * rate

  claim after == before - min(elapsed, before)
}

// Nobody is promised time that they don't have, or told that they'll run out before they do.
pub proof fn taps_stop_when_the_time_is_up(home: Estimate, now: Seconds) {
  require now >= home.as_of

  claim home.at(now).is_without_service()
    == (home.remaining() is some(left) and now >= home.as_of + left.seconds)
  claim home.at(now).is_without_service() == home.stops_within(now - home.as_of)
}

// ## Reports
// A reading or a visit takes effect at `as_of`, so bring the estimate up to date first.

pub data MoreThanTheTankHolds {}

// What no reading or visit changes. So a home that's still without service after one keeps the time
// that its taps stopped, and any home that was waiting keeps its place in line.
spec fn is_same_home(before: Estimate, after: Estimate) -> Bool {
  after.served_until == before.served_until
    and after.wait?.since == before.wait?.since
    and after.as_of == before.as_of
    and after.residents == before.residents
    and after.water.capacity == before.water.capacity
    and after.sewage.capacity == before.sewage.capacity
}

// The other tank, once a report has shown that this one had only `found` in reserve. It loses the
// use that the estimate missed, up to the most that can have been used since it was itself seen.
spec fn charges_other_tank(before: Estimate, after: Estimate, kind: Kind, found: Int) -> Bool {
  (seen, other) = (before.tank(kind), before.tank(tanks.other(kind)))
  missed = max(seen.reserve - found, 0)
  charged = min(missed, (before.as_of - other.known_at) * max(before.residents, 1) * 10_000)
  after.tank(tanks.other(kind)).reserve == max(other.reserve - charged, 0)
    and after.tank(tanks.other(kind)).known_at == other.known_at
}

// Someone has looked at a tank, and found this many liters in it.
pub fn Estimate.record_reading(edit self, kind: Kind, liters: Liters) {
  claim fails == (liters > (old self).tank(kind).capacity)
  claim if succeeds { @tank(kind).level(kind) == liters }
  claim if succeeds {
    @tank(kind).drops_inside(kind) == liters * 86_400 and @tank(kind).known_at == @as_of
  }

  claim if succeeds {
    charges_other_tank(old self, self, kind, @tank(kind).reserve)
  }

  claim is_same_home(old self, self)
  claim @daily_use == old @daily_use and @sample == old @sample
  claim @reported_stop == old @reported_stop and @wait == old @wait
  claim if fails { identical(self, old self) }

  seen = tanks.holding(kind, @tank(kind).capacity, liters, known_at: @as_of)
    else fail MoreThanTheTankHolds {}
  @correct(kind, seen)
}

// Replaces a tank's estimate with what was found. If the household has used more than was
// estimated, that has passed through the other tank too. If it has used less, the other tank is
// left as it is, since a visit that's early does less harm than one that's late.
fn Estimate.correct(edit self, kind: Kind, found: Tank) {
  var other = @tank(tanks.other(kind))
  missed = min(max(@tank(kind).reserve - found.reserve, 0), @most_use_since(other.known_at))
  other.reserve -= min(missed, other.reserve)
  (water, sewage) = if kind == :water { (found, other) } else { (other, found) }
  @water = water
  @sewage = sewage
}

// In drops. A larger surprise than this means that an earlier level was wrong, and says nothing
// about a tank that was seen at `time`. A home that's vacant now may not have been then.
fn Estimate.most_use_since(self, time: Seconds) -> Int {
  (@as_of - time) * max(@residents, 1) * usage.max_daily_use
}

// ## Visits

// A metered delivery or pump-out. It's complete if it left the water tank full, or the sewage tank
// empty. `taps_stopped` is true if the driver found them so on arrival.
pub data Visit { kind: Kind, liters: Liters, is_complete: Bool, taps_stopped: Bool = false }

// A partial visit moves the level by the metered liters. If that would reach full or empty, it's
// left short by half of what the meter leaves of the capacity, rounded up to a liter.
spec fn is_partly_served(before: Tank, after: Tank, liters: Int) -> Bool {
  if liters > 0 and liters >= before.visit_liters() {
    after.reserve == (after.capacity - after.visit_liters()) * 86_400
      and 0 <= after.visit_liters() * 2 - (after.capacity - liters) <= 1
  } else {
    after.reserve == before.reserve + liters * 86_400
  }
}

// The claims go through what's refused, the visited tank, the other tank, the home's wait and its
// daily use, in that order.
pub fn Estimate.record_visit(edit self, visit: Visit) {
  // Only more than a tankful is refused, and that changes nothing.
  claim fails == (visit.liters > (old self).tank(visit.kind).capacity)
  claim if fails { identical(self, old self) }

  // The visited tank. A driver who says that the job isn't done is believed, unless the meter shows
  // a whole tankful.
  claim if succeeds and visit.is_complete { @tank(visit.kind).visit_liters() == 0 }
  claim if succeeds and not visit.is_complete {
    is_partly_served((old self).tank(visit.kind), @tank(visit.kind), visit.liters)
  }

  claim if not visit.is_complete and 0 < visit.liters < @tank(visit.kind).capacity {
    @tank(visit.kind).level(visit.kind) != if visit.kind == :water { @water.capacity } else { 0 }
  }

  // Only a complete visit sees its level, and so restarts the limit on what it's charged.
  claim if succeeds {
    @tank(visit.kind).known_at
      == if visit.is_complete { @as_of } else { (old self).tank(visit.kind).known_at }
  }

  // The other tank never looks better. Only the meter counts against it, and never a guess.
  claim @tank(tanks.other(visit.kind)).reserve <= (old self).tank(tanks.other(visit.kind)).reserve
  claim if succeeds {
    room = @tank(visit.kind).capacity - visit.liters
    charges_other_tank(old self, self, visit.kind, room * 86_400)
  }

  // The wait. A visit never changes when the taps stopped, unless they run again. And they do,
  // after a single liter, if only this tank had stopped them.
  claim is_same_home(old self, self)
  claim if (old self).is_without_service() and @is_without_service() {
    @stops_at() == (old self).stops_at()
  }

  claim if succeeds
      and visit.liters > 0
      and (old self).tank(visit.kind).reserve == 0
      and (old self).tank(tanks.other(visit.kind)).reserve > 0 {
    not @is_without_service()
  }

  // Taps that were found stopped haven't run on end since before this visit.
  claim if succeeds and visit.taps_stopped and @residents > 0 {
    if @wait is some(wait) { wait.last_stopped_at == @as_of }
  } else {
    @wait == old @wait
  }

  // The daily use. A household that's found without service is never taken to need less.
  claim if succeeds { learns_from(old self, self, visit) }
  claim if visit.taps_stopped and @residents > 0 { @daily_use >= old @daily_use }

  // Unless stopped taps were reported, it never rises past what the meter shows over all the time
  // between fills, rounded up.
  claim if @daily_use > old @daily_use and not visit.taps_stopped and old @reported_stop is none {
    (old self).sample is some(sample)
      and (@daily_use - 1) * sample.time.total() < (sample.liters + visit.liters) * 86_400
  }

  if visit.liters > @tank(visit.kind).capacity { fail MoreThanTheTankHolds {} }
  if visit.taps_stopped { @note_stopped_taps() }
  @correct_by_meter(visit)
  @serve_tank(visit)
  if visit.kind == :water { @learn_from(visit) }
}

// This goes by the estimate as the driver arrived, so it has to come before the meter is read.
fn Estimate.note_stopped_taps(edit self) {
  if @residents == 0 { return }
  if edit @wait is some(wait) { wait.last_stopped_at = @as_of }

  // A stop that was foreseen doesn't replace an earlier one that wasn't.
  @reported_stop = if @is_without_service() { @reported_stop else :foreseen } else { :unforeseen }
}

// The meter shows the most that the reserve can have been on arrival, and after a complete visit,
// exactly what it was. A partial visit doesn't see the level.
fn Estimate.correct_by_meter(edit self, visit: Visit) {
  tank = @tank(visit.kind)
  most = (tank.capacity - visit.liters) * drops_per_liter
  if visit.is_complete {
    @correct(visit.kind, Tank { ..tank, reserve: most, known_at: @as_of })
  } else if most < tank.reserve {
    @correct(visit.kind, Tank { ..tank, reserve: most })
  }
}

fn Estimate.serve_tank(edit self, visit: Visit) {
  edit served = if visit.kind == :water { @water } else { @sewage }
  served.reserve += visit.liters * drops_per_liter
  if not visit.is_complete and visit.liters > 0 and served.visit_liters() == 0 {
    served.reserve -= guess_undone(served.capacity, visit.liters) * drops_per_liter
  }
}

// The driver says that there's more to do, and the meter can't tell how many liters. So guess
// halfway between none and the most that there can be.
fn guess_undone(capacity: Capacity, metered: Liters) -> Int { (capacity - metered).ceil_div(2) }

// ## Learning the daily use
// This says when a sample ends and a report counts. usage.stet says what the new figure is.

// A sample ends with a full tank. One that's still too short goes on to the next.
fn Estimate.learn_from(edit self, delivery: Visit) {
  if edit @sample is some(sample) { sample.liters += delivery.liters }
  if not delivery.is_complete { return }

  if @sample is some(sample) {
    if not sample.is_long_enough() { return }
    @daily_use = usage.revised(@daily_use, sample, @reported_stop.take())
  }

  @sample = Sample {}
}

// Only a fill changes the daily use, by all the water delivered since an earlier fill, and only
// once the taps have run for a person's day. That uses up any report of stopped taps.
spec fn learns_from(before: Estimate, after: Estimate, visit: Visit) -> Bool {
  is_fill = visit.kind == :water and visit.is_complete
  stop = stop_reported_by(before, visit)
  sample = before.sample else {
    return after.daily_use == before.daily_use
      and after.reported_stop == stop
      and after.sample == if is_fill { some(Sample {}) } else { none }
  }

  liters = sample.liters + if visit.kind == :water { visit.liters } else { 0 }
  next = after.sample else return false
  if is_fill and sample.time.running >= 24 * 3_600 {
    usage.is_revision(before.daily_use, after.daily_use, liters, sample.time, stop)
      and after.reported_stop is none
      and next == Sample {}
  } else {
    after.daily_use == before.daily_use
      and after.reported_stop == stop
      and next.liters == liters
      and next.time == sample.time
  }
}

// What drivers have reported since the daily use was last revised, up to and including this visit.
spec fn stop_reported_by(before: Estimate, visit: Visit) -> ReportedStop? {
  if not visit.taps_stopped or before.residents == 0 { return before.reported_stop }
  if before.water.reserve > 0 and before.sewage.reserve > 0 { return :unforeseen }
  before.reported_stop else :foreseen
}

// ## What a report can't cost a household

// Of two homes that are otherwise alike, the first is thought to use at least as much, and has at
// least as much reported that will raise that.
spec fn is_no_better_off(home: Estimate, other: Estimate) -> Bool {
  home.water == other.water
    and home.sewage == other.sewage
    and home.as_of == other.as_of
    and home.residents == other.residents
    and home.daily_use >= other.daily_use
    and usage.least_quarters(home.reported_stop) >= usage.least_quarters(other.reported_stop)
}

// Compares a home with one that lacks this visit's report, or an earlier one, or both. So it also
// covers the later fill at which a report counts.
pub fn reporting_a_stop_never_flatters(
  home: Estimate,
  visit: Visit,
  lacks_this_report: Bool,
  lacks_earlier_report: Bool,
) -> ProofOnly<Bool> {
  claim if succeeds { result }

  var reported = copy home, silent = copy home
  if lacks_earlier_report { silent.reported_stop = none }
  reported.record_visit(visit)
  silent.record_visit(Visit { ..visit, taps_stopped: visit.taps_stopped and not lacks_this_report })
  proof_only(is_no_better_off(reported, silent))
}

// Until its next report, such a home never has more water, less sewage or more time.
pub proof fn more_use_never_looks_better(
  home: Estimate,
  other: Estimate,
  now: Seconds,
  seconds: Seconds,
) {
  require is_no_better_off(home, other)

  claim every kind: Kind {
    home.at(now).tank(kind).reserve <= other.at(now).tank(kind).reserve
  }

  claim if other.at(now).stops_within(seconds) { home.at(now).stops_within(seconds) }
}

// `helped` is a home without service, after any report that has left it occupied and with under 12
// hours of water or of room. Whenever its taps have stopped again, it has the place that it had.
pub proof fn a_little_service_costs_no_place(
  home: Estimate,
  helped_at: Seconds,
  helped: Estimate,
  now: Seconds,
) {
  require home.at(helped_at).is_without_service()
  require helped.as_of == home.at(helped_at).as_of and helped.wait == home.at(helped_at).wait
  require helped.remaining() is some(left) and left.seconds < 12 * 3_600

  claim if helped.at(now).is_without_service() {
    helped.at(now).waiting_since() == home.at(helped_at).waiting_since()
  }
}
