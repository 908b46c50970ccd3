// Homes as they're stored and shown. A row has the estimate as of its last report, and reading it
// brings that up to date, so nothing has to run between requests.
import error
import json { Json }
import sql { Row }
import time { Timestamp }
import server/db { Tx }
import server/row
import server/row_ids { Id }
import ./access { Homes }
import ./estimates { Estimate, MoreThanTheTankHolds, Residents, Wait }
import ./tanks { Capacity, Drops, Kind, Liters, Tank }
import ./times { Seconds }
import ./usage { DailyUse, PersonSeconds, ReportedStop, Sample }

pub data Home { id: Int, address: Text, estimate: Estimate }

// ## Rows

pub data Columns is Row {
  address: Text,
  as_of: Moment,
  residents: Residents,
  daily_use: DailyUse,
  water_capacity: Capacity,
  water_reserve: Drops,
  water_known_at: Moment,
  sewage_capacity: Capacity,
  sewage_reserve: Drops,
  sewage_known_at: Moment,
  served_until: Moment,
  sample_liters: Size?,
  sample_person_seconds: Size?,         // Only the time that the taps were thought to run.
  sample_stopped_person_seconds: Size,  // It's 0 if there's no sample.
  reported_stop: ReportedStop?,
  waiting_since: Moment?,
  last_stopped_at: Moment?,
}

pub data Stored is Row { id: Int, columns: Columns }

fn Columns.new(address: Str, estimate: Estimate) -> Columns {
  // Any estimate can be stored, and reads back as it was.
  claim never panics
  claim result.estimate() == estimate and result.address == address

  Columns {
    address,
    as_of: Moment.from_seconds(estimate.as_of),
    residents: estimate.residents,
    daily_use: estimate.daily_use,
    water_capacity: estimate.water.capacity,
    water_reserve: estimate.water.reserve,
    water_known_at: Moment.from_seconds(estimate.water.known_at),
    sewage_capacity: estimate.sewage.capacity,
    sewage_reserve: estimate.sewage.reserve,
    sewage_known_at: Moment.from_seconds(estimate.sewage.known_at),
    served_until: Moment.from_seconds(estimate.served_until),
    sample_liters: estimate.sample?.liters,
    sample_person_seconds: estimate.sample?.time.running,
    sample_stopped_person_seconds: estimate.sample?.time.stopped else 0,
    reported_stop: estimate.reported_stop,
    waiting_since: estimate.wait.map(wait => Moment.from_seconds(wait.since)),
    last_stopped_at: estimate.wait.map(wait => Moment.from_seconds(wait.last_stopped_at)),
  }
}

fn Columns.sample(self) -> Sample? {
  Sample {
    liters: try @sample_liters,
    time: PersonSeconds {
      running: try @sample_person_seconds,
      stopped: @sample_stopped_person_seconds,
    },
  }
}

fn Columns.wait(self) -> Wait? {
  Wait { since: (try @waiting_since).seconds(), last_stopped_at: (try @last_stopped_at).seconds() }
}

fn Columns.estimate(self) -> Estimate {
  Estimate {
    as_of: @as_of.seconds(),
    residents: @residents,
    daily_use: @daily_use,
    water: Tank {
      capacity: @water_capacity,
      reserve: @water_reserve,
      known_at: @water_known_at.seconds(),
    },
    sewage: Tank {
      capacity: @sewage_capacity,
      reserve: @sewage_reserve,
      known_at: @sewage_known_at.seconds(),
    },
    served_until: @served_until.seconds(),
    sample: @sample(),
    reported_stop: @reported_stop,
    wait: @wait(),
  }
}

pub fn Stored.at(self, time: Seconds) -> Home {
  claim result.id == @id and result.address == @columns.address
  claim result.estimate == @columns.estimate().at(time)

  Home { id: @id, address: @columns.address, estimate: @columns.estimate().at(time) }
}

pub fn all(edit tx: Tx, rows: access.HomeRows, time: Seconds) -> List<Home> {
  claim if succeeds {
    every home in result { home.estimate.as_of >= time }
  }

  tx.all<Stored>("select * from {rows} order by id").map(stored => stored.at(time))
}

pub fn add(edit tx: Tx, rows: access.HomeRows, address: Str, estimate: Estimate) -> Home {
  tx.insert(rows, Columns(address, estimate))
  id = row.required(tx.one<Int>("select id from {rows} where address = {address}"))
  Home { id, address, estimate }
}

// Brings a home up to date, changes it and saves it. Fails with 404 if it isn't among `rows`.
pub fn update(
  edit tx: Tx,
  rows: access.HomeRows,
  id: Int,
  change: pure fn(edit Home) fails error.Error | MoreThanTheTankHolds,
) -> Home {
  // The home that's returned is the one that was sent to be saved.
  claim if succeeds {
    last Tx.save<Homes, sql.Everyone, Stored>(_, _, _, saved) returned _
      and saved.id == id
      and saved.columns == Columns(result.address, result.estimate)
  }

  before = error.found(tx.find_for_update<Stored>(rows, id))
  var home = before.at(times.now())
  change(edit home) catch MoreThanTheTankHolds(_) {
    fail error.conflict("that's more than the home's tank holds", code: "over_tank_capacity")
  }

  tx.save(rows, before, Stored { id, columns: Columns(home.address, home.estimate) })
  home
}

// ## Replies

pub data TankView is Json { capacity: Capacity, liters: Liters }

// The last three are null for a vacant home.
pub data View {
  id: Id<Homes>,
  address: Text,
  residents: Residents,
  daily_liters_per_person: DailyUse,
  water: TankView,
  sewage: TankView,
  is_without_service: Bool,
  seconds_left: Seconds?,
  limiting_tank: Kind?,
  taps_stop_at: Timestamp?,  // It's in the past if they've stopped.
}

pub View is Json { writes_null = true }

// Every field of the view is this home's.
pub spec fn View.shows(self, home: Home) -> Bool {
  estimate = home.estimate
  @id.value == home.id
    and @address == home.address
    and @residents == estimate.residents
    and @daily_liters_per_person == estimate.daily_use
    and @water.capacity == estimate.water.capacity
    and @water.liters == estimate.water.level(:water)
    and @sewage.capacity == estimate.sewage.capacity
    and @sewage.liters == estimate.sewage.level(:sewage)
    and @is_without_service == estimate.is_without_service()
    and @seconds_left == estimate.remaining()?.seconds
    and @limiting_tank == estimate.remaining()?.tank
    and times.is_optional_time(@taps_stop_at, estimate.stops_at())
}

pub fn Home.view(self) -> View {
  claim result.shows(self)

  // Nobody is shown a second more than the liters on the same screen could give them. Those are
  // rounded, so they may be up to a liter short.
  claim if result.seconds_left is some(seconds) {
    used = (seconds - 1) * result.residents * result.daily_liters_per_person
    used < (result.water.liters + 1) * 86_400
      and used < (result.sewage.capacity - result.sewage.liters + 1) * 86_400
  }

  claim result.is_without_service == (result.seconds_left == some(0))

  estimate = @estimate
  left = estimate.remaining()
  View {
    id: Id<Homes>(@id),
    address: @address,
    residents: estimate.residents,
    daily_liters_per_person: estimate.daily_use,
    water: TankView { capacity: estimate.water.capacity, liters: estimate.water.level(:water) },
    sewage: TankView { capacity: estimate.sewage.capacity, liters: estimate.sewage.level(:sewage) },
    is_without_service: estimate.is_without_service(),
    seconds_left: left?.seconds,
    limiting_tank: left?.tank,
    taps_stop_at: estimate.stops_at().map(time => times.timestamp(time)),
  }
}
