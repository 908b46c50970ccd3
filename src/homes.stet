// Homes as they're stored and shown. A row has the estimate as of its last report, and reading it
// brings that up to date, so nothing has to run between requests.
import error
import json { Json }
import sql { Row }
import time { Timestamp }
import server/db { Tx }
import server/row
import server/row_ids { Id }
import ./access { Homes }
import ./estimates { Estimate, MoreThanTheTankHolds, Residents }
import ./tanks { Capacity, Drops, Kind, Liters, Seconds, Tank }
import ./usage { DailyUse, Sample }

pub data Home { id: Int, address: Text, estimate: Estimate }

pub fn now() -> Seconds { Clock.now().seconds() }

// ## Rows

pub data Columns is Row {
  address: Text,
  as_of: Moment,
  residents: Residents,
  daily_use: DailyUse,
  water_capacity: Capacity,
  water_reserve: Drops,
  water_known_at: Moment,
  sewage_capacity: Capacity,
  sewage_reserve: Drops,
  sewage_known_at: Moment,
  served_until: Moment,
  sample_liters: Size?,
  sample_person_seconds: Size?,
}

pub data Stored is Row { id: Int, columns: Columns }

fn Columns.new(address: Str, estimate: Estimate) -> Columns {
  Columns {
    address,
    as_of: Moment.from_seconds(estimate.as_of),
    residents: estimate.residents,
    daily_use: estimate.daily_use,
    water_capacity: estimate.water.capacity,
    water_reserve: estimate.water.reserve,
    water_known_at: Moment.from_seconds(estimate.water.known_at),
    sewage_capacity: estimate.sewage.capacity,
    sewage_reserve: estimate.sewage.reserve,
    sewage_known_at: Moment.from_seconds(estimate.sewage.known_at),
    served_until: Moment.from_seconds(estimate.served_until),
    sample_liters: estimate.sample?.liters,
    sample_person_seconds: estimate.sample?.person_seconds,
  }
}

fn Columns.sample(self) -> Sample? {
  Sample { liters: try @sample_liters, person_seconds: try @sample_person_seconds }
}

fn Columns.estimate(self) -> Estimate {
  Estimate {
    as_of: @as_of.seconds(),
    residents: @residents,
    daily_use: @daily_use,
    water: Tank {
      capacity: @water_capacity,
      reserve: @water_reserve,
      known_at: @water_known_at.seconds(),
    },
    sewage: Tank {
      capacity: @sewage_capacity,
      reserve: @sewage_reserve,
      known_at: @sewage_known_at.seconds(),
    },
    served_until: @served_until.seconds(),
    sample: @sample(),
  }
}

pub fn Stored.at(self, time: Seconds) -> Home {
  Home { id: @id, address: @columns.address, estimate: @columns.estimate().at(time) }
}

pub fn all(edit tx: Tx, rows: access.HomeRows, time: Seconds) -> List<Home> {
  tx.all<Stored>("select * from {rows} order by id").map(stored => stored.at(time))
}

pub fn add(edit tx: Tx, rows: access.HomeRows, address: Str, estimate: Estimate) -> Home {
  tx.insert(rows, Columns(address, estimate))
  id = row.required(tx.one<Int>("select id from {rows} where address = {address}"))
  Home { id, address, estimate }
}

// Brings a home up to date, changes it and saves it. Fails with 404 if it isn't among `rows`.
pub fn update(
  edit tx: Tx,
  rows: access.HomeRows,
  id: Int,
  change: pure fn(edit Home) fails error.Error | MoreThanTheTankHolds,
) -> Home {
  before = error.found(tx.find_for_update<Stored>(rows, id))
  var home = before.at(now())
  change(edit home) catch MoreThanTheTankHolds(_) {
    fail error.conflict("that's more than the home's tank holds", code: "over_tank_capacity")
  }

  tx.save(rows, before, Stored { id, columns: Columns(home.address, home.estimate) })
  home
}

// ## Replies

pub data TankView is Json { capacity: Capacity, liters: Liters }

// The last three are null for a vacant home.
pub data View {
  id: Id<Homes>,
  address: Text,
  residents: Residents,
  daily_liters_per_person: DailyUse,
  water: TankView,
  sewage: TankView,
  is_without_service: Bool,
  seconds_left: Seconds?,
  limiting_tank: Kind?,
  taps_stop_at: Timestamp?,  // It's in the past if they've stopped.
}

pub View is Json { writes_null = true }

pub fn timestamp(time: Int) -> Timestamp { Timestamp.of(Moment.from_seconds(time)) }

pub fn Home.view(self) -> View {
  estimate = @estimate
  left = estimate.remaining()
  View {
    id: Id<Homes>(@id),
    address: @address,
    residents: estimate.residents,
    daily_liters_per_person: estimate.daily_use,
    water: TankView { capacity: estimate.water.capacity, liters: estimate.water.level(:water) },
    sewage: TankView { capacity: estimate.sewage.capacity, liters: estimate.sewage.level(:sewage) },
    is_without_service: estimate.is_without_service(),
    seconds_left: left?.seconds,
    limiting_tank: left?.tank,
    taps_stop_at: estimate.stops_at().map(time => timestamp(time)),
  }
}
