// The routes that register homes, show them, and take their residents' reports.
import error
import json { Json }
import server/db { Page, Tx }
import server/http { Created, SignedIn }
import server/owned
import server/verbs { Verbs }
import ./access { Dispatcher }
import ./estimates { Estimate, Residents }
import ./homes { Stored, View }
import ./logbook { Event, Report }
import ./tanks { Capacity, Kind, Liters, Tank }
import ./times { Seconds }
import ./usage { DailyUse }

pub fn add_routes(edit router: http.Router<Text>) {
  router.read("GET /homes", list_homes)
  router.read("GET /homes/:id", show_home)
  router.change("POST /homes", add_home)
  router.change("PUT /homes/:id", survey_again)
  router.change("PUT /homes/:id/household", report_household)
  router.change("POST /homes/:id/readings", report_reading)
}

fn list_homes(user: SignedIn<Text>, paging: owned.Wanted<200>) -> Page<View> {
  page = db.page<Stored>(access.homes(user), "id", paging.page())
  now = times.now()
  Page { items: page.items.map(stored => stored.at(now).view()), next: page.next }
}

fn show_home(user: SignedIn<Text>, id: Int) -> View {
  error.found(db.find<Stored>(access.homes(user), id)).at(times.now()).view()
}

type Address = Text where 1 <= it.char_count() <= 200

data SurveyedTank is Json { capacity: Capacity, liters: Liters }

// A home as the dispatcher finds it.
data Survey is Json {
  address: Address,
  residents: Residents,
  daily_liters_per_person: DailyUse? = none,
  water: SurveyedTank,
  sewage: SurveyedTank,
}

fn SurveyedTank.tank(self, kind: Kind, now: Seconds) -> Tank {
  error.check_field(
    "{kind.name}.liters",
    tanks.holding(kind, @capacity, @liters, known_at: now),
    "is more than the tank holds",
  )
}

fn Survey.estimate(self, now: Seconds, assumed_use: DailyUse) -> Estimate {
  claim fails == (@water.liters > @water.capacity or @sewage.liters > @sewage.capacity)
  claim if succeeds {
    result.water.capacity == @water.capacity
      and result.water.level(:water) == @water.liters
      and result.sewage.capacity == @sewage.capacity
      and result.sewage.level(:sewage) == @sewage.liters
  }

  claim if succeeds {
    result.as_of == now and result.water.known_at == now and result.sewage.known_at == now
  }

  claim if succeeds {
    result.residents == @residents
      and result.daily_use == (@daily_liters_per_person else assumed_use)
      and result.sample is none
      and result.reported_stop is none
  }

  // A home that's registered dry goes behind those that were already waiting.
  claim if succeeds and result.is_without_service() {
    result.stops_at() == some(now) and result.waiting_since() == some(now)
  }

  Estimate {
    as_of: now,
    residents: @residents,
    daily_use: @daily_liters_per_person else assumed_use,
    water: @water.tank(:water, now),
    sewage: @sewage.tank(:sewage, now),
    served_until: now,
  }
}

fn Survey.report(self, home_id: Int) -> Report {
  Report { event: :survey, home_id, residents: @residents }
}

// An address that's taken gets 409, from its unique key.
fn add_home(dispatcher: Dispatcher, edit tx: Tx, survey: Survey) -> Created<View> {
  estimate = survey.estimate(times.now(), assumed_use: usage.typical_daily_use)
  home = homes.add(edit tx, access.homes_for_dispatcher(dispatcher), survey.address, estimate)
  logbook.add(http.caller_of_staff(dispatcher), edit tx, survey.report(home.id))
  Created(home.view())
}

// The levels start afresh, as after a tank is replaced. A home that's waiting keeps its place in
// line.
fn survey_again(dispatcher: Dispatcher, edit tx: Tx, id: Int, survey: Survey) -> View {
  updated = homes.update(edit tx, access.homes_for_dispatcher(dispatcher), id, home => {
    home.address = survey.address
    home.estimate = Estimate {
      ..survey.estimate(home.estimate.as_of, assumed_use: home.estimate.daily_use),
      served_until: home.estimate.served_until,
      wait: home.estimate.wait,
    }
  })

  logbook.add(http.caller_of_staff(dispatcher), edit tx, survey.report(id))
  updated.view()
}

data Household is Json { residents: Residents }

fn report_household(user: SignedIn<Text>, edit tx: Tx, id: Int, household: Household) -> View {
  updated = homes.update(edit tx, access.homes(user), id, home => {
    home.estimate.residents = household.residents
  })

  logbook.add(user, edit tx, Report {
    event: :household,
    home_id: id,
    residents: household.residents,
  })

  updated.view()
}

data Reading is Json { tank: Kind, liters: Liters }

fn report_reading(user: SignedIn<Text>, edit tx: Tx, id: Int, reading: Reading) -> View {
  updated = homes.update(edit tx, access.homes(user), id, home => {
    home.estimate.record_reading(reading.tank, reading.liters)
  })

  event: Event = match reading.tank {
    :water => :water_reading
    :sewage => :sewage_reading
  }

  logbook.add(user, edit tx, Report { event, home_id: id, liters: reading.liters })
  updated.view()
}
