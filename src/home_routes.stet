// The routes that register homes and show them.
import error
import json { Json }
import server/db { Page, Tx }
import server/http { Created, SignedIn }
import server/owned
import server/verbs { Verbs }
import ./access { Dispatcher }
import ./estimates { Estimate, Residents }
import ./homes { Stored, View }
import ./tanks { Capacity, Kind, Liters, Seconds, Tank }
import ./usage { DailyUse }

pub fn add_routes(edit router: http.Router<Text>) {
  router.read("GET /homes", list_homes)
  router.read("GET /homes/:id", show_home)
  router.change("POST /homes", add_home)
}

fn list_homes(user: SignedIn<Text>, paging: owned.Wanted<200>) -> Page<View> {
  page = db.page<Stored>(access.homes(user), "id", paging.page())
  now = homes.now()
  Page { items: page.items.map(stored => stored.at(now).view()), next: page.next }
}

fn show_home(user: SignedIn<Text>, id: Int) -> View {
  error.found(db.find<Stored>(access.homes(user), id)).at(homes.now()).view()
}

type Address = Text where 1 <= it.char_count() <= 200

data SurveyedTank is Json { capacity: Capacity, liters: Liters }

// A home as the dispatcher finds it.
data Survey is Json {
  address: Address,
  residents: Residents,
  daily_liters_per_person: DailyUse = 100,
  water: SurveyedTank,
  sewage: SurveyedTank,
}

fn SurveyedTank.tank(self, kind: Kind, now: Seconds) -> Tank {
  error.check_field(
    "{kind.name}.liters",
    tanks.holding(kind, @capacity, @liters, known_at: now),
    "is more than the tank holds",
  )
}

fn Survey.estimate(self, now: Seconds) -> Estimate {
  Estimate {
    as_of: now,
    residents: @residents,
    daily_use: @daily_liters_per_person,
    water: @water.tank(:water, now),
    sewage: @sewage.tank(:sewage, now),
    served_until: now,
  }
}

// An address that's taken gets 409, from its unique key.
fn add_home(dispatcher: Dispatcher, edit tx: Tx, survey: Survey) -> Created<View> {
  rows = access.homes_for_dispatcher(dispatcher)
  Created(homes.add(edit tx, rows, survey.address, survey.estimate(homes.now())).view())
}
