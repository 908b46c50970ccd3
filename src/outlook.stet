// Which homes won't last if no truck comes for a while, as in a blizzard.
import json { Json }
import server/db { Tx }
import server/http
import server/verbs { Verbs }
import ./access { Crew }
import ./blizzards { Hours }
import ./homes { Home }
import ./tanks { Kind, Seconds }

pub fn add_routes(edit router: http.Router<Text>) { router.query("GET /outlook", show_outlook) }

// The homes whose taps stop within `seconds`, soonest first.
fn at_risk(town: [Home], seconds: Seconds) -> List<Home> {
  claim every home in town { result.has(home) == home.estimate.stops_within(seconds) }

  town
    .filter(home => home.estimate.stops_within(seconds))
    .sorted_by(home => home.estimate.stops_at() else panic("a vacant home's taps never stop"))
}

data Forecast is http.Query { hours: Hours }

data AtRisk is Json {
  home: homes.View,
  needs: List<Kind>,           // The tanks that won't last. Serving just one of two isn't enough.
  seconds_if_served: Seconds,  // How long it would last after a fill and a pump-out.
  lasts_if_served_now: Bool,
}

data Outlook is Json { items: List<AtRisk> }

fn describe(home: Home, seconds: Seconds) -> AtRisk {
  estimate = home.estimate
  seconds_if_served = min(estimate.served_tank_lasts(:water), estimate.served_tank_lasts(:sewage))
  AtRisk {
    home: home.view(),
    needs: Kind.all.filter(kind => estimate.tank_lasts(kind) is some(lasts) and lasts <= seconds),
    seconds_if_served,
    lasts_if_served_now: seconds_if_served > seconds,
  }
}

fn show_outlook(crew: Crew, edit tx: Tx, forecast: Forecast) -> Outlook {
  seconds = forecast.hours * 3_600
  town = homes.all(edit tx, access.homes(crew.caller), homes.now())
  Outlook { items: at_risk(town, seconds).map(home => describe(home, seconds)) }
}
