// Which homes won't last if no truck comes for a while, as in a blizzard.
import json { Json }
import server/db { Tx }
import server/http
import server/verbs { Verbs }
import ./access { Crew }
import ./blizzards { Hours }
import ./homes { Home }
import ./tanks { Kind }
import ./times { Seconds }

pub fn add_routes(edit router: http.Router<Text>) { router.query("GET /outlook", show_outlook) }

// The homes whose taps stop within `seconds`, soonest first.
fn at_risk(homes: [Home], seconds: Seconds) -> List<Home> {
  claim every home in homes { result.has(home) == home.estimate.stops_within(seconds) }
  claim is_permutation(result, homes.filter(home => home.estimate.stops_within(seconds)))
  claim every later in 0..result.size {
    every earlier in 0..later {
      (result[earlier].estimate.stops_at() else 0) <= (result[later].estimate.stops_at() else 0)
    }
  }

  homes
    .filter(home => home.estimate.stops_within(seconds))
    .sorted_by(home => home.estimate.stops_at() else panic("a vacant home's taps never stop"))
}

data Forecast is http.Query { hours: Hours }

data AtRisk is Json {
  home: homes.View,
  needs: List<Kind>,           // The tanks that won't last. Serving just one of two isn't enough.
  seconds_if_served: Seconds,  // How long it would last after a fill and a pump-out.
  lasts_if_served_now: Bool,
}

data Outlook is Json { items: List<AtRisk> }

// In terms of what the household would use in that time, and not of how long its tanks last.
spec fn AtRisk.describes(self, home: Home, seconds: Seconds) -> Bool {
  estimate = home.estimate
  rate = estimate.residents * estimate.daily_use
  smaller_tank = min(estimate.water.capacity, estimate.sewage.capacity) * 86_400
  @home.shows(home)
    and @needs.has(:water) == (estimate.water.reserve <= seconds * rate)
    and @needs.has(:sewage) == (estimate.sewage.reserve <= seconds * rate)
    and (@seconds_if_served - 1) * rate < smaller_tank <= @seconds_if_served * rate
    and @lasts_if_served_now == (seconds * rate < smaller_tank)
}

fn describe(home: Home, seconds: Seconds) -> AtRisk {
  claim result.describes(home, seconds)

  estimate = home.estimate
  seconds_if_served = min(estimate.served_tank_lasts(:water), estimate.served_tank_lasts(:sewage))
  AtRisk {
    home: home.view(),
    needs: Kind.all.filter(kind => estimate.tank_lasts(kind) is some(lasts) and lasts <= seconds),
    seconds_if_served,
    lasts_if_served_now: seconds_if_served > seconds,
  }
}

fn Outlook.new(homes: [Home], hours: Hours) -> Outlook {
  claim result.items.size == at_risk(homes, hours * 3_600).size
  claim every at, home in at_risk(homes, hours * 3_600) {
    result.items[at].describes(home, hours * 3_600)
  }

  // No home that would run out is missing, and the dispatcher is told what to send to each.
  claim every home in homes {
    if home.estimate.stops_within(hours * 3_600) {
      any item in result.items { item.home.id.value == home.id and not item.needs.is_empty() }
    }
  }

  seconds = hours * 3_600
  Outlook { items: at_risk(homes, seconds).map(home => describe(home, seconds)) }
}

fn show_outlook(crew: Crew, edit tx: Tx, forecast: Forecast) -> Outlook {
  claim before homes.all(_, _, time) { last times.now returned now and time == now }
  claim if succeeds {
    last homes.all returned found and result == Outlook(found, forecast.hours)
  }

  Outlook(homes.all(edit tx, access.homes(crew.caller), times.now()), forecast.hours)
}
