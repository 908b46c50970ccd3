// The steps that the scenes share. Unless one takes a caller, it's the admin who acts.
import json { Json }
import time
import server/scenarios { Reply, TestClient, as_user, kill, start, wait }
import ../main { admin_token }

// ## Callers

pub fn with_token(name: Str, token: Str) -> TestClient {
  as_user(name).with_header("authorization", "Bearer {token}")
}

pub fn admin() -> TestClient { with_token("admin", admin_token) }

fn sign_up(name: Str, body: Str) -> TestClient {
  id = admin().post("/accounts", body).int_at("id")
  with_token(name, admin().post("/accounts/{id}/token", "").text_at("token"))
}

pub fn add_driver(name: Str = "dan") -> TestClient {
  sign_up(name, json.object().put("name", name).put("role", "driver").finish())
}

pub fn add_dispatcher(name: Str) -> TestClient {
  sign_up(name, json.object().put("name", name).put("role", "dispatcher").finish())
}

pub fn add_resident(name: Str, home_id: Int) -> TestClient {
  sign_up(
    name,
    json.object().put("name", name).put("role", "resident").put("home_id", home_id).finish(),
  )
}

// ## Time
// A scene begins on Monday 2027-03-01 at 09:00 UTC. That's 04:00 in the town, whose own time
// (UTC-05:00) goes with the name of a day.

// Time passes quickest while the server is off, and this shows that nothing depends on it running.
pub fn skip(time: Duration) {
  kill()
  wait(time)
  start([])
}

pub fn skip_to(day: Str, since_midnight: Duration) {
  monday = time.parse("2027-03-01T00:00:00-05:00") else panic("it's a time")
  days = day_names.find(day) else panic("that's no day")
  skip(monday + 24h * days + since_midnight - Clock.now())
}

const day_names: [Str] = ["Mon", "Tue", "Wed", "Thu", "Fri", "Sat", "Sun"]

// As in "Mon 08:00", or "Mon+1 08:00" in the week after.
pub fn local(stamp: Str) -> Text {
  moment = (time.parse(stamp) else panic("that's no time")) - 5h
  days = time.days_between(time.Date { year: 2027, month: 3, day: 1 }, time.date(moment))
  week = if days >= 7 { "+{days / 7}" } else { "" }
  "{day_names[days % 7]}{week} {time.format(moment)[11..19].trim_suffix(":00")}"
}

// ## Homes

// The liters in a tank, and its capacity.
pub type Level = (Int, Int)

// Each person uses 100 liters a day.
fn survey_of(address: Str, water: Level, sewage: Level, residents: Int) -> Text {
  json.object()
    .put("address", address)
    .put("residents", residents)
    .object("water", json.object().put("capacity", water.1).put("liters", water.0))
    .object("sewage", json.object().put("capacity", sewage.1).put("liters", sewage.0))
    .finish()
}

pub fn add_home_with(address: Str, water: Level, sewage: Level, residents: Int = 4) -> Int {
  admin().post("/homes", survey_of(address, water, sewage, residents)).int_at("id")
}

// Its tanks hold 1,000 and 1,200 liters.
pub fn survey(address: Str, water: Int, sewage: Int, residents: Int = 4) -> Text {
  survey_of(address, (water, 1_000), (sewage, 1_200), residents)
}

pub fn add_home(address: Str, water: Int, sewage: Int, residents: Int = 4) -> Int {
  admin().post("/homes", survey(address, water, sewage, residents)).int_at("id")
}

// Homes named A to Z and then AA, BB and so on, each with six people, who use 25 liters an hour.
// Their tanks of this kind hold these liters, and their other tanks will last for months.
pub fn add_families(kind: Str, contents: [Int], capacity: Int = 1_200) {
  first = admin().get("/homes").int_at("items.size")
  for at, liters in contents {
    number = first + at
    address = "{Char(u8('A' + number % 26))}".repeat(number / 26 + 1)
    _ = if kind == "water" {
      add_home_with(address, (liters, capacity), (0, 100_000), residents: 6)
    } else {
      add_home_with(address, (100_000, 100_000), (liters, capacity), residents: 6)
    }
  }
}

// The liters of water and of sewage in a home.
pub fn levels(home: Reply) -> (Int, Int) {
  (home.int_at("water.liters"), home.int_at("sewage.liters"))
}

// ## Trucks

pub fn add_truck(name: Str, kind: Str, capacity: Int, aboard: Int = 0) -> Int {
  body = json.object().put("name", name).put("kind", kind).put("capacity", capacity).finish()
  truck = admin().post("/trucks", body).int_at("id")
  if aboard > 0 { expect load(admin(), truck, aboard).status() == 201 }
  truck
}

pub fn take_off_duty(truck: Int) {
  expect admin().put("/trucks/{truck}/duty", `{"is_on_duty":false}`).status() == 200
}

pub fn schedule(
  days: [Str] = ["mon", "tue", "wed", "thu", "fri", "sat"],
  start: Str = "08:00-05:00",
  hours: Int = 10,
  per_home: Int = 12,
  per_trip: Int = 36,
) -> Text {
  json.object()
    .put("days", days)
    .put("start", start)
    .put("hours", hours)
    .put("minutes_per_home", per_home)
    .put("minutes_per_trip", per_trip)
    .finish()
}

pub fn set_schedule(truck: Int, body: Str) {
  expect admin().put("/trucks/{truck}/schedule", body).status() == 200
}

// It's ready for work, so a water truck is full and a sewage truck is empty.
pub fn add_scheduled_truck(
  name: Str,
  kind: Str,
  shifts: Str = schedule(),
  capacity: Int = 20_000,
) -> Int {
  truck = add_truck(name, kind, capacity, aboard: if kind == "water" { capacity } else { 0 })
  set_schedule(truck, shifts)
  truck
}

// The liters that a truck has loaded, delivered and drained, and has aboard.
pub fn books(truck: Int) -> List<Int> {
  reply = admin().get("/trucks/{truck}")
  ["loaded", "delivered", "drained", "aboard"].map(total => reply.int_at("cargo.{total}"))
}

// ## Records

pub fn load(driver: TestClient, truck: Int, liters: Int) -> Reply {
  driver.post("/trucks/{truck}/loads", json.object().put("liters", liters).finish())
}

pub fn drain(driver: TestClient, truck: Int, liters: Int) -> Reply {
  driver.post("/trucks/{truck}/drains", json.object().put("liters", liters).finish())
}

// `taps_stopped` is left out unless it's true, so most visits try its default.
fn visit_body(home: Int, liters: Int, outcome: Str, is_complete: Bool, taps_stopped: Bool) -> Text {
  body = json.object().put("home_id", home).put("liters", liters).put(outcome, is_complete)
  if taps_stopped { body.put("taps_stopped", true).finish() } else { body.finish() }
}

pub fn deliver(
  driver: TestClient,
  truck: Int,
  home: Int,
  liters: Int,
  filled: Bool = true,
  taps_stopped: Bool = false,
) -> Reply {
  driver.post(
    "/trucks/{truck}/deliveries",
    visit_body(home, liters, "filled", filled, taps_stopped),
  )
}

pub fn pump_out(
  driver: TestClient,
  truck: Int,
  home: Int,
  liters: Int,
  emptied: Bool = true,
  taps_stopped: Bool = false,
) -> Reply {
  driver.post(
    "/trucks/{truck}/pump-outs",
    visit_body(home, liters, "emptied", emptied, taps_stopped),
  )
}

pub fn daily_use(visit: Reply) -> Int { visit.int_at("home.daily_liters_per_person") }

pub fn events(log: Reply) -> List<Text> {
  List.filled_by(log.int_at("items.size"), i => log.text_at("items.{i}.event"))
}

pub fn announce_blizzard(
  hours: Int,
  starts_in_hours: Int? = none,
  by: TestClient = admin(),
) -> Reply {
  body = json.object().put("hours", hours)
  wait = starts_in_hours else return by.put("/blizzard", body.finish())
  by.put("/blizzard", body.put("starts_in_hours", wait).finish())
}

// ## Lists

data ShownHome { address: Text }
data ShownStep { place: Text, home: ShownHome?, liters: Int, aboard: Int, starts_at: Text? }
data ShownList is Json { steps: List<ShownStep> }

// What a step hasn't got is left out, and never null.
ShownStep is Json { null_is_none = false }

fn list_of(truck: Int) -> List<ShownStep> {
  json.decode<ShownList>(admin().get("/trucks/{truck}/list").body).steps
}

// The home's address, or else "plant" or "lagoon".
fn ShownStep.name(self) -> Text {
  expect (@place == "home") == (@home is not none)
  @home?.address else @place
}

// Each step's place, liters and what's then aboard, as in "House 1 500/1500".
pub fn steps_of(truck: Int) -> List<Text> {
  list_of(truck).map(step => "{step.name()} {step.liters}/{step.aboard}")
}

pub fn addresses_on(truck: Int) -> List<Text> {
  list_of(truck).filter(step => step.place == "home").map(step => step.name())
}

// Each step's place, start and liters, as in "A Mon 08:36 1140", or "A untimed 1140".
pub fn timed_steps(truck: Int) -> List<Text> {
  list_of(truck).map(step => {
    start = step.starts_at.map(stamp => local(stamp)) else "untimed"
    "{step.name()} {start} {step.liters}"
  })
}

// Of the home that a list starts with.
pub fn waiting_since(truck: Int) -> Text {
  admin().get("/trucks/{truck}/list").text_at("steps.0.home.waiting_since")
}

// Each tank, when it runs out, its truck and its visit, as in "C water Sun 05:36, 1 at Mon 08:00".
pub fn shortfall_now() -> List<Text> {
  reply = admin().get("/shortfall")
  List.filled_by(reply.int_at("items.size"), i => {
    (address, tank) = (reply.text_at("items.{i}.home.address"), reply.text_at("items.{i}.tank"))
    runs_out_at = reply.text_at("items.{i}.runs_out_at")
    visit = if reply.json_at("items.{i}.visit_at") == "null" {
      "null"
    } else {
      local(reply.text_at("items.{i}.visit_at"))
    }

    "{address} {tank} {local(runs_out_at)}, {reply.json_at("items.{i}.truck_id")} at {visit}"
  })
}
