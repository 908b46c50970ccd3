// The rules that the database keeps by itself, and data that an older program wrote.
import sql { Sql, Statement }
import server/db
import server/test_db
import ../main { with_old_data, with_server }
import ./helpers {
  add_home, add_truck, addresses_on, admin, books, daily_use, deliver, drain, load, skip,
  waiting_since,
}

with main

// ## The database's own rules

// Sends one transaction past the server, and returns the constraint or the rule that refused it.
fn refusal(statements: [Statement]) -> Text {
  with db.Pool = db.new_pool(), db.Db = test_db.of_scene() {
    db.transaction(tx => {
      for statement in statements { tx.execute(statement) }
    }) catch e {
      // Its name ends the message, as in "a value is invalid (violates load_fits)".
      return "{e.detail()}".trim_suffix(")").cut_last(' ').1 else "{e.detail()}"
    }
  }

  "accepted"
}

fn entry(event: Str, truck: Int?, home: Int?, liters: Int?) -> Statement {
  """
    insert into logbook (account_id, event, truck_id, home_id, liters)
    values (1, {event}, {truck}, {home}, {liters})
    """
}

type Total = loaded | delivered | drained

// The truck's four totals still add up afterward.
fn booking(truck: Int, total: Total, liters: Int) -> Statement {
  match total {
    :loaded =>
      "update truck set loaded = loaded + {liters}, aboard = aboard + {liters} where id = {truck}"
    :delivered => "update truck set delivered = delivered + {liters}, aboard = aboard - {liters} where id = {truck}"
    :drained =>
      "update truck set drained = drained + {liters}, aboard = aboard - {liters} where id = {truck}"
  }
}

test "the database refuses books that don't add up" {
  with_server(() => {
    truck = add_truck("W1", "water", 5_000)
    (some_water, too_much) = (entry("load", truck, none, 9), entry("load", truck, none, 5_001))
    expect refusal(["update truck set loaded = 9", some_water]) == "liters_add_up"
    expect refusal(["update truck set loaded = 5001, aboard = 5001", too_much]) == "load_fits"
    expect refusal(["update truck set loaded = 9, aboard = 9", some_water]) == "accepted"
    expect books(truck) == [9, 0, 0, 9]
  })
}

test "the database refuses books that differ from the logbook" {
  with_server(() => {
    (truck, other) = (add_truck("W1", "water", 5_000), add_truck("W2", "water", 5_000))
    (home, broken) = (add_home("House 1", 0, 0), "books_match_the_logbook")
    _ = load(admin(), truck, 100)
    for total in Total.all { expect refusal([booking(truck, total, 9)]) == broken }

    events: List<(Str, Int?, Total)> = [
      ("load", none, :loaded),
      ("pump_out", home, :loaded),
      ("delivery", home, :delivered),
      ("drain", none, :drained),
    ]

    for (event, at, counts_as) in events {
      nine_liters = entry(event, truck, at, 9)
      expect refusal([nine_liters]) == broken
      expect refusal([nine_liters, booking(truck, counts_as, 8)]) == broken
      expect refusal([entry(event, other, at, 9), booking(truck, counts_as, 9)]) == broken
      for total in Total.all {
        expected = if total == counts_as { "accepted" } else { broken }
        expect refusal([nine_liters, booking(truck, total, 9)]) == expected
      }
    }

    expect books(truck) == [118, 9, 9, 100] and books(other) == [0, 0, 0, 0]
  })
}

test "the database keeps each entry whole, and as it was made" {
  with_server(() => {
    (home, truck) = (add_home("House 1", 0, 0), add_truck("W1", "water", 5_000))
    _ = load(admin(), truck, 100)
    expect refusal(["update logbook set liters = 99 where event = 'load'"])
      == "entries_are_never_edited"
    expect refusal(["delete from logbook where event = 'load'"]) == "entries_are_never_deleted"

    for partial in [
      entry("delivery", truck, home: none, liters: 0),
      entry("pump_out", truck: none, home: home, liters: 9),
      entry("drain", truck, home, liters: 0),
      entry("load", truck, home: none, liters: none),
      entry("load", truck, home: none, liters: -1),
      entry("spill", truck, home: none, liters: 9),
    ] {
      expect refusal([partial]) == "meter_records_are_whole"
    }
  })
}

// ## Old data

test "trucks that were at work before the logbook was tallied carry on" {
  history: Sql = """
    insert into home values (1, 'House 1', now(), 0, 100, 1000, 0, now(), 1200, 0, now(), now());
    insert into truck (name, kind, capacity, loaded, delivered, drained, aboard) values
      ('W1', 'water', 5000, 900, 300, 20, 580), ('S1', 'sewage', 5000, 70, 0, 0, 70),
      ('W2', 'water', 5000, 0, 0, 0, 0);
    insert into logbook (account_id, event, truck_id, home_id, liters) values
      (1, 'load', 1, null, 500), (1, 'load', 1, null, 400), (1, 'delivery', 1, 1, 300),
      (1, 'drain', 1, null, 20), (1, 'pump_out', 2, 1, 70), (1, 'water_reading', null, 1, 0)
    """

  with_old_data(history, before: "add constraint meter_records_are_whole", () => {
    _ = (deliver(admin(), 1, 1, 80), drain(admin(), 2, 70), load(admin(), 3, 5))
    expect [books(1), books(2), books(3)] == [[900, 380, 20, 500], [70, 0, 70, 0], [5, 0, 0, 5]]
  })
}

test "a token that was stored for the admin is dropped, and no other can be" {
  accounts: Sql = """
    update account set token_hash = 'a' where id = 1;
    insert into account (name, role, token_hash) values ('dan', 'driver', 'b')
    """

  with_old_data(accounts, before: "add constraint admin_has_no_token", () => {
    expect test_db.rows("select name from account where token_hash is not null") == [["dan"]]
    expect refusal(["update account set token_hash = 'c' where id = 1"]) == "admin_has_no_token"
  })
}

test "homes and visits from before waits were kept carry on" {
  // It's 08:00. The first home has just had 50 liters, after two days dry.
  history: Sql = """
    insert into home values
      (1, 'Topped up', now(), 4, 100, 1000, 50 * 86400, now(), 1200, 1200 * 86400, now(),
        now() - interval '48 hours'),
      (2, 'Running low', now(), 4, 100, 1000, 25 * 86400, now(), 1200, 1200 * 86400, now(), now());
    with added as (insert into truck (name, kind, capacity, loaded, delivered, aboard)
      values ('W1', 'water', 5000, 5000, 50, 4950))
    insert into logbook (account_id, event, truck_id, home_id, liters)
      values (1, 'load', 1, null, 5000), (1, 'delivery', 1, 1, 50)
    """

  with_old_data(history, before: "logbook add column taps_stopped", () => {
    skip(3h)
    expect addresses_on(1) == ["Topped up", "Running low"]
    expect waiting_since(1).starts_with("2027-02-27T08:00:")
    expect admin()
      .get("/trucks/1/list")
      .text_at("steps.1.home.waiting_since")
      .starts_with("2027-03-01T09:30:")
    expect admin().get("/homes/1/log").json_at("items.0.taps_stopped") == "false"
  })
}

test "a blizzard from before roads could close leaves them open" {
  history: Sql = "update blizzard set ends_at = '2027-03-04T09:00:00Z'"
  with_old_data(history, before: "blizzard add column starts_at", () => {
    expect admin().get("/blizzard").body == `{"starts_at":null,"ends_at":"2027-03-04T09:00:00Z"}`
  })
}

test "a sample from before stopped time was kept carries on, and counts that time from then" {
  // It's 08:00. The taps have just been thought to stop, a person's day after a fill.
  history: Sql = """
    insert into home values
      (1, 'House 1', now(), 4, 100, 1200, 1100 * 86400, now(), 1500, 0, now(), now(), 0, 86400)
    """

  with_old_data(history, before: "add column sample_stopped_person_seconds", () => {
    truck = add_truck("W1", "water", 9_000, aboard: 9_000)
    skip(17h)
    _ = admin().post("/homes/1/readings", `{"tank":"sewage","liters":1500}`)
    skip(24h)

    // That's seven more days of one person, some of which the reading has stored.
    expect daily_use(deliver(admin(), truck, 1, 1_199)) == 150
  })
}
