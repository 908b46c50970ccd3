# Water In, Sewage Out

An HTTP service, on Postgres, for a town where trucks bring each house its water and take its sewage
away. It estimates both tanks of every home from drivers' meters and residents' reports, gives each
truck a list with its times and its trips to the plant or the lagoon, and shows which homes won't be
reached in time or won't last through a blizzard. NOTES.md has the rules behind the estimates and the lists.

## Running it
It needs Postgres 14 or later. `stet run` builds it and serves it on a development database.
`stet release` writes a program to out/, which uses the database in DATABASE_URL. HOST and PORT say
where it listens. ADMIN_TOKEN signs in the first dispatcher, account 1. To replace that token, change the
setting and restart every copy of the server.

    export ADMIN_TOKEN=$(openssl rand -hex 16)
    stet run

Then, in a shell with the same ADMIN_TOKEN:

    api() { path=$1; shift; curl -s "127.0.0.1:8080$path" -H "Authorization: Bearer $ADMIN_TOKEN" "$@"; echo; }
    api /homes --json '{"address": "House 12", "residents": 4,
      "water": {"capacity": 1000, "liters": 300}, "sewage": {"capacity": 1200, "liters": 1200}}'
    api /trucks --json '{"name": "Pumper 1", "kind": "sewage", "capacity": 9000}'
    api /trucks/1/list
    api /trucks/1/pump-outs --json '{"home_id": 1, "liters": 1190, "emptied": true}'
    api '/outlook?hours=72'
    api /accounts --json '{"name": "Ann", "role": "resident", "home_id": 1}'
    api /accounts/2/token -X POST

## Routes
Each role may also do what the ones above it may. A resident reaches only their own home. Volumes are
whole liters, and a tank or a truck's `kind` is `water` or `sewage`. Give a tank's `capacity` as the
liters that can be used before it stops the taps, and not as its nominal size.

| Role | Route | Body, or what it shows |
|-|-|-|
| resident | `GET /homes`, `GET /homes/:id` | Both levels, `seconds_left`, `limiting_tank` and `taps_stop_at` |
| | `PUT /homes/:id/household` | `residents` |
| | `POST /homes/:id/readings` | `tank`, and the `liters` seen in it |
| | `GET /homes/:id/log` | Who reported what, newest first |
| driver | `GET /trucks`, `GET /trucks/:id` | Liters `loaded`, `delivered`, `drained` and `aboard` |
| | `GET /trucks/:id/list` | `steps` at the `plant`, the `lagoon` or a `home` |
| | `POST /trucks/:id/loads` | `liters` taken on at the plant, or sewage that's found still aboard |
| | `POST /trucks/:id/deliveries` | `home_id`, `liters`, and whether the tank was `filled`. Optionally `taps_stopped` |
| | `POST /trucks/:id/pump-outs` | `home_id`, `liters`, and whether the tank was `emptied`. Optionally `taps_stopped` |
| | `POST /trucks/:id/drains` | `liters` left at the lagoon, or water that's dumped |
| | `PUT /trucks/:id/duty` | `is_on_duty` |
| | `GET /trucks/:id/schedule` | Its schedule, or 404 if it has none |
| | `GET /trucks/:id/log` | The truck's meter records, newest first |
| | `GET /lists` | Every list, and homes that are `unserved` since no truck is on duty |
| | `GET /shortfall` | Due tanks that won't be reached in time: `home`, `tank`, `runs_out_at`, `truck_id` and `visit_at` |
| | `GET /outlook?hours=72` | Homes that won't last, the tanks each `needs`, and `lasts_if_served_now` |
| | `GET /blizzard` | When the announced blizzard closes the roads (`starts_at`), and when it ends |
| dispatcher | `PUT /blizzard` | `hours` until trucks can drive again, or 0 to call it off. Optionally `starts_in_hours`, when the roads close |
| | `POST /dispatch` | No body. Shares the homes that are due among the trucks: by who would get there soonest if all have schedules, or else evenly |
| | `POST /homes`, `PUT /homes/:id` | As in the example, and optionally `daily_liters_per_person` |
| | `POST /trucks` | `name`, `kind`, `capacity` |
| | `PUT` or `DELETE /trucks/:id/schedule` | `days`, `start`, `hours`, `minutes_per_home`, `minutes_per_trip` |
| | `GET /accounts`, `POST /accounts` | `name`, `role`, and for a resident `home_id` |
| | `POST` or `DELETE /accounts/:id/token` | Replaces or revokes the account's token. Account 1 gets 409 |

A driver who finds a home's taps stopped on arrival sends `"taps_stopped": true` with the visit. Left
out, it's false. The visit's entry in both logs shows it. A stop that nobody foresaw or reported passes
for thrift, so that the truck comes later the next time.

In the lists and among the `unserved`, a home without service has `waiting_since`, by which it's ordered
within its group. That's earlier than `taps_stop_at` if its taps have since run for under 12 hours.

Homes, accounts and logs come in pages: pass a reply's `next` as `?after=`. Send an `Idempotency-Key`
header with a meter record, and a retry within a day won't count twice. `GET /healthz` needs no token.

## Schedules
    api /trucks/1/schedule -X PUT --json '{"days": ["mon", "tue", "wed", "thu", "fri", "sat"],
      "start": "08:00-05:00", "hours": 10, "minutes_per_home": 12, "minutes_per_trip": 36}'

A shift of 1 to 24 `hours` starts on each of the `days`, which are in the UTC offset of `start`. **The offset
must be changed by hand for summer time,** and back again, on every truck. A visit to a home, or a trip to
the plant or the lagoon, takes from a minute to a whole shift.

A step on a scheduled truck's list has `starts_at`, in UTC like all times in replies. The roads are closed
from a blizzard's `starts_at` until it ends, and stay open if it has none.

If `starts_in_hours` is left out or null, a blizzard that hasn't ended keeps its `starts_at`, past or future. A new
end that's at or before that start gets 409, and changes nothing. One that's over or called off passes no start on,
so to drop a start, call the blizzard off and announce it again.

Sewage freezes in a parked truck, so a scheduled sewage truck's list drains it before each shift ends and before
the roads close. Each visit leaves time for that trip. **So its shift has to hold a home and a trip together.** If
it doesn't, the schedule is accepted, but the steps from the first home on have no `starts_at`.

The shortfall has each due tank whose visit starts at or after the time it runs out, or has no time. So it has
every tank on the list of a truck without a schedule, or with too short a shift, with a null `visit_at`, and
every one that's `unserved`, with a null `truck_id` too.

## Where the estimates guess
The meter can't tell what a partial visit left undone. If one of at least a liter would show the tank as
full (or empty, for sewage), it's left short of that by half of (capacity minus the metered liters),
rounded up to a liter. So 700 liters from a 1,500 liter tank that was thought to hold 600 leave
(1,500 - 700) / 2 = 400. A visit that meters the tank's whole capacity leaves nothing undone.

Less use than was estimated isn't credited to the other tank. That tank may then be thought to have
stopped taps that still run, and what's used meanwhile is missed, so a family that's back from an
unreported trip can be shown 800 liters of water and have 200. A guess that leaves too much undone can
likewise hide use from the other tank. In either case, a reading of each tank mends it.

If the estimate had the taps stopped between two fills, nobody knows how long they really ran. So a fill raises the
daily use no further than the liters delivered per person over *all* the time between the two, rounded up, and not at
all if that's no more than the present figure. Where the taps did stop, that's too low. Four people who use 800
liters in one day, and are then dry for a day, stay at 100 each and not 200. A reading doesn't mend that. The figure
catches up at a fill that comes before the taps stop, or by a quarter if a driver reports a stop that wasn't
foreseen, and a dispatcher can set it with `PUT /homes/:id`.

## What's checked
**Proved,** for any homes and trucks that the database may return. The rules on lists and the shortfall
are about the plan at the moment that it's read. A driver who runs late, or a shift's start or end, can change it.
- *A home.* Its remaining time is that of whichever tank stops it first, and it's without service exactly
  when that time is up. As time passes, the water tank loses the household's daily use and the sewage
  tank gains it. The levels, `seconds_left`, `limiting_tank` and `taps_stop_at` in a home's view are the
  estimate's.
- *Reports.* A reading or a complete visit sets its tank's level, and a partial visit moves it by the
  metered liters, or to the guess above. So one of at least a liter, and less than a tankful, never
  shows the tank as full (or empty, for sewage). The other tank is charged any use that was missed, up to
  the limit in NOTES.md, which a partial visit doesn't restart. While the taps stay stopped, neither a reading,
  a visit nor time changes when they stopped.
- *Daily use.* Of readings and visits, only a fill changes it. It rises to the liters per person over all the time
  since an earlier fill, rounded up, and no further without a report. It falls to those over the time that the taps
  were thought to run, but by at most a quarter. It never passes 10,000. After a report of stopped taps at an
  occupied home it doesn't fall, and it rises by at least a quarter, up to that limit, if the estimate had them
  running. A report is kept until that fill, and is then used up.
- *Reporting stopped taps.* With the report, a visit leaves the same levels as without it, and no lower
  daily use. So does the later fill at which it counts. From then until its next reading, visit, survey or
  change of household, the home is never shown more water, less sewage or more time. After that, it can be.
- *A wait.* No reading or visit changes when it began. As time passes, it ends only if the taps have run
  for 12 hours on end or the home is vacant. So a home that's given less has the same `waiting_since` when
  its taps stop again.
- *The outlook.* It has a home exactly if its taps stop within the time asked about, soonest first. Its
  `needs`, `seconds_if_served` and `lasts_if_served_now` agree with what the household would use.
- *An announcement.* One that's accepted gives the blizzard the start and the end that "Schedules" says, and a new
  end is too early just when it says. So changing only the end never opens the roads before that end. Saving the
  blizzard, and leaving it alone after a 409, are only tested.
- *What's due.* A tank is due just as NOTES.md says, with "a tenth" taken to within a liter. So an
  occupied home's tank that has stopped its taps always is, and one that's just been filled or emptied
  never is. The look ahead stretches to the soonest end of a second shift just when NOTES.md says. It
  then takes in a whole shift with open roads that one of those trucks has yet to start.
- *Who goes.* In `GET /lists`, each tank that's due is on the list of exactly one truck of its kind that's on
  duty, or among the `unserved` if there's no such truck. No other tank is in either place. A dispatch chooses
  a truck of the right kind that's on duty for each due tank, if there is one. That may not be a truck that can
  get there in time, or at all.
- *A list's order.* On each truck's list, every home without service comes before every routine visit. Those
  that this truck can restore lead, each group goes by the `waiting_since` that's shown, and routine visits go
  by how long the tank lasts. While the roads are yet to close, they do so within the three groups in NOTES.md. So
  a visit that would get a tank through the blizzard if it were made now is behind no other routine visit, unless
  that one would too, or its tank runs out by the closing. The truck may still not get there in time.
- *A list's loads.* Starting from what's aboard, no step takes a truck over its capacity or below empty.
  A home's liters are what the estimate says its tank will need when the step starts, or now if it has no time,
  up to a truckload. The steps that a driver is shown are the ones that were planned.
- *A list's trips.* A truck goes to the plant or the lagoon only if it hasn't the water or the room for the next
  home, if it would be parked with sewage aboard before that home, or with the last of its sewage. Every sewage
  list ends with the truck empty.
- *A list's times.* Only a truck with a schedule has times. Each of its steps starts as early as it can after
  the one before, and lies wholly within one shift, with the roads open. A sewage truck's visit also leaves time
  for a trip to the lagoon. If its shift is too short for both, its steps have no times from the first home on.
- *Parking.* A truck with a schedule is parked when a shift ends or the roads close. Sewage from a visit that has
  a time is drained before then. So is sewage that's already aboard, with two exceptions, and no warning of either:
  - If it's too late for a trip, the sewage stays aboard, and the lagoon is the first step once the truck can work.
  - If the truck is already parked, the sewage stays aboard until it can work, and it may then visit homes first.
- *The shortfall.* It has a due tank exactly if its visit has no time, or if it would run out by then with the
  taps running. It says nothing of a tank that isn't due, or of how long one lasts after its visit.
  Each item's `truck_id` and `visit_at` are those of the lists. Its `runs_out_at`, and the items' order, are as
  NOTES.md says.
- *A truck's books.* Its liters loaded equal those delivered, drained or aboard, and its books refuse a
  record exactly if that would overfill or overdraw it.
- *A visit.* Its liters count once each in the truck's books, the home's estimate and the logbook. The part
  that's proved is that the same liters are handed to all three, in one transaction.

The proofs stop at the database and at the JSON. They don't see which rows a statement reads or writes. So what a
reading or a visit does to an estimate is proved, but that it's done to the right home's, as of now, and then
saved, is only tested.

**Checked by the database** on every write:
- A truck's books add up, and its load and each tank's level are within their capacities.
- A truck's liters loaded, delivered and drained are the sums of its entries in the logbook, and each
  delivery or pump-out there names a home. No entry can be edited or deleted. The sums are kept in the
  table `tally`, so someone who edits that by hand can get around this.
- No token is stored for account 1.

**Only tested:**
- Storing and loading rows, reading requests, writing JSON, and which handler serves which route.
- A change of household, and what a new survey keeps (such as a home's wait) or drops (a report of stopped
  taps).
- That a load or a drain puts right what's aboard either kind of truck.
- Who may reach what, and that nothing a resident is sent depends on a neighbor's reports or visits.
  How long a reply takes isn't compared.
- That a refused visit changes nothing, and that retries and drivers who act at once count no liter twice.
- Which of the trucks on duty gets a home, in a dispatch or without one. That's compared with a plain model,
  as are the lists' times and liters.
- That a driver who reads the list again after each step, before a blizzard, gets round to every home. That's tried
  in one town, and doesn't follow from the order alone.
- How ties are broken on a list, between homes or between tanks.
- That a token stops working when a dispatcher is told that it's replaced or revoked.
- How well the estimates follow the true tanks: in a simulated town, in a home that uses more than was
  estimated, and in one whose tank stops the taps early. No proof says that an estimate is true, and it can
  be too hopeful, as "Where the estimates guess" says.

test/big_town.py runs two copies of the server with 5,000 homes and 20 trucks, without schedules and with them.
