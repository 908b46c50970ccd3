# Water In, Sewage Out

In a town built on permafrost, trucks bring each house its water and take its sewage away. A household's taps stop
when its water tank is empty, and also when its sewage tank is full. This HTTP service helps the town's drivers and
dispatchers to get there first.

It estimates both tanks of every home from drivers' meters and residents' reports. It gives each truck a list of the
homes that are due, with those that have no service first, and with its trips to the water plant or the sewage lagoon.
It also shows the dispatcher which homes won't be reached in time, and which won't last through a blizzard.
NOTES.md has the exact rules.

## Running it
It needs Postgres 14 or later. `stet run` builds it and serves it on a development database.

    export ADMIN_TOKEN=$(openssl rand -hex 16)
    echo $ADMIN_TOKEN
    stet run

ADMIN_TOKEN signs in the first dispatcher, account 1. To replace that token, change the setting and restart every copy
of the server. For real use, `stet release` writes a program to out/, which uses the database in DATABASE_URL. HOST and
PORT say where it listens.

## A first day
Run these in a second shell with the same ADMIN_TOKEN, while the database is still empty. The replies are wrapped here,
and `…` stands for what's left out.

    api() { route=$1; shift; curl -s "127.0.0.1:8080$route" -H "Authorization: Bearer $ADMIN_TOKEN" "$@"; echo; }

**Register a home.** Volumes are whole liters. This family of four has run out of water, so it's without service.

    api /homes --json '{"address": "House 12", "residents": 4,
      "water": {"capacity": 1000, "liters": 0}, "sewage": {"capacity": 1200, "liters": 600}}'
    # {"id":1,"address":"House 12","residents":4,"daily_liters_per_person":100,…,
    #  "is_without_service":true,"seconds_left":0,"limiting_tank":"water",…}

**Add a water truck, and read its list.** The truck is empty, so it's sent to the plant before the home.

    api /trucks --json '{"name": "Water 1", "kind": "water", "capacity": 9000}'
    # {"id":1,"name":"Water 1","kind":"water","is_on_duty":true,…}
    api /trucks/1/list
    # {…,"steps":[{"place":"plant","liters":9000,"aboard":9000},
    #  {"place":"home","home":{"id":1,"address":"House 12","urgency":"stopped_by_this_tank",…},
    #  "liters":1000,"aboard":8000}]}

**Record the load and the visit.** The taps run again, but only for 36 hours, since four people will then have filled
the sewage tank. The truck's books show where its 9,000 liters are.

    api /trucks/1/loads --json '{"liters": 9000}'
    # {…,"cargo":{"capacity":9000,"loaded":9000,"delivered":0,"drained":0,"aboard":9000}}
    api /trucks/1/deliveries --json '{"home_id": 1, "liters": 1000, "filled": true}'
    # {"truck":{…,"loaded":9000,"delivered":1000,"drained":0,"aboard":8000}},
    #  "home":{…,"is_without_service":false,"seconds_left":129600,"limiting_tank":"sewage",…}}

**Check before a blizzard.** The outlook has the homes that won't last 48 hours without a truck. This one `needs` a
pump-out, which would get it through.

    api '/outlook?hours=48'
    # {"items":[{"home":{"id":1,…},"needs":["sewage"],"seconds_if_served":216000,"lasts_if_served_now":true}]}

**Announce the blizzard, and see who's left out.** The roads close in 6 hours and open in 48. The shortfall has the
sewage tank with no `truck_id`, since the town has no sewage truck yet.

    api /blizzard -X PUT --json '{"hours": 48, "starts_in_hours": 6}'
    # {"starts_at":"…","ends_at":"…"}
    api /shortfall
    # {"items":[{"home":{"id":1,…},"tank":"sewage","runs_out_at":"…","truck_id":null,"visit_at":null}]}

**Give the family a token,** with which it can see its home and report on it.

    api /accounts --json '{"name": "Ann", "role": "resident", "home_id": 1}'
    # {"id":2,"name":"Ann","role":"resident","home_id":1}
    api /accounts/2/token -X POST
    # {"token":"…"}

## Routes
Each role may also do what the ones above it may. A resident reaches only their own home. A tank or a truck's `kind` is
`water` or `sewage`. Give a tank's `capacity` as the liters that can be used before it stops the taps, and not as its
nominal size.

| Role | Route | Body, or what it shows |
|-|-|-|
| resident | `GET /homes`, `GET /homes/:id` | Both levels, `seconds_left`, `limiting_tank` and `taps_stop_at` |
| | `PUT /homes/:id/household` | `residents` |
| | `POST /homes/:id/readings` | `tank`, and the `liters` seen in it |
| | `GET /homes/:id/log` | Who reported what, newest first |
| driver | `GET /trucks`, `GET /trucks/:id` | Liters `loaded`, `delivered`, `drained` and `aboard` |
| | `GET /trucks/:id/list` | `steps` at the `plant`, the `lagoon` or a `home` |
| | `POST /trucks/:id/loads` | `liters` taken on at the plant, or sewage that's found still aboard |
| | `POST /trucks/:id/deliveries` | `home_id`, `liters`, and whether the tank was `filled`. Optionally `taps_stopped` |
| | `POST /trucks/:id/pump-outs` | `home_id`, `liters`, and whether the tank was `emptied`. Optionally `taps_stopped` |
| | `POST /trucks/:id/drains` | `liters` left at the lagoon, or water that's dumped |
| | `PUT /trucks/:id/duty` | `is_on_duty` |
| | `GET /trucks/:id/schedule` | Its schedule, or 404 if it has none |
| | `GET /trucks/:id/log` | The truck's meter records, newest first |
| | `GET /lists` | Every list, and homes that are `unserved` since no truck is on duty |
| | `GET /shortfall` | Due tanks that won't be reached in time: `home`, `tank`, `runs_out_at`, `truck_id` and `visit_at` |
| | `GET /outlook?hours=72` | Homes that won't last, the tanks each `needs`, and `lasts_if_served_now` |
| | `GET /blizzard` | When the announced blizzard closes the roads (`starts_at`), and when it ends |
| dispatcher | `PUT /blizzard` | `hours` until trucks can drive again, or 0 to call it off. Optionally `starts_in_hours`, when the roads close |
| | `POST /dispatch` | No body. Shares the homes that are due among the trucks: by who would get there soonest if all have schedules, or else evenly |
| | `POST /homes`, `PUT /homes/:id` | As in the example, and optionally `daily_liters_per_person` |
| | `POST /trucks` | `name`, `kind`, `capacity` |
| | `PUT` or `DELETE /trucks/:id/schedule` | `days`, `start`, `hours`, `minutes_per_home`, `minutes_per_trip` |
| | `GET /accounts`, `POST /accounts` | `name`, `role`, and for a resident `home_id` |
| | `POST` or `DELETE /accounts/:id/token` | Replaces or revokes the account's token. Account 1 gets 409 |

A driver who finds a home's taps stopped on arrival sends `"taps_stopped": true` with the visit. Left out, it's false.
The visit's entry in both logs shows it.

In the lists and among the `unserved`, a home without service has `waiting_since`, by which it's ordered within its
group. That's earlier than `taps_stop_at` if its taps have since run for under 12 hours.

Homes, accounts and logs come in pages: pass a reply's `next` as `?after=`. Send an `Idempotency-Key` header with a
meter record, and a retry within a day won't count twice. Another record with the same key gets 409. `GET /healthz`
needs no token.

## Schedules and closed roads
A schedule gives each step on a truck's list a `starts_at`, which is in UTC like all times in replies.

    api /trucks/1/schedule -X PUT --json '{"days": ["mon", "tue", "wed", "thu", "fri", "sat"],
      "start": "08:00-05:00", "hours": 10, "minutes_per_home": 12, "minutes_per_trip": 36}'

A shift of 1 to 24 `hours` starts on each of the `days`, which are in the UTC offset of `start`. **The offset must be
changed by hand for summer time,** and back again, on every truck. A visit to a home, or a trip to the plant or the
lagoon, takes from a minute to a whole shift.

Sewage freezes in a parked truck, so a scheduled sewage truck's list drains it before each shift ends and before the
roads close. **So its shift has to hold a home and a trip together.** If it doesn't, the schedule is accepted, but the
steps from the first home on have no `starts_at`.

The roads are closed from a blizzard's `starts_at` until it ends. If `starts_in_hours` is left out or null, a blizzard
that hasn't ended keeps its `starts_at`, past or future. A new end that's at or before that start gets 409, and changes
nothing. One that's over or called off passes no start on, so to drop a start, call the blizzard off and announce it
again.

The shortfall has each due tank whose visit starts at or after the time it runs out, or has no time. So it has every
tank on the list of a truck without a schedule, or with too short a shift, with a null `visit_at`. It also has every one
that's `unserved`, with a null `truck_id` too.

## Limits, and what to do about them
- **Nothing warns of sewage that's too late to drain, or that's aboard an off-duty truck.** A driver who's a minute
  late for the day's last trip is just shown it for the next shift, and `GET /lists` leaves out a truck that's off duty.
  Before a shift ends, the roads close or a truck goes off duty, look at each sewage truck's `aboard` in `GET /trucks`.
- **A spare truck without a schedule turns off the longer look ahead for its kind, and makes a dispatch deal evenly.**
  The lists then look ahead only 36 hours, or to a blizzard's end, even before a day off. Give the spare a schedule, or
  keep it off duty until it's needed.
- **A dispatch outlives its visit, and other homes move when a shift starts.** A home that was given to a truck on
  Monday still waits for that truck on Thursday, even if it only works on Mondays. Dispatch each morning.
- **A blizzard without a start leaves the roads open, and the order ordinary.** It makes more tanks due, but visits
  are still planned during it, and those that would save a home don't move up. Give `starts_in_hours`.
- **Water that's let out of a vacant home counts as used.** The next fill then shows far too much sewage and daily use.
  Record the family's return with a new survey (`PUT /homes/:id`) before that fill. If it's too late for that, give the
  survey a `daily_liters_per_person` too.
- **A record from a server whose clock is ahead freezes that home's estimate** until the true time catches up. Nothing
  warns of it, and a new survey doesn't mend it. Keep every server's clock in step. If one was far ahead, check the homes
  that it recorded by hand until that time has passed.
- **A new tenant can read the old log, and the old tenant's token works until it's revoked.** When a family moves out,
  revoke its tokens with `DELETE /accounts/:id/token`. No route clears a log, so tell residents that it stays with the
  house, and shows when the house was empty.
- **Estimates can be too hopeful,** in these ways:
  - Less use than was estimated isn't credited to the other tank. That tank may then be thought to have stopped taps
    that still run, and what's used meanwhile is missed. So a family that's back from an unreported trip can be shown
    800 liters of water and have 200. A reading of each tank mends it.
  - The meter can't tell what a partial visit left undone, so that may be guessed. A guess that leaves too much undone
    can hide use from the other tank. A reading of each tank mends that too.
  - A stop that nobody foresaw or reported passes for thrift, so that the truck comes later the next time. Have drivers
    send `taps_stopped`.
  - If the taps really did stop between two fills, the daily use can stay too low. Four people who use 800 liters in
    one day, and are then dry for a day, stay at 100 each and not 200. A reading doesn't mend that. The figure catches
    up at a fill that comes before the taps stop, or by a quarter if a driver reports a stop that wasn't foreseen. A
    dispatcher can also set it with `PUT /homes/:id`.

## What's checked
The numbers are those of the rules in NOTES.md. `stet prove --list-claims` prints each claim in full.

**These are proved,** for any homes and trucks that the database may return:
- A home's remaining time is that of whichever tank stops it first (1). Time, readings and visits change its levels and
  its daily use as NOTES.md says (16). Reporting stopped taps doesn't make it look better off, for as long as rule 9
  says, and a little service doesn't cost it its place in line (10).
- The outlook has just the homes whose taps stop within the time asked about (5). Changing only a blizzard's end doesn't
  open its roads (14).
- A tank is due just when NOTES.md says, with "a tenth" taken to within a liter. Each that's due is on the list of
  exactly one truck of its kind that's on duty, or is `unserved` if there's none (6). That truck may not get there in
  time, or at all.
- Each list is in order of need, apart from ties (2, 15). No step overfills or overdraws the truck (3), and no trip is
  wasted. A step that has a time starts as early as it can, within a shift and with the roads open (12).
- A scheduled truck drains the sewage from each timed visit before it's parked (13). It does the same with what's
  already aboard, unless it's too late for a trip, or it's parked already.
- The shortfall has a due tank exactly if its visit has no time, or comes too late (11). It says nothing of a tank that
  isn't due.
- A truck's books add up (4), and a visit hands the same liters to those books, the home's estimate and the logbook, in
  one transaction (8).

The proofs about lists are about the plan at the moment that it's read, and a driver who runs late can change it. All of
the proofs stop at the database and at the JSON, and none says that an estimate is true.

**The database checks** on every write that a truck's books add up (4) and are the sums of its entries in the logbook
(8), that loads and levels are within their capacities, that no entry is edited or deleted, and that account 1 has no
stored token. Someone who edits the table `tally` by hand can get around the check on the sums.

**These are only tested:**
- Requests are read, routed and answered correctly, and the right rows are loaded, brought up to date and saved. A
  refused visit, schedule or announcement changes nothing. Retries and drivers who act at once count no liter twice.
- Each caller reaches only what they may, a replaced or revoked token stops working, and nothing that a resident is sent
  depends on a neighbor's reports or visits (7). How long a reply takes isn't compared.
- A change of household and a new survey do what NOTES.md says, and a load or a drain puts right what's aboard.
- Homes go to the trucks that NOTES.md says, which is compared with a plain model, and ties are broken as it says.
- In one town, a driver who reads the list again after each step gets round to every home before a blizzard.
- The estimates follow the true tanks in a simulated town, in a home that uses more than was estimated, and in one whose
  tank stops the taps early.

`stet prove` runs the proofs, and `stet test --scripts` the tests. Those in src/scenes/ drive the real server, a feature
to a file. test/big_town.py runs two copies of it with 5,000 homes and 20 trucks, without schedules and with them.
