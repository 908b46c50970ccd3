# Water In, Sewage Out

An HTTP service, on Postgres, for a town where trucks bring each house its water and take its sewage
away. It estimates both tanks of every home from drivers' meters and residents' reports, gives each
truck a list with its trips to the plant or the lagoon, and shows which homes won't last through a
blizzard. NOTES.md has the open questions, and the rules behind the estimates and the lists.

## Running it
It needs Postgres 14 or later. `stet run` builds it and serves it on a development database.
`stet release` writes a program to out/, which uses the database in DATABASE_URL. HOST and PORT say
where it listens. ADMIN_TOKEN signs in the first dispatcher.

    export ADMIN_TOKEN=$(openssl rand -hex 16)
    stet run

Then, in a shell with the same ADMIN_TOKEN:

    api() { path=$1; shift; curl -s "127.0.0.1:8080$path" -H "Authorization: Bearer $ADMIN_TOKEN" "$@"; echo; }
    api /homes --json '{"address": "House 12", "residents": 4,
      "water": {"capacity": 1000, "liters": 300}, "sewage": {"capacity": 1200, "liters": 1200}}'
    api /trucks --json '{"name": "Pumper 1", "kind": "sewage", "capacity": 9000}'
    api /trucks/1/list
    api /trucks/1/pump-outs --json '{"home_id": 1, "liters": 1190, "emptied": true}'
    api '/outlook?hours=72'
    api /accounts --json '{"name": "Ann", "role": "resident", "home_id": 1}'
    api /accounts/2/token -X POST

## Routes
Each role may also do what the ones above it may. A resident reaches only their own home. Volumes are
whole liters, and a tank or a truck's `kind` is `water` or `sewage`.

| Role | Route | Body, or what it shows |
|-|-|-|
| resident | `GET /homes`, `GET /homes/:id` | Both levels, `seconds_left`, `limiting_tank` and `taps_stop_at` |
| | `PUT /homes/:id/household` | `residents` |
| | `POST /homes/:id/readings` | `tank`, and the `liters` seen in it |
| | `GET /homes/:id/log` | Who reported what, newest first |
| driver | `GET /trucks`, `GET /trucks/:id` | Liters `loaded`, `delivered`, `drained` and `aboard` |
| | `GET /trucks/:id/list` | `steps` at the `plant`, the `lagoon` or a `home` |
| | `POST /trucks/:id/loads` | `liters` taken on at the plant |
| | `POST /trucks/:id/deliveries` | `home_id`, `liters`, and whether the tank was `filled` |
| | `POST /trucks/:id/pump-outs` | `home_id`, `liters`, and whether the tank was `emptied` |
| | `POST /trucks/:id/drains` | `liters` left at the lagoon, or water that's dumped |
| | `PUT /trucks/:id/duty` | `is_on_duty` |
| | `GET /trucks/:id/log` | The truck's meter records, newest first |
| | `GET /lists` | Every list, and homes that are `unserved` since no truck is on duty |
| | `GET /outlook?hours=72` | Homes that won't last, the tanks each `needs`, and `lasts_if_served_now` |
| | `GET /blizzard` | When the announced blizzard ends |
| dispatcher | `PUT /blizzard` | `hours` until trucks can drive again, or 0 to call it off |
| | `POST /dispatch` | No body. Shares the homes that are due evenly among the trucks |
| | `POST /homes`, `PUT /homes/:id` | As in the example, and optionally `daily_liters_per_person` |
| | `POST /trucks` | `name`, `kind`, `capacity` |
| | `GET /accounts`, `POST /accounts` | `name`, `role`, and for a resident `home_id` |
| | `POST` or `DELETE /accounts/:id/token` | Replaces or revokes the account's token |

Homes, accounts and logs come in pages: pass a reply's `next` as `?after=`. Send an `Idempotency-Key`
header with a meter record, and a retry within a day won't count twice. `GET /healthz` needs no token.

## What's checked
**Proved,** of the functions that do the calculating:
- A home's remaining time is that of whichever tank stops it first, and its estimate shows it without
  service exactly when that time is up. As time passes, the sewage tank gains what the water tank loses.
- The outlook picks a home exactly if its estimate has its taps stopping within the time asked about.
- On a truck's list, every home without service comes before every routine visit.
- A list has just the homes that are due and fall to that truck, and each home falls to one truck that's
  on duty, if there is one. An occupied home's tank that has stopped its taps is always due, and so is
  one that a visit would get through the announced blizzard.
- Starting from what's aboard, no step of a list takes a truck over its capacity or below empty.
- A truck's liters loaded equal those delivered, drained or aboard, and a record is refused exactly if
  it would overfill or overdraw the truck.
- Revising a home's daily use never lowers it by more than a quarter at a time.

**Checked by the database** on every write: a truck's books add up, and its load and each tank's level
are within their capacities.

**Only tested:** storing and loading, the replies' JSON, finding the trucks on duty, who may reach what,
that a visit changes the truck, the home and the log together, and that retries and drivers who act at
once count no liter twice. So are the order among homes of the same urgency, the evenness of a dispatch,
and how well the estimates follow a simulated town. test/big_town.py runs two copies of the server
with 5,000 homes and 20 trucks.
