// The dispatcher announces a blizzard. The lists then look ahead to its end, and if it has a start,
// they put no timed step on its closed roads.
import error
import json { Json }
import sql { Row }
import time { Timestamp }
import server/db { Tx }
import server/http
import server/row
import server/verbs { Verbs }
import ./access { Crew, Dispatcher }
import ./shifts { Span }
import ./times { Seconds }

pub fn add_routes(edit router: http.Router<Text>) {
  router.query("GET /blizzard", show_blizzard)
  router.change("PUT /blizzard", announce)
}

// From now until the trucks can drive again.
pub type Hours = Int where 0 <= it <= 24 * 365

// The last one that was announced. If it has no start, the roads stay open.
pub data Blizzard { starts_at: Seconds? = none, ends_at: Seconds = 0 }

data Stored is Row { starts_at: Moment?, ends_at: Moment }

pub fn announced(crew: Crew, edit tx: Tx) -> Blizzard {
  stored = row.required(tx.one<Stored>("select * from {access.blizzard(crew)}"))
  Blizzard {
    starts_at: stored.starts_at.map(moment => moment.seconds()),
    ends_at: stored.ends_at.seconds(),
  }
}

// It's 0 if there's no blizzard to prepare for.
pub fn Blizzard.seconds_until_over(self, now: Seconds) -> Seconds { max(@ends_at - now, 0) }

// It's 0 unless the roads are yet to close.
pub fn Blizzard.seconds_until_closed(self, now: Seconds) -> Seconds {
  max((@starts_at else return 0) - now, 0)
}

pub fn Blizzard.closure(self) -> Span? { Span { from: try @starts_at, until: @ends_at } }

data View { starts_at: Timestamp? = none, ends_at: Timestamp? = none }
View is Json { writes_null = true }

fn Blizzard.view(self, now: Seconds) -> View {
  if @seconds_until_over(now) == 0 { return View {} }
  View {
    starts_at: @starts_at.map(time => times.timestamp(time)),
    ends_at: times.timestamp(@ends_at),
  }
}

fn show_blizzard(crew: Crew, edit tx: Tx) -> View { announced(crew, edit tx).view(times.now()) }

data Announcement is Json { hours: Hours, starts_in_hours: Hours? = none }
  where if starts_in_hours is some(wait) { wait < hours } else { true },
    "starts_in_hours must be less than hours"

spec fn Blizzard.closes_roads_at(self, time: Int) -> Bool {
  @starts_at is some(start) and start <= time < @ends_at
}

fn Blizzard.after(self, announcement: Announcement, now: Seconds) -> Blizzard {
  // Changing only a blizzard's end never opens its roads before that end.
  claim if succeeds and announcement.starts_in_hours is none {
    every closed: Int {
      every time: Int {
        if @closes_roads_at(closed) and now <= closed <= time < now + announcement.hours * 3_600 {
          result.closes_roads_at(time)
        }
      }
    }
  }

  // The roads close just when the dispatcher says, or said of a blizzard that's still on.
  claim if succeeds {
    result.ends_at == now + announcement.hours * 3_600
      and if announcement.starts_in_hours is some(hours) {
        result.starts_at is some(start) and start == now + hours * 3_600
      } else {
        result.starts_at == if now < min(@ends_at, result.ends_at) { @starts_at } else { none }
      }
  }

  // Only an end that's at or before the start that would be kept is refused.
  claim fails
    == (announcement.starts_in_hours is none
      and now < @ends_at
      and @starts_at is some(start)
      and now < now + announcement.hours * 3_600 <= start)

  ends_at = now + announcement.hours * 3_600
  if announcement.starts_in_hours is some(hours) {
    return Blizzard { starts_at: now + hours * 3_600, ends_at }
  }

  if announcement.hours == 0 or @seconds_until_over(now) == 0 { return Blizzard { ends_at } }
  if @starts_at is some(start) and ends_at <= start {
    fail error.conflict("the blizzard has to end after it starts", code: "ends_before_it_starts")
  }

  Blizzard { starts_at: @starts_at, ends_at }
}

fn announce(dispatcher: Dispatcher, edit tx: Tx, announcement: Announcement) -> View {
  claim if succeeds {
    last announced returned before
      and last times.now returned time
      and last Blizzard.after(changed, given, at) returned blizzard
      and (changed, given, at) == (before, announcement, time)
      and result == blizzard.view(time)
  }

  now = times.now()
  blizzard = announced(access.as_crew(dispatcher), edit tx).after(announcement, now)
  starts_at = blizzard.starts_at.map(time => Moment.from_seconds(time))
  tx.must_change("""
    update {access.blizzard_for_dispatcher(dispatcher)}
    set starts_at = {starts_at}, ends_at = {Moment.from_seconds(blizzard.ends_at)} where is_only
    """)
  blizzard.view(now)
}
