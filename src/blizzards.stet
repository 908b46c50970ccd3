// The dispatcher announces a blizzard, and the lists then take in every tank that won't outlast it.
import json { Json }
import time { Timestamp }
import server/db { Tx }
import server/http
import server/row
import server/verbs { Verbs }
import ./access { Crew, Dispatcher }
import ./homes
import ./tanks { Seconds }

pub fn add_routes(edit router: http.Router<Text>) {
  router.query("GET /blizzard", show_blizzard)
  router.change("PUT /blizzard", announce)
}

// From now until the trucks can drive again.
pub type Hours = Int where 0 <= it <= 24 * 365

// It's 0 if there's no blizzard to prepare for.
pub fn seconds_until_over(crew: Crew, edit tx: Tx, now: Seconds) -> Seconds {
  ends_at = row.required(tx.one<Moment>("select ends_at from {access.blizzard(crew)}"))
  max(ends_at.seconds() - now, 0)
}

data Blizzard { ends_at: Timestamp? }
Blizzard is Json { writes_null = true }

fn ending_in(seconds: Seconds, now: Seconds) -> Blizzard {
  Blizzard { ends_at: if seconds > 0 { homes.timestamp(now + seconds) } else { none } }
}

fn show_blizzard(crew: Crew, edit tx: Tx) -> Blizzard {
  now = homes.now()
  ending_in(seconds_until_over(crew, edit tx, now), now)
}

data Announcement is Json { hours: Hours }

fn announce(dispatcher: Dispatcher, edit tx: Tx, announcement: Announcement) -> Blizzard {
  (now, seconds) = (homes.now(), announcement.hours * 3_600)
  ends_at = Moment.from_seconds(now + seconds)
  tx.must_change(
    "update {access.blizzard_for_dispatcher(dispatcher)} set ends_at = {ends_at} where is_only"
  )
  ending_in(seconds, now)
}
