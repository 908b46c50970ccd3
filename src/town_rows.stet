// Reads the whole town from the database. Each request does that afresh, so a list can't go stale
// when a meter disagrees with the plan or a home's taps stop.
import server/db { Tx }
import ./access { Crew }
import ./blizzards
import ./homes
import ./rosters { Assignment }
import ./schedules
import ./times
import ./towns { Town }
import ./trucks

pub fn load_town(crew: Crew, edit tx: Tx) -> Town {
  // A home whose taps have stopped since its last report is known to be without service.
  claim if succeeds {
    last times.now returned time
      and result.now == time
      and every home in result.homes { home.estimate.as_of >= time }
  }

  now = times.now()
  Town {
    now,
    homes: homes.all(edit tx, access.homes(crew.caller), now),
    fleet: trucks.all(crew, edit tx),
    schedules: schedules.all(crew, edit tx),
    assignments: tx.all<Assignment>("select * from {access.assignments(crew)}"),
    blizzard: blizzards.announced(crew, edit tx),
  }
}
