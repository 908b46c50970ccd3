// The clock, and how its times are shown in replies.
import time { Timestamp }

// Seconds since 1970, or between two times.
pub type Seconds = Int where 0 <= it <= 1 << 38

pub fn now() -> Seconds { Clock.now().seconds() }

pub fn timestamp(time: Int) -> Timestamp {
  claim is_time(result, time)

  Timestamp.of(Moment.from_seconds(time))
}

// RFC 3339 ends with the year 9999.
pub spec fn is_time(shown: Timestamp, time: Int) -> Bool {
  if 0 <= time < 253_402_300_800 { shown.to_parts() == (time, 0) }
}

// Nothing is shown exactly if there's no time.
pub spec fn is_optional_time(shown: Timestamp?, time: Int?) -> Bool {
  seconds = time else return shown is none
  shown is some(stamp) and is_time(stamp, seconds)
}
