// When a truck can work.
import json { Json }
import sql { Row }
import time { Offset, TimeOfDay }

pub type Day = mon | tue | wed | thu | fri | sat | sun
pub Day is Json
pub Day is Row

type MinuteOfDay = Int where 0 <= it < 24 * 60

// A time of day, on a clock that's `offset` minutes ahead of UTC all year.
pub data StartTime { minute: MinuteOfDay, offset: Offset }

pub StartTime is Shown {
  fn text(self) -> Text {
    "{clock_text(@minute)}{if @offset < 0 { "-" } else { "+" }}{clock_text(@offset.abs())}"
  }
}

pub StartTime is FromText {
  misfit = "must be a time with its UTC offset, like 08:00-05:00"
  fn read(text: Str) -> StartTime? {
    if text.size != "08:00-05:00".size { return none }
    (minute, offset) = (try read_clock(text.bytes[..5]), try read_clock(text.bytes[6..]))
    match text.bytes[5] {
      '+' => StartTime { minute, offset }
      '-' => StartTime { minute, offset: -offset }
      else => none
    }
  }
}

fn clock_text(minute: MinuteOfDay) -> Text {
  "{(minute / 60).zero_pad(2)}:{(minute % 60).zero_pad(2)}"
}

fn read_clock(text: [u8]) -> MinuteOfDay? {
  clock = try TimeOfDay.parse(text)
  clock.hour * 60 + clock.minute
}

pub type Days = List<Day> where not it.is_empty(), "must have a day"
pub type ShiftHours = Int where 1 <= it <= 24
pub type Minutes = Int where 1 <= it <= 24 * 60

// A shift starts on each of the `days`, as the clock of `start` counts them.
pub data Schedule is Json, Row {
  days: Days,
  start: StartTime,
  hours: ShiftHours,
  minutes_per_home: Minutes,
  minutes_per_trip: Minutes,
} where max(minutes_per_home, minutes_per_trip) <= hours * 60, "a step can't be longer than a shift"
