// When a truck can work.
import json { Json }
import sql { Row }
import time { Offset, TimeOfDay }
import ./times { Seconds }

pub type Day = mon | tue | wed | thu | fri | sat | sun
pub Day is Json
pub Day is Row

type MinuteOfDay = Int where 0 <= it < 24 * 60

// A time of day, on a clock that's `offset` minutes ahead of UTC all year.
pub data StartTime { minute: MinuteOfDay, offset: Offset }

pub StartTime is Shown {
  fn text(self) -> Text {
    "{clock_text(@minute)}{if @offset < 0 { "-" } else { "+" }}{clock_text(@offset.abs())}"
  }
}

pub StartTime is FromText {
  misfit = "must be a time with its UTC offset, like 08:00-05:00"
  fn read(text: Str) -> StartTime? {
    if text.size != "08:00-05:00".size { return none }
    (minute, offset) = (try read_clock(text.bytes[..5]), try read_clock(text.bytes[6..]))
    match text.bytes[5] {
      '+' => StartTime { minute, offset }
      '-' => StartTime { minute, offset: -offset }
      else => none
    }
  }
}

fn clock_text(minute: MinuteOfDay) -> Text {
  "{(minute / 60).zero_pad(2)}:{(minute % 60).zero_pad(2)}"
}

fn read_clock(text: [u8]) -> MinuteOfDay? {
  clock = try TimeOfDay.parse(text)
  clock.hour * 60 + clock.minute
}

pub type Days = List<Day> where not it.is_empty(), "must have a day"
pub type ShiftHours = Int where 1 <= it <= 24
pub type Minutes = Int where 1 <= it <= 24 * 60

// A shift starts on each of the `days`, as the clock of `start` counts them.
pub data Schedule is Json, Row {
  days: Days,
  start: StartTime,
  hours: ShiftHours,
  minutes_per_home: Minutes,
  minutes_per_trip: Minutes,
} where max(minutes_per_home, minutes_per_trip) <= hours * 60, "a step can't be longer than a shift"

// ## Shifts

// From one time until just before another. Shifts go back past 1970, so these aren't Seconds.
pub data Span { from: Int, until: Int }

// Days are numbered from 1970-01-01, which was a Thursday.
fn weekday(day: Int) -> Day { Day.all[(day + 3).floor_mod(7)] }

pub spec fn Schedule.starts_shift_at(self, time: Int) -> Bool {
  local = time + @start.offset * 60
  local.floor_mod(86_400) == @start.minute * 60
    and @days.has(Day.all[(local.floor_div(86_400) + 3).floor_mod(7)])
}

// Whether one shift takes in all of these seconds.
pub spec fn Schedule.has_shift_for(self, from: Int, seconds: Int) -> Bool {
  any start: Int {
    @starts_shift_at(start) and start <= from and from + seconds <= start + @hours * 3_600
  }
}

// The shift that's under way at `time`, or else the next one.
fn Schedule.shift_from(self, time: Seconds) -> Span {
  claim @starts_shift_at(result.from) and result.until == result.from + @hours * 3_600
  claim time < result.until
  claim every start: Int {
    if @starts_shift_at(start) and time < start + @hours * 3_600 { result.from <= start }
  }

  (start, length) = ((@start.minute - @start.offset) * 60, @hours * 3_600)
  first = (time - start - length).floor_div(86_400) + 1
  for day in first..first + 7 {
    if @days.has(weekday(day)) {
      return Span { from: day * 86_400 + start, until: day * 86_400 + start + length }
    }
  }

  panic("a schedule has at least one day")
}

pub fn Schedule.is_in_shift(self, time: Seconds) -> Bool {
  claim result == @has_shift_for(time, 1)

  @shift_from(time).from <= time
}

fn Schedule.earliest_start(self, from: Seconds, seconds: Seconds) -> Seconds {
  require 1 <= seconds <= @hours * 3_600

  claim result >= from and @has_shift_for(result, seconds)
  claim every time in from..result { not @has_shift_for(time, seconds) }

  // Look for the shift by the step's last second, and not its first. That skips one that would end
  // too soon, but keeps one that ends just as the step does.
  last_second = from + seconds - 1
  max(from, @shift_from(last_second).from)
}

// ## Closed roads

// A truck's schedule, and the time that a blizzard closes the roads.
pub data Timetable { schedule: Schedule, closure: Span? = none }

pub spec fn Timetable.allows(self, from: Int, seconds: Int) -> Bool {
  @schedule.has_shift_for(from, seconds)
    and if @closure is some(closed) { from + seconds <= closed.from or closed.until <= from }
}

// When a step that takes this long can start, if the truck is free at `from`.
pub fn Timetable.earliest_start(self, from: Seconds, seconds: Seconds) -> Seconds {
  require 1 <= seconds <= @schedule.hours * 3_600

  claim result >= from and @allows(result, seconds)
  claim every time in from..result { not @allows(time, seconds) }

  start = @schedule.earliest_start(from, seconds)
  if @closure is some(closed) and start + seconds > closed.from and start < closed.until {
    return @schedule.earliest_start(closed.until, seconds)
  }

  start
}

// ## Parking

// A truck is parked when a shift ends, even if the next follows at once, and when the roads close.
pub spec fn Timetable.parks_at(self, time: Int) -> Bool {
  @schedule.starts_shift_at(time - @schedule.hours * 3_600)
    or (@closure is some(closed) and closed.from == time and time < closed.until)
}

pub proof fn is_not_parked_at_work(timetable: Timetable, from: Int, seconds: Int) {
  require timetable.allows(from, seconds)

  claim every time in from + 1..from + seconds { not timetable.parks_at(time) }
}

pub fn Timetable.next_parking(self, after: Seconds) -> Int {
  claim after < result and @parks_at(result)
  claim every time in after + 1..result { not @parks_at(time) }

  shift_end = @schedule.shift_from(after).until
  if @closure is some(closed) and after < closed.from < min(shift_end, closed.until) {
    return closed.from
  }

  shift_end
}

// ## Looking ahead
// A tank may be left for later if it will outlast a truck's second shift. The first is the one
// under way, or else the next, and needs only some open road. The second is the next with no closed
// road.

pub spec fn Timetable.ends_shift_with_some_open_road(self, end: Int) -> Bool {
  start = end - @schedule.hours * 3_600
  @schedule.starts_shift_at(start)
    and if @closure is some(closed) { start < closed.from or closed.until < end }
}

pub spec fn Timetable.ends_shift_with_no_closed_road(self, end: Int) -> Bool {
  start = end - @schedule.hours * 3_600
  @schedule.starts_shift_at(start)
    and if @closure is some(closed) { end <= closed.from or closed.until <= start }
}

pub spec fn Timetable.ends_second_shift_at(self, now: Int, end: Int) -> Bool {
  @ends_shift_with_no_closed_road(end) and any first in now + 1..end {
    @ends_shift_with_some_open_road(first)
      and (every other in now + 1..first { not @ends_shift_with_some_open_road(other) })
      and every other in first + 1..end { not @ends_shift_with_no_closed_road(other) }
  }
}

// The truck can work one shift from its start to its end, between these times.
pub spec fn Timetable.has_whole_shift_between(self, from: Int, until: Int) -> Bool {
  length = @schedule.hours * 3_600
  any start: Int {
    from <= start and start + length <= until and @allows(start, length)
  }
}

// This skips every shift whose roads are closed throughout, even one that's under way.
fn Timetable.first_shift_end(self, now: Seconds) -> Seconds {
  claim now < result and @ends_shift_with_some_open_road(result)
  claim every end in now + 1..result { not @ends_shift_with_some_open_road(end) }

  shift = @schedule.shift_from(now)
  if @closure is some(closed) and closed.from <= shift.from and shift.until <= closed.until {
    return @schedule.shift_from(closed.until).until
  }

  shift.until
}

pub fn Timetable.second_shift_end(self, now: Seconds) -> Seconds {
  claim now < result and @ends_second_shift_at(now, result)
  claim every end in now..result { not @ends_second_shift_at(now, end) }
  claim @has_whole_shift_between(now, result)

  // A step that's as long as a shift only fits by filling one that has no closed road. So the
  // earliest start of such a step is the start of the next such shift.
  length = @schedule.hours * 3_600
  @earliest_start(@first_shift_end(now), length) + length
}
