import time
import ./samples { day, hour, shifts_on }

test "a start time reads back as it's written" (start: StartTime) {
  expect StartTime.read("{start}") == start
}

test "a start time is a time of day and an offset, and nothing else" {
  expect StartTime.read("08:00-05:00") == StartTime { minute: 480, offset: -300 }
  expect StartTime.read("23:59+05:45") == StartTime { minute: 1_439, offset: 345 }
  for text in [
    "", "08:00", "24:00-05:00", "08:60-05:00", "08:00-24:00", "08:00-05:60", "8:00-05:00",
    "+8:00-05:00", "08:00 05:00", "08:00-0500", "08:00:00-05:00", "08:00−5:0",
  ] {
    expect StartTime.read(text) is none
  }
}

test "a day's name is the calendar's" (date: time.Date) {
  expect Int(weekday(date.day_number())) + 1 == date.weekday()
}

test "a shift's day is in its own offset" {
  expect shifts_on([:thu], "22:00-05:00", 8).shift_from(0).from == day + 3 * hour
  expect shifts_on([:fri], "01:00+12:00", 8).shift_from(0).from == 13 * hour
  expect shifts_on([:wed], "18:00-05:00", 8).shift_from(0) == Span { from: -hour, until: 7 * hour }
}

test "a step may end just as its shift does, but can't run on into the next" {
  always_on = Timetable { schedule: shifts_on(Day.all, "00:00+00:00", 24) }
  expect always_on.earliest_start(23 * hour, hour) == 23 * hour
  expect always_on.earliest_start(23 * hour + 1, hour) == day

  weekly = Timetable { schedule: shifts_on([:thu], "00:00+00:00", 1) }
  expect weekly.earliest_start(0, hour) == 0 and weekly.earliest_start(1, hour) == 7 * day
}

test "a step may end just as the roads close, and start just as they open" {
  timetable = Timetable {
    schedule: shifts_on(Day.all, "08:00+00:00", 10),
    closure: Span { from: 10 * hour, until: 17 * hour },
  }

  expect timetable.earliest_start(9 * hour, hour) == 9 * hour
  expect timetable.earliest_start(9 * hour + 1, hour) == 17 * hour
  expect timetable.earliest_start(9 * hour, hour + 1) == day + 8 * hour
}

test "a truck is parked when its shift ends, even if the next follows at once" {
  always_on = Timetable { schedule: shifts_on(Day.all, "00:00+00:00", 24) }
  expect always_on.next_parking(day - 1) == day and always_on.next_parking(day) == 2 * day

  weekly = Timetable { schedule: shifts_on([:thu], "08:00+00:00", 10) }
  expect weekly.next_parking(0) == 18 * hour
  expect weekly.next_parking(18 * hour) == 7 * day + 18 * hour
}

test "a truck is parked when the roads close, unless its shift ends first" {
  schedule = shifts_on(Day.all, "08:00+00:00", 10)
  for (now, from, parked_at) in [
    (9 * hour, 10 * hour, 10 * hour),
    (10 * hour, 10 * hour, 18 * hour),
    (9 * hour, 19 * hour, 18 * hour),
    (18 * hour, 19 * hour, 19 * hour),
  ] {
    expect Timetable { schedule, closure: Span { from, until: 3 * day } }.next_parking(now)
      == parked_at
  }
}

test "a shift isn't counted if the roads are closed for all of it, even if it's under way" {
  schedule = shifts_on(Day.all, "08:00+00:00", 10)
  expect Timetable { schedule }.second_shift_end(18 * hour - 1) == day + 18 * hour
  expect Timetable { schedule }.second_shift_end(18 * hour) == 2 * day + 18 * hour
  for (from, until, last_day) in [
    (8 * hour, 18 * hour, 2),
    (8 * hour + 1, 18 * hour, 1),
    (8 * hour, 18 * hour - 1, 1),
    (9 * hour, 365 * day, 365),
    (0, 365 * day, 366),
  ] {
    expect Timetable { schedule, closure: Span { from, until } }.second_shift_end(12 * hour)
      == last_day * day + 18 * hour
  }
}

test "one second of closed road spoils a second shift, unless it's just outside it" {
  schedule = shifts_on(Day.all, "08:00+00:00", 10)
  for (closed_at, last_day) in [
    (8 * hour - 1, 1),
    (8 * hour, 2),
    (12 * hour, 2),
    (18 * hour - 1, 2),
    (18 * hour, 1),
  ] {
    closure = Span { from: day + closed_at, until: day + closed_at + 1 }
    expect Timetable { schedule, closure }.second_shift_end(12 * hour) == last_day * day + 18 * hour
  }
}
