test "a start time reads back as it's written" (start: StartTime) {
  expect StartTime.read("{start}") == start
}

test "a start time is a time of day and an offset, and nothing else" {
  expect StartTime.read("08:00-05:00") == StartTime { minute: 480, offset: -300 }
  expect StartTime.read("23:59+05:45") == StartTime { minute: 1_439, offset: 345 }
  for text in [
    "", "08:00", "24:00-05:00", "08:60-05:00", "08:00-24:00", "08:00-05:60", "8:00-05:00",
    "+8:00-05:00", "08:00 05:00", "08:00-0500", "08:00:00-05:00", "08:00−5:0",
  ] {
    expect StartTime.read(text) is none
  }
}
