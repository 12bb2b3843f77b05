import tzdata

fn seconds_to_edge(text: Str, zone_name: Str, now: Str) -> Int {
  home = tzdata.load(zone_name) else panic("no such zone")
  hours = Hours.read(text) else panic("those aren't hours")
  hours.seconds_to_edge(WallClock.at(home, time.parse(now) else panic("that isn't a time")))
}

expect Hours.read("20:30-07:00") == Hours { from: 73_800, until: 25_200 }
expect format_time(25_500) == "07:05"

test "hours are two different times of day" {
  text = each("", "20:30", "7:00-08:00", "20:30-24:00", "07:00-07:00", "07:00:01-08:00")
  expect Hours.read(text) is none
}

test "hours begin and end by the household's clock" {
  expect seconds_to_edge("20:30-07:00", "Asia/Tokyo", "2027-01-08T11:29:59.900Z") == 1
  expect seconds_to_edge("20:30-07:00", "Asia/Tokyo", "2027-01-08T11:30:00Z") == 37_800
}

test "a night is an hour shorter in spring, and an hour longer in autumn" {
  expect seconds_to_edge("21:00-07:00", "Europe/London", "2027-03-27T21:00:00Z") == 9 * 3600
  expect seconds_to_edge("21:00-07:00", "Europe/London", "2027-10-30T20:00:00Z") == 11 * 3600
}

test "hours whose start the clocks skip begin at the jump" {
  expect seconds_to_edge("01:30-07:00", "Europe/London", "2027-03-28T00:59:50Z") == 10
}

// Santiago's clocks go back to 23:00 as that April day ends, and skip September's first hour.
test "the time left today allows for a change of the clocks" {
  (zone_name, now, hours) = each(
    ("Europe/London", "2027-01-11T00:00:00Z", 24),
    ("Europe/London", "2027-03-28T00:00:00Z", 23),
    ("Europe/London", "2027-10-30T23:00:00Z", 25),
    ("America/Santiago", "2027-04-03T23:00:00-03:00", 2),
    ("America/Santiago", "2027-09-04T23:00:00-04:00", 1),
  )
  home = tzdata.load(zone_name) else panic("no such zone")
  clock = WallClock.at(home, time.parse(now) else panic("that isn't a time"))
  expect clock.seconds_left_today() == hours * 3600
}

// Lord Howe's clocks move by half an hour, and Santiago's change at midnight.
test "around a clock change, the edge is the one found by reading the clock every ten minutes" {
  (zone_name, eve) = each(
    ("Europe/London", "2027-03-27T12:00:00Z"),
    ("Europe/London", "2027-10-30T12:00:00Z"),
    ("Australia/Lord_Howe", "2027-04-03T00:00:00Z"),
    ("America/Santiago", "2027-04-03T12:00:00Z"),
  )
  text = each("21:00-07:00", "01:30-06:00", "01:10-01:40", "23:30-00:00", "00:00-01:50")
  home = tzdata.load(zone_name) else panic("no such zone")
  hours = Hours.read(text) else panic("those aren't hours")
  start = time.parse(eve) else panic("that isn't a time")
  for step in 0..144 {
    now = start + 10m * step
    was_inside = hours.include(WallClock.at(home, now).second)
    var edge = now
    while hours.include(WallClock.at(home, edge).second) == was_inside { edge += 10m }

    expect hours.seconds_to_edge(WallClock.at(home, now)) == (edge - now).seconds()
  }
}
