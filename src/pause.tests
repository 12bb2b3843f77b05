import time
import tzdata
import ./wording

fn moment(text: Str) -> Moment { time.parse(text) else panic("that isn't a time") }

fn london() -> Zone { tzdata.load("Europe/London") else panic("no such zone") }

test "a pause's seconds left are rounded up, and its reuse down" {
  (left, seconds_left, reuse) = each(
    (1us, 1, 0),
    (1s, 1, 1),
    (59.5s, 60, 59),
    (60s, 60, 60),
    (60.5s, 61, 60),
    (24h, 86_400, 60),
  )
  now = moment("2027-01-11T18:00:00.3Z")
  pause = Pause { until: now + left }
  expect pause.seconds_left(now) == seconds_left and pause.refusal(london(), now).reuse == reuse
}

test "a pause's end is rounded up to the minute, as the clocks will show it then" {
  (until, shown) = each(
    ("2027-01-11T18:30:00Z", "18:30"),
    ("2027-01-11T18:30:00.001Z", "18:31"),
    ("2027-01-11T23:59:01Z", "00:00"),
    ("2027-03-28T00:59:30Z", "02:00"),
    ("2027-10-31T01:10:00Z", "01:10"),
  )
  refusal = Pause { until: moment(until) }.refusal(london(), moment(until) - 30m)
  expect wording.sentence(refusal) == "A parent has paused your internet until {shown}."
}
