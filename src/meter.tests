fn meter_after(requests: [Int]) -> Meter {
  var meter = Meter {}
  for second in requests { meter = meter.after_request(UnixSeconds(second)) }
  meter
}

test "requests within a minute of the first are one minute" {
  expect meter_after([59, 61, 61, 118]).minutes == 1
  expect meter_after([59, 119]).minutes == 2
}

test "the quiet time between bursts is free" { expect meter_after([0, 5, 3600, 3630]).minutes == 2 }

test "steady use is charged by the clock" {
  expect meter_after(List.filled_by(600, second => second)).minutes == 10
}

test "what's left includes the rest of the running minute" {
  meter = meter_after([0, 60])
  expect meter.seconds_left(3, UnixSeconds(80)) == 100
  expect meter.seconds_left(2, UnixSeconds(119)) == 1
  expect meter.seconds_left(2, UnixSeconds(120)) == 0
  expect meter.seconds_left(1, UnixSeconds(80)) == 0
}

test "setting the clock back gives no free time" {
  expect meter_after([3600, 0, 60, 120]).minutes == 4
}

test "a minute that runs over midnight isn't charged again" {
  expect meter_after([86_390]).next_day().after_request(UnixSeconds(86_410)).minutes == 0
}
