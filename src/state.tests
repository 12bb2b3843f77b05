import ./meter { Meter }

fn with_minutes(minutes: u32) -> State {
  var state = State()
  state.record(
    "Maya",
    time.Date { year: 2027, month: 1, day: 8 },
    Usage { total: Meter { minutes } },
  )
  state
}

fn is_saved(before: State, after: State) -> Bool {
  var tx = saved_state.fake_tx("", Moment.epoch())
  saved_state.run_rules(before, after, edit tx)
  tx.broken_rule is none
}

test "a change that gives minutes back isn't saved" {
  expect is_saved(with_minutes(2), with_minutes(3))
  expect not is_saved(with_minutes(2), with_minutes(1))
  expect not is_saved(with_minutes(2), State())
}
