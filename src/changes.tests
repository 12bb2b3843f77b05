import time
import ./hours { Hours }
import ./limits { Limits }

// Midnight may strike between a gift's arrival and its change, so this calls the change directly.
test "a gift goes by the limits of the day on which it's made" {
  usual = Limits { bedtime: Hours { from: 7200, until: 25_200 }, daily: none, categories: Map() }

  child = Child {
    name: "Leo",
    usual: Frozen.of(usual),
    weekend: Frozen.of(Limits { ..usual, daily: 30 }),
  }

  message = Message { verb: :give, child, details: [], fingerprint: [0; 32] }
  (day, has_limit) = each((15, false), (16, true), (17, true), (18, false))
  date = time.Date { year: 2027, month: 1, day }
  var state = State()
  expect carry_out(edit state, Zone.new_utc(), message, :give(5, none), none, date.start_of_day())
    == if has_limit { Effect.changed } else { :no_limit }
  expect state.usage("Leo", date).total.given == if has_limit { 5 } else { 0 }
  expect (state.receipts.time_of(message.fingerprint) is not none) == has_limit
}

test "a copy that waited for a change isn't its repeat if that's then over 48 hours ahead" {
  limits = Frozen.of(Limits {
    bedtime: Hours { from: 7200, until: 25_200 },
    daily: none,
    categories: Map(),
  })

  child = Child { name: "Leo", usual: limits, weekend: limits }
  message = Message { verb: :pause, child, details: [], fingerprint: [0; 32] }
  (ahead, is_new) = each((48h, false), (48h + 1us, true))
  now = Moment.epoch()
  var state = State()
  for (at, effect) in [
    (now + ahead, Effect.changed),
    (now, if is_new { Effect.changed } else { :repeat }),
  ] {
    expect carry_out(edit state, Zone.new_utc(), message, :pause(1), none, at) == effect
  }

  expect state.pause_at("Leo", now)?.until == if is_new { now + 1m } else { now + ahead + 1m }
}
