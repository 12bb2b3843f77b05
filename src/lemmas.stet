// Proofs about how two decisions relate to each other. Nothing here runs.
import time { UnixSeconds }
import ./directory { Activity }
import ./hours { WallClock }
import ./limits { Limits }
import ./meter { Meter }
import ./policy { decide, has_time }
import ./tomorrow { cut_to_tomorrow }
import ./usage { Usage }
import ./verdict { allows }

// Two requests less than 60 seconds apart never add two minutes to the child's total, whatever
// they're for and whichever devices they came from.
pub proof fn a_minute_is_charged_once(
  limits: Limits,
  usage: Usage,
  first: Activity,
  first_clock: WallClock,
  second: Activity,
  second_clock: WallClock,
) {
  require 0 <= Int(second_clock.unix_time) - Int(first_clock.unix_time) < 60

  claim if decide(limits, first, usage, first_clock) returns after_first
      and decide(limits, second, after_first.usage, second_clock) returns after_second {
    after_second.usage.total.minutes <= usage.total.minutes + 1
  }
}

// Whether each allowance that had run out by `now` has had nothing added to it in `later`.
spec fn keeps_spent(limits: Limits, usage: Usage, later: Usage, now: UnixSeconds) -> Bool {
  (has_time(usage.total, limits.daily, now) or later.total == usage.total) and every name: Text {
    has_time(usage.meter_for(name), limits.categories.get(name), now)
      or later.meter_for(name) == usage.meter_for(name)
  }
}

// Whatever else the child asks afterward, on any device, an allowance that has run out stays so.
pub proof fn no_request_revives_an_allowance(
  limits: Limits,
  usage: Usage,
  now: UnixSeconds,
  later_usage: Usage,
  activity: Activity,
  later_clock: WallClock,
) {
  require now <= later_clock.unix_time and usage.has_no_minute_after(now)
  require keeps_spent(limits, usage, later_usage, now)

  claim if decide(limits, activity, later_usage, later_clock) returns later {
    keeps_spent(limits, usage, later.usage, now)
  }
}

// Unless a parent gives time, a router that reuses a refusal never blocks a child who would by then
// get a yes. Their usage can be whatever other requests have made it. Once the day has changed, it
// and their allowances can be anything at all.
pub proof fn a_reused_refusal_is_still_right(
  limits: Limits,
  activity: Activity,
  usage: Usage,
  clock: WallClock,
  later_limits: Limits,
  later_usage: Usage,
  later_clock: WallClock,
) {
  spec wait = Int(later_clock.unix_time) - Int(clock.unix_time)

  require wait >= 0 and later_clock.second == clock.second_after(wait)
  require later_limits.bedtime == limits.bedtime
  require if clock.is_today_after(wait) {
    identical(later_limits, limits) and keeps_spent(limits, usage, later_usage, clock.unix_time)
  }

  // If the clock was set back, it may come round to a minute that's already paid for.
  require usage.has_no_minute_after(clock.unix_time)

  claim if decide(limits, activity, usage, clock) returns first
      and decide(later_limits, activity, later_usage, later_clock) returns later {
    allows(first.verdict.reason) or wait >= first.verdict.reuse or not allows(later.verdict.reason)
  }
}

// However much lower tomorrow's allowances are, a router that reuses a yes past midnight lets
// through nothing that the new day would refuse.
pub proof fn a_reused_yes_is_still_right_tomorrow(
  limits: Limits,
  activity: Activity,
  usage: Usage,
  clock: WallClock,
  later_limits: Limits,
  later_usage: Usage,
  later_clock: WallClock,
) {
  spec wait = Int(later_clock.unix_time) - Int(clock.unix_time)

  require wait >= 0 and later_clock.second == clock.second_after(wait)
  require later_limits.bedtime == limits.bedtime
  require not activity.is_background or not clock.is_today_after(wait)

  claim if decide(limits, activity, usage, clock) returns first
      and later_usage.is_carried_over_from(first.usage)
      and cut_to_tomorrow(first.verdict, later_limits, activity, clock) returns sent
      and decide(later_limits, activity, later_usage, later_clock) returns later {
    not allows(sent.reason) or wait >= sent.reuse or allows(later.verdict.reason)
  }
}

// Whether any minute that's left over from yesterday ends today.
spec fn has_no_day_long_minute(used: Meter, clock: WallClock) -> Bool {
  used.minutes > 0 or used.paid_seconds(clock.unix_time) <= clock.seconds_left_today()
}

// A child who has the same limits tomorrow, as one with no weekend does, gets today's verdict.
pub proof fn the_same_limits_cut_nothing(
  limits: Limits,
  activity: Activity,
  usage: Usage,
  clock: WallClock,
) {
  require has_no_day_long_minute(usage.total, clock)
  require every name: Text { has_no_day_long_minute(usage.meter_for(name), clock) }

  claim if decide(limits, activity, usage, clock) returns today
      and cut_to_tomorrow(today.verdict, limits, activity, clock) returns sent {
    sent == today.verdict
  }
}
