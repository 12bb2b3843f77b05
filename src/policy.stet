// Decides a question about a child's device. Nothing here waits or reads the clock.
import time { UnixSeconds }
import ./directory { Activity }
import ./hours { Hours, WallClock }
import ./meter { Allowance, Meter }
import ./usage { Gift, Usage }
import ./verdict { Reason, Verdict, allows, max_reuse }

// What the parent allows one child on one day.
pub data Limits { bedtime: Hours, daily: Allowance?, categories: Map<Text, Allowance> }

// A gift raises the total and the named category, wherever there's such a limit. Returns none if
// there's neither.
pub fn Limits.gift(self, minutes: Allowance, named: Text?) -> Gift? {
  spec has_category = named is some(it) and @categories.has(it)
  claim if result is some(given) {
    given.minutes == minutes
      and given.raises_total == (@daily is not none)
      and given.category == if has_category { named } else { none }
  }

  claim (result is none) == (@daily is none and not has_category)

  category = if named is some(name) and @categories.has(name) { named } else { none }
  if @daily is none and category is none { return none }
  Gift { minutes, raises_total: @daily is not none, category }
}

// `usage` is the child's usage with this request in it.
pub data Decision { verdict: Verdict, usage: Usage }

spec fn night_hours(activity: Activity) -> Hours? {
  if activity.category is some(category) { category.night_only } else { none }
}

spec fn has_time(used: Meter, limit: Allowance?, now: UnixSeconds) -> Bool {
  in_rules = limit else return true
  allowance = min(in_rules + used.given, 1440)
  used.minutes < allowance or (used.minutes == allowance and used.is_running(now))
}

// Whether the allowance covers what has been used, and `seconds` more.
spec fn fits(allowance: Int, used: Meter, now: UnixSeconds, seconds: Int) -> Bool {
  used.minutes <= allowance
    and used.minutes * 60 - used.paid_seconds(now) + seconds <= allowance * 60
}

// The same for a limit in the rules, to which gifts count only if those seconds are all today's.
spec fn covers(limit: Allowance?, used: Meter, clock: WallClock, seconds: Int) -> Bool {
  allowance = limit else return true
  fits(allowance, used, clock.unix_time, seconds)
    or (fits(min(allowance + used.given, 1440), used, clock.unix_time, seconds)
      and every wait in 0..seconds { clock.is_today_after(wait) })
}

// Whether the verdict's reason is true. A yes has to name a limit that's reached just as its time
// left ends, and a no has to name the first of bedtime, the total and the category that applies.
spec fn is_explained(
  given: Verdict,
  limits: Limits,
  activity: Activity,
  usage: Usage,
  clock: WallClock,
) -> Bool {
  now = clock.unix_time
  left = given.time_left else return false
  if activity.category is some(category) and category.night_only is some(night) {
    return match given.reason {
      :night(name, hours) =>
        name == category.name and hours == night and not night.include_after(clock, left)
      :night_only(name, hours) => name == category.name and hours == night
      else => false
    }
  }

  is_bedtime = limits.bedtime.include(clock.second)
  match given.reason {
    :until_bedtime(hours) => hours == limits.bedtime and hours.include_after(clock, left)
    :daily_left => not covers(limits.daily, usage.total, clock, left + 1)
    :category_left(name) => activity.category?.name == some(name)
      and not covers(limits.categories.get(name), usage.meter_for(name), clock, left + 1)
    :bedtime(hours) => hours == limits.bedtime and is_bedtime
    :daily_used_up => not is_bedtime and not has_time(usage.total, limits.daily, now)
    :category_used_up(name) => activity.category?.name == some(name)
      and not is_bedtime
      and has_time(usage.total, limits.daily, now)
      and not has_time(usage.meter_for(name), limits.categories.get(name), now)
    else => false
  }
}

// Whether nothing that could lift this refusal happens in the next `wait` seconds.
spec fn still_applies(reason: Reason, clock: WallClock, wait: Int) -> Bool {
  match reason {
    :bedtime(bedtime) => bedtime.include_after(clock, wait)
    :night_only(_, night) => not night.include_after(clock, wait)
    :daily_used_up | :category_used_up(_) => clock.is_today_after(wait)
    else => false
  }
}

pub fn decide(limits: Limits, activity: Activity, usage: Usage, clock: WallClock) -> Decision {
  spec now = clock.unix_time
  spec is_yes = allows(result.verdict.reason)
  spec is_timed = night_hours(activity) is none
  spec is_bedtime = limits.bedtime.include(clock.second)

  // The answer is yes exactly when it should be.
  claim is_yes
    == if night_hours(activity) is some(night) {
      night.include(clock.second)
    } else {
      not is_bedtime
        and has_time(usage.total, limits.daily, now)
        and if activity.category is some(category) {
          has_time(usage.meter_for(category.name), limits.categories.get(category.name), now)
        }
    }

  // No permission outlasts bedtime, the night or an allowance.
  claim if is_yes and not is_bedtime {
    every wait in 0..result.verdict.reuse { not limits.bedtime.include_after(clock, wait) }
  }

  claim if is_yes {
    result.verdict.time_left is some(left)
      and 0 < result.verdict.reuse <= left
      and if night_hours(activity) is some(night) {
        every wait in 0..left { night.include_after(clock, wait) }
      } else {
        (every wait in 0..left { not limits.bedtime.include_after(clock, wait) })
          and covers(limits.daily, result.usage.total, clock, left)
          and if activity.category is some(category) {
            covers(
              limits.categories.get(category.name),
              result.usage.meter_for(category.name),
              clock,
              left,
            )
          }
      }
  }

  // Nor does one end early, or blame the wrong limit.
  claim is_explained(result.verdict, limits, activity, usage, clock)
  claim if not is_yes { result.verdict.time_left == some(0) }

  // No refusal is reused past the end of bedtime, midnight or the start of the night.
  claim if not is_yes {
    every wait in 0..result.verdict.reuse { still_applies(result.verdict.reason, clock, wait) }
  }

  claim 0 < result.verdict.reuse <= 60

  // Real use is counted, and is allowed only while it's paid for. Everything else is free.
  claim if is_yes and is_timed and not activity.is_background {
    result.usage == usage.after_request(activity.category?.name, now)
      and result.verdict.reuse <= result.usage.paid_seconds(activity.category?.name, now)
  } else {
    result.usage == usage
  }

  if activity.category is some(category) and category.night_only is some(night) {
    return Decision {
      verdict: decide_night_only(category.name, night, limits.bedtime, clock),
      usage,
    }
  }

  decide_timed(limits, activity, usage, clock)
}

fn decide_night_only(name: Str, night: Hours, bedtime: Hours, clock: WallClock) -> Verdict {
  to_edge = night.seconds_to_edge(clock)
  reuse = min(max_reuse, to_edge)
  if not night.include(clock.second) { return verdict.refusal(:night_only(name, night), reuse) }
  Verdict {
    reason: :night(name, night),
    time_left: to_edge,
    reuse: min(reuse, bedtime.seconds_to_edge(clock)),
  }
}

fn decide_timed(limits: Limits, activity: Activity, usage: Usage, clock: WallClock) -> Decision {
  now = clock.unix_time
  to_bedtime_edge = limits.bedtime.seconds_to_edge(clock)
  if limits.bedtime.include(clock.second) {
    return refuse(:bedtime(limits.bedtime), usage, to_bedtime_edge)
  }

  category = activity.category?.name
  var reason = Reason.until_bedtime(limits.bedtime), time_left = to_bedtime_edge
  if limits.daily is some(allowance) {
    left = seconds_allowed(allowance, usage.total, clock)
    if left == 0 {
      return refuse(:daily_used_up, usage, clock.seconds_to_midnight())
    }

    if left < time_left {
      reason = :daily_left
      time_left = left
    }
  }

  if category is some(name) and limits.categories.get(name) is some(allowance) {
    left = seconds_allowed(allowance, usage.meter_for(name), clock)
    if left == 0 {
      return refuse(:category_used_up(name), usage, clock.seconds_to_midnight())
    }

    if left < time_left {
      reason = :category_left(name)
      time_left = left
    }
  }

  if activity.is_background {
    return Decision {
      verdict: Verdict { reason, time_left, reuse: min(time_left, max_reuse) },
      usage,
    }
  }

  // The router has to ask again when a paid minute ends, or further use would go uncounted.
  charged = usage.after_request(category, now)
  reuse = min(time_left, charged.paid_seconds(category, now))
  Decision { verdict: Verdict { reason, time_left, reuse }, usage: charged }
}

// A gift lapses at midnight, so only the rules' own allowance can reach past it.
fn seconds_allowed(allowance: Allowance, used: Meter, clock: WallClock) -> Size {
  with_gifts = used.seconds_left(used.allowance_with_gifts(allowance), clock.unix_time)
  max(used.seconds_left(allowance, clock.unix_time), min(with_gifts, clock.seconds_left_today()))
}

// `lasts` is how long the reason will hold.
fn refuse(take reason: Reason, usage: Usage, lasts: Size) -> Decision {
  Decision { verdict: verdict.refusal(reason, min(max_reuse, lasts)), usage }
}

// The seconds until midnight, plus a limit of tomorrow's.
spec fn reach(limit: Allowance?, clock: WallClock) -> Int? {
  if limit is some(minutes) { some(clock.seconds_left_today() + minutes * 60) } else { none }
}

// Shortens a yes that `decide` gave by today's limits, wherever tomorrow's would end it sooner.
pub fn cut_to_tomorrow(
  today: Verdict,
  tomorrow: Limits,
  activity: Activity,
  clock: WallClock,
) -> Verdict {
  claim allows(result.reason) == allows(today.reason)

  // It ends with the first of these, and a tie goes to bedtime, then the total, then the category.
  spec daily = reach(tomorrow.daily, clock)
  spec category = if activity.category is some(it) {
    reach(tomorrow.categories.get(it.name), clock)
  } else {
    none
  }

  claim if today.reason is :until_bedtime(_) | :daily_left | :category_left(_)
      and today.time_left is some(was) {
    result.time_left is some(left)
      and left == min(was, min(daily else was, category else was))
      and result.reuse == min(today.reuse, left)
      and if left == was and today.reason is not :category_left(_) {
        result.reason == today.reason
      } else if daily == some(left) {
        result.reason is :daily_left
      } else if left == was {
        result.reason == today.reason
      } else {
        result.reason is :category_left(name) and activity.category?.name == some(name)
      }
  } else {
    result == today
  }

  if today.reason is not (:until_bedtime(_) | :daily_left | :category_left(_)) { return today }
  var reason = copy today.reason, time_left = today.time_left else return today
  to_midnight = clock.seconds_left_today()
  if tomorrow.daily is some(minutes) {
    ends = to_midnight + minutes * 60
    if ends < time_left or (ends == time_left and reason is :category_left(_)) {
      reason = :daily_left
      time_left = ends
    }
  }

  if activity.category?.name is some(name) and tomorrow.categories.get(name) is some(minutes) {
    ends = to_midnight + minutes * 60
    if ends < time_left {
      reason = :category_left(name)
      time_left = ends
    }
  }

  Verdict { reason, time_left, reuse: min(today.reuse, time_left) }
}

// Two requests less than 60 seconds apart never add two minutes to the child's total, whatever
// they're for and whichever devices they came from. This is here only to be proved.
pub fn a_minute_is_charged_once(
  limits: Limits,
  usage: Usage,
  first: Activity,
  first_clock: WallClock,
  second: Activity,
  second_clock: WallClock,
) -> Bool {
  require 0 <= Int(second_clock.unix_time) - Int(first_clock.unix_time) < 60
  claim result

  after_first = decide(limits, first, usage, first_clock).usage
  after_second = decide(limits, second, after_first, second_clock).usage
  Int(after_second.total.minutes) <= Int(usage.total.minutes) + 1
}

// Whether each allowance that had run out by `now` has had nothing added to it in `later`.
spec fn keeps_spent(limits: Limits, usage: Usage, later: Usage, now: UnixSeconds) -> Bool {
  (has_time(usage.total, limits.daily, now) or later.total == usage.total) and every name: Text {
    has_time(usage.meter_for(name), limits.categories.get(name), now)
      or later.meter_for(name) == usage.meter_for(name)
  }
}

// Whatever else the child asks afterward, on any device, an allowance that has run out stays so.
pub proof fn no_request_revives_an_allowance(
  limits: Limits,
  usage: Usage,
  now: UnixSeconds,
  later_usage: Usage,
  activity: Activity,
  later_clock: WallClock,
) {
  require now <= later_clock.unix_time and usage.has_no_minute_after(now)
  require keeps_spent(limits, usage, later_usage, now)

  claim if decide(limits, activity, later_usage, later_clock) returns later {
    keeps_spent(limits, usage, later.usage, now)
  }
}

// Unless a parent gives time, a router that reuses a refusal never blocks a child who would by then
// get a yes. Their usage can be whatever other requests have made it. Once the day has changed, it
// and their allowances can be anything at all.
pub proof fn a_reused_refusal_is_still_right(
  limits: Limits,
  activity: Activity,
  usage: Usage,
  clock: WallClock,
  later_limits: Limits,
  later_usage: Usage,
  later_clock: WallClock,
) {
  spec wait = Int(later_clock.unix_time) - Int(clock.unix_time)

  require wait >= 0 and later_clock.second == clock.second_after(wait)
  require later_limits.bedtime == limits.bedtime
  require if clock.is_today_after(wait) {
    identical(later_limits, limits) and keeps_spent(limits, usage, later_usage, clock.unix_time)
  }

  // If the clock was set back, it may come round to a minute that's already paid for.
  require usage.has_no_minute_after(clock.unix_time)

  claim if decide(limits, activity, usage, clock) returns first
      and decide(later_limits, activity, later_usage, later_clock) returns later {
    allows(first.verdict.reason) or wait >= first.verdict.reuse or not allows(later.verdict.reason)
  }
}

// However much lower tomorrow's allowances are, a router that reuses a yes past midnight lets
// through nothing that the new day would refuse.
pub proof fn a_reused_yes_is_still_right_tomorrow(
  limits: Limits,
  activity: Activity,
  usage: Usage,
  clock: WallClock,
  later_limits: Limits,
  later_usage: Usage,
  later_clock: WallClock,
) {
  spec wait = Int(later_clock.unix_time) - Int(clock.unix_time)

  require wait >= 0 and later_clock.second == clock.second_after(wait)
  require later_limits.bedtime == limits.bedtime
  require not activity.is_background or not clock.is_today_after(wait)

  claim if decide(limits, activity, usage, clock) returns first
      and later_usage.is_carried_over_from(first.usage)
      and cut_to_tomorrow(first.verdict, later_limits, activity, clock) returns sent
      and decide(later_limits, activity, later_usage, later_clock) returns later {
    not allows(sent.reason) or wait >= sent.reuse or allows(later.verdict.reason)
  }
}

// Whether any minute that's left over from yesterday ends today.
spec fn has_no_day_long_minute(used: Meter, clock: WallClock) -> Bool {
  used.minutes > 0 or used.paid_seconds(clock.unix_time) <= clock.seconds_left_today()
}

// A child who has the same limits tomorrow, as one with no weekend does, gets today's verdict.
pub proof fn the_same_limits_cut_nothing(
  limits: Limits,
  activity: Activity,
  usage: Usage,
  clock: WallClock,
) {
  require has_no_day_long_minute(usage.total, clock)
  require every name: Text { has_no_day_long_minute(usage.meter_for(name), clock) }

  claim if decide(limits, activity, usage, clock) returns today
      and cut_to_tomorrow(today.verdict, limits, activity, clock) returns sent {
    sent == today.verdict
  }
}
