// Decides a question about a child's device, by today's limits. Nothing here waits or reads the
// clock.
import time { UnixSeconds }
import ./directory { Activity }
import ./ending { Ending }
import ./hours { Hours, WallClock }
import ./limits { Limits }
import ./meter { Allowance, Meter }
import ./usage { Usage }
import ./verdict { Reason, Verdict, allows, max_reuse }

pub data Decision {
  verdict: Verdict,
  usage: Usage,                // the child's usage with this request in it
  needs_minute: Bool = false,  // whether it starts a minute, or is chatter whose real use would
}

spec fn night_hours(activity: Activity) -> Hours? {
  if activity.category is some(category) { category.night_only } else { none }
}

pub spec fn has_time(used: Meter, limit: Allowance?, now: UnixSeconds) -> Bool {
  in_rules = limit else return true
  allowance = min(in_rules + used.given, 1440)
  used.minutes < allowance or (used.minutes == allowance and used.is_running(now))
}

// Whether the allowance covers what has been used, and `seconds` more.
spec fn fits(allowance: Int, used: Meter, now: UnixSeconds, seconds: Int) -> Bool {
  used.minutes <= allowance
    and used.minutes * 60 - used.paid_seconds(now) + seconds <= allowance * 60
}

// The same for a limit in the rules, to which gifts count only if those seconds are all today's.
spec fn covers(limit: Allowance?, used: Meter, clock: WallClock, seconds: Int) -> Bool {
  allowance = limit else return true
  fits(allowance, used, clock.unix_time, seconds)
    or (fits(min(allowance + used.given, 1440), used, clock.unix_time, seconds)
      and every wait in 0..seconds { clock.is_today_after(wait) })
}

// Whether the verdict's reason is true. A yes has to name a limit that's reached just as its time
// left ends, and a no has to name the first of bedtime, the total and the category that applies.
spec fn is_explained(
  given: Verdict,
  limits: Limits,
  activity: Activity,
  usage: Usage,
  clock: WallClock,
) -> Bool {
  now = clock.unix_time
  left = given.time_left else return false
  if activity.category is some(category) and category.night_only is some(night) {
    return match given.reason {
      :night(name, hours) =>
        name == category.name and hours == night and not night.include_after(clock, left)
      :night_only(name, hours) => name == category.name and hours == night
      else => false
    }
  }

  is_bedtime = limits.bedtime.include(clock.second)
  match given.reason {
    :until_bedtime(hours) => hours == limits.bedtime and hours.include_after(clock, left)
    :daily_left => not covers(limits.daily, usage.total, clock, left + 1)
    :category_left(name) => activity.category?.name == some(name)
      and not covers(limits.categories.get(name), usage.meter_for(name), clock, left + 1)
    :bedtime(hours) => hours == limits.bedtime and is_bedtime
    :daily_used_up => not is_bedtime and not has_time(usage.total, limits.daily, now)
    :category_used_up(name) => activity.category?.name == some(name)
      and not is_bedtime
      and has_time(usage.total, limits.daily, now)
      and not has_time(usage.meter_for(name), limits.categories.get(name), now)
    else => false
  }
}

// Whether nothing that could lift this refusal happens in the next `wait` seconds.
spec fn still_applies(reason: Reason, clock: WallClock, wait: Int) -> Bool {
  match reason {
    :bedtime(bedtime) => bedtime.include_after(clock, wait)
    :night_only(_, night) => not night.include_after(clock, wait)
    :daily_used_up | :category_used_up(_) => clock.is_today_after(wait)
    else => false
  }
}

pub fn decide(limits: Limits, activity: Activity, usage: Usage, clock: WallClock) -> Decision {
  spec now = clock.unix_time
  spec is_yes = allows(result.verdict.reason)
  spec is_timed = night_hours(activity) is none
  spec is_bedtime = limits.bedtime.include(clock.second)

  // The answer is yes exactly when it should be.
  claim is_yes
    == if night_hours(activity) is some(night) {
      night.include(clock.second)
    } else {
      not is_bedtime
        and has_time(usage.total, limits.daily, now)
        and if activity.category is some(category) {
          has_time(usage.meter_for(category.name), limits.categories.get(category.name), now)
        }
    }

  // No permission outlasts bedtime, the night or an allowance.
  claim if is_yes and not is_bedtime {
    every wait in 0..result.verdict.reuse { not limits.bedtime.include_after(clock, wait) }
  }

  claim if is_yes {
    result.verdict.time_left is some(left)
      and 0 < result.verdict.reuse <= left
      and if night_hours(activity) is some(night) {
        every wait in 0..left { night.include_after(clock, wait) }
      } else {
        (every wait in 0..left { not limits.bedtime.include_after(clock, wait) })
          and covers(limits.daily, result.usage.total, clock, left)
          and if activity.category is some(category) {
            covers(
              limits.categories.get(category.name),
              result.usage.meter_for(category.name),
              clock,
              left,
            )
          }
      }
  }

  // Nor does one end early, or blame the wrong limit.
  claim is_explained(result.verdict, limits, activity, usage, clock)
  claim if not is_yes { result.verdict.time_left == some(0) }

  // No refusal is reused past the end of bedtime, midnight or the start of the night.
  claim if not is_yes {
    every wait in 0..result.verdict.reuse { still_applies(result.verdict.reason, clock, wait) }
  }

  claim 0 < result.verdict.reuse <= 60

  // Real use is counted, and is allowed only while it's paid for. Everything else is free.
  claim if is_yes and is_timed and not activity.is_background {
    result.usage == usage.after_request(activity.category?.name, now)
      and result.verdict.reuse <= result.usage.paid_seconds(activity.category?.name, now)
  } else {
    result.usage == usage
  }

  // Real use needs a minute exactly when it's allowed and none is paid for.
  claim result.needs_minute
    == (is_yes and is_timed and usage.paid_seconds(activity.category?.name, now) == 0)
  claim (result.usage != usage) == (result.needs_minute and not activity.is_background)

  if activity.category is some(category) and category.night_only is some(night) {
    return Decision {
      verdict: decide_night_only(category.name, night, limits.bedtime, clock),
      usage,
    }
  }

  decide_timed(limits, activity, usage, clock)
}

fn decide_night_only(name: Str, night: Hours, bedtime: Hours, clock: WallClock) -> Verdict {
  to_edge = night.seconds_to_edge(clock)
  reuse = min(max_reuse, to_edge)
  if not night.include(clock.second) { return verdict.refusal(:night_only(name, night), reuse) }
  Verdict {
    reason: :night(name, night),
    time_left: to_edge,
    reuse: min(reuse, bedtime.seconds_to_edge(clock)),
  }
}

fn decide_timed(limits: Limits, activity: Activity, usage: Usage, clock: WallClock) -> Decision {
  now = clock.unix_time
  to_bedtime_edge = limits.bedtime.seconds_to_edge(clock)
  if limits.bedtime.include(clock.second) {
    return refuse(:bedtime(limits.bedtime), usage, to_bedtime_edge)
  }

  category = activity.category?.name
  var end = Ending { reason: :until_bedtime(limits.bedtime), time_left: to_bedtime_edge }
  if limits.daily is some(allowance) {
    left = seconds_allowed(allowance, usage.total, clock)
    if left == 0 {
      return refuse(:daily_used_up, usage, clock.seconds_to_midnight_or_clock_change())
    }

    end.limit_to(left, :daily_left)
  }

  if category is some(name) and limits.categories.get(name) is some(allowance) {
    left = seconds_allowed(allowance, usage.meter_for(name), clock)
    if left == 0 {
      return refuse(:category_used_up(name), usage, clock.seconds_to_midnight_or_clock_change())
    }

    end.limit_to(left, :category_left(name))
  }

  needs_minute = usage.paid_seconds(category, now) == 0
  if activity.is_background {
    return Decision { verdict: end.into_yes(max_reuse), usage, needs_minute }
  }

  // The router has to ask again when a paid minute ends, or further use would go uncounted.
  charged = usage.after_request(category, now)
  Decision {
    verdict: end.into_yes(charged.paid_seconds(category, now)),
    usage: charged,
    needs_minute,
  }
}

// A gift lapses at midnight, so only the rules' own allowance can reach past it.
fn seconds_allowed(allowance: Allowance, used: Meter, clock: WallClock) -> Size {
  with_gifts = used.seconds_left(used.allowance_with_gifts(allowance), clock.unix_time)
  max(used.seconds_left(allowance, clock.unix_time), min(with_gifts, clock.seconds_left_today()))
}

// `lasts` is how long the reason will hold.
fn refuse(take reason: Reason, usage: Usage, lasts: Size) -> Decision {
  Decision { verdict: verdict.refusal(reason, min(max_reuse, lasts)), usage }
}
