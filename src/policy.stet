// Decides a question about a child's device. Nothing here waits or reads the clock.
import ./directory { Activity }
import ./hours { Hours, WallClock }
import ./meter { Allowance }
import ./usage { Usage }
import ./verdict { Reason, Verdict, allows, max_reuse }

// What the parent allows one child.
pub data Limits { bedtime: Hours, daily: Allowance?, categories: Map<Text, Allowance> }

// `usage` is the child's usage with this request in it.
pub data Decision { verdict: Verdict, usage: Usage }

pub fn decide(limits: Limits, activity: Activity, usage: Usage, clock: WallClock) -> Decision {
  if activity.category is some(category) and category.night_only is some(night) {
    return Decision {
      verdict: decide_night_only(category.name, night, limits.bedtime, clock),
      usage,
    }
  }

  decide_timed(limits, activity, usage, clock)
}

fn decide_night_only(name: Str, night: Hours, bedtime: Hours, clock: WallClock) -> Verdict {
  to_edge = night.seconds_to_edge(clock)
  reuse = min(max_reuse, to_edge)
  if not night.include(clock.second) { return verdict.refusal(:night_only(name, night), reuse) }
  Verdict {
    reason: :night(name, night),
    time_left: to_edge,
    reuse: min(reuse, bedtime.seconds_to_edge(clock)),
  }
}

fn decide_timed(limits: Limits, activity: Activity, usage: Usage, clock: WallClock) -> Decision {
  claim if activity.is_background or not allows(result.verdict.reason) { result.usage == usage }
  claim if allows(result.verdict.reason) {
    result.verdict.time_left is some(left)
      and result.verdict.reuse <= left
      and every wait in 0..left { not limits.bedtime.include_after(clock, wait) }
  }

  now = clock.unix_time
  to_bedtime_edge = limits.bedtime.seconds_to_edge(clock)
  if limits.bedtime.include(clock.second) {
    return refuse(:bedtime(limits.bedtime), usage, to_bedtime_edge)
  }

  category = activity.category?.name
  var reason = Reason.until_bedtime(limits.bedtime), time_left = to_bedtime_edge
  if limits.daily is some(allowance) {
    left = usage.total.seconds_left(allowance, now)
    if left == 0 {
      return refuse(:daily_used_up, usage, clock.seconds_to_midnight())
    }

    if left < time_left {
      reason = :daily_left
      time_left = left
    }
  }

  if category is some(name) and limits.categories.get(name) is some(allowance) {
    left = usage.meter_for(name).seconds_left(allowance, now)
    if left == 0 {
      return refuse(:category_used_up(name), usage, clock.seconds_to_midnight())
    }

    if left < time_left {
      reason = :category_left(name)
      time_left = left
    }
  }

  if activity.is_background {
    return Decision {
      verdict: Verdict { reason, time_left, reuse: min(time_left, max_reuse) },
      usage,
    }
  }

  // The router has to ask again when a paid minute ends, or further use would go uncounted.
  charged = usage.after_request(category, now)
  reuse = min(time_left, charged.paid_seconds(category, now))
  Decision { verdict: Verdict { reason, time_left, reuse }, usage: charged }
}

// `lasts` is how long the reason will hold.
fn refuse(take reason: Reason, usage: Usage, lasts: Size) -> Decision {
  Decision { verdict: verdict.refusal(reason, min(max_reuse, lasts)), usage }
}
