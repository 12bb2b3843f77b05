// Keeps a yes from promising more time than tomorrow's limits will give.
import ./directory { Activity }
import ./ending { Ending }
import ./hours { WallClock }
import ./limits { Limits }
import ./meter { Allowance }
import ./verdict { Verdict, allows }

// The seconds until midnight, plus a limit of tomorrow's.
spec fn reach(limit: Allowance?, clock: WallClock) -> Int? {
  if limit is some(minutes) { some(clock.seconds_left_today() + minutes * 60) } else { none }
}

// Shortens a yes that `policy.decide` gave by today's limits, wherever tomorrow's would end it
// sooner.
pub fn cut_to_tomorrow(
  today: Verdict,
  tomorrow: Limits,
  activity: Activity,
  clock: WallClock,
) -> Verdict {
  claim allows(result.reason) == allows(today.reason)

  // It ends with the first of these, and a tie goes to bedtime, then the total, then the category.
  spec daily = reach(tomorrow.daily, clock)
  spec category = if activity.category is some(it) {
    reach(tomorrow.categories.get(it.name), clock)
  } else {
    none
  }

  claim if today.reason is :until_bedtime(_) | :daily_left | :category_left(_)
      and today.time_left is some(was) {
    result.time_left is some(left)
      and left == min(was, min(daily else was, category else was))
      and result.reuse == min(today.reuse, left)
      and if left == was and today.reason is not :category_left(_) {
        result.reason == today.reason
      } else if daily == some(left) {
        result.reason is :daily_left
      } else if left == was {
        result.reason == today.reason
      } else {
        result.reason is :category_left(name) and activity.category?.name == some(name)
      }
  } else {
    result == today
  }

  if today.reason is not (:until_bedtime(_) | :daily_left | :category_left(_)) { return today }
  time_left = today.time_left else return today
  var end = Ending { reason: today.reason, time_left }
  to_midnight = clock.seconds_left_today()
  if tomorrow.daily is some(minutes) { end.limit_to(to_midnight + minutes * 60, :daily_left) }
  if activity.category?.name is some(name) and tomorrow.categories.get(name) is some(minutes) {
    end.limit_to(to_midnight + minutes * 60, :category_left(name))
  }

  end.into_yes(today.reuse)
}
