// Decides a child's question from the saved state: by any pause, then by today's limits, and then
// by tomorrow's. Both cores call this, and nothing here waits or reads the clock.
import time
import zone { Zone }
import ./directory { Activity }
import ./hours { WallClock }
import ./household { Child }
import ./policy
import ./state { State }
import ./tomorrow { cut_to_tomorrow }
import ./usage { Usage }
import ./verdict { Verdict, allows }

// What a question means for the child's minutes.
pub type Kind =
  | paused
  | free  // It's refused, night-only or in a minute that's paid for.
  | unpaid_chatter  // It's free too, but real use would start a minute.
  | new_minute(day: time.Date, usage: Usage)  // That day's usage has to become this.

pub data Decided {
  verdict: Verdict,  // the answer, as of `at`
  at: Moment,
  kind: Kind,
  uncut_time_left: Size?,  // what its time left would be by today's limits alone
}

pub fn decide(state: State, home: Zone, child: Child, activity: Activity, at: Moment) -> Decided {
  claim result.at == at and not result.verdict.is_over(at, at)

  // A paused child is refused. Otherwise it's one decision, for this child and this day.
  spec then = WallClock.at(home, at)
  spec used = state.usage(child.name, then.date)
  spec due = policy.decide(child.limits_on(then.date), activity, used, then)
  claim if state.pause_at(child.name, at) is some(pause) {
    result.kind is :paused and result.verdict == pause.refusal(home, at)
  } else {
    result.kind is not :paused
      and result.uncut_time_left == due.verdict.time_left
      and result.verdict
        == cut_to_tomorrow(due.verdict, child.limits_on_day_after(then.date), activity, then)
  }

  // It costs just what that decision does.
  claim match result.kind {
    :paused => true
    :free | :unpaid_chatter => due.usage == used
    :new_minute(day, charged) => day == then.date and charged == due.usage and charged != used
  }

  // It's free exactly when real use would be.
  spec as_real_use = Activity { category: activity.category, is_background: false }
  claim if result.kind is not :paused
      and policy.decide(child.limits_on(then.date), as_real_use, used, then) returns real_use {
    (result.kind is :free) == (real_use.usage == used)
  }

  if state.pause_at(child.name, at) is some(pause) {
    return Decided { verdict: pause.refusal(home, at), at, kind: :paused, uncut_time_left: 0 }
  }

  clock = WallClock.at(home, at)
  usage = state.usage(child.name, clock.date)
  today = policy.decide(child.limits_on(clock.date), activity, usage, clock)
  kind: Kind = if not today.needs_minute {
    :free
  } else if activity.is_background {
    :unpaid_chatter
  } else {
    :new_minute(clock.date, today.usage)
  }

  tomorrows_limits = child.limits_on_day_after(clock.date)
  Decided {
    verdict: cut_to_tomorrow(today.verdict, tomorrows_limits, activity, clock),
    at,
    kind,
    uncut_time_left: today.verdict.time_left,
  }
}

// Whether this is a yes whose time has all passed by `now`.
pub fn Decided.has_run_out(self, now: Moment) -> Bool {
  allows(@verdict.reason) and @has_passed(@verdict.time_left, now)
}

// Whether its time would have passed even if tomorrow's limits hadn't cut it short.
pub fn Decided.has_run_out_uncut(self, now: Moment) -> Bool { @has_passed(@uncut_time_left, now) }

fn Decided.has_passed(self, span: Size?, now: Moment) -> Bool {
  span is some(seconds) and now.seconds() - @at.seconds() >= seconds
}
