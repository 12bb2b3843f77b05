// What the server decides about one question.
import ./hours { Hours, SecondOfDay }

// Even an answer that won't change is reused only this long, so a parent's edits soon take effect.
pub const max_reuse = 60

// The reason for a yes names the limit that will be reached first.
pub type Reason =
  | always_open
  | unrestricted
  | until_bedtime(Hours)
  | daily_left
  | category_left(Text)
  | night(category: Text, hours: Hours)
  | unknown_device
  | paused(until: SecondOfDay)
  | bedtime(Hours)
  | daily_used_up
  | category_used_up(Text)
  | night_only(category: Text, hours: Hours)

pub table allows(reason: Reason) -> Bool {
  :always_open         => true
  :unrestricted        => true
  :until_bedtime(_)    => true
  :daily_left          => true
  :category_left(_)    => true
  :night(_, _)         => true
  :unknown_device      => false
  :paused(_)           => false
  :bedtime(_)          => false
  :daily_used_up       => false
  :category_used_up(_) => false
  :night_only(_, _)    => false
}

// Both times are in seconds, and count from the start of the second in which it was decided.
pub data Verdict {
  reason: Reason,
  time_left: Size?,  // This is none if nothing limits it.
  reuse: Size,
}

pub fn unlimited(take reason: Reason) -> Verdict {
  Verdict { reason, time_left: none, reuse: max_reuse }
}

pub fn refusal(take reason: Reason, reuse: Size = max_reuse) -> Verdict {
  Verdict { reason, time_left: 0, reuse }
}

// Whether `sent` is what's left at `now`, in whole seconds, of a span that was `decided` earlier.
// It ends no later than the span, and less than a second sooner. If the clock has been set back
// meanwhile, it's the whole span.
spec fn is_rest_of(sent: Int, span: Int, decided: Moment, now: Moment) -> Bool {
  rest_in_micros = min((decided.seconds() + span) * 1_000_000 - now.micros(), span * 1_000_000)
  sent * 1_000_000 <= max(rest_in_micros, 0) < (sent + 1) * 1_000_000
}

// Whether this is a yes whose time has all passed by `now`.
pub spec fn Verdict.is_over(self, decided: Moment, now: Moment) -> Bool {
  allows(@reason)
    and @time_left is some(left)
    and now.micros() >= (decided.seconds() + left) * 1_000_000
}

// Returns the verdict as it should be sent, given when it was decided and the time now. The router
// counts from when it gets the reply, so the time that has passed is taken off, rounded up.
pub fn Verdict.as_sent(self, decided: Moment, now: Moment) -> Verdict {
  // Even with no time to reuse it, a yes lets one request through.
  proved require not @is_over(decided, now)

  claim result.reason == @reason and result.reuse <= @reuse
  claim result.reuse == 0
    or now.micros() + result.reuse * 1_000_000 <= (decided.seconds() + @reuse) * 1_000_000
  claim is_rest_of(result.reuse, @reuse, decided, now)
  claim if @time_left is some(left) {
    result.time_left is some(sent) and is_rest_of(sent, left, decided, now)
  } else {
    result.time_left is none
  }

  // The clock may have been set back meanwhile.
  passed = max(now.micros().ceil_div(1_000_000) - decided.seconds(), 0)
  Verdict {
    reason: @reason,
    time_left: @time_left.map(left => Size(max(left - passed, 0))),
    reuse: max(@reuse - passed, 0),
  }
}
