// Which of a child's limits ends a yes. The earliest one wins.
import ./verdict { Reason, Verdict }

// `reason` names a limit that's reached in `time_left` seconds.
pub data Ending { reason: Reason, time_left: Size }

// A tie goes to bedtime, then the total, then the category.
table rank(reason: Reason) -> Int {
  :until_bedtime(_) => 0
  :daily_left       => 1
  _                 => 2
}

// Takes this limit instead, if it comes first.
pub fn Ending.limit_to(edit self, time_left: Size, take reason: Reason) {
  if time_left < @time_left or (time_left == @time_left and rank(reason) < rank(@reason)) {
    @reason = reason
    @time_left = time_left
  }
}

// Returns a yes that ends here, and is reused for no longer than that or `reuse`.
pub fn Ending.into_yes(take self, reuse: Size) -> Verdict {
  Verdict { time_left: @time_left, reuse: min(reuse, @time_left), reason: @reason }
}
