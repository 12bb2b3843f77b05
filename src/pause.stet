// A parent's pause of one child. It runs from the very moment that it's made, and not from the
// start of that second as a minute does, so its times are worked out here and not in `policy`.
import zone { Zone }
import ./hours { WallClock }
import ./verdict { Verdict, allows, max_reuse }

pub data Pause { until: Moment }

// This is rounded up, so that it's 0 only once the pause is over.
pub fn Pause.seconds_left(self, now: Moment) -> Int { (@until - now).round_up(1s).seconds() }

// Returns the refusal as it should be sent at `now`.
pub fn Pause.refusal(self, home: Zone, now: Moment) -> Verdict {
  require now < @until

  claim result.reason is :paused(_) and not allows(result.reason) and result.time_left == some(0)
  claim result.reuse == min(60, (@until.micros() - now.micros()) / 1_000_000)

  shown_end = WallClock.at(home, @until.round_up(1m)).second
  verdict.refusal(:paused(shown_end), min(max_reuse, (@until - now).seconds()))
}
