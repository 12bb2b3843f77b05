// Decides a question about a child's device. Nothing here waits or reads the clock.
import ./hours { Hours, WallClock }
import ./verdict { Verdict, allows, max_reuse }

// What the parent allows one child.
pub data Limits { bedtime: Hours }

pub fn decide(limits: Limits, clock: WallClock) -> Verdict {
  claim allows(result.reason) == not limits.bedtime.include(clock.second)
  claim if allows(result.reason) {
    result.time_left is some(left)
      and result.reuse <= left
      and every wait in 0..left { not limits.bedtime.include_after(clock, wait) }
  }

  to_edge = limits.bedtime.seconds_to_edge(clock)
  reuse = min(max_reuse, to_edge)
  if limits.bedtime.include(clock.second) {
    return verdict.refusal(:bedtime(limits.bedtime), reuse)
  }

  Verdict { reason: :until_bedtime(limits.bedtime), time_left: to_edge, reuse }
}
