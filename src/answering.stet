// Takes a datagram from the router, and works out the reply.
import server/rules
import server/slots
import ./directory { Activity }
import ./hours { WallClock }
import ./household { Child, Household }
import ./policy
import ./protocol { KeyHash, Question }
import ./state { State, database }
import ./verdict { Verdict, allows }

// A save can't be abandoned, so if the disk hangs, questions would pile up until there was no task
// left for an always-open site. This is well under the number of tasks that the server allows.
const waiting_saves = slots.Limit { name: "saves", max_per_key: 256 }

data DiskIsBehind {}

// Returns none if the datagram gets no reply.
pub fn reply_to(household: Household, key_hash: KeyHash, datagram: [u8]) -> Text? {
  id = try protocol.id_of(datagram)
  question = protocol.parse(datagram, key_hash) catch problem {
    return protocol.error_line(id, problem)
  }

  decided = answer(household, question) catch e {
    Log.line("couldn't save a minute: {e}")
    return protocol.error_line(id, :not_saved)
  }

  protocol.answer_line(id, decided)
}

fn answer(household: Household, question: Question) -> Verdict {
  // An always-open site gets a yes on any device, at any time, and whatever state the disk is in.
  claim if any listed in household.directory.always_open { question.site.is_within(listed) } {
    succeeds and allows(result.reason) and answer_child never called
  }

  :limited(activity) =
    household.directory.look_up(question.site) else return verdict.unlimited(:always_open)
  match household.owners.get(question.device) {
    none => verdict.refusal(:unknown_device)
    some(:unrestricted) => verdict.unlimited(:unrestricted)
    some(:child(child)) => answer_child(household, child, activity)
  }
}

// A yes is sent only once its minute is on disk. Most questions start no minute, and are answered
// from what's saved, without waiting for the disk.
fn answer_child(household: Household, child: Child, activity: Activity) -> Verdict {
  now = Clock.now()
  clock = WallClock.at(household.home, now)
  usage = database.state().usage(child.name, clock.date)
  decision = policy.decide(child.limits, activity, usage, clock)
  if decision.usage == usage { return decision.verdict.as_sent(now, Clock.now()) }

  (charged, charged_at) = slots.try_run(waiting_saves, "", () => {
    database.change(rules.no_caller(), (state, _) => {
      // The change's own `now` won't do, since it stands still when the clock is set back a little.
      turn = Clock.now()
      (charge(edit state, child, activity, WallClock.at(household.home, turn)), turn)
    })
  }) else fail DiskIsBehind {}

  charged.as_sent(charged_at, Clock.now())
}

// This decides afresh, since another of the child's devices may have started the minute meanwhile.
fn charge(edit state: State, child: Child, activity: Activity, clock: WallClock) -> Verdict {
  usage = state.usage(child.name, clock.date)
  decision = policy.decide(child.limits, activity, usage, clock)
  if decision.usage != usage { state.record(child.name, clock.date, decision.usage) }
  decision.verdict
}
