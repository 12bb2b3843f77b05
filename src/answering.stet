// Takes a datagram from the router, and works out the reply.
import ./hours { WallClock }
import ./household { Child, Household }
import ./policy
import ./protocol { KeyHash, Question }
import ./verdict { Verdict }

// Returns none if the datagram gets no reply.
pub fn reply_to(household: Household, key_hash: KeyHash, datagram: [u8]) -> Text? {
  id = try protocol.id_of(datagram)
  question = protocol.parse(datagram, key_hash) catch problem {
    return protocol.error_line(id, problem)
  }

  protocol.answer_line(id, answer(household, question))
}

fn answer(household: Household, question: Question) -> Verdict {
  if household.directory.is_always_open(question.site) { return verdict.unlimited(:always_open) }
  match household.owners.get(question.device) {
    none => verdict.refusal(:unknown_device)
    some(:unrestricted) => verdict.unlimited(:unrestricted)
    some(:child(child)) => answer_child(household, child)
  }
}

fn answer_child(household: Household, child: Child) -> Verdict {
  now = Clock.now()
  policy.decide(child.limits, WallClock.at(household.home, now)).as_sent(now, Clock.now())
}
