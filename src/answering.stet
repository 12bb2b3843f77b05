// Takes a datagram from the router, and works out the reply.
//
// This runs on the answering core, which must never touch the disk.
import sha256
import zone { Zone }
import server/slots
import ./deciding { Decided }
import ./directory { Activity }
import ./handoff { QueueIsFull, Saved }
import ./household { Child, Household }
import ./protocol { KeyHash, Problem, Question }
import ./sites { Site }
import ./state { State }
import ./verdict { Verdict, allows }

// A save can't be abandoned, so if the disk hangs, questions would pile up until there was no task
// left for an always-open site. This limit is for each child. It's generous because all of a
// child's answers expire when their minute does, and the router then asks about them all at once.
const waiting_saves = slots.Limit { name: "saves", max_per_key: 1024 }

// Returns how many questions can be waiting for the disk at once.
pub fn max_waiting(household: Household) -> Int {
  household.children.size * waiting_saves.max_per_key
}

data PausedWhileSaving {}

PausedWhileSaving is Shown {
  fn text(self) -> LogLine { "the child was paused before its yes could be sent" }
}

data YesRanOut {}

YesRanOut is Shown {
  fn text(self) -> LogLine { "the yes ran out while it waited for the disk" }
}

spec fn is_always_open(household: Household, site: Site) -> Bool {
  any listed in household.directory.always_open { site.is_within(listed) }
}

// Returns none if the datagram gets no reply.
pub fn reply_to(household: Household, key_hash: KeyHash, datagram: [u8]) -> Text? {
  // Nothing is looked up or charged but the question in this datagram, and only if it has the key.
  claim before answer(its_household, question) {
    identical(its_household, household) and protocol.parse(datagram, key_hash) returned question
  }

  // The reply puts that question's answer into words, under its id.
  claim if protocol.id_of(datagram) is some(id) {
    result is some(reply)
      and ((any answer() returned given { reply == protocol.answer_line(id, given) })
        or (any protocol.parse(its_datagram, its_hash) failed problem {
          its_datagram == datagram
            and its_hash == key_hash
            and reply == protocol.error_line(id, problem)
        })
        or (any answer() failed problem { reply == protocol.error_line(id, problem) }))
  } else {
    result is none and answer never called
  }

  // If the router names an always-open site, nothing else in its question can block it.
  spec words = datagram.word_list()
  claim if protocol.id_of(datagram) is not none
      and words.size == 5
      and sha256.sha256(words[2]) == key_hash
      and words[4].utf8() is some(name)
      and Site.read(name) is some(site)
      and is_always_open(household, site) {
    result is some(reply) and reply.starts_with("YES ")
  }

  // Whoever lacks the key learns nothing of it, or of the household, but that their guess is wrong.
  claim if protocol.id_of(datagram) is some(id)
      and (words.size != 5 or sha256.sha256(words[2]) != key_hash) {
    answer never called
      and result
        == some(if words.size == 5 { "ERROR {id} wrong-key\n" } else { "ERROR {id} malformed\n" })
  }

  id = try protocol.id_of(datagram)
  decided = answer(household, protocol.parse(datagram, key_hash)) catch problem {
    return protocol.error_line(id, problem)
  }

  protocol.answer_line(id, decided)
}

fn answer(household: Household, question: Question) -> Verdict fails Problem {
  // An always-open site gets a yes on any device, at any time, and whatever state the disk is in.
  claim if is_always_open(household, question.site) {
    succeeds and allows(result.reason) and answer_child never called
  }

  // Any other site is decided for the device's own child, who is the only one charged.
  spec listing = household.directory.look_up(question.site)
  spec owner = if question.device is some(named) { household.owners.get(named) } else { none }
  claim before answer_child(home, child, activity) {
    identical(home, household.home)
      and identical(owner, some(:child(child)))
      and listing == :limited(activity)
  }

  claim match (listing, owner) {
    (:always_open, _) => succeeds and result.reason is :always_open
    (_, none) if question.device is none => fails :bad_device
    (_, none) => succeeds and result.reason is :unknown_device and not allows(result.reason)
    (_, some(:unrestricted)) =>
      succeeds and result.reason is :unrestricted and allows(result.reason)
    (_, some(:child(_))) => if succeeds {
      answer_child returned result
    } else {
      fails :not_saved and answer_child failed _
    }
  }

  :limited(activity) =
    household.directory.look_up(question.site) else return verdict.unlimited(:always_open)
  match household.owners.get(question.device else fail :bad_device) {
    none => verdict.refusal(:unknown_device)
    some(:unrestricted) => verdict.unlimited(:unrestricted)
    some(:child(child)) => answer_child(household.home, child, activity) catch e {
      handoff.log("couldn't save a minute: {e}")
      fail :not_saved
    }
  }
}

// A yes is sent only once its minute is on disk. Most questions start no minute, and are answered
// from what's saved, without waiting for the disk.
fn answer_child(home: Zone, child: Child, activity: Activity) -> Verdict {
  // Both ways to an answer are asked about this child and this activity.
  claim before decide_if_free(state, its_home, who, what) {
    identical(its_home, home)
      and identical(who, child)
      and what == activity
      and any Saved.state() returned saved { identical(state, saved.value) }
  }

  claim before as_of_now(state, its_home, who, what, _) {
    identical(its_home, home)
      and identical(who, child)
      and what == activity
      and last Saved.state() returned saved
      and identical(state, saved.value)
  }

  claim before handoff.post_charge(who, what) { identical(who, child) and what == activity }

  // The answer is a decision that costs nothing, or else one whose cost has been saved.
  claim if succeeds {
    decide_if_free returned some(result) or any as_of_now(_, _, _, _, decided) returned sent {
      sent == result and handoff.post_charge returned decided
    }
  }

  // A pause that was saved during the wait is seen.
  claim after handoff.post_charge returned _ { Saved.state called }
  claim handoff.post_charge.calls.size <= 1

  // It fails only if it needed the store, and a change failed, had no slot or came too late.
  claim if fails {
    decide_if_free returned none
      and (slots.try_run<Decided> returned none
        or handoff.post_charge failed _
        or as_of_now failed _)
  }

  if decide_if_free(Saved.state(), home, child, activity) is some(free) { return free }

  charged = slots.try_run(waiting_saves, child.name, () => handoff.post_charge(child, activity))
    else fail QueueIsFull {}
  as_of_now(Saved.state(), home, child, activity, charged)
}

// Returns none if the request would start a minute, or is chatter whose real use would. Another
// request may have started that minute already, and `state` won't show it until it's saved.
fn decide_if_free(state: State, home: Zone, child: Child, activity: Activity) -> Verdict? {
  claim any Clock.now() returned at {
    due = deciding.decide(state, home, child, activity, at)
    if due.kind is :paused {
      result == some(due.verdict)
    } else if due.kind is :free {
      result == some(due.verdict.as_sent(at, at))
    } else {
      result is none
    }
  }

  now = Clock.now()
  decided = deciding.decide(state, home, child, activity, now)
  match decided.kind {
    :paused => decided.verdict  // Its times already count from this very moment.
    :free => decided.verdict.as_sent(now, now)
    :unpaid_chatter | :new_minute(_, _) => none
  }
}

// Returns what's left of a verdict after the wait for the disk. A pause may have been saved along
// with it, and its OK may already have gone, so `state` has to be what's saved now.
fn as_of_now(
  state: State,
  home: Zone,
  child: Child,
  activity: Activity,
  decided: Decided,
) -> Verdict {
  spec uncut = Verdict { ..decided.verdict, time_left: decided.uncut_time_left }
  claim any Clock.now() returned now {
    if state.pause_at(child.name, now) is some(pause) {
      if decided.kind is :new_minute(_, _) {
        fails
      } else {
        succeeds and result == pause.refusal(home, now)
      }
    } else if not decided.verdict.is_over(decided.at, now) {
      succeeds and result == decided.verdict.as_sent(decided.at, now)
    } else if uncut.is_over(decided.at, now) {
      fails
    } else {
      any decide_if_free() returned afresh {
        if afresh is some(rest) and allows(rest.reason) {
          succeeds and result == rest
        } else {
          fails
        }
      }
    }
  }

  now = Clock.now()
  if state.pause_at(child.name, now) is some(pause) {
    // A refusal never costs a minute.
    if decided.kind is :new_minute(_, _) { fail PausedWhileSaving {} }
    pause.refusal(home, now)
  } else if decided.has_run_out(now) {
    rest_of_minute(state, home, child, activity, decided, now) else fail YesRanOut {}
  } else {
    decided.verdict.as_sent(decided.at, now)
  }
}

// If a yes ran out only because midnight brought a lower limit, its minute stays paid for. Returns
// a yes for whatever is left of that.
fn rest_of_minute(
  state: State,
  home: Zone,
  child: Child,
  activity: Activity,
  decided: Decided,
  now: Moment,
) -> Verdict? {
  if decided.has_run_out_uncut(now) { return none }
  rest = try decide_if_free(state, home, child, activity)
  if allows(rest.reason) { rest } else { none }
}
