// Takes a datagram from a parent, and works out the reply.
import sha256
import zone { Zone }
import server/rules
import server/saved_state
import server/slots
import ./hours { WallClock }
import ./household { Child, Household }
import ./messages { Message, Order }
import ./pause { Pause }
import ./protocol { Id, KeyHash, Problem }
import ./receipts { Receipts }
import ./saving { Saved }
import ./state { State, database }

// If the disk hangs, a parent's messages mustn't take every task from the always-open sites. They
// have places of their own, so that a child's questions can't crowd out a pause.
pub const max_waiting = 1024
const waiting_orders = slots.Limit { name: "orders", max_per_key: max_waiting }

data DiskIsBehind {}

// Returns none if the datagram isn't a parent's message. `key_hash` is none if there's no key.
pub fn reply_to(household: Household, key_hash: KeyHash?, datagram: [u8]) -> Text? {
  // Whoever lacks the key changes nothing, and learns only that their guess is wrong.
  spec words = datagram.word_list()
  claim if words.size < 3 or key_hash != some(sha256.sha256(words[2])) {
    obey never called
      and show_day never called
      and (result is none or any messages.heading_of(_) returned some((_, tag)) {
        result == some("ERROR {tag} wrong-key\n") or result == some("ERROR {tag} malformed\n")
      })
  }

  // What's obeyed is this datagram's message, and only then is that child's day shown.
  claim before obey(its_household, message) {
    identical(its_household, household)
      and any messages.parse(_, its_datagram, its_hash, _) returned parsed {
        its_datagram == datagram and its_hash == key_hash and identical(parsed, message)
      }
  }

  claim before show_day(_, _, child) {
    any obey(_, message) returned _ { identical(message.child, child) }
  }

  (verb, id) = try messages.heading_of(datagram)
  message = messages.parse(verb, datagram, key_hash, household) catch problem {
    return protocol.error_line(id, problem)
  }

  obey(household, message) catch problem { return protocol.error_line(id, problem) }
  show_day(id, household, message.child)
}

// Returns once any change is on disk.
fn obey(household: Household, message: Message) fails Problem {
  // Unless the message is a repeat or asks for no change, its order has been saved.
  claim if succeeds {
    Receipts.is_repeat returned true
      or Message.order returned none
      or saving.carry_out returned true
  }

  claim before saving.carry_out(its_message, its_order, _) {
    identical(its_message, message) and Message.order returned some(its_order)
  }

  // Only not-saved may have changed anything.
  claim succeeds
    or fails :not_saved
    or saving.carry_out never called
    or saving.carry_out returned false

  now = Clock.now()
  saved = Saved.state()
  today = WallClock.at(household.home, now).date
  if saved.receipts.is_repeat(message.fingerprint, today, now) { return }

  earlier = saved.receipts.time_of(message.fingerprint)
  order = message.order(household.timed_categories) else return
  if is_sure_to_lack_limit(household.home, message.child, order) { fail :no_limit }
  had_limit = {
    slots.try_run(waiting_orders, "parents", () => saving.carry_out(message, order, earlier))
      else fail DiskIsBehind {}
  } catch e {
    saving.log("couldn't save a parent's change: {e}")
    fail :not_saved
  }

  if not had_limit { fail :no_limit }
}

// Whether a gift can be refused without waiting for the disk. Just after midnight, it may be a
// repeat of one that's still being saved, and that raised a limit of yesterday's.
fn is_sure_to_lack_limit(home: Zone, child: Child, order: Order) -> Bool {
  :give(minutes, category) = order else return false
  now = Clock.now()
  [now, now - receipts.repeat_window].all(moment => {
    child.limits_on(WallClock.at(home, moment).date).gift(minutes, category) is none
  })
}

// Returns what `carry_out` did, once that's on disk. This runs on the core that saves.
pub fn save(home: Zone, message: Message, order: Order, earlier: Moment?) -> Bool {
  claim if succeeds {
    saved_state.Database.change returned _ and carry_out returned result
  }

  claim saved_state.Database.change.calls.size <= 1
  claim before carry_out(_, its_home, its_message, its_order, its_earlier, _) {
    identical(its_home, home)
      and identical(its_message, message)
      and its_order == order
      and its_earlier == earlier
  }

  database.change(rules.no_caller(), (state, _) => {
    // What the store saves is what `carry_out` left.
    claim any carry_out(left, _, _, _, _, now) returned given {
      given == result and identical(left, state) and Clock.now returned now
    }

    carry_out(edit state, home, message, order, earlier, Clock.now())
  })
}

// `earlier` is the saved receipt that these words had when they arrived. Any other is from a copy
// that was still being saved then, and this is a repeat of it however long the disk has taken.
// Returns false, and changes nothing, for a new gift that finds no limit to raise on `now`'s day.
fn carry_out(
  edit state: State,
  home: Zone,
  message: Message,
  order: Order,
  earlier: Moment?,
  now: Moment,
) -> Bool {
  spec who = message.child.name
  spec today = WallClock.at(home, now).date
  spec receipt = (old state).receipts.time_of(message.fingerprint)
  spec todays_gift = (old state).receipts.time_of_gift(message.fingerprint, today)
  spec is_repeat = (receipt is some(then)
      and not receipts.is_days_ahead(then, now)
      and (now.micros() < then.micros() + 600_000_000 or receipt != earlier))
    or (todays_gift is some(given)
      and not receipts.is_days_ahead(given, now)
      and now.micros() < given.micros() + 600_000_000)

  // A repeat changes nothing, and nor does a gift with no limit to raise today. Anything else is
  // remembered, and done to that child alone.
  spec limits = message.child.limits_on(today)
  spec lacks_limit = order is :give(amount, named) and limits.gift(amount, named) is none
  claim result == (is_repeat or not lacks_limit)
  claim if is_repeat or lacks_limit {
    identical(state, old state)
  } else {
    state.receipts.time_of(message.fingerprint) == some(now) and match order {
      :give(minutes, category) => limits.gift(minutes, category) is some(gift)
        and state.usage(who, today).is_raised_from((old state).usage(who, today), gift)
        and state.differs_only_at(old state, who, today)
        and state.receipts.time_of_gift(message.fingerprint, today) == some(now)
      :pause(minutes) =>
        state.has_only_new_pause(old state, who, Pause { until: now + 1m * minutes })
      :resume => state.has_only_new_pause(old state, who, none)
    }
  }

  // No message makes the server forget another that could still be repeated.
  claim state.receipts.remembers_recent(old state.receipts, now)
  claim state.receipts.remembers_other_gifts(old state.receipts, message.fingerprint, today)

  date = WallClock.at(home, now).date
  if state.receipts.is_repeat(message.fingerprint, date, now) { return true }
  if state.receipts.time_of(message.fingerprint) is some(then)
      and earlier != some(then)
      and receipts.can_be_repeated(then, now) {
    return true
  }

  child = message.child.name
  match order {
    :give(minutes, category) => {
      gift = message.child.limits_on(date).gift(minutes, category) else return false
      state.record(child, date, state.usage(child, date).after_gift(gift))
      state.receipts.add_gift(message.fingerprint, date, now)
    }
    :pause(minutes) => state.pause(child, until: now + 1m * minutes)
    :resume => state.resume(child)
  }

  state.receipts.add(message.fingerprint, now)
  true
}

fn show_day(id: Id, household: Household, child: Child) -> Text {
  // The limits that are shown are the child's for today.
  claim before messages.day_line(_, limits, _, _, _) {
    any Clock.now() returned at {
      identical(limits, child.limits_on(WallClock.at(household.home, at).date))
    }
  }

  saved = Saved.state()
  now = Clock.now()
  today = WallClock.at(household.home, now).date
  usage = saved.usage(child.name, today)
  seconds_paused = saved.pause_at(child.name, now)?.seconds_left(now) else 0
  messages.day_line(id, child.limits_on(today), household.timed_categories, usage, seconds_paused)
}
