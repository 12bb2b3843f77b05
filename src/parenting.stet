// Takes a datagram from a parent, and works out the reply.
//
// This runs on the answering core, which must never touch the disk.
import sha256
import zone { Zone }
import server/slots
import ./handoff { QueueIsFull, Saved }
import ./hours { WallClock }
import ./household { Child, Household }
import ./messages { Message, Order }
import ./protocol { Id, KeyHash, Problem }
import ./receipts { Receipts }

// If the disk hangs, a parent's messages mustn't take every task from the always-open sites. They
// have places of their own, so that a child's questions can't crowd out a pause.
pub const max_waiting = 1024
const waiting_orders = slots.Limit { name: "orders", max_per_key: max_waiting }

// Returns none if the datagram isn't a parent's message. `key_hash` is none if there's no key.
pub fn reply_to(household: Household, key_hash: KeyHash?, datagram: [u8]) -> Text? {
  // Whoever lacks the key changes nothing, and learns only that their guess is wrong.
  spec words = datagram.word_list()
  claim if words.size < 3 or key_hash != some(sha256.sha256(words[2])) {
    obey never called
      and show_day never called
      and (result is none or any messages.heading_of(_) returned some((_, tag)) {
        result == some("ERROR {tag} wrong-key\n") or result == some("ERROR {tag} malformed\n")
      })
  }

  // What's obeyed is this datagram's message, and only then is that child's day shown.
  claim before obey(its_household, message) {
    identical(its_household, household)
      and any messages.parse(_, its_datagram, its_hash, _) returned parsed {
        its_datagram == datagram and its_hash == key_hash and identical(parsed, message)
      }
  }

  claim before show_day(_, _, child) {
    any obey(_, message) returned _ { identical(message.child, child) }
  }

  (verb, id) = try messages.heading_of(datagram)
  message = messages.parse(verb, datagram, key_hash, household) catch problem {
    return protocol.error_line(id, problem)
  }

  obey(household, message) catch problem { return protocol.error_line(id, problem) }
  show_day(id, household, message.child)
}

// Returns once any change is on disk.
fn obey(household: Household, message: Message) fails Problem {
  // Unless the message is a repeat or asks for no change, its order has been saved.
  claim if succeeds {
    Receipts.is_repeat returned true
      or Message.order returned none
      or handoff.post_order returned :changed
      or handoff.post_order returned :repeat
  }

  claim before handoff.post_order(its_message, its_order, _) {
    identical(its_message, message) and Message.order returned some(its_order)
  }

  claim before Receipts.is_repeat(_, its_fingerprint, arrival, _, _) {
    its_fingerprint == message.fingerprint and arrival is :just_now
  }

  // Only not-saved may have changed anything.
  claim succeeds
    or fails :not_saved
    or handoff.post_order never called
    or handoff.post_order returned :no_limit

  now = Clock.now()
  saved = Saved.state()
  today = WallClock.at(household.home, now).date
  if saved.receipts.is_repeat(message.fingerprint, :just_now, today, now) { return }

  on_arrival = saved.receipts.time_of(message.fingerprint)
  order = message.order(household.timed_categories) else return
  if is_sure_to_lack_limit(household.home, message.child, order) { fail :no_limit }
  effect = {
    slots.try_run(waiting_orders, "parents", () => handoff.post_order(message, order, on_arrival))
      else fail QueueIsFull {}
  } catch e {
    handoff.log("couldn't save a parent's change: {e}")
    fail :not_saved
  }

  if effect is :no_limit { fail :no_limit }
}

// Whether a gift can be refused without waiting for the disk. Just after midnight, it may be a
// repeat of one that's still being saved, and that raised a limit of yesterday's.
fn is_sure_to_lack_limit(home: Zone, child: Child, order: Order) -> Bool {
  :give(minutes, category) = order else return false
  now = Clock.now()
  [now, now - receipts.repeat_window].all(moment => {
    child.limits_on(WallClock.at(home, moment).date).gift(minutes, category) is none
  })
}

fn show_day(id: Id, household: Household, child: Child) -> Text {
  // The limits that are shown are the child's for today.
  claim before messages.day_line(_, limits, _, _, _) {
    any Clock.now() returned at {
      identical(limits, child.limits_on(WallClock.at(household.home, at).date))
    }
  }

  saved = Saved.state()
  now = Clock.now()
  today = WallClock.at(household.home, now).date
  usage = saved.usage(child.name, today)
  seconds_paused = saved.pause_at(child.name, now)?.seconds_left(now) else 0
  messages.day_line(id, child.limits_on(today), household.timed_categories, usage, seconds_paused)
}
