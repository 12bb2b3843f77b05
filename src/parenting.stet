// Takes a datagram from a parent, and works out the reply.
import zone { Zone }
import server/rules
import server/slots
import ./hours { WallClock }
import ./household { Child, Household }
import ./messages { Message, Order }
import ./protocol { Id, KeyHash, Problem }
import ./receipts
import ./state { State, database }

// If the disk hangs, a parent's messages mustn't take every task from the always-open sites. They
// have places of their own, so that a child's questions can't crowd out a pause.
pub const max_waiting = 1024
const waiting_orders = slots.Limit { name: "orders", max_per_key: max_waiting }

data DiskIsBehind {}

// Returns none if the datagram isn't a parent's message. `key_hash` is none if there's no key.
pub fn reply_to(household: Household, key_hash: KeyHash?, datagram: [u8]) -> Text? {
  (verb, id) = try messages.heading_of(datagram)
  message = messages.parse(verb, datagram, key_hash, household) catch problem {
    return protocol.error_line(id, problem)
  }

  obey(household, message) catch problem { return protocol.error_line(id, problem) }
  show_day(id, household, message.child)
}

// Returns once any change is on disk.
fn obey(household: Household, message: Message) fails Problem {
  earlier = database.state().receipts.time_of(message.fingerprint)
  if earlier is some(then) and receipts.is_recent(then, Clock.now()) { return }

  order = message.order(household.timed_categories) else return
  save(household.home, message, order, earlier) catch e {
    Log.line("couldn't save a parent's change: {e}")
    fail :not_saved
  }
}

fn save(home: Zone, message: Message, order: Order, earlier: Moment?) {
  slots.try_run(waiting_orders, "parents", () => {
    database.change(rules.no_caller(), (state, _) => {
      carry_out(edit state, home, message, order, earlier, Clock.now())
    })
  }) else fail DiskIsBehind {}
}

// `earlier` is the saved receipt that these words had when they arrived. Any other is from a copy
// that was still being saved then, and this is a repeat of it however long the disk has taken.
fn carry_out(
  edit state: State,
  home: Zone,
  message: Message,
  order: Order,
  earlier: Moment?,
  now: Moment,
) {
  if state.receipts.time_of(message.fingerprint) is some(then)
      and (receipts.is_recent(then, now) or earlier != some(then)) {
    return
  }

  state.receipts.add(message.fingerprint, now)
  child = message.child.name
  match order {
    :give(gift) => {
      date = WallClock.at(home, now).date
      state.record(child, date, state.usage(child, date).after_gift(gift))
    }
    :pause(minutes) => state.pause(child, until: now + 1m * minutes)
    :resume => state.resume(child)
  }
}

fn show_day(id: Id, household: Household, child: Child) -> Text {
  saved = database.state()
  now = Clock.now()
  usage = saved.usage(child.name, WallClock.at(household.home, now).date)
  seconds_paused = saved.pause_at(child.name, now)?.seconds_left(now) else 0
  messages.day_line(id, child, household.timed_categories, usage, seconds_paused)
}
