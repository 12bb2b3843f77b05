// Takes a datagram from a parent, and works out the reply.
import ./hours { WallClock }
import ./household { Child, Household }
import ./messages
import ./protocol { Id, KeyHash }
import ./state { database }

// Returns none if the datagram isn't a parent's message. `key_hash` is none if there's no key.
pub fn reply_to(household: Household, key_hash: KeyHash?, datagram: [u8]) -> Text? {
  (verb, id) = try messages.heading_of(datagram)
  message = messages.parse(verb, datagram, key_hash, household) catch problem {
    return protocol.error_line(id, problem)
  }

  show_day(id, household, message.child)
}

fn show_day(id: Id, household: Household, child: Child) -> Text {
  usage = database.state().usage(child.name, WallClock.at(household.home, Clock.now()).date)
  messages.day_line(id, child, household.timed_categories, usage)
}
