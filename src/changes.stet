// The two changes that are made to the saved state: a child's minute, and a parent's order.
//
// These run on the saving core, each inside one of the store's changes.
import zone { Zone }
import ./deciding { Decided }
import ./directory { Activity }
import ./hours { WallClock }
import ./household { Child }
import ./messages { Effect, Message, Order }
import ./pause { Pause }
import ./state { State }

// This decides afresh, since another of the child's devices may have started the minute meanwhile.
pub fn charge(edit state: State, home: Zone, child: Child, activity: Activity) -> Decided {
  // A change's own `now` won't do, since it stands still when the clock is set back a little.
  claim Clock.now returned result.at

  // What's saved is just what was decided, for this child and this day.
  spec then = WallClock.at(home, result.at)
  spec was = (old state).usage(child.name, then.date)
  claim identical(result, deciding.decide(old state, home, child, activity, result.at))
  claim if result.kind is :new_minute(_, charged) {
    state.usage(child.name, then.date) == charged
      and charged == was.after_request(activity.category?.name, then.unix_time)
  } else {
    identical(state, old state)
  }

  // The router's key can't give time, end a pause or have a parent's message forgotten.
  claim state.usage(child.name, then.date).has_same_gifts(was)
  claim identical(state.receipts, old state.receipts)
  claim state.differs_only_at(old state, child.name, then.date)

  decided = deciding.decide(state, home, child, activity, Clock.now())
  if decided.kind is :new_minute(day, usage) { state.record(child.name, day, usage) }
  decided
}

// A copy may have been carried out since the message arrived, so this asks again whether it's a
// repeat. `on_arrival` is the receipt that its words had then.
pub fn carry_out(
  edit state: State,
  home: Zone,
  message: Message,
  order: Order,
  on_arrival: Moment?,
  now: Moment,
) -> Effect {
  spec who = message.child.name
  spec today = WallClock.at(home, now).date
  spec is_repeat =
    (old state).receipts.counts_as_repeat(message.fingerprint, :before_wait(on_arrival), today, now)

  // A repeat changes nothing, and nor does a gift with no limit to raise today. Anything else is
  // remembered, and done to that child alone.
  spec limits = message.child.limits_on(today)
  spec lacks_limit = order is :give(amount, named) and limits.gift(amount, named) is none
  claim match result {
    :repeat => is_repeat
    :no_limit => not is_repeat and lacks_limit
    :changed => not is_repeat and not lacks_limit
  }

  claim if is_repeat or lacks_limit {
    identical(state, old state)
  } else {
    state.receipts.time_of(message.fingerprint) == some(now) and match order {
      :give(minutes, category) => limits.gift(minutes, category) is some(gift)
        and state.usage(who, today).is_raised_from((old state).usage(who, today), gift)
        and state.differs_only_at(old state, who, today)
        and state.receipts.time_of_gift(message.fingerprint, today) == some(now)
      :pause(minutes) =>
        state.has_only_new_pause(old state, who, Pause { until: now + 1m * minutes })
      :resume => state.has_only_new_pause(old state, who, none)
    }
  }

  // No message makes the server forget another that could still be repeated.
  claim state.receipts.remembers_recent(old state.receipts, now)
  claim state.receipts.remembers_other_gifts(old state.receipts, message.fingerprint, today)

  date = WallClock.at(home, now).date
  if state.receipts.is_repeat(message.fingerprint, :before_wait(on_arrival), date, now) {
    return :repeat
  }

  child = message.child.name
  match order {
    :give(minutes, category) => {
      gift = message.child.limits_on(date).gift(minutes, category) else return :no_limit
      state.record(child, date, state.usage(child, date).after_gift(gift))
    }
    :pause(minutes) => state.pause(child, until: now + 1m * minutes)
    :resume => state.resume(child)
  }

  gift_day = if order is :give(_, _) { some(date) } else { none }
  state.receipts.add(message.fingerprint, gift_day, now)
  :changed
}
