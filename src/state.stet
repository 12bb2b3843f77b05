// The saved data: each child's usage for each day, their pause, and receipts for a parent's
// changes.
import time
import server/saved_state
import server/store
import ./meter { Meter }
import ./pause { Pause }
import ./receipts { Receipts }
import ./usage { Usage }

// Past days are kept, so that a clock that jumps to another date and back gives no time back.
pub type State {
  days: store.Table<(Text, time.Date), Usage> = store.Table(),
  pauses: store.Table<Text, Pause> = store.Table(),
  pub receipts: Receipts = Receipts(),
}

pub State is store.Tables

pub const database = saved_state.Database<State>.new()

pub State is saved_state.Stored {
  fn rules(before: State, after: State, edit tx: saved_state.Tx) {
    minutes_are_kept = after.days.all_changes(before.days, (_, earlier, later) => {
      keeps_minutes(earlier else Usage {}, later else Usage {})
    })

    kept_minutes = tx.keeps_rule("a day's minutes are never given back", minutes_are_kept)
    proved require kept_minutes

    is_charged_once = after.days.all_changes(before.days, ((child, date), _, later) => {
      later is some(usage) and charges_once(before.usage(child, date), usage)
    })

    kept_once = tx.keeps_rule("a minute is charged only once", is_charged_once)
    proved require kept_once

    is_one_row = after.days.all_changes(before.days, (key, _, _) => {
      after.days.all_changes(before.days, (other, _, _) => other == key)
    })

    kept_one_row = tx.keeps_rule("a change is to one day of one child", is_one_row)
    proved require kept_one_row
  }
}

fn keeps_minutes(earlier: Usage, later: Usage) -> Bool {
  later.total.minutes >= earlier.total.minutes
    and earlier.categories.all((name, used) => later.meter_for(name).minutes >= used.minutes)
}

fn charges_once(earlier: Usage, later: Usage) -> Bool {
  is_fair_step(earlier.total, later.total)
    and later.categories.all((name, used) => is_fair_step(earlier.meter_for(name), used))
}

// Gifts aside, a meter either stays as it is, or gains one minute that doesn't begin during the one
// before.
fn is_fair_step(earlier: Meter, later: Meter) -> Bool {
  if later.minutes == earlier.minutes and later.latest_start == earlier.latest_start { return true }
  start = later.latest_start else return false
  was_paid = earlier.latest_start is some(paid) and 0 <= Int(start) - Int(paid) < 60
  Int(later.minutes) == Int(earlier.minutes) + 1 and not was_paid
}

pub fn State.new() -> State { State {} }

pub fn State.usage(self, child: Str, date: time.Date) -> Usage {
  // It comes from that child's rows alone. A new day starts with no minutes used, and with any
  // minute that was running at midnight still paid for.
  claim if @days.row((child, date)) is some(today) {
    identical(result, today)
  } else if date.plus_days(-1) is some(eve) and @days.row((child, eve)) is some(yesterday) {
    result.is_carried_over_from(yesterday)
  } else {
    result == Usage {}
  }

  if @days.get((child, date)) is some(today) { return today }
  eve = date.plus_days(-1) else return Usage {}
  @days.get((child, eve))?.next_day() else Usage {}
}

// Whether no other day, no other child and no pause has changed.
pub spec fn State.differs_only_at(self, was: State, child: Str, date: time.Date) -> Bool {
  identical(self, was)
    or (@days.differs_only_at(was.days, (child, date)) and identical(@pauses, was.pauses))
}

// Whether the child's pause is now this one, and no other pause and no day has changed.
pub spec fn State.has_only_new_pause(self, was: State, child: Str, pause: Pause?) -> Bool {
  @pauses.row(child) == pause
    and @pauses.differs_only_at(was.pauses, child)
    and identical(@days, was.days)
}

pub fn State.record(edit self, child: Str, date: time.Date, take usage: Usage) {
  @days.put((child, date), usage)
}

// Returns none if the child has no pause, or it's over by `now`.
pub fn State.pause_at(self, child: Str, now: Moment) -> Pause? {
  claim result
    == if @pauses.row(child) is some(saved) and now < saved.until { some(saved) } else { none }

  pause = try @pauses.get(child)
  if now < pause.until { pause } else { none }
}

pub fn State.pause(edit self, child: Str, until: Moment) { @pauses.put(child, Pause { until }) }

pub fn State.resume(edit self, child: Str) { @pauses.remove(child) }
