// The saved data: each child's usage for each day.
import time
import server/saved_state
import server/store
import ./usage { Usage }

// Past days are kept, so that a clock that jumps to another date and back gives no time back.
pub type State { days: store.Table<(Text, time.Date), Usage> = store.Table() }

pub State is store.Tables

pub const database = saved_state.Database<State>.new()

pub State is saved_state.Stored {
  fn rules(before: State, after: State, edit tx: saved_state.Tx) {
    minutes_are_kept = after.days.all_changes(before.days, (_, earlier, later) => {
      (later?.total.minutes else 0) >= (earlier?.total.minutes else 0)
    })

    tx.guard_rule("a day's minutes are never given back", minutes_are_kept)
  }
}

pub fn State.new() -> State { State {} }

pub fn State.usage(self, child: Str, date: time.Date) -> Usage {
  // It comes from that child's rows alone. A new day starts with no minutes used, and with any
  // minute that was running at midnight still paid for.
  claim if @days.row((child, date)) is some(today) {
    identical(result, today)
  } else if date.plus_days(-1) is some(eve) and @days.row((child, eve)) is some(yesterday) {
    result.is_carried_over_from(yesterday)
  } else {
    result == Usage {}
  }

  if @days.get((child, date)) is some(today) { return today }
  eve = date.plus_days(-1) else return Usage {}
  @days.get((child, eve))?.next_day() else Usage {}
}

pub fn State.record(edit self, child: Str, date: time.Date, take usage: Usage) {
  @days.put((child, date), usage)
}
