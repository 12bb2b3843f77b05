// The saved data: each child's usage for each day.
import time
import server/saved_state
import server/store
import ./usage { Usage }

// Past days are kept, so that a clock that jumps to another date and back gives no time back.
pub type State { days: store.Table<(Text, time.Date), Usage> = store.Table() }

pub State is store.Tables

pub const database = saved_state.Database<State>.new()

pub State is saved_state.Stored {
  fn rules(before: State, after: State, edit tx: saved_state.Tx) {
    minutes_are_kept = after.days.all_changes(before.days, (_, earlier, later) => {
      (later?.total.minutes else 0) >= (earlier?.total.minutes else 0)
    })

    tx.guard_rule("a day's minutes are never given back", minutes_are_kept)
  }
}

pub fn State.new() -> State { State {} }

pub fn State.usage(self, child: Str, date: time.Date) -> Usage {
  if @days.get((child, date)) is some(today) { return today }
  eve = date.plus_days(-1) else return Usage {}
  @days.get((child, eve))?.next_day() else Usage {}
}

pub fn State.record(edit self, child: Str, date: time.Date, take usage: Usage) {
  @days.put((child, date), usage)
}
