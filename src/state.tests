import time { UnixSeconds }
import ./usage { Gift }

const friday = time.Date { year: 2027, month: 1, day: 8 }
const saturday = time.Date { year: 2027, month: 1, day: 9 }

fn used(minutes: u32, start: Int) -> Meter { Meter { minutes, latest_start: UnixSeconds(start) } }

fn with_games(total: Meter, games: Meter) -> Usage {
  Usage { total, categories: Map.of_pairs([("games", games)]) }
}

// Maya and Leo have each used five minutes on Friday, two of them on games.
fn sample() -> State {
  var state = State()
  for child in ["Maya", "Leo"] {
    state.record(child, friday, with_games(used(5, 1000), used(2, 1000)))
  }

  state
}

// Returns the name of the first rule that this change to the sample breaks, or "" if it's saved.
fn broken_by(change: fn(edit State)) -> Text {
  before = sample()
  var after = copy before, tx = saved_state.fake_tx("", Moment.epoch())
  change(edit after)
  saved_state.run_rules(before, after, edit tx)
  "{tx.broken_rule?.text() else return ""}"
}

fn broken_by_saving(usage: Usage, date: time.Date = friday) -> Text {
  broken_by((edit state) => state.record("Maya", date, usage))
}

test "a change that charges one new minute is saved" {
  expect broken_by_saving(with_games(used(6, 1060), used(3, 1060))) == ""
  expect broken_by_saving(with_games(used(6, 1060), used(2, 1000))) == ""
  expect broken_by_saving(with_games(used(6, 999), used(3, 999))) == ""
  expect broken_by_saving(with_games(used(1, 1060), used(0, 1000)), saturday) == ""
  expect broken_by((edit state) => state.record("Ida", friday, Usage { total: used(1, 0) })) == ""
}

test "a gift is saved, even as the first change of a day" {
  gift = Gift { minutes: 15, raises_total: true, category: "video" }
  date = each(friday, saturday)
  expect broken_by_saving(sample().usage("Maya", date).after_gift(gift), date) == ""
}

test "a change that gives minutes back isn't saved" {
  rule = "a day's minutes are never given back"
  expect broken_by_saving(with_games(used(4, 1000), used(2, 1000))) == rule
  expect broken_by_saving(with_games(used(6, 1060), used(1, 1000))) == rule
  expect broken_by_saving(Usage { total: used(5, 1000) }) == rule
  expect broken_by((edit state) => state.days.remove(("Maya", friday))) == rule
}

test "a change that charges a minute twice, or lengthens one, isn't saved" {
  rule = "a minute is charged only once"
  bad = each(used(6, 1000), used(6, 1059), used(7, 1060), used(5, 1030), Meter { minutes: 6 })
  expect broken_by_saving(with_games(bad, used(2, 1000))) == rule
  expect broken_by_saving(with_games(used(5, 1000), used(3, 1059))) == rule
  expect broken_by_saving(Usage { total: used(1, 1059) }, saturday) == rule
}

test "a change that also charges a sibling, or another day, isn't saved" {
  (child, date, usage) = each(
    ("Leo", friday, with_games(used(6, 1060), used(2, 1000))),
    ("Maya", saturday, Usage { total: used(1, 1060) }),
  )
  broken = broken_by((edit state) => {
    state.record("Maya", friday, with_games(used(6, 1060), used(2, 1000)))
    state.record(child, date, usage)
  })

  expect broken == "a change is to one day of one child"
}
