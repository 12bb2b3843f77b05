import zone
import ./directory { Category }
import ./usage { Gift }
import ./limits { Limits }

const late = Hours { from: 7200, until: 25_200 }

// The child may play for two minutes a day, and has been given `given` more.
fn verdict_at(to_midnight: Int, used: u32, given: Allowance) -> Verdict {
  limits = Limits { bedtime: late, daily: none, categories: Map.of_pairs([("games", 2)]) }

  usage = Usage { categories: Map.of_pairs([("games", Meter { minutes: used })]) }
  gift = Gift { minutes: given, raises_total: false, category: "games" }
  game = Activity { category: Category { name: "games" }, is_background: false }
  clock = WallClock.at(zone.Zone.new_utc(), Moment.from_seconds(86_400 - to_midnight))
  decide(limits, game, usage.after_gift(gift), clock).verdict
}

fn left_and_reuse(to_midnight: Int, used: u32, given: Allowance) -> (Int, Int) {
  decided = verdict_at(to_midnight, used, given)
  (decided.time_left else panic("the time is limited"), decided.reuse)
}

test "a gift is added to the allowance, even one that has run out" {
  expect left_and_reuse(3600, used: 0, given: 15) == (17 * 60, 60)
  expect left_and_reuse(3600, used: 16, given: 15) == (60, 60)
  expect verdict_at(3600, used: 17, given: 15).reason == :category_used_up("games")
}

test "a gift stretches neither the time left nor the reuse past midnight" {
  expect left_and_reuse(600, used: 0, given: 15) == (600, 60)
  expect left_and_reuse(10, used: 2, given: 15) == (10, 10)
}

test "a gift doesn't cut short an allowance that would run past midnight" {
  expect left_and_reuse(10, used: 0, given: each(0, 15)) == (120, 60)
}
