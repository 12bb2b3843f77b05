import zone
import ./directory { Category }

const late = Hours { from: 7200, until: 25_200 }

// The child may play for two minutes a day, and has been given `given` more.
fn verdict_at(to_midnight: Int, used: u32, given: Allowance) -> Verdict {
  limits = Limits { bedtime: late, daily: none, categories: Map.of_pairs([("games", 2)]) }

  usage = Usage { categories: Map.of_pairs([("games", Meter { minutes: used })]) }
  gift = Gift { minutes: given, raises_total: false, category: "games" }
  game = Activity { category: Category { name: "games" }, is_background: false }
  clock = WallClock.at(zone.Zone.new_utc(), Moment.from_seconds(86_400 - to_midnight))
  decide(limits, game, usage.after_gift(gift), clock).verdict
}

fn left_and_reuse(to_midnight: Int, used: u32, given: Allowance) -> (Int, Int) {
  decided = verdict_at(to_midnight, used, given)
  (decided.time_left else panic("the time is limited"), decided.reuse)
}

test "a gift is added to the allowance, even one that has run out" {
  expect left_and_reuse(3600, used: 0, given: 15) == (17 * 60, 60)
  expect left_and_reuse(3600, used: 16, given: 15) == (60, 60)
  expect verdict_at(3600, used: 17, given: 15).reason == :category_used_up("games")
}

test "a gift stretches neither the time left nor the reuse past midnight" {
  expect left_and_reuse(600, used: 0, given: 15) == (600, 60)
  expect left_and_reuse(10, used: 2, given: 15) == (10, 10)
}

test "a gift doesn't cut short an allowance that would run past midnight" {
  expect left_and_reuse(10, used: 0, given: each(0, 15)) == (120, 60)
}

// It's ten minutes to midnight. Returns a game's verdict once tomorrow's minutes are counted.
fn cut(reason: Reason, time_left: Size, daily: Allowance, games: Allowance) -> (Reason, Size?) {
  tomorrow = Limits { bedtime: late, daily, categories: Map.of_pairs([("games", games)]) }
  game = Activity { category: Category { name: "games" }, is_background: false }
  clock = WallClock.at(zone.Zone.new_utc(), Moment.from_seconds(86_400 - 600))
  sent = cut_to_tomorrow(Verdict { reason, time_left, reuse: 60 }, tomorrow, game, clock)
  (sent.reason, sent.time_left)
}

test "with tomorrow's limits, a tie goes to bedtime, then the total, then the category" {
  expect cut(:until_bedtime(late), 7800, daily: 120, games: 120) == (:until_bedtime(late), 7800)
  expect cut(:until_bedtime(late), 7800, daily: 5, games: 5) == (:daily_left, 900)
  expect cut(:category_left("games"), 900, daily: 5, games: 6) == (:daily_left, 900)
  expect cut(:daily_left, 900, daily: 6, games: 5) == (:daily_left, 900)
  expect cut(:daily_left, 901, daily: 6, games: 5) == (:category_left("games"), 900)
}

test "tomorrow's limits don't shorten a download's night" {
  night = Reason.night("games", late)
  expect cut(night, 7800, daily: 0, games: 0) == (night, 7800)
}
