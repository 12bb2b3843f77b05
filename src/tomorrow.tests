import zone
import ./directory { Category }
import ./hours { Hours }
import ./verdict { Reason }

const late = Hours { from: 7200, until: 25_200 }

// It's ten minutes to midnight. Returns a game's verdict once tomorrow's minutes are counted.
fn cut(reason: Reason, time_left: Size, daily: Allowance, games: Allowance) -> (Reason, Size?) {
  tomorrow = Limits { bedtime: late, daily, categories: Map.of_pairs([("games", games)]) }
  game = Activity { category: Category { name: "games" }, is_background: false }
  clock = WallClock.at(zone.Zone.new_utc(), Moment.from_seconds(86_400 - 600))
  sent = cut_to_tomorrow(Verdict { reason, time_left, reuse: 60 }, tomorrow, game, clock)
  (sent.reason, sent.time_left)
}

test "with tomorrow's limits, a tie goes to bedtime, then the total, then the category" {
  expect cut(:until_bedtime(late), 7800, daily: 120, games: 120) == (:until_bedtime(late), 7800)
  expect cut(:until_bedtime(late), 7800, daily: 5, games: 5) == (:daily_left, 900)
  expect cut(:category_left("games"), 900, daily: 5, games: 6) == (:daily_left, 900)
  expect cut(:daily_left, 900, daily: 6, games: 5) == (:daily_left, 900)
  expect cut(:daily_left, 901, daily: 6, games: 5) == (:category_left("games"), 900)
}

test "tomorrow's limits don't shorten a download's night" {
  night = Reason.night("games", late)
  expect cut(night, 7800, daily: 0, games: 0) == (night, 7800)
}
