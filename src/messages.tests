import ./hours { Hours }
import ./limits { Limits }

expect as_word("Mary Jo 100%20") == "Mary%20Jo%20100%2520"

fn line_for(categories: [Text]) -> Text {
  limits = Limits { bedtime: Hours { from: 0, until: 60 }, daily: none, categories: Map() }
  day_line("1", limits, categories, Usage {}, seconds_paused: 0)
}

// The sizes here bring the line to each length around the limit, with and without `more`.
test "a day that's too long loses as few of its last categories as it can" {
  categories = List.filled_by(14, i => "{i}".pad_end(63, 'c'))
    + ["x".repeat(each(30..50))]
    + List.filled_by(each(0..4), i => "{i}".repeat(each(1, 2)))
  tallies = categories.map(name => " {name}=0/-")
  var expected = "OK 1 paused=0 total=0/-{tallies.join("")}\n", kept = tallies.size
  while expected.size > 1024 {
    kept -= 1
    expected = "OK 1 paused=0 total=0/-{tallies[..kept].join("")} more\n"
  }

  expect line_for(categories) == expected
}
