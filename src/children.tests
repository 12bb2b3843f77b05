// Scenes of a child's rules: which sites are open, bedtime, allowances, categories and downloads.
import tasks
import server/scenarios { power_loss, start }
import ./berlin_family { ask_at, berlin, with_server }
import ./scenes { ask, set_clock }

with scenarios

test "an always-open site is open to any device, under any spelling" {
  with_server(() => {
    for site in ["wikipedia.org", "EN.Wikipedia.org.", "maths.school.example"] {
      expect ask("stranger", site) == "YES 1 - 60 always-open This site is always open."
    }
  })
}

test "an always-open site is open even to a device whose name isn't valid" {
  with_server(() => {
    for device in ["Maya's-iPad", "fe80::1%eth0", "*", "Zoë", "d".repeat(65)] {
      expect ask(device, "wikipedia.org") == "YES 1 - 60 always-open This site is always open."
      expect ask(device, "a.org") == "ERROR 1 bad-device"
    }
  })
}

test "an unknown device is refused other sites" {
  with_server(() => {
    refusal =
      "NO 1 0 60 unknown-device This device isn't on the family's list. Ask a parent to add it."
    for site in ["notwikipedia.org", "wikipedia.org.evil.example", "org"] {
      expect ask("stranger", site) == refusal
    }
  })
}

test "a permission ends by bedtime, and a refusal by morning" {
  with_server(() => {
    expect ask_at("20:29:40", "tablet", "a.org")
      == "YES 1 19 19 until-bedtime This is open until bedtime, at 20:30."
    expect ask_at("20:29:59", "tablet", "a.org").starts_with("YES 1 0 0 ")
    expect ask_at("20:30:00", "tablet", "a.org")
      == "NO 1 0 59 bedtime It's bedtime. You can go online again at 07:00."
    expect ask_at("06:59:50", "tablet", "a.org", day: 9).starts_with("NO 1 0 9 bedtime")
    expect ask_at("07:00:00", "tablet", "a.org", day: 9).starts_with("YES")
  })
}

test "a bedtime covers that child's devices, and leaves always-open sites alone" {
  with_server(() => {
    set_clock(berlin("21:00:00"))
    expect ask("3c:22:fb:01:02:03", "a.org").starts_with("NO 1 0 59 bedtime")
    expect ask("tablet", "wikipedia.org").starts_with("YES")
    expect ask("phone", "a.org").starts_with("YES")
    expect ask("laptop", "a.org") == "YES 1 - 60 unrestricted This device has no limits."
  })
}

test "an allowance is used up a minute at a time, and comes back at midnight" {
  with_server(() => {
    expect ask_at("10:00:00", "console", "a.org")
      == "YES 1 179 59 daily-left You have 3 minutes left today."
    expect ask_at("10:00:50", "console", "b.org").starts_with("YES 1 129 9 ")
    expect ask_at("12:00:00", "console", "a.org").starts_with("YES 1 119 59 ")
    expect ask_at("12:01:00", "console", "a.org")
      == "YES 1 59 59 daily-left You have less than a minute left today."
    expect ask_at("12:02:00", "console", "a.org")
      == "NO 1 0 59 daily-used-up You have no more time online today."
    expect ask("console", "wikipedia.org").starts_with("YES")
    expect ask_at("23:59:50", "console", "a.org").starts_with("NO 1 0 9 ")
    expect ask_at("00:00:00", "console", "a.org", day: 9).starts_with("YES 1 179 59 ")
  })
}

test "a minute on two devices is charged once, even across midnight" {
  with_server(() => {
    expect ask_at("23:59:40", "console", "a.org").starts_with("YES 1 179 59 ")
    expect ask_at("23:59:50", "watch", "b.org").starts_with("YES 1 169 49 ")
    expect ask_at("00:00:10", "watch", "b.org", day: 9).starts_with("YES 1 209 29 ")
    expect ask_at("00:00:40", "watch", "b.org", day: 9).starts_with("YES 1 179 59 ")
  })
}

test "refusals, always-open sites and a sibling's minutes cost nothing" {
  with_server(() => {
    expect ask_at("07:00:00", "console", "a.org").starts_with("NO")
    expect ask_at("09:00:00", "console", "wikipedia.org").starts_with("YES")
    expect ask_at("09:30:00", "phone", "a.org").starts_with("YES")
    expect ask_at("10:00:00", "console", "a.org").starts_with("YES 1 179 59 ")
  })
}

test "devices that ask at the same time start one minute between them" {
  with_server(() => {
    set_clock(berlin("10:00:00"))
    devices = ["console", "watch", "console"]
    replies = simulate(only: [], () => {
      tasks.map_index(3, i => ask(devices[i], "a.org", from: "router-{i}"))
    })

    expect replies.all(reply => reply.starts_with("YES"))
    expect ask_at("11:00:00", "console", "a.org").starts_with("YES 1 119 59 ")
  })
}

test "neither a power cut nor a clock that jumps gives time back" {
  with_server(() => {
    expect ask_at("10:00:00", "console", "a.org").starts_with("YES 1 179 59 ")
    power_loss()
    start([])
    expect ask_at("10:00:00", "console", "a.org", day: 20).starts_with("YES 1 179 59 ")
    expect ask_at("09:00:00", "console", "a.org").starts_with("YES 1 119 59 ")
  })
}

// The store's own clock stands still through a step of up to a minute, so both sides of that
// matter.
test "once the clock is set back to before the running minute, a request starts another" {
  (set_back_to, a_minute_later) = each(
    ("15:59:59", "16:00:59"),
    ("15:59:01", "16:00:01"),
    ("15:59:00", "16:00:00"),
    ("15:58:59", "15:59:59"),
  )
  with_server(() => {
    expect ask_at("16:00:00", "console", "a.org").starts_with("YES 1 179 59 ")
    expect ask_at(set_back_to, "console", "a.org").starts_with("YES 1 119 59 ")
    expect ask_at(a_minute_later, "console", "a.org").starts_with("YES 1 59 59 ")
  })
}

test "a sibling's minute doesn't hold the clock still once it's set back" {
  with_server(() => {
    expect ask_at("20:30:10", "phone", "a.org").starts_with("YES")
    expect ask_at("20:29:40", "tablet", "a.org").starts_with("YES 1 19 19 until-bedtime")
  })
}

test "each day keeps its own minutes when the clock is set back over midnight" {
  with_server(() => {
    expect ask_at("00:00:10", "console", "a.org", day: 9).starts_with("YES 1 179 59 ")
    expect ask_at("23:59:50", "console", "a.org").starts_with("YES 1 179 59 ")
    expect ask_at("00:00:05", "console", "a.org", day: 9).starts_with("YES 1 119 59 ")
  })
}

test "a lowered allowance applies to the minutes already used, even in a running one" {
  with_server(() => {
    expect ask_at("10:00:00", "console", "a.org").starts_with("YES 1 179 59 ")
    expect ask_at("10:01:00", "console", "a.org").starts_with("YES 1 119 59 ")
    start(["--listen", "127.0.0.1:8090", "--rules", "stricter.json"])
    expect ask_at("10:01:10", "console", "a.org").starts_with("NO 1 0 59 daily-used-up")
    expect ask_at("10:00:00", "console", "a.org", day: 9).starts_with("YES 1 59 59 ")
  })
}

test "a category's allowance can run out while other sites stay open" {
  with_server(() => {
    expect ask_at("10:00:00", "desktop", "roblox.com")
      == "YES 1 119 59 category-left You have 2 minutes left for games today."
    expect ask_at("10:05:00", "handheld", "eu.play.google.com").starts_with("YES 1 59 59 ")
    expect ask_at("10:10:00", "desktop", "roblox.com")
      == "NO 1 0 59 category-used-up You have no more time for games today."
    expect ask_at("10:15:00", "desktop", "google.com").starts_with("YES 1 119 59 daily-left")
  })
}

test "a minute of two categories comes off the daily allowance once" {
  with_server(() => {
    expect ask_at("10:00:00", "desktop", "youtube.com").starts_with("YES 1 239 59 daily-left")
    expect ask_at("10:00:40", "handheld", "roblox.com").starts_with("YES 1 119 19 category-left")
    expect ask_at("11:00:00", "desktop", "a.org").starts_with("YES 1 179 59 daily-left")
  })
}

test "the daily allowance also ends a category that has time left" {
  with_server(() => {
    for hour in 10..14 {
      expect ask_at("{hour}:00:00", "desktop", "a.org").starts_with("YES")
    }

    expect ask_at("14:00:00", "desktop", "roblox.com").starts_with("NO 1 0 59 daily-used-up")
  })
}

test "background chatter is free, and is refused when real use would be" {
  with_server(() => {
    for hour in 10..15 {
      expect ask_at("{hour}:00:00", "desktop", "metrics.roblox.com")
        .starts_with("YES 1 119 59 category-left")
    }

    expect ask_at("15:00:00", "desktop", "roblox.com").starts_with("YES 1 119 59 ")
    expect ask_at("15:01:00", "desktop", "roblox.com").starts_with("YES 1 59 59 ")
    expect ask_at("15:01:45", "desktop", "metrics.roblox.com").starts_with("YES 1 14 14 ")
    expect ask_at("15:02:00", "desktop", "metrics.roblox.com").starts_with("NO")
    expect ask_at("15:03:00", "desktop", "pool.ntp.org").starts_with("YES 1 119 59 daily-left")
    expect ask_at("21:00:00", "desktop", "pool.ntp.org").starts_with("NO 1 0 59 bedtime")
  })
}

test "big downloads wait for the night, and then cost nothing" {
  with_server(() => {
    expect ask_at("00:29:50", "desktop", "steamcontent.com")
      == "NO 1 0 9 night-only The time for downloads is at night, from 00:30."
    expect ask_at("00:30:00", "desktop", "steamcontent.com")
      == "YES 1 19799 59 night This is open for downloads until 06:00."
    expect ask("desktop", "roblox.com").starts_with("NO 1 0 59 bedtime")
    expect ask_at("05:59:50", "desktop", "steamcontent.com").starts_with("YES 1 9 9 ")
    expect ask_at("12:00:00", "desktop", "steamcontent.com").starts_with("NO 1 0 59 night-only")
    expect ask_at("13:00:00", "desktop", "a.org").starts_with("YES 1 239 59 ")
  })
}

test "a download that begins before bedtime is asked about again at bedtime" {
  with_server(() => {
    expect ask_at("00:59:50", "console", "steamcontent.com").starts_with("YES 1 18009 9 night")
  })
}
