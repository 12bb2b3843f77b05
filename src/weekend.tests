// These tests run the real main through a weekend, on a simulated network, disk and clock.
import server/scenarios { set_disk_fault, wait }
import ./scenes {
  ask, day_of, friday, late_reply, london, monday, saturday, send, set_clock, sunday, warm_up_store,
}

with scenarios

// Everyone is up at midnight.
const family = """
  \{
    "time_zone": "Europe/London",
    "categories": [
      \{"name": "games", "sites": ["roblox.com"]},
      \{"name": "video", "sites": ["youtube.com"]}
    ],
    "children": [
      \{
        "name": "Maya", "devices": ["tablet"], "bedtime": "02:00-07:00",
        "daily_minutes": 10, "category_minutes": \{"games": 0, "video": 5},
        "weekend": \{"category_minutes": \{"games": 2}}
      },
      \{
        "name": "Leo", "devices": ["phone"], "bedtime": "02:00-07:00",
        "weekend": \{"daily_minutes": 3, "category_minutes": \{"video": 0}}
      },
      \{"name": "Ida", "devices": ["watch"], "bedtime": "02:00-07:00", "daily_minutes": 4}
    ]
  }
  """

fn with_server(scene: fn()) { scenes.with_server(family, scene) }

test "a weekend replaces just the limits that it names, for that child, on those two days" {
  time_of_day = each("00:00:00", "23:59:59")
  with_server(
    () => for day in 11..=24 {
      set_clock(london(time_of_day, day))
      if [16, 17, 23, 24].has(day) {
        expect day_of("Maya") == "paused=0 total=0/10 games=0/2 video=0/5"
        expect day_of("Leo") == "paused=0 total=0/3 games=0/- video=0/0"
      } else {
        expect day_of("Maya") == "paused=0 total=0/10 games=0/0 video=0/5"
        expect day_of("Leo") == "paused=0 total=0/- games=0/- video=0/-"
      }

      expect day_of("Ida") == "paused=0 total=0/4 games=0/- video=0/-"
    }
  )
}

test "Saturday and Sunday each have the weekend's minutes afresh" {
  with_server(
    () => for day in [saturday, sunday] {
      for (time_of_day, start) in [
        ("10:00:00", "YES 1 119 59 category-left "),
        ("11:00:00", "YES 1 59 59 category-left "),
        ("12:00:00", "NO 1 0 59 category-used-up "),
      ] {
        set_clock(london(time_of_day, day))
        expect ask("tablet", "roblox.com").starts_with(start)
      }
    }
  )
}

test "a refusal on Friday isn't reused into the weekend" {
  with_server(() => {
    set_clock(london("23:59:50", friday))
    expect ask("tablet", "roblox.com").starts_with("NO 1 0 9 category-used-up ")
    set_clock(london("00:00:00", saturday))
    expect ask("tablet", "roblox.com").starts_with("YES 1 119 59 category-left ")
  })
}

test "when midnight brings a lower limit, only the minute that's running outlasts it" {
  (eve, device, site) = each((sunday, "tablet", "roblox.com"), (friday, "phone", "youtube.com"))
  with_server(() => {
    set_clock(london("23:59:40", eve))
    expect ask(device, site).starts_with("YES 1 19 19 category-left ")
    set_clock(london("00:00:10", eve + 1))
    expect ask(device, site).starts_with("YES 1 29 29 category-left ")
    set_clock(london("00:00:40", eve + 1))
    expect ask(device, site).starts_with("NO 1 0 59 category-used-up ")
  })
}

test "a minute that's saved across midnight gets its yes for as long as it's still running" {
  (save_takes, reply) = each((20s, "YES 1 39 39 category-left "), (70s, "ERROR 1 not-saved"))
  with_server(() => {
    set_clock(london("23:59:50", sunday))
    warm_up_store()
    set_disk_fault(:slow(save_takes))
    expect ask("tablet", "roblox.com") == ""
    wait(save_takes - 5s)
    set_disk_fault(:ok)
    wait(30s)
    expect late_reply("router").starts_with(reply)
  })
}

test "a gift raises the limits that the child has that day" {
  with_server(() => {
    set_clock(london("10:00:00", friday))
    expect send("GIVE 1 mellon Leo 5 video") == "ERROR 1 no-limit"
    set_clock(london("10:00:00", saturday))
    expect send("GIVE 1 mellon Leo 5 video") == "OK 1 paused=0 total=0/8 games=0/- video=0/5"
    set_clock(london("23:59:00", sunday))
    expect send("GIVE 2 mellon Leo 1 games") == "OK 2 paused=0 total=0/4 games=0/- video=0/0"
    set_clock(london("00:01:00", monday))
    expect send("GIVE 2 mellon Leo 1 games") == "OK 2 paused=0 total=0/- games=0/- video=0/-"
    expect send("GIVE 3 mellon Leo 1 games") == "ERROR 3 no-limit"
  })
}

test "no-limit doesn't wait for a disk that fails or hangs" {
  with_server(() => {
    set_clock(london("00:10:00", monday))
    warm_up_store()
    set_disk_fault(each(:error, :slow(1m)))
    expect not ask("watch", "a.org").starts_with("YES")
    expect send("GIVE 1 mellon Leo 5") == "ERROR 1 no-limit"
  })
}

test "a copy of Sunday's gift is a repeat on Monday, even if that's still being saved" {
  with_server(() => {
    set_clock(london("23:59:50", sunday))
    warm_up_store()
    set_disk_fault(:slow(1m))
    for _ in 0..4 { expect send("GIVE 1 mellon Leo 5") == "" }

    set_disk_fault(:ok)
    wait(2m)
    for _ in 0..4 {
      expect late_reply("home").starts_with("OK 1 paused=0 total=0/- ")
    }
  })
}
