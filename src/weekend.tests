// These tests run the real main through a weekend, on a simulated network, disk and clock.
import time
import server/scenarios { move_clock, set_disk_fault, wait, udp_connect_to, write_bytes }
import ./main

with scenarios

// Everyone is up at midnight.
const family = """
  \{
    "time_zone": "Europe/London",
    "categories": [
      \{"name": "games", "sites": ["roblox.com"]},
      \{"name": "video", "sites": ["youtube.com"]}
    ],
    "children": [
      \{
        "name": "Maya", "devices": ["tablet"], "bedtime": "02:00-07:00",
        "daily_minutes": 10, "category_minutes": \{"games": 0, "video": 5},
        "weekend": \{"category_minutes": \{"games": 2}}
      },
      \{
        "name": "Leo", "devices": ["phone"], "bedtime": "02:00-07:00",
        "weekend": \{"daily_minutes": 3, "category_minutes": \{"video": 0}}
      },
      \{"name": "Ida", "devices": ["watch"], "bedtime": "02:00-07:00", "daily_minutes": 4}
    ]
  }
  """

// These are days of January 2027.
const friday = 15
const saturday = 16
const sunday = 17
const monday = 18

fn with_server(scene: fn()) {
  scenarios.run(
    main.main,
    settings: [
      "ROUTER_KEY=rk", "PARENT_KEY=pk", "--listen", "127.0.0.1:8090", "--rules", "rules.json",
    ],
    files: [("rules.json", family)],
    scene,
  )
}

// Sets the clock to a little way into this second, which a reply then rounds away.
fn set_clock(day: Int, time_of_day: Str) {
  moment = time.parse("2027-01-{day}T{time_of_day}Z") else panic("that isn't a time")
  move_clock(moment + 100ms - Clock.now())
}

// Sends a datagram from the named socket, and returns the reply, which is empty if none came.
fn send(datagram: [u8], from: Str = "parent") -> Text {
  udp_connect_to(from, 8090)
  write_bytes(from, datagram, 5s).bytes().utf8_lossy().trim_end()
}

fn ask(device: Str, site: Str) -> Text { send("ASK 1 rk {device} {site}", from: "router") }

fn day_of(child: Str) -> Text {
  send("STATUS s pk {child}", from: "status").trim_prefix("OK s paused=0 ")
}

test "a weekend replaces just the limits that it names, for that child, on those two days" {
  time_of_day = each("00:00:00", "23:59:59")
  with_server(
    () => for day in 11..=24 {
      set_clock(day, time_of_day)
      if [16, 17, 23, 24].has(day) {
        expect day_of("Maya") == "total=0/10 games=0/2 video=0/5"
        expect day_of("Leo") == "total=0/3 games=0/- video=0/0"
      } else {
        expect day_of("Maya") == "total=0/10 games=0/0 video=0/5"
        expect day_of("Leo") == "total=0/- games=0/- video=0/-"
      }

      expect day_of("Ida") == "total=0/4 games=0/- video=0/-"
    }
  )
}

test "Saturday and Sunday each have the weekend's minutes afresh" {
  with_server(
    () => for day in [saturday, sunday] {
      for (time_of_day, start) in [
        ("10:00:00", "YES 1 119 59 category-left "),
        ("11:00:00", "YES 1 59 59 category-left "),
        ("12:00:00", "NO 1 0 59 category-used-up "),
      ] {
        set_clock(day, time_of_day)
        expect ask("tablet", "roblox.com").starts_with(start)
      }
    }
  )
}

test "a refusal on Friday isn't reused into the weekend" {
  with_server(() => {
    set_clock(friday, "23:59:50")
    expect ask("tablet", "roblox.com").starts_with("NO 1 0 9 category-used-up ")
    set_clock(saturday, "00:00:00")
    expect ask("tablet", "roblox.com").starts_with("YES 1 119 59 category-left ")
  })
}

test "when midnight brings a lower limit, only the minute that's running outlasts it" {
  (eve, device, site) = each((sunday, "tablet", "roblox.com"), (friday, "phone", "youtube.com"))
  with_server(() => {
    set_clock(eve, "23:59:40")
    expect ask(device, site).starts_with("YES 1 19 19 category-left ")
    set_clock(eve + 1, "00:00:10")
    expect ask(device, site).starts_with("YES 1 29 29 category-left ")
    set_clock(eve + 1, "00:00:40")
    expect ask(device, site).starts_with("NO 1 0 59 category-used-up ")
  })
}

test "a minute that's saved across midnight gets its yes for as long as it's still running" {
  (save_takes, reply) = each((20s, "YES 1 39 39 category-left "), (70s, "ERROR 1 not-saved"))
  with_server(() => {
    set_clock(sunday, "23:59:50")
    expect ask("phone", "a.org").starts_with("YES")
    set_disk_fault(:slow(save_takes))
    expect ask("tablet", "roblox.com") == ""
    wait(save_takes - 5s)
    set_disk_fault(:ok)
    wait(30s)
    expect send("", from: "router").starts_with(reply)
  })
}

test "a gift raises the limits that the child has that day" {
  with_server(() => {
    set_clock(friday, "10:00:00")
    expect send("GIVE 1 pk Leo 5 video") == "ERROR 1 no-limit"
    set_clock(saturday, "10:00:00")
    expect send("GIVE 1 pk Leo 5 video") == "OK 1 paused=0 total=0/8 games=0/- video=0/5"
    set_clock(sunday, "23:59:00")
    expect send("GIVE 2 pk Leo 1 games") == "OK 2 paused=0 total=0/4 games=0/- video=0/0"
    set_clock(monday, "00:01:00")
    expect send("GIVE 2 pk Leo 1 games") == "OK 2 paused=0 total=0/- games=0/- video=0/-"
    expect send("GIVE 3 pk Leo 1 games") == "ERROR 3 no-limit"
  })
}

test "no-limit doesn't wait for a disk that fails or hangs" {
  with_server(() => {
    set_clock(monday, "00:10:00")
    expect ask("phone", "a.org").starts_with("YES")
    set_disk_fault(each(:error, :slow(1m)))
    expect not ask("watch", "a.org").starts_with("YES")
    expect send("GIVE 1 pk Leo 5") == "ERROR 1 no-limit"
  })
}

test "a copy of Sunday's gift is a repeat on Monday, even if that's still being saved" {
  with_server(() => {
    set_clock(sunday, "23:59:50")
    expect ask("phone", "a.org").starts_with("YES")
    set_disk_fault(:slow(1m))
    for _ in 0..4 { expect send("GIVE 1 pk Leo 5") == "" }

    set_disk_fault(:ok)
    wait(2m)
    for _ in 0..4 { expect send("").starts_with("OK 1 paused=0 total=0/- ") }
  })
}
