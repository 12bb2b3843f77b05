// These tests run the real main on a simulated network, disk and clock.
import tasks
import server/scenarios {
  checkpoint, count_writes_containing, move_clock, power_loss, set_disk_fault, wait, start,
  run_command, send_sigterm,
}
import ./scenes { ask, is_yes, late_reply, router_key, send, set_clock, warm_up_store }

with scenarios

const rules = """
  \{
    "time_zone": "Europe/Berlin",
    "always_open": ["wikipedia.org", "School.Example."],
    "background": ["metrics.roblox.com", "pool.ntp.org"],
    "categories": [
      \{"name": "games", "sites": ["roblox.com", "play.google.com"]},
      \{"name": "video", "sites": ["youtube.com", "google.com"]},
      \{"name": "downloads", "sites": ["steamcontent.com"], "night_only": "00:30-06:00"}
    ],
    "children": [
      \{"name": "Maya", "devices": ["tablet", "3C:22:FB:01:02:03"], "bedtime": "20:30-07:00"},
      \{"name": "Leo", "devices": ["phone"], "bedtime": "22:00-06:30"},
      \{"name": "Ida", "devices": ["console", "watch"], "bedtime": "01:00-08:00", "daily_minutes": 3},
      \{
        "name": "Sam", "devices": ["desktop", "handheld"], "bedtime": "21:00-07:00",
        "daily_minutes": 4, "category_minutes": \{"games": 2}
      }
    ],
    "unrestricted_devices": ["laptop"]
  }
  """

const stricter_rules: Text = rules.replace(`"daily_minutes": 3`, `"daily_minutes": 1`)

fn with_server(scene: fn()) {
  scenes.with_server(rules, keys: [router_key], files: [("stricter.json", stricter_rules)], scene)
}

fn with_used_store(scene: fn()) {
  with_server(() => {
    set_clock(berlin("09:00:00"))
    warm_up_store()
    scene()
  })
}

// Returns a time in Berlin on a day of January 2027.
fn berlin(time_of_day: Str, day: Int = 8) -> Moment { scenes.london(time_of_day, day) - 1h }

fn ask_at(time_of_day: Str, device: Str, site: Str, day: Int = 8) -> Text {
  set_clock(berlin(time_of_day, day))
  ask(device, site)
}

test "an always-open site is open to any device, under any spelling" {
  with_server(() => {
    for site in ["wikipedia.org", "EN.Wikipedia.org.", "maths.school.example"] {
      expect ask("stranger", site) == "YES 1 - 60 always-open This site is always open."
    }
  })
}

test "an always-open site is open even to a device whose name isn't valid" {
  with_server(() => {
    for device in ["Maya's-iPad", "fe80::1%eth0", "*", "Zoë", "d".repeat(65)] {
      expect ask(device, "wikipedia.org") == "YES 1 - 60 always-open This site is always open."
      expect ask(device, "a.org") == "ERROR 1 bad-device"
    }
  })
}

test "an unknown device is refused other sites" {
  with_server(() => {
    refusal =
      "NO 1 0 60 unknown-device This device isn't on the family's list. Ask a parent to add it."
    for site in ["notwikipedia.org", "wikipedia.org.evil.example", "org"] {
      expect ask("stranger", site) == refusal
    }
  })
}

test "a permission ends by bedtime, and a refusal by morning" {
  with_server(() => {
    expect ask_at("20:29:40", "tablet", "a.org")
      == "YES 1 19 19 until-bedtime This is open until bedtime, at 20:30."
    expect ask_at("20:29:59", "tablet", "a.org").starts_with("YES 1 0 0 ")
    expect ask_at("20:30:00", "tablet", "a.org")
      == "NO 1 0 59 bedtime It's bedtime. You can go online again at 07:00."
    expect ask_at("06:59:50", "tablet", "a.org", day: 9).starts_with("NO 1 0 9 bedtime")
    expect ask_at("07:00:00", "tablet", "a.org", day: 9).starts_with("YES")
  })
}

test "a bedtime covers that child's devices, and leaves always-open sites alone" {
  with_server(() => {
    set_clock(berlin("21:00:00"))
    expect ask("3c:22:fb:01:02:03", "a.org").starts_with("NO 1 0 59 bedtime")
    expect ask("tablet", "wikipedia.org").starts_with("YES")
    expect ask("phone", "a.org").starts_with("YES")
    expect ask("laptop", "a.org") == "YES 1 - 60 unrestricted This device has no limits."
  })
}

test "an allowance is used up a minute at a time, and comes back at midnight" {
  with_server(() => {
    expect ask_at("10:00:00", "console", "a.org")
      == "YES 1 179 59 daily-left You have 3 minutes left today."
    expect ask_at("10:00:50", "console", "b.org").starts_with("YES 1 129 9 ")
    expect ask_at("12:00:00", "console", "a.org").starts_with("YES 1 119 59 ")
    expect ask_at("12:01:00", "console", "a.org")
      == "YES 1 59 59 daily-left You have less than a minute left today."
    expect ask_at("12:02:00", "console", "a.org")
      == "NO 1 0 59 daily-used-up You have no more time online today."
    expect ask("console", "wikipedia.org").starts_with("YES")
    expect ask_at("23:59:50", "console", "a.org").starts_with("NO 1 0 9 ")
    expect ask_at("00:00:00", "console", "a.org", day: 9).starts_with("YES 1 179 59 ")
  })
}

test "a minute on two devices is charged once, even across midnight" {
  with_server(() => {
    expect ask_at("23:59:40", "console", "a.org").starts_with("YES 1 179 59 ")
    expect ask_at("23:59:50", "watch", "b.org").starts_with("YES 1 169 49 ")
    expect ask_at("00:00:10", "watch", "b.org", day: 9).starts_with("YES 1 209 29 ")
    expect ask_at("00:00:40", "watch", "b.org", day: 9).starts_with("YES 1 179 59 ")
  })
}

test "refusals, always-open sites and a sibling's minutes cost nothing" {
  with_server(() => {
    expect ask_at("07:00:00", "console", "a.org").starts_with("NO")
    expect ask_at("09:00:00", "console", "wikipedia.org").starts_with("YES")
    expect ask_at("09:30:00", "phone", "a.org").starts_with("YES")
    expect ask_at("10:00:00", "console", "a.org").starts_with("YES 1 179 59 ")
  })
}

test "devices that ask at the same time start one minute between them" {
  with_server(() => {
    set_clock(berlin("10:00:00"))
    devices = ["console", "watch", "console"]
    replies = simulate(only: [], () => {
      tasks.map_index(3, i => ask(devices[i], "a.org", from: "router-{i}"))
    })

    expect replies.all(reply => reply.starts_with("YES"))
    expect ask_at("11:00:00", "console", "a.org").starts_with("YES 1 119 59 ")
  })
}

test "neither a power cut nor a clock that jumps gives time back" {
  with_server(() => {
    expect ask_at("10:00:00", "console", "a.org").starts_with("YES 1 179 59 ")
    power_loss()
    start([])
    expect ask_at("10:00:00", "console", "a.org", day: 20).starts_with("YES 1 179 59 ")
    expect ask_at("09:00:00", "console", "a.org").starts_with("YES 1 119 59 ")
  })
}

// The store's own clock stands still through a step of up to a minute, so both sides of that
// matter.
test "once the clock is set back to before the running minute, a request starts another" {
  (set_back_to, a_minute_later) = each(
    ("15:59:59", "16:00:59"),
    ("15:59:01", "16:00:01"),
    ("15:59:00", "16:00:00"),
    ("15:58:59", "15:59:59"),
  )
  with_server(() => {
    expect ask_at("16:00:00", "console", "a.org").starts_with("YES 1 179 59 ")
    expect ask_at(set_back_to, "console", "a.org").starts_with("YES 1 119 59 ")
    expect ask_at(a_minute_later, "console", "a.org").starts_with("YES 1 59 59 ")
  })
}

test "a sibling's minute doesn't hold the clock still once it's set back" {
  with_server(() => {
    expect ask_at("20:30:10", "phone", "a.org").starts_with("YES")
    expect ask_at("20:29:40", "tablet", "a.org").starts_with("YES 1 19 19 until-bedtime")
  })
}

test "each day keeps its own minutes when the clock is set back over midnight" {
  with_server(() => {
    expect ask_at("00:00:10", "console", "a.org", day: 9).starts_with("YES 1 179 59 ")
    expect ask_at("23:59:50", "console", "a.org").starts_with("YES 1 179 59 ")
    expect ask_at("00:00:05", "console", "a.org", day: 9).starts_with("YES 1 119 59 ")
  })
}

test "a lowered allowance applies to the minutes already used, even in a running one" {
  with_server(() => {
    expect ask_at("10:00:00", "console", "a.org").starts_with("YES 1 179 59 ")
    expect ask_at("10:01:00", "console", "a.org").starts_with("YES 1 119 59 ")
    start(["--listen", "127.0.0.1:8090", "--rules", "stricter.json"])
    expect ask_at("10:01:10", "console", "a.org").starts_with("NO 1 0 59 daily-used-up")
    expect ask_at("10:00:00", "console", "a.org", day: 9).starts_with("YES 1 59 59 ")
  })
}

test "a category's allowance can run out while other sites stay open" {
  with_server(() => {
    expect ask_at("10:00:00", "desktop", "roblox.com")
      == "YES 1 119 59 category-left You have 2 minutes left for games today."
    expect ask_at("10:05:00", "handheld", "eu.play.google.com").starts_with("YES 1 59 59 ")
    expect ask_at("10:10:00", "desktop", "roblox.com")
      == "NO 1 0 59 category-used-up You have no more time for games today."
    expect ask_at("10:15:00", "desktop", "google.com").starts_with("YES 1 119 59 daily-left")
  })
}

test "a minute of two categories comes off the daily allowance once" {
  with_server(() => {
    expect ask_at("10:00:00", "desktop", "youtube.com").starts_with("YES 1 239 59 daily-left")
    expect ask_at("10:00:40", "handheld", "roblox.com").starts_with("YES 1 119 19 category-left")
    expect ask_at("11:00:00", "desktop", "a.org").starts_with("YES 1 179 59 daily-left")
  })
}

test "the daily allowance also ends a category that has time left" {
  with_server(() => {
    for hour in 10..14 {
      expect ask_at("{hour}:00:00", "desktop", "a.org").starts_with("YES")
    }

    expect ask_at("14:00:00", "desktop", "roblox.com").starts_with("NO 1 0 59 daily-used-up")
  })
}

test "background chatter is free, and is refused when real use would be" {
  with_server(() => {
    for hour in 10..15 {
      expect ask_at("{hour}:00:00", "desktop", "metrics.roblox.com")
        .starts_with("YES 1 119 59 category-left")
    }

    expect ask_at("15:00:00", "desktop", "roblox.com").starts_with("YES 1 119 59 ")
    expect ask_at("15:01:00", "desktop", "roblox.com").starts_with("YES 1 59 59 ")
    expect ask_at("15:01:45", "desktop", "metrics.roblox.com").starts_with("YES 1 14 14 ")
    expect ask_at("15:02:00", "desktop", "metrics.roblox.com").starts_with("NO")
    expect ask_at("15:03:00", "desktop", "pool.ntp.org").starts_with("YES 1 119 59 daily-left")
    expect ask_at("21:00:00", "desktop", "pool.ntp.org").starts_with("NO 1 0 59 bedtime")
  })
}

test "big downloads wait for the night, and then cost nothing" {
  with_server(() => {
    expect ask_at("00:29:50", "desktop", "steamcontent.com")
      == "NO 1 0 9 night-only The time for downloads is at night, from 00:30."
    expect ask_at("00:30:00", "desktop", "steamcontent.com")
      == "YES 1 19799 59 night This is open for downloads until 06:00."
    expect ask("desktop", "roblox.com").starts_with("NO 1 0 59 bedtime")
    expect ask_at("05:59:50", "desktop", "steamcontent.com").starts_with("YES 1 9 9 ")
    expect ask_at("12:00:00", "desktop", "steamcontent.com").starts_with("NO 1 0 59 night-only")
    expect ask_at("13:00:00", "desktop", "a.org").starts_with("YES 1 239 59 ")
  })
}

test "a download that begins before bedtime is asked about again at bedtime" {
  with_server(() => {
    expect ask_at("00:59:50", "console", "steamcontent.com").starts_with("YES 1 18009 9 night")
  })
}

// This runs many times, each with a different crash, power cut or disk fault inside `simulate`.
test "whatever fails, a minute that was granted stays charged, and only once" {
  with_server(() => {
    set_clock(berlin("10:00:00"))
    expect_one_minute_after(simulate(() => ask("console", "a.org")))
  })
}

test "a datagram that the network repeats is charged once" {
  with_server(() => {
    set_clock(berlin("10:00:00"))
    expect_one_minute_after(
      simulate(
        replay: "repeated(datagram, 1), error(Disk.read_at, 1, failed(other))",
        () => ask("console", "a.org"),
      )
    )
  })
}

fn expect_one_minute_after(reply: Str) {
  expect not reply.starts_with("NO")

  // If the question was repeated, a second reply to it may be waiting on the router's socket.
  set_clock(berlin("11:00:00"))
  later = ask("console", "a.org", from: "later")
  was_charged = later.starts_with("YES 1 119 59 ")
  was_dropped = later.starts_with("YES 1 179 59 ")
  expect was_charged or (was_dropped and not reply.starts_with("YES"))
}

test "whatever fails, devices and siblings that ask at once each keep just their own minute" {
  with_server(() => {
    set_clock(berlin("10:00:00"))
    questions = ["desktop roblox.com", "handheld play.google.com", "console a.org"]

    // If the date jumped between two of them, they would rightly be different minutes.
    replies = simulate(except: [:clock_jump], () => {
      tasks.map_index(3, i => send("ASK 1 sesame {questions[i]}", from: "router-{i}"))
    })

    expect not replies.any(reply => reply.starts_with("NO"))
    (sam_had_yes, ida_had_yes) = (replies[..2].any(is_yes), is_yes(replies[2]))

    sam = (left_at_11("desktop", "pool.ntp.org"), left_at_11("desktop", "metrics.roblox.com"))
    expect sam == (179, 59) or (sam == (239, 119) and not sam_had_yes)
    ida = left_at_11("console", "pool.ntp.org")
    expect ida == 119 or (ida == 179 and not ida_had_yes)
  })
}

// Asking about chatter shows the seconds that are left, without using any.
fn left_at_11(device: Str, chatter: Str) -> Int { number(ask_at("11:00:00", device, chatter), 2) }

test "a second device gets no yes from a minute that isn't on disk yet" {
  with_used_store(() => {
    set_clock(berlin("10:00:00"))
    set_disk_fault(:slow(20s))
    for device in ["console", "watch"] { expect ask(device, "a.org", from: device) == "" }

    wait(10s)
    for device in ["console", "watch"] { expect late_reply(device).starts_with("YES 1 159 39 ") }
  })
}

test "a failing disk grants no minutes, and blocks no always-open site" {
  with_server(() => {
    set_clock(berlin("10:00:00"))
    set_disk_fault(each(:full, :error))
    expect ask("console", "a.org") == "ERROR 1 not-saved"
    expect ask("console", "wikipedia.org").starts_with("YES")
    wait(5m)
    expect ask("console", "wikipedia.org").starts_with("YES")

    set_disk_fault(:ok)
    wait(1m)
    expect ask("console", "a.org").starts_with("YES")
  })
}

test "an always-open site is still answered a minute into a hung sync" {
  with_server(() => {
    set_disk_fault(:slow(5m))
    expect ask_at("10:00:00", "console", "a.org") == ""
    expect_homework_stays_open(2m)
  })
}

// Each hang spans one of the times at which work on a timer is likely to run.
test "whenever the disk hangs, nothing that the server does holds up an always-open site" {
  uptime = each(1m, 5m, 10m, 1h, 8h + 1m, 24h + 1m)
  is_saving = each(false, true)
  with_server(() => {
    expect is_yes(ask_at("08:00:00", "console", "a.org"))
    wait(uptime - 50s, jumps: 10)
    set_disk_fault(:slow(5m), optional: true)
    if is_saving { expect ask_at("12:00:00", "console", "a.org") == "" }
    expect_homework_stays_open(4m)
  })
}

// The simulated clock also shows a server that's blocked between two questions.
fn expect_homework_stays_open(span: Duration) {
  for _ in 0..span.seconds() / 20 {
    started = Clock.monotonic()
    wait(20s)
    expect is_yes(ask("console", "wikipedia.org", from: "homework"))
    expect Clock.monotonic() - started < 21s
  }
}

test "time spent waiting for the disk comes off the permission" {
  with_used_store(() => {
    set_disk_fault(:slow(1s))
    expect ask_at("20:29:50", "tablet", "a.org").starts_with("YES 1 8 8 ")
  })
}

test "no yes is sent if bedtime begins while its minute is being saved" {
  with_used_store(() => {
    set_disk_fault(:slow(20s))
    expect ask_at("20:29:50", "tablet", "a.org") == ""
    wait(13s)
    expect late_reply("router") == "ERROR 1 not-saved"
    expect ask("tablet", "a.org").starts_with("NO 1 0 59 bedtime")
  })
}

test "no yes is sent if the last minute ends while it's being saved" {
  with_server(() => {
    use_up_all_but_a_minute()
    set_disk_fault(:slow(70s))
    expect ask_at("10:00:00", "console", "a.org") == ""
    wait(60s)
    set_disk_fault(:ok)
    wait(30s)
    expect late_reply("router") == "ERROR 1 not-saved"
  })
}

test "chatter's permission ends with a last minute that's still being saved" {
  with_server(() => {
    use_up_all_but_a_minute()
    set_disk_fault(:slow(20s))
    expect ask_at("10:00:00", "console", "a.org") == ""
    wait(10s)
    (reply, _) = await_reply("other", "watch", "pool.ntp.org")
    expect reply.starts_with("YES 1 39 39 ")
  })
}

test "chatter writes nothing to the disk, and is answered when that's full" {
  with_server(() => {
    expect is_yes(ask_at("09:00:00", "phone", "a.org"))
    expect is_yes(ask_at("10:00:00", "console", "pool.ntp.org"))
    expect count_writes_containing("Ida") == 0 and count_writes_containing("Leo") > 0

    set_disk_fault(:full)
    expect ask("console", "a.org") == "ERROR 1 not-saved"
    expect ask_at("11:00:00", "console", "pool.ntp.org").starts_with("YES 1 179 59 ")
  })
}

type Delay = Int where 0 <= it <= 90

// Sam begins his last minute of games, or of the day, and then asks more while it's being saved.
test "however slow the disk, no yes lasts past bedtime or the allowance" (
  save_takes: Delay,
  bedtime_in: Delay,
  is_game: Bool,
  questions: [(Delay, Bool); 3],
) {
  (site, chatter) = if is_game {
    ("roblox.com", "metrics.roblox.com")
  } else {
    ("a.org", "pool.ntp.org")
  }

  with_server(() => {
    for hour in 10..(if is_game { 11 } else { 13 }) {
      expect is_yes(ask_at("{hour}:00:00", "desktop", site))
    }

    set_clock(berlin("20:59:59"))
    move_clock(-1s * bedtime_in)
    ends = Moment.from_seconds(Clock.now().seconds() + min(60, bedtime_in + 1))
    set_disk_fault(:slow(1s * save_takes))
    asked = [(0, false)] + questions[..]
    _ = tasks.all(
      () => mend_disk_after(1s * save_takes),
      () => tasks.map_index(asked.size, i => {
        (delay, is_chatter) = asked[i]
        _ = tasks.sleep(1s * delay + 10ms * i)
        (reply, at) = await_reply("router-{i}", "handheld", if is_chatter { chatter } else { site })
        if is_yes(reply) {
          expect at < ends and at + 1s * number(reply, 3) <= at + 1s * number(reply, 2) <= ends
        } else {
          expect at >= ends and reply != ""
        }
      }),
    )
  })
}

// The store tries a simulated sync again after 30 seconds, so a slower one ends only with its
// fault.
fn mend_disk_after(span: Duration) {
  _ = tasks.sleep(span + 1s)
  set_disk_fault(:ok)
}

// Asks a question, and returns its reply and when that came, however long it takes.
fn await_reply(from: Str, device: Str, site: Str) -> (Text, Moment) {
  reply = ask(device, site, from, patience: 10m)
  (reply, Clock.now() - 100ms)  // A scene waits that long for more.
}

fn number(reply: Str, word: Int) -> Int {
  reply.words().get(word)?.to_int() else panic("that word isn't a number")
}

// Leaves Ida one of her three minutes.
fn use_up_all_but_a_minute() {
  for hour in ["08", "09"] { expect is_yes(ask_at("{hour}:00:00", "console", "a.org")) }
}

test "a router that keeps asking while the disk hangs doesn't use up the allowance" {
  with_used_store(() => {
    set_clock(berlin("10:00:00"))
    set_disk_fault(:slow(200s))
    for _ in 0..38 { expect not is_yes(ask("console", "a.org", from: "retries")) }

    // One minute's save hung, and another begins when the waiting questions get their yes.
    set_disk_fault(:ok)
    wait(1m)
    expect left_at_11("console", "pool.ntp.org") == 59
  })
}

table Asking | device: Str | site: Str {
  game       | "desktop"   | "roblox.com"
  video      | "handheld"  | "youtube.com"
  other      | "handheld"  | "a.org"
  chatter    | "desktop"   | "pool.ntp.org"
}

test "whatever is asked while the disk is down, at most one minute is charged without a yes" (
  questions: [(Delay, Asking); 8],
) {
  fault: scenarios.DiskFault = each(:slow(10m), :full, :error)
  with_used_store(() => {
    set_clock(berlin("10:00:00"))
    set_disk_fault(fault, optional: true)
    for (delay, asking) in questions {
      wait(1s * delay)
      _ = ask(asking.device, asking.site, from: "retries")
    }

    set_disk_fault(:ok)
    wait(1m)
    var granted = 0
    for _ in questions {
      reply = late_reply("retries")
      if is_yes(reply) and number(reply, 3) > 0 { granted = 1 }
    }

    charged = (239 - left_at_11("desktop", "pool.ntp.org")).ceil_div(60)
    expect charged <= granted + 1
  })
}

// Sends this many questions, and expects no reply yet. The simulated network takes about 23 seconds
// for a thousand, and a socket there holds only 256 replies, so they're spread over five.
fn send_burst(device: Str, count: Int) {
  for i in 0..count {
    expect ask(device, "site-{i}.org", from: "burst-{i % 5}", patience: 1ms) == ""
  }
}

test "a thousand questions during one save all get a yes, and so does a sibling" {
  with_used_store(() => {
    set_clock(berlin("10:00:00"))
    set_disk_fault(:slow(28s))
    send_burst("console", 1000)
    expect is_yes(await_reply("sibling", "phone", "a.org").0)
    for i in 0..1000 { expect is_yes(late_reply("burst-{i % 5}")) }
  })
}

test "however much the other children ask, a child gets their yes and homework stays open" {
  devices = ["tablet", "phone", "console", "desktop"]
  quiet = each(0..devices.size)
  with_used_store(() => {
    set_clock(berlin("10:00:00"))
    set_disk_fault(:slow(10m))
    for i, device in devices {
      if i == quiet { continue }
      for _ in 0..1200 { _ = ask(device, "a.org", from: device, patience: 1ms) }
    }

    expect is_yes(ask("stranger", "wikipedia.org"))
    expect ask(devices[quiet], "a.org") == ""
    set_disk_fault(:ok)
    wait(30s)
    expect is_yes(late_reply("router"))
  })
}

test "while a sync hangs, only so many questions wait for it, and always-open sites don't" {
  with_used_store(() => {
    set_clock(berlin("10:00:00"))
    set_disk_fault(:slow(28s))
    send_burst("console", 1024)
    expect ask("console", "a.org") == "ERROR 1 not-saved"
    expect ask("console", "wikipedia.org").starts_with("YES")

    wait(20s)
    expect late_reply("burst-0").starts_with("YES 1 151 31 ")
  })
}

test "a faulty question gets an error with its id" {
  with_server(() => {
    expect send("ASK q7 tablet") == "ERROR q7 malformed"
    expect ask("tablet", "a.org b.org") == "ERROR 1 malformed"
    expect ask("tab/let", "a.org") == "ERROR 1 bad-device"
    expect ask("tablet", "a..org") == "ERROR 1 bad-site"
  })
}

test "only the router's key is accepted" {
  with_server(() => {
    for key in ["Sesame", "sesam", "sesame!"] {
      expect send("ASK 1 {key} tablet wikipedia.org") == "ERROR 1 wrong-key"
    }
  })
}

test "a question without the key costs nothing, and tells nothing about the child" {
  with_server(() => {
    set_clock(berlin("10:00:00"))
    for device in ["console", "laptop", "stranger", "tab/let"] {
      expect send("ASK 1 guess {device} a.org") == "ERROR 1 wrong-key"
    }

    expect left_at_11("console", "pool.ntp.org") == 179
  })
}

test "neither a site's name nor the key is saved or logged, even when a save fails" {
  with_server(() => {
    since = checkpoint()
    expect ask_at("10:00:00", "desktop", "private.roblox.com").starts_with("YES")
    expect ask("console", "private.example").starts_with("YES")
    expect ask("console", "private..example") == "ERROR 1 bad-site"
    expect send("ASK 1 sesame! console private.example") == "ERROR 1 wrong-key"
    set_disk_fault(:full)
    expect ask_at("11:00:00", "console", "private.example") == "ERROR 1 not-saved"

    for text in ["private", "roblox", "sesame"] {
      expect count_writes_containing(text) == 0 and not since.was_logged(text)
    }

    // These show that both searches can find something.
    expect count_writes_containing("games") > 0 and since.was_logged("couldn't save a minute")
  })
}

test "the server doesn't start without a key" {
  scenarios.run(main, autostart: false, files: [("rules.json", rules)], () => {
    outcome = run_command("--listen 127.0.0.1:8090 --rules rules.json")
    expect outcome.exit_code == 2
    expect outcome.stderr.contains("ROUTER_KEY")
  })
}

test "the server doesn't start with a key that the router couldn't send" {
  key = each("open sesame", "k".repeat(1100))
  with_server(() => {
    send_sigterm()
    since = checkpoint()
    start(["ROUTER_KEY={key}"])
    expect since.exit_codes() == [2]
    expect since.was_logged("ROUTER_KEY") and not since.was_logged(key)
  })
}

test "with any key that the server accepts, the longest question is answered" {
  key = if each(true, false) {
    "a{Char(u8(each(1..=255)))}z"
  } else {
    "k".repeat(each(1, 600, 664, 665, 666, 667, 1024))
  }

  id = "9".repeat(32)
  site = "{"a.".repeat(120)}wikipedia.org."
  with_server(() => {
    send_sigterm()
    since = checkpoint()
    start(["ROUTER_KEY={key}"])
    if since.exit_codes() == [2] {
      expect key.size > 665 or key.bytes.any(byte => byte is not '!'..='~')
    } else {
      expect is_yes(send("ASK {id} {key} {"d".repeat(64)} {site}\r\n"))
    }
  })
}

test "a datagram that isn't a question gets no reply" {
  with_server(() => {
    expect send("ERROR 1 malformed") == ""
    expect send("ASK") == ""
    expect send("ASK {"9".repeat(33)} sesame tablet a.org") == ""
    expect send([0, 1, 255]) == ""
  })
}

test "a datagram that's too long is dropped, and not cut down to an always-open name" {
  with_server(() => {
    longest = "ASK 1 sesame stranger{"wikipedia.org".pad_start(1003)}"
    expect longest.size == 1024 and send(longest).starts_with("YES")
    expect send("{longest}.") == ""
    expect send("{longest}.evil.example") == ""
  })
}

test "a mistake in the rules stops the server from starting" {
  files: List<(Str, [u8])> = [("rules.json", rules.replace("wikipedia", "*.wikipedia"))]
  scenarios.run(main, autostart: false, files: files, () => {
    outcome = run_command("ROUTER_KEY=sesame --listen 127.0.0.1:8090 --rules rules.json")
    expect outcome.exit_code == 2
    expect outcome.stderr.contains("*.wikipedia.org")
  })
}

test "a misspelled limit stops the server from starting, and doesn't just go unenforced" {
  files: List<(Str, [u8])> = [("rules.json", rules.replace("daily_minutes", "daily_minute"))]
  scenarios.run(main, autostart: false, files: files, () => {
    outcome = run_command("ROUTER_KEY=sesame --listen 127.0.0.1:8090 --rules rules.json")
    expect outcome.exit_code == 2
    expect outcome.stderr.contains("daily_minute")
  })
}

test "no setting lets a misspelled limit through" {
  with_server(() => {
    send_sigterm()
    scenarios.write_file("rules.json", rules.replace("daily_minutes", "daily_minute"))
    since = checkpoint()
    start(["STET_UNKNOWN_KEYS=warn"])
    expect since.exit_codes() == [2]
  })
}

test "SIGTERM stops the server cleanly" {
  with_server(() => {
    since = checkpoint()
    send_sigterm()
    expect since.exit_codes() == [0]
  })
}
