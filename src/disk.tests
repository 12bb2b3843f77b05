// Scenes of questions that meet a crash, or a disk that's slow, failing or hung.
import tasks
import server/scenarios { count_writes_containing, move_clock, set_disk_fault, wait }
import ./berlin_family { ask_at, berlin, left_at_11, number_in, with_server, with_used_store }
import ./scenes { ask, is_yes, late_reply, send, set_clock }

with scenarios

// This runs many times, each with a different crash, power cut or disk fault inside `simulate`.
test "whatever fails, a minute that was granted stays charged, and only once" {
  with_server(() => {
    set_clock(berlin("10:00:00"))
    expect_one_minute_after(simulate(() => ask("console", "a.org")))
  })
}

test "a datagram that the network repeats is charged once" {
  with_server(() => {
    set_clock(berlin("10:00:00"))
    expect_one_minute_after(
      simulate(
        replay: "repeated(datagram, 1), error(Disk.read_at, 1, failed(other))",
        () => ask("console", "a.org"),
      )
    )
  })
}

fn expect_one_minute_after(reply: Str) {
  expect not reply.starts_with("NO")

  // If the question was repeated, a second reply to it may be waiting on the router's socket.
  set_clock(berlin("11:00:00"))
  later = ask("console", "a.org", from: "later")
  was_charged = later.starts_with("YES 1 119 59 ")
  was_dropped = later.starts_with("YES 1 179 59 ")
  expect was_charged or (was_dropped and not reply.starts_with("YES"))
}

test "whatever fails, devices and siblings that ask at once each keep just their own minute" {
  with_server(() => {
    set_clock(berlin("10:00:00"))
    questions = ["desktop roblox.com", "handheld play.google.com", "console a.org"]

    // If the date jumped between two of them, they would rightly be different minutes.
    replies = simulate(except: [:clock_jump], () => {
      tasks.map_index(3, i => send("ASK 1 sesame {questions[i]}", from: "router-{i}"))
    })

    expect not replies.any(reply => reply.starts_with("NO"))
    (sam_had_yes, ida_had_yes) = (replies[..2].any(is_yes), is_yes(replies[2]))

    sam = (left_at_11("desktop", "pool.ntp.org"), left_at_11("desktop", "metrics.roblox.com"))
    expect sam == (179, 59) or (sam == (239, 119) and not sam_had_yes)
    ida = left_at_11("console", "pool.ntp.org")
    expect ida == 119 or (ida == 179 and not ida_had_yes)
  })
}

test "a second device gets no yes from a minute that isn't on disk yet" {
  with_used_store(() => {
    set_clock(berlin("10:00:00"))
    set_disk_fault(:slow(20s))
    for device in ["console", "watch"] { expect ask(device, "a.org", from: device) == "" }

    wait(10s)
    for device in ["console", "watch"] { expect late_reply(device).starts_with("YES 1 159 39 ") }
  })
}

test "a failing disk grants no minutes, and blocks no always-open site" {
  with_server(() => {
    set_clock(berlin("10:00:00"))
    set_disk_fault(each(:full, :error))
    expect ask("console", "a.org") == "ERROR 1 not-saved"
    expect ask("console", "wikipedia.org").starts_with("YES")
    wait(5m)
    expect ask("console", "wikipedia.org").starts_with("YES")

    set_disk_fault(:ok)
    wait(1m)
    expect ask("console", "a.org").starts_with("YES")
  })
}

test "an always-open site is still answered a minute into a hung sync" {
  with_server(() => {
    set_disk_fault(:slow(5m))
    expect ask_at("10:00:00", "console", "a.org") == ""
    expect_homework_stays_open(2m)
  })
}

// Each hang spans one of the times at which work on a timer is likely to run.
test "whenever the disk hangs, nothing that the server does holds up an always-open site" {
  uptime = each(1m, 5m, 10m, 1h, 8h + 1m, 24h + 1m)
  is_saving = each(false, true)
  with_server(() => {
    expect is_yes(ask_at("08:00:00", "console", "a.org"))
    wait(uptime - 50s, jumps: 10)
    set_disk_fault(:slow(5m), optional: true)
    if is_saving { expect ask_at("12:00:00", "console", "a.org") == "" }
    expect_homework_stays_open(4m)
  })
}

// The simulated clock also shows a server that's blocked between two questions.
fn expect_homework_stays_open(span: Duration) {
  for _ in 0..span.seconds() / 20 {
    started = Clock.monotonic()
    wait(20s)
    expect is_yes(ask("console", "wikipedia.org", from: "homework"))
    expect Clock.monotonic() - started < 21s
  }
}

test "time spent waiting for the disk comes off the permission" {
  with_used_store(() => {
    set_disk_fault(:slow(1s))
    expect ask_at("20:29:50", "tablet", "a.org").starts_with("YES 1 8 8 ")
  })
}

test "no yes is sent if bedtime begins while its minute is being saved" {
  with_used_store(() => {
    set_disk_fault(:slow(20s))
    expect ask_at("20:29:50", "tablet", "a.org") == ""
    wait(13s)
    expect late_reply("router") == "ERROR 1 not-saved"
    expect ask("tablet", "a.org").starts_with("NO 1 0 59 bedtime")
  })
}

test "no yes is sent if the last minute ends while it's being saved" {
  with_server(() => {
    use_up_all_but_a_minute()
    set_disk_fault(:slow(70s))
    expect ask_at("10:00:00", "console", "a.org") == ""
    wait(60s)
    set_disk_fault(:ok)
    wait(30s)
    expect late_reply("router") == "ERROR 1 not-saved"
  })
}

test "chatter's permission ends with a last minute that's still being saved" {
  with_server(() => {
    use_up_all_but_a_minute()
    set_disk_fault(:slow(20s))
    expect ask_at("10:00:00", "console", "a.org") == ""
    wait(10s)
    (reply, _) = await_reply("other", "watch", "pool.ntp.org")
    expect reply.starts_with("YES 1 39 39 ")
  })
}

test "chatter writes nothing to the disk, and is answered when that's full" {
  with_server(() => {
    expect is_yes(ask_at("09:00:00", "phone", "a.org"))
    expect is_yes(ask_at("10:00:00", "console", "pool.ntp.org"))
    expect count_writes_containing("Ida") == 0 and count_writes_containing("Leo") > 0

    set_disk_fault(:full)
    expect ask("console", "a.org") == "ERROR 1 not-saved"
    expect ask_at("11:00:00", "console", "pool.ntp.org").starts_with("YES 1 179 59 ")
  })
}

type Delay = Int where 0 <= it <= 90

// Sam begins his last minute of games, or of the day, and then asks more while it's being saved.
test "however slow the disk, no yes lasts past bedtime or the allowance" (
  save_takes: Delay,
  bedtime_in: Delay,
  is_game: Bool,
  questions: [(Delay, Bool); 3],
) {
  (site, chatter) = if is_game {
    ("roblox.com", "metrics.roblox.com")
  } else {
    ("a.org", "pool.ntp.org")
  }

  with_server(() => {
    for hour in 10..(if is_game { 11 } else { 13 }) {
      expect is_yes(ask_at("{hour}:00:00", "desktop", site))
    }

    set_clock(berlin("20:59:59"))
    move_clock(-1s * bedtime_in)
    ends = Moment.from_seconds(Clock.now().seconds() + min(60, bedtime_in + 1))
    set_disk_fault(:slow(1s * save_takes))
    asked = [(0, false)] + questions[..]
    _ = tasks.all(
      () => mend_disk_after(1s * save_takes),
      () => tasks.map_index(asked.size, i => {
        (delay, is_chatter) = asked[i]
        _ = tasks.sleep(1s * delay + 10ms * i)
        (reply, at) = await_reply("router-{i}", "handheld", if is_chatter { chatter } else { site })
        if is_yes(reply) {
          expect at < ends
            and at + 1s * number_in(reply, 3) <= at + 1s * number_in(reply, 2) <= ends
        } else {
          expect at >= ends and reply != ""
        }
      }),
    )
  })
}

// The store tries a simulated sync again after 30 seconds, so a slower one ends only with its
// fault.
fn mend_disk_after(span: Duration) {
  _ = tasks.sleep(span + 1s)
  set_disk_fault(:ok)
}

// Asks a question, and returns its reply and when that came, however long it takes.
fn await_reply(from: Str, device: Str, site: Str) -> (Text, Moment) {
  reply = ask(device, site, from, patience: 10m)
  (reply, Clock.now() - 100ms)  // A scene waits that long for more.
}

// Leaves Ida one of her three minutes.
fn use_up_all_but_a_minute() {
  for hour in ["08", "09"] { expect is_yes(ask_at("{hour}:00:00", "console", "a.org")) }
}

test "a router that keeps asking while the disk hangs doesn't use up the allowance" {
  with_used_store(() => {
    set_clock(berlin("10:00:00"))
    set_disk_fault(:slow(200s))
    for _ in 0..38 { expect not is_yes(ask("console", "a.org", from: "retries")) }

    // One minute's save hung, and another begins when the waiting questions get their yes.
    set_disk_fault(:ok)
    wait(1m)
    expect left_at_11("console", "pool.ntp.org") == 59
  })
}

table Asking | device: Str | site: Str {
  game       | "desktop"   | "roblox.com"
  video      | "handheld"  | "youtube.com"
  other      | "handheld"  | "a.org"
  chatter    | "desktop"   | "pool.ntp.org"
}

test "whatever is asked while the disk is down, at most one minute is charged without a yes" (
  questions: [(Delay, Asking); 8],
) {
  fault: scenarios.DiskFault = each(:slow(10m), :full, :error)
  with_used_store(() => {
    set_clock(berlin("10:00:00"))
    set_disk_fault(fault, optional: true)
    for (delay, asking) in questions {
      wait(1s * delay)
      _ = ask(asking.device, asking.site, from: "retries")
    }

    set_disk_fault(:ok)
    wait(1m)
    var granted = 0
    for _ in questions {
      reply = late_reply("retries")
      if is_yes(reply) and number_in(reply, 3) > 0 { granted = 1 }
    }

    charged = (239 - left_at_11("desktop", "pool.ntp.org")).ceil_div(60)
    expect charged <= granted + 1
  })
}

// Sends this many questions, and expects no reply yet. The simulated network takes about 23 seconds
// for a thousand, and a socket there holds only 256 replies, so they're spread over five.
fn send_burst(device: Str, count: Int) {
  for i in 0..count {
    expect ask(device, "site-{i}.org", from: "burst-{i % 5}", patience: 1ms) == ""
  }
}

test "a thousand questions during one save all get a yes, and so does a sibling" {
  with_used_store(() => {
    set_clock(berlin("10:00:00"))
    set_disk_fault(:slow(28s))
    send_burst("console", 1000)
    expect is_yes(await_reply("sibling", "phone", "a.org").0)
    for i in 0..1000 { expect is_yes(late_reply("burst-{i % 5}")) }
  })
}

test "however much the other children ask, a child gets their yes and homework stays open" {
  devices = ["tablet", "phone", "console", "desktop"]
  quiet = each(0..devices.size)
  with_used_store(() => {
    set_clock(berlin("10:00:00"))
    set_disk_fault(:slow(10m))
    for i, device in devices {
      if i == quiet { continue }
      for _ in 0..1200 { _ = ask(device, "a.org", from: device, patience: 1ms) }
    }

    expect is_yes(ask("stranger", "wikipedia.org"))
    expect ask(devices[quiet], "a.org") == ""
    set_disk_fault(:ok)
    wait(30s)
    expect is_yes(late_reply("router"))
  })
}

test "while a sync hangs, only so many questions wait for it, and always-open sites don't" {
  with_used_store(() => {
    set_clock(berlin("10:00:00"))
    set_disk_fault(:slow(28s))
    send_burst("console", 1024)
    expect ask("console", "a.org") == "ERROR 1 not-saved"
    expect ask("console", "wikipedia.org").starts_with("YES")

    wait(20s)
    expect late_reply("burst-0").starts_with("YES 1 151 31 ")
  })
}
