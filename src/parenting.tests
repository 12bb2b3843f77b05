// These tests send a parent's messages to the real main, on a simulated network, disk and clock.
import tasks
import server/scenarios {
  checkpoint, count_writes_containing, kill, power_loss, set_disk_fault, wait, write_file,
  send_sigterm, start,
}
import ./scenes {
  ask, day_of, late_reply, london, parent_key, router_key, send, set_clock, warm_up_store,
}

with scenarios

const family = """
  \{
    "time_zone": "Europe/London",
    "always_open": ["wikipedia.org"],
    "background": ["pool.ntp.org"],
    "categories": [
      \{"name": "games", "sites": ["roblox.com"]},
      \{"name": "downloads", "sites": ["steamcontent.com"], "night_only": "01:00-06:00"},
      \{"name": "100% fun", "sites": []}
    ],
    "children": [
      \{
        "name": "Maya", "devices": ["tablet", "watch"], "bedtime": "20:30-07:00",
        "daily_minutes": 10, "category_minutes": \{"games": 2}
      },
      \{"name": "Leo", "devices": ["phone"], "bedtime": "02:00-07:00", "category_minutes": \{"games": 0}},
      \{"name": "Zoë 5%", "devices": [], "bedtime": "19:00-07:00"}
    ],
    "unrestricted_devices": ["laptop"]
  }
  """

// The scene begins at 10:00.
fn with_server(keys: [Str] = [router_key, parent_key], files: [(Str, [u8])] = [], scene: fn()) {
  scenes.with_server(family, keys, files, () => {
    set_clock(london("10:00:00"))
    scene()
  })
}

test "a parent sees each child's own day" {
  with_server(() => {
    expect ask("tablet", "roblox.com").starts_with("YES")
      and ask("phone", "a.org").starts_with("YES")
    expect send(" STATUS\t7 mellon  Maya\r\n")
      == "OK 7 paused=0 total=1/10 games=1/2 100%25%20fun=0/-"
    expect day_of("Leo") == "paused=0 total=1/- games=0/0 100%25%20fun=0/-"
    expect day_of("Zoë%205%25") == "paused=0 total=0/- games=0/- 100%25%20fun=0/-"

    set_clock(london("00:00:00", day: 12))
    expect day_of("Maya").starts_with("paused=0 total=0/10 games=0/2 ")
  })
}

test "a child's name has just one spelling" {
  with_server(() => {
    for name in ["maya", "%4Daya", "Zoë%205%", "Zo%C3%AB%205%25", "tablet"] {
      expect day_of(name) == "ERROR s unknown-child"
    }
  })
}

test "a faulty message gets the first error that applies" {
  with_server(() => {
    for (message, code) in [
      ("STATUS 1", "malformed"),
      ("STATUS 1 guess Maya today", "malformed"),
      ("STATUS 1 guess Nobody", "wrong-key"),
      ("GIVE 1 guess Maya", "malformed"),
      ("GIVE 1 mellon Maya 5 games now", "malformed"),
      ("GIVE 1 sesame Maya 5", "wrong-key"),
      ("GIVE 1 mellon Nobody 0", "unknown-child"),
      ("GIVE 1 mellon Leo 0 chess", "bad-minutes"),
      ("GIVE 1 mellon Maya 1441", "bad-minutes"),
      ("GIVE 1 mellon Maya +5", "bad-minutes"),
      ("GIVE 1 mellon Maya -5", "bad-minutes"),
      ("GIVE 1 mellon Maya 5.0", "bad-minutes"),
      ("GIVE 1 mellon Maya 18446744073709551621", "bad-minutes"),
      ("GIVE 1 mellon Leo 5 downloads", "unknown-category"),
      ("GIVE 1 mellon Maya 5 Games", "unknown-category"),
      ("GIVE 1 mellon Maya 5 total", "unknown-category"),
      ("GIVE 1 mellon Leo 5", "no-limit"),
      ("GIVE 1 mellon Leo 5 100%25%20fun", "no-limit"),
      ("PAUSE 1 mellon Maya 5 games", "malformed"),
      ("PAUSE 1 sesame Maya 5", "wrong-key"),
      ("PAUSE 1 mellon Maya 0", "bad-minutes"),
      ("RESUME 1 mellon Maya 5", "malformed"),
      ("RESUME 1 sesame Maya", "wrong-key"),
    ] {
      expect send(message) == "ERROR 1 {code}"
    }

    expect count_writes_containing("Maya") == 0 and count_writes_containing("Leo") == 0
  })
}

test "a datagram with no verb or no id gets no reply" {
  with_server(() => {
    for datagram in ["STATUS", "status 1 mellon Maya", "STATUS é mellon Maya", "OK 1 paused=0"] {
      expect send(datagram) == ""
    }
  })
}

test "neither key works for the other's messages" {
  with_server(() => {
    expect send("STATUS 1 sesame Maya") == "ERROR 1 wrong-key"
    expect send("ASK 1 mellon tablet wikipedia.org") == "ERROR 1 wrong-key"
  })
}

test "with no parent's key, every key is wrong, and the router is still answered" {
  with_server(keys: [router_key], () => {
    for key in ["mellon", "sesame", "-"] {
      expect send("STATUS 1 {key} Maya") == "ERROR 1 wrong-key"
    }

    expect ask("tablet", "a.org").starts_with("YES")
  })
}

// A scene takes an empty variable for an unset one, so test/run.stet tries the empty key.
test "the server doesn't start with a parent's key that isn't one short word, or is the router's" {
  key = each(" ", "two words", " padded", "line\n", "é".repeat(128) + "k", "sesame")
  with_server(() => {
    send_sigterm()
    since = checkpoint()
    start(["PARENT_KEY={key}"])
    expect since.exit_codes() == [2] and since.was_logged("PARENT_KEY")
    expect key.is_blank() or not since.was_logged(key)
  })
}

test "any word of up to 256 bytes works as the parent's key" {
  key = each("k", "é".repeat(128), "a\u{1}z", "a\u{b}z")
  with_server(keys: [router_key, "PARENT_KEY={key}"], () => {
    expect send("STATUS 1 {key} Maya").starts_with("OK 1 ")
  })
}

fn restart_with(piece: Str, replacement: Str) {
  expect family.contains(piece)
  write_file("rules.json", family.replace(piece, replacement))
  start([])
}

test "a gift raises the limits that the child has, and nobody else's" {
  with_server(() => {
    expect send("GIVE 1 mellon Maya 5").starts_with("OK 1 paused=0 total=0/15 games=0/2 ")
    expect send("GIVE 2 mellon Maya 5 games").starts_with("OK 2 paused=0 total=0/20 games=0/7 ")
    expect send("GIVE 3 mellon Maya 1 100%25%20fun")
      == "OK 3 paused=0 total=0/21 games=0/7 100%25%20fun=0/-"
    expect ask("phone", "roblox.com").starts_with("NO 1 0 59 category-used-up")
    expect send("GIVE 4 mellon Leo 1 games").starts_with("OK 4 paused=0 total=0/- games=0/1 ")
    expect ask("phone", "roblox.com").starts_with("YES 1 59 59 category-left")
  })
}

test "a gift stays on top of the allowance that's in the rules after a restart" {
  with_server(() => {
    expect send("GIVE 1 mellon Maya 1435 games").contains(" total=0/1440 games=0/1437 ")
    restart_with(`"daily_minutes": 10`, `"daily_minutes": 1`)
    expect day_of("Maya").contains(" total=0/1436 games=0/1437 ")
    expect send("GIVE 2 mellon Maya 1440 games").contains(" total=0/1440 games=0/1440 ")
  })
}

test "a gift doesn't raise a limit that's added later" {
  with_server(() => {
    expect send("GIVE 1 mellon Leo 5 games").starts_with("OK")
    restart_with(`["phone"],`, `["phone"], "daily_minutes": 30,`)
    expect day_of("Leo").contains(" total=0/30 games=0/5 ")
  })
}

test "a gift lapses at midnight, and its repeat isn't given on the new day" {
  with_server(() => {
    set_clock(london("23:59:30"))
    expect send("GIVE 1 mellon Leo 5 games").contains(" games=0/5 ")
    expect ask("phone", "roblox.com").starts_with("YES 1 29 29 category-left")
    set_clock(london("00:00:31", day: 12))
    expect send("GIVE 1 mellon Leo 5 games").contains(" games=0/0 ")
    expect ask("phone", "roblox.com").starts_with("NO 1 0 59 category-used-up")
  })
}

test "a repeat has the same id and words, whatever its spacing and whatever came between" {
  with_server(() => {
    expect send("GIVE 1 mellon Maya 5").contains(" total=0/15 ")
    expect send("GIVE 1 mellon Maya 6").contains(" total=0/21 ")
    expect send("GIVE 2 mellon Maya 5").contains(" total=0/26 ")
    power_loss()
    start([])
    set_clock(london(each("09:59:00", "10:09:59")))
    expect send("GIVE 3 mellon Leo 5 games").starts_with("OK")
    expect send("GIVE  1\tmellon Maya 5\n", from: "another").contains(" total=0/26 ")
    expect send("GIVE 1 sesame Maya 5") == "ERROR 1 wrong-key"
    set_clock(london("10:10:01"))
    for _ in 0..2 { expect send("GIVE 1 mellon Maya 5").contains(" total=0/31 ") }
  })
}

type Weekday = Int where 11 <= it <= 15

// All of this takes two minutes, though the date keeps changing.
test "however the date jumps and whatever comes between, a repeated gift counts once on each day" (
  steps: [(Weekday, Bool); 12],
) {
  with_server(
    () => for i, (day, is_gift) in steps {
      set_clock(london("10:0{i / 6}:{i % 6}0", day))
      message = if is_gift { "GIVE 1 mellon Maya 5" } else { "RESUME {i} mellon Leo" }
      expect send(message).starts_with("OK")
      today = day_of("Maya")
      expect today.contains(" total=0/10 ") or today.contains(" total=0/15 ")
    }
  )
}

test "a repeat gets OK even if its limit has since left the rules" {
  with_server(() => {
    expect send("GIVE 1 mellon Maya 5").starts_with("OK")
    restart_with(`"daily_minutes": 10,`, "")
    expect send("GIVE 1 mellon Maya 5").starts_with("OK 1 paused=0 total=0/- ")
    expect send("GIVE 2 mellon Maya 5") == "ERROR 2 no-limit"
  })
}

// If the date jumped, a copy would rightly be a new gift.
test "whatever fails, a gift that two parents send at once, and then again, counts once" {
  with_server(() => {
    replies = simulate(except: [:clock_jump], () => {
      tasks.map_index(2, i => send("GIVE 1 mellon Maya 5", from: "parent-{i}"))
    })

    for reply in replies {
      expect reply.contains(" total=0/15 ") or reply == "ERROR 1 not-saved" or reply == ""
    }

    kill()
    start([])
    if replies.any(reply => reply.starts_with("OK")) {
      expect day_of("Maya").contains(" total=0/15 ")
    }

    set_clock(london("10:09:00"))
    expect send("GIVE 1 mellon Maya 5").contains(" total=0/15 ")
  })
}

test "a gift that can't be saved can be sent again, and the day is still shown" {
  with_server(() => {
    set_disk_fault(each(:full, :error))
    expect send("GIVE 1 mellon Maya 5") == "ERROR 1 not-saved"
    expect day_of("Maya").contains(" total=0/10 ")
    set_disk_fault(:ok)
    wait(1m)
    expect send("GIVE 1 mellon Maya 5").contains(" total=0/15 ")
  })
}

test "a parent who keeps sending a gift through a long hang of the disk gives it once" {
  with_server(() => {
    warm_up_store()
    set_disk_fault(:slow(1h))
    for _ in 0..6 {
      expect send("GIVE 1 mellon Maya 5") == ""
      expect day_of("Maya").contains(" total=0/10 ")
      wait(4m)
    }

    set_disk_fault(:ok)
    wait(1m)
    for _ in 0..6 {
      expect late_reply("home").starts_with("OK 1 paused=0 total=0/15 ")
    }
  })
}

test "a flood of gifts during a hang of the disk leaves always-open sites open" {
  with_server(() => {
    warm_up_store()
    set_disk_fault(:slow(10m))
    for i in 0..4500 {
      _ = send("GIVE {i} mellon Maya 1", from: "flood", patience: 1ms)
    }

    expect send("GIVE last mellon Maya 1") == "ERROR last not-saved"
    expect ask("tablet", "wikipedia.org").starts_with("YES")
  })
}

test "the parent's key is neither saved nor logged, even when a save fails" {
  with_server(() => {
    since = checkpoint()
    expect send("GIVE 1 mellon Maya 5").starts_with("OK")
    expect send("GIVE 2 mellon! Maya 5") == "ERROR 2 wrong-key"
    set_disk_fault(:full)
    expect send("GIVE 3 mellon Maya 5") == "ERROR 3 not-saved"

    expect count_writes_containing("mellon") == 0 and not since.was_logged("mellon")
    expect count_writes_containing("Maya") > 0 and since.was_logged("couldn't save")
  })
}

fn is_paused(reply: Str) -> Bool { reply.starts_with("NO 1 0 60 paused ") }

test "a pause refuses that child all but the always-open sites, ahead of any other reason" {
  with_server(() => {
    expect ask("tablet", "roblox.com").starts_with("YES")
    expect send("PAUSE 1 mellon Maya 1440").starts_with("OK 1 paused=86400 total=1/10 ")
    expect ask("watch", "roblox.com")
      == "NO 1 0 60 paused A parent has paused your internet until 10:01."
    expect ask("phone", "a.org").starts_with("YES") and ask("laptop", "a.org").starts_with("YES")
    expect send("GIVE 2 mellon Maya 5").starts_with("OK 2 paused=86400 total=1/15 ")
    for (time_of_day, day) in [("12:00:00", 11), ("21:00:00", 11), ("02:00:00", 12)] {
      set_clock(london(time_of_day, day))
      for site in ["a.org", "pool.ntp.org", "steamcontent.com"] {
        expect is_paused(ask("tablet", site))
      }

      expect ask("tablet", "wikipedia.org").starts_with("YES")
      expect day_of("Maya").contains(if day == 11 { " total=1/15 " } else { " total=0/10 " })
      power_loss()
      start([])
    }
  })
}

test "a pause replaces a longer one, and a resume ends it or does nothing" {
  with_server(() => {
    expect send("RESUME 1 mellon Maya").starts_with("OK 1 paused=0 ")
    expect send("PAUSE 2 mellon Maya 60").starts_with("OK 2 paused=3600 ")
    expect send("PAUSE 3 mellon Maya 5").starts_with("OK 3 paused=300 ")
    expect send("RESUME 4 mellon Leo").starts_with("OK 4 paused=0 ")

    // Late copies undo nothing, and don't start the pause again.
    set_clock(london("10:02:00"))
    expect send("RESUME 1 mellon Maya").starts_with("OK 1 paused=181 ")
    expect send("PAUSE 3 mellon Maya 5").starts_with("OK 3 paused=181 ")
    expect is_paused(ask("tablet", "a.org"))

    expect send("RESUME 5 mellon Maya").starts_with("OK 5 paused=0 ")
    power_loss()
    start([])
    expect ask("tablet", "a.org").starts_with("YES 1 599 59 ")
  })
}

test "a pause holds, and is shown, while the disk fails or hangs" {
  with_server(() => {
    expect send("PAUSE 1 mellon Maya 60").starts_with("OK")
    set_disk_fault(each(:full, :error, :slow(10m)))
    expect not send("RESUME 2 mellon Maya").starts_with("OK")
    expect is_paused(ask("tablet", "a.org")) and not day_of("Maya").starts_with("paused=0 ")
    expect ask("tablet", "wikipedia.org").starts_with("YES")
  })
}

test "whatever fails, a pause that got its OK holds, and no minute is charged after it" {
  with_server(() => {
    datagrams = ["ASK 1 sesame tablet a.org", "PAUSE 1 mellon Maya 60", "ASK 1 sesame watch a.org"]
    replies = simulate(except: [:clock_jump], () => {
      tasks.map_index(3, i => send(datagrams[i], from: "sender-{i}"))
    })

    if not replies[1].starts_with("OK") { return }
    power_loss()
    start([])
    set_clock(london("10:30:00"))
    expect is_paused(ask("tablet", "a.org"))
    total = replies[1].words().get(3) else panic("an OK has a total")
    expect day_of("Maya").contains(" {total} ")
  })
}

// Sends each datagram a while after the one before, while each save takes two seconds. They share
// a socket, so the replies that this returns are in the order that the server sent them.
fn race(datagrams: [(Duration, Str)]) -> List<Text> {
  warm_up_store()
  set_disk_fault(:slow(2s))
  var replies = List<Text>()
  for (delay, datagram) in datagrams {
    if delay > 0s { wait(delay) }
    replies.extend(send(datagram, from: "race", patience: 1ms).lines().map(it => Text(it)))
  }

  while replies.size < datagrams.size {
    reply = late_reply("race")
    expect reply != ""
    replies.extend(reply.lines().map(it => Text(it)))
  }

  replies
}

type Gap = Int where 0 <= it <= 5

test "however a pause races with questions on a slow disk, no yes follows its OK" (
  gaps: [Gap; 5],
  pause_at: Gap,
) {
  var datagrams: List<Str> = [
    "GIVE 1 mellon Leo 1 games",
    "ASK 2 sesame tablet a.org",
    "GIVE 3 mellon Leo 1 games",
    "ASK 4 sesame watch roblox.com",
    "ASK 5 sesame watch pool.ntp.org",
  ]

  datagrams.insert(pause_at, "PAUSE p mellon Maya 60")
  with_server(() => {
    replies =
      race(List.filled_by(6, i => (500ms * (if i == 0 { 0 } else { gaps[i - 1] }), datagrams[i])))
    ok_at = replies.find_where(reply => reply.starts_with("OK p ")) else panic("there's no OK")
    expect not replies[ok_at..].any(reply => reply.starts_with("YES"))

    // Nothing is charged after the OK, or for a refusal.
    used = replies[ok_at].cut_text(" total=").1 else panic("an OK has a total")
    expect day_of("Maya").ends_with(used)
    if replies.count(reply => reply.starts_with("NO")) == 3 { expect used.starts_with("0/") }
  })
}

// The pause's quick sync overtakes the minute's slow one, and saves them both.
test "a question whose minute is saved along with a pause gets neither a yes nor a no" {
  with_server(() => {
    warm_up_store()
    set_disk_fault(:slow(20s))
    expect ask("tablet", "a.org") == ""
    set_disk_fault(:ok)
    _ = send("PAUSE 1 mellon Maya 60")
    wait(20s)
    expect late_reply("router") == "ERROR 1 not-saved"
    expect is_paused(ask("tablet", "a.org")) and day_of("Maya").contains(" total=1/10 ")
  })
}

// The server wrote these before it had gifts or pauses, with one minute of games for Maya on the
// 9th.
const old_data_0: [u8] = embed "../test/old_data/state.0"
const old_data_1: [u8] = embed "../test/old_data/state.1"

test "data from before there were gifts still opens, and takes one" {
  with_server(files: [("data/state.0", old_data_0), ("data/state.1", old_data_1)], () => {
    set_clock(london("10:00:00", day: 9))
    expect send("GIVE 1 mellon Maya 5 games").starts_with("OK 1 paused=0 total=1/15 games=1/7 ")
    start([])
    expect day_of("Maya").starts_with("paused=0 total=1/15 games=1/7 ")
  })
}

// The server wrote these on the 9th at 12:39:08, for one minute of Maya's games,
// `GIVE 1 … 15 games`, `PAUSE 2 … 60` and `PAUSE 3 … 30`.
const data_with_receipts_0: [u8] = embed "../test/data_with_receipts/state.0"
const data_with_receipts_1: [u8] = embed "../test/data_with_receipts/state.1"

test "data with a gift, a pause and both kinds of receipt still opens, and repeats stay repeats" {
  files = [("data/state.0", data_with_receipts_0), ("data/state.1", data_with_receipts_1)]
  with_server(files: files, () => {
    set_clock(london("12:40:08", day: 9))
    expect send("PAUSE 2 mellon Maya 60").starts_with("OK 2 paused=1741 total=1/25 games=1/17 ")

    // Once the gift has been made on another date, only the receipt for its day is left.
    gift = "GIVE 1 mellon Maya 15 games"
    set_clock(london("12:41:00", day: 20))
    expect send(gift).contains(" total=0/25 games=0/17 ")
    set_clock(london("12:42:00", day: 9))
    expect send(gift).contains(" total=1/25 games=1/17 ")
  })
}
