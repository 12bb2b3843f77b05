// These tests send a parent's messages to the real main, on a simulated network, disk and clock.
import time
import server/scenarios { checkpoint, move_clock, send_sigterm, start, udp_connect_to, write_bytes }
import ./main

with scenarios

const rules = """
  \{
    "time_zone": "Europe/London",
    "always_open": ["wikipedia.org"],
    "background": ["pool.ntp.org"],
    "categories": [
      \{"name": "games", "sites": ["roblox.com"]},
      \{"name": "downloads", "sites": ["steamcontent.com"], "night_only": "01:00-06:00"},
      \{"name": "100% fun", "sites": []}
    ],
    "children": [
      \{
        "name": "Maya", "devices": ["tablet", "watch"], "bedtime": "20:30-07:00",
        "daily_minutes": 10, "category_minutes": \{"games": 2}
      },
      \{"name": "Leo", "devices": ["phone"], "bedtime": "02:00-07:00", "category_minutes": \{"games": 0}},
      \{"name": "Zoë 5%", "devices": [], "bedtime": "19:00-07:00"}
    ],
    "unrestricted_devices": ["laptop"]
  }
  """

// The scene begins at 10:00.
fn with_server(scene: fn(), parent_key: [Str] = ["PARENT_KEY=mellon"]) {
  scenarios.run(
    main.main,
    settings: parent_key
      + ["ROUTER_KEY=sesame", "--listen", "127.0.0.1:8090", "--rules", "rules.json"],
    files: [("rules.json", rules)],
    () => {
      set_clock("10:00:00")
      scene()
    },
  )
}

// Sends a datagram from the named socket, and returns the reply, which is empty if none came.
fn send(datagram: [u8], from: Str = "parent") -> Text {
  udp_connect_to(from, 8090)
  write_bytes(from, datagram, 5s).bytes().utf8_lossy().trim_end()
}

fn ask(device: Str, site: Str) -> Text { send("ASK 1 sesame {device} {site}", from: "router") }

// Sets the clock to a little way into this second, on a day of January 2027.
fn set_clock(time_of_day: Str, day: Int = 11) {
  moment = time.parse("2027-01-{day}T{time_of_day}Z") else panic("that isn't a time")
  move_clock(moment + 100ms - Clock.now())
}

// Returns the child's day, from `paused` on.
fn day_of(child: Str) -> Text {
  send("STATUS s mellon {child}", from: "status").trim_prefix("OK s ")
}

test "a parent sees each child's own day" {
  with_server(() => {
    expect ask("tablet", "roblox.com").starts_with("YES")
      and ask("phone", "a.org").starts_with("YES")
    expect send(" STATUS\t7 mellon  Maya\r\n")
      == "OK 7 paused=0 total=1/10 games=1/2 100%25%20fun=0/-"
    expect day_of("Leo") == "paused=0 total=1/- games=0/0 100%25%20fun=0/-"
    expect day_of("Zoë%205%25") == "paused=0 total=0/- games=0/- 100%25%20fun=0/-"

    set_clock("00:00:00", day: 12)
    expect day_of("Maya").starts_with("paused=0 total=0/10 games=0/2 ")
  })
}

test "a child's name has just one spelling" {
  with_server(() => {
    for name in ["maya", "%4Daya", "Zoë%205%", "Zo%C3%AB%205%25", "tablet"] {
      expect day_of(name) == "ERROR s unknown-child"
    }
  })
}

test "a faulty message gets the first error that applies" {
  with_server(() => {
    for (message, code) in [
      ("STATUS 1", "malformed"),
      ("STATUS 1 guess Maya today", "malformed"),
      ("STATUS 1 guess Nobody", "wrong-key"),
    ] {
      expect send(message) == "ERROR 1 {code}"
    }
  })
}

test "a datagram with no verb or no id gets no reply" {
  with_server(() => {
    for datagram in ["STATUS", "status 1 mellon Maya", "STATUS é mellon Maya", "OK 1 paused=0"] {
      expect send(datagram) == ""
    }
  })
}

test "neither key works for the other's messages" {
  with_server(() => {
    expect send("STATUS 1 sesame Maya") == "ERROR 1 wrong-key"
    expect send("ASK 1 mellon tablet wikipedia.org") == "ERROR 1 wrong-key"
  })
}

test "with no parent's key, every key is wrong, and the router is still answered" {
  with_server(parent_key: [], () => {
    for key in ["mellon", "sesame", "-"] {
      expect send("STATUS 1 {key} Maya") == "ERROR 1 wrong-key"
    }

    expect ask("tablet", "a.org").starts_with("YES")
  })
}

// A scene takes an empty variable for an unset one, so test/run.stet tries the empty key.
test "the server doesn't start with a parent's key that isn't one short word, or is the router's" {
  key = each(" ", "two words", " padded", "line\n", "é".repeat(128) + "k", "sesame")
  with_server(() => {
    send_sigterm()
    since = checkpoint()
    start(["PARENT_KEY={key}"])
    expect since.exit_codes() == [2] and since.was_logged("PARENT_KEY")
    expect key.is_blank() or not since.was_logged(key)
  })
}

test "any word of up to 256 bytes works as the parent's key" {
  key = each("k", "é".repeat(128), "a\u{1}z", "a\u{b}z")
  with_server(parent_key: ["PARENT_KEY={key}"], () => {
    expect send("STATUS 1 {key} Maya").starts_with("OK 1 ")
  })
}
