// Scenes of starting and stopping, of keys, and of datagrams that aren't good questions.
import server/scenarios {
  checkpoint, count_writes_containing, run_command, send_sigterm, set_disk_fault, start,
}
import ./berlin_family { ask_at, berlin, left_at_11, rules, with_server }
import ./scenes { ask, is_yes, send, set_clock }

with scenarios

test "a faulty question gets an error with its id" {
  with_server(() => {
    expect send("ASK q7 tablet") == "ERROR q7 malformed"
    expect ask("tablet", "a.org b.org") == "ERROR 1 malformed"
    expect ask("tab/let", "a.org") == "ERROR 1 bad-device"
    expect ask("tablet", "a..org") == "ERROR 1 bad-site"
  })
}

test "only the router's key is accepted" {
  with_server(() => {
    for key in ["Sesame", "sesam", "sesame!"] {
      expect send("ASK 1 {key} tablet wikipedia.org") == "ERROR 1 wrong-key"
    }
  })
}

test "a question without the key costs nothing, and tells nothing about the child" {
  with_server(() => {
    set_clock(berlin("10:00:00"))
    for device in ["console", "laptop", "stranger", "tab/let"] {
      expect send("ASK 1 guess {device} a.org") == "ERROR 1 wrong-key"
    }

    expect left_at_11("console", "pool.ntp.org") == 179
  })
}

test "neither a site's name nor the key is saved or logged, even when a save fails" {
  with_server(() => {
    since = checkpoint()
    expect ask_at("10:00:00", "desktop", "private.roblox.com").starts_with("YES")
    expect ask("console", "private.example").starts_with("YES")
    expect ask("console", "private..example") == "ERROR 1 bad-site"
    expect send("ASK 1 sesame! console private.example") == "ERROR 1 wrong-key"
    set_disk_fault(:full)
    expect ask_at("11:00:00", "console", "private.example") == "ERROR 1 not-saved"

    for text in ["private", "roblox", "sesame"] {
      expect count_writes_containing(text) == 0 and not since.was_logged(text)
    }

    // These show that both searches can find something.
    expect count_writes_containing("games") > 0 and since.was_logged("couldn't save a minute")
  })
}

test "the server doesn't start without a key" {
  scenarios.run(main, autostart: false, files: [("rules.json", rules)], () => {
    outcome = run_command("--listen 127.0.0.1:8090 --rules rules.json")
    expect outcome.exit_code == 2
    expect outcome.stderr.contains("ROUTER_KEY")
  })
}

test "the server doesn't start with a key that the router couldn't send" {
  key = each("open sesame", "k".repeat(1100))
  with_server(() => {
    send_sigterm()
    since = checkpoint()
    start(["ROUTER_KEY={key}"])
    expect since.exit_codes() == [2]
    expect since.was_logged("ROUTER_KEY") and not since.was_logged(key)
  })
}

test "with any key that the server accepts, the longest question is answered" {
  key = if each(true, false) {
    "a{Char(u8(each(1..=255)))}z"
  } else {
    "k".repeat(each(1, 600, 664, 665, 666, 667, 1024))
  }

  id = "9".repeat(32)
  site = "{"a.".repeat(120)}wikipedia.org."
  with_server(() => {
    send_sigterm()
    since = checkpoint()
    start(["ROUTER_KEY={key}"])
    if since.exit_codes() == [2] {
      expect key.size > 665 or key.bytes.any(byte => byte is not '!'..='~')
    } else {
      expect is_yes(send("ASK {id} {key} {"d".repeat(64)} {site}\r\n"))
    }
  })
}

test "a datagram that isn't a question gets no reply" {
  with_server(() => {
    expect send("ERROR 1 malformed") == ""
    expect send("ASK") == ""
    expect send("ASK {"9".repeat(33)} sesame tablet a.org") == ""
    expect send([0, 1, 255]) == ""
  })
}

test "a datagram that's too long is dropped, and not cut down to an always-open name" {
  with_server(() => {
    longest = "ASK 1 sesame stranger{"wikipedia.org".pad_start(1003)}"
    expect longest.size == 1024 and send(longest).starts_with("YES")
    expect send("{longest}.") == ""
    expect send("{longest}.evil.example") == ""
  })
}

test "a mistake in the rules stops the server from starting" {
  files: List<(Str, [u8])> = [("rules.json", rules.replace("wikipedia", "*.wikipedia"))]
  scenarios.run(main, autostart: false, files: files, () => {
    outcome = run_command("ROUTER_KEY=sesame --listen 127.0.0.1:8090 --rules rules.json")
    expect outcome.exit_code == 2
    expect outcome.stderr.contains("*.wikipedia.org")
  })
}

test "a misspelled limit stops the server from starting, and doesn't just go unenforced" {
  files: List<(Str, [u8])> = [("rules.json", rules.replace("daily_minutes", "daily_minute"))]
  scenarios.run(main, autostart: false, files: files, () => {
    outcome = run_command("ROUTER_KEY=sesame --listen 127.0.0.1:8090 --rules rules.json")
    expect outcome.exit_code == 2
    expect outcome.stderr.contains("daily_minute")
  })
}

test "no setting lets a misspelled limit through" {
  with_server(() => {
    send_sigterm()
    scenarios.write_file("rules.json", rules.replace("daily_minutes", "daily_minute"))
    since = checkpoint()
    start(["STET_UNKNOWN_KEYS=warn"])
    expect since.exit_codes() == [2]
  })
}

test "SIGTERM stops the server cleanly" {
  with_server(() => {
    since = checkpoint()
    send_sigterm()
    expect since.exit_codes() == [0]
  })
}
