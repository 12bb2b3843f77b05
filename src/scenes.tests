// Helpers for scenes, which run the real main on a simulated network, disk and clock.
import time
import server/scenarios { move_clock, udp_connect_to, write_bytes }
import ./main

pub const port = 8090
pub const router_key = "ROUTER_KEY=sesame"
pub const parent_key = "PARENT_KEY=mellon"

// Starts the server on these rules, and plays the scene. The simulated clock can't be set exactly,
// so if a scene needs that, `into_second` is the point in each second that the server is shown.
pub fn with_server(
  rules: Str,
  keys: [Str] = [router_key, parent_key],
  files: [(Str, [u8])] = [],
  into_second: Duration? = none,
  scene: fn(),
) {
  settings = keys + ["--listen", "127.0.0.1:{port}", "--rules", "rules.json"]
  on_disk = files + [("rules.json", rules.bytes)]
  if into_second is some(past) {
    scenarios.run(() => main_on(TickingClock { past }), settings: settings, files: on_disk, scene)
  } else {
    // Only main itself gets new default providers at each restart, so it isn't wrapped here.
    scenarios.run(main.main, settings: settings, files: on_disk, scene)
  }
}

fn main_on(ticking: TickingClock) -> u8 {
  with Clock = ticking { main.main() }
}

data TickingClock { past: Duration }

TickingClock is Clock {
  forward monotonic, monotonic_micros

  fn now(self) -> Moment { Clock.now().round_down(1s) + @past }
}

// This aims a little way into the second, which a reply then rounds away.
pub fn set_clock(moment: Moment) { move_clock(moment + 100ms - Clock.now()) }

pub fn utc(date_and_time: Str) -> Moment {
  time.parse("{date_and_time}Z") else panic("that isn't a time")
}

// These are days of January 2027.
pub const friday = 15
pub const saturday = 16
pub const sunday = 17
pub const monday = 18

// Returns a time in London on a day of January 2027. The 11th is a Monday.
pub fn london(time_of_day: Str, day: Int = 11) -> Moment {
  utc("2027-01-{day.zero_pad(2)}T{time_of_day}")
}

// Sends a datagram from the named socket. Returns the reply without its newline, or "" if none
// came.
pub fn send(datagram: [u8], from: Str = "home", patience: Duration = 5s) -> Text {
  udp_connect_to(from, port)
  reply = write_bytes(from, datagram, patience).bytes().utf8_lossy()
  if reply == "" { return "" }
  reply.strip_suffix("\n") else panic("a reply ends with a newline")
}

// Returns the oldest reply that came to the named socket after its sender had stopped waiting.
pub fn late_reply(to: Str) -> Text { send("", from: to) }

pub fn ask(device: Str, site: Str, from: Str = "router", patience: Duration = 5s) -> Text {
  send("ASK 1 sesame {device} {site}\n", from, patience)
}

// Returns the child's day, from `paused` on.
pub fn day_of(child: Str) -> Text {
  send("STATUS s mellon {child}", from: "status").trim_prefix("OK s ")
}

pub fn is_yes(reply: Str) -> Bool { reply.starts_with("YES") }

// A new store syncs once more in its first change, so a scene that times a save calls this first.
// It charges a minute to the child whose device is `phone`.
pub fn warm_up_store() { expect is_yes(ask("phone", "a.org")) }
