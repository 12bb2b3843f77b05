// Tries the built server on real sockets and a real disk: a large rules file, the longest question,
// a steady load, a parent's longest message, a kill and a clean stop. PROGRAM and PORT are set by
// the test runner.
import exec
import io
import json
import net
import settings
import system
import tasks
import time

const site_count = 200_000
const burst_size = 100
const longest_parent_key: Text = "k".repeat(256)

// This names a child and a category, and is three times as long in a message.
const longest_name: Text = "%".repeat(64)

// The server reads the real clock, so this picks the zone in which it's now about noon.
fn noon_zone() -> Text {
  hours_behind = time.time_of_day(Clock.now()).hour - 12
  if hours_behind < 0 { "Etc/GMT{hours_behind}" } else { "Etc/GMT+{hours_behind}" }
}

fn rules(device: Str) -> Text {
  games = json.encode(List.filled_by(site_count, i => "game-{i}.example"))
  weekend = json.encode(Map.of(List.filled_by(1000, i => i), i => ("other {i}", 1440)))
  others = List.filled_by(1000, i => "\{\"name\": \"other {i}\", \"sites\": []}").join(", ")
  """
    \{
      "time_zone": "{noon_zone()}",
      "always_open": ["school.example"],
      "categories": [\{"name": "games", "sites": {games}}, \{"name": "{longest_name}", "sites": []}, {others}],
      "children": [\{
        "name": "Maya", "devices": ["tablet", "{device}"], "bedtime": "20:00-07:00",
        "category_minutes": \{"games": 10}, "weekend": \{"category_minutes": {weekend}}
      }, \{
        "name": "{longest_name}", "devices": [], "bedtime": "20:00-07:00",
        "category_minutes": \{"{longest_name}": 0}
      }]
    }
    """
}

fn launch(port: net.Port, parent_key: Setting) -> exec.Child {
  program = Env.get("PROGRAM") else panic("PROGRAM isn't set")
  command = exec.any_program(program, ["--listen", "127.0.0.1:{port}", "--rules", "rules.json"])
  options = exec.Start {
    output: :pipe,
    error: :inherit,
    settings: [
      exec.EnvVar { name: "ROUTER_KEY", value: "sesame" },
      exec.EnvVar { name: "PARENT_KEY", value: parent_key },
    ],
  }

  :started(server) = exec.start(command, options) else panic("the server didn't start")
  server
}

fn start_server(port: net.Port) -> exec.Child {
  server = launch(port, system.any_setting(longest_parent_key))
  if Exec.stream(server, :output)?.next() is none { panic("the server didn't start") }
  server
}

fn send(router: net.Socket, id: Str, device: Str, site: Str) {
  if Udp.write(router, "ASK {id} sesame {device} {site}\n") is not :sent { panic("couldn't send") }
}

fn receive(socket: net.Socket) -> Text {
  var bytes = List<u8>()
  :ok(_, _) =
    tasks.limit_waits(20s, () => Udp.receive(socket, edit bytes, 1024)) else panic("no reply")
  bytes.utf8_lossy()
}

// However often this is sent, it's one gift.
fn give_longest_gift(parent: net.Socket) {
  (id, name) = ("9".repeat(32), "%25".repeat(64))
  message = "GIVE {id} {longest_parent_key} {name} 1000 {name}\n"
  if Udp.write(parent, message) is not :sent { panic("couldn't send") }
  reply = receive(parent)
  start = "OK {id} paused=0 total=0/- games=0/- {name}=0/1000 other%200=0/- "
  if not (reply.starts_with(start) and reply.ends_with(" more\n")) { panic("not the day: {reply}") }
}

// Returns the next reply's id and its seconds left. It has to be a yes.
fn receive_yes(router: net.Socket) -> (Text, Int) {
  reply = receive(router)
  ["YES", id, left, ..] = reply.words().list()[..] else panic("not a yes: {reply}")
  (id, left.to_int() else panic("no time left: {reply}"))
}

fn main() {
  port = settings.port("PORT") else panic("PORT isn't set")
  longest_device = "d".repeat(64)
  io.save("rules.json", rules(longest_device))
  refused = tasks.limit_waits(20s, () => exec.wait_for_end(launch(port, "")))
  if refused is not :exited(2) { panic("an empty key wasn't refused") }

  server = start_server(port)
  :ok(router) = Udp.connect("127.0.0.1", port) else panic("no socket")

  started = Clock.monotonic()
  for burst in 0..200 {
    for i in 0..burst_size {
      send(router, "{i}", "tablet", "www.game-{burst * 1000 + i}.example")
    }

    ids = List.filled_by(burst_size, _ => receive_yes(router).0)
    if Set.of(ids).size != burst_size { panic("a question was answered twice") }
  }

  Console.line("{200 * burst_size} questions took {Clock.monotonic() - started}")
  give_longest_gift(router)
  _ = exec.stop(server, :kill, 10s)
  restarted = start_server(port)
  give_longest_gift(router)

  // However many questions there were, they cost no more than the time that they took. If the
  // restart had lost the first minute, all 600 seconds would be left.
  _ = tasks.sleep(2s)
  send(router, "9".repeat(32), longest_device, "{"a.".repeat(119)}game-10.example")
  (_, left) = receive_yes(router)
  elapsed = (Clock.monotonic() - started).seconds()
  if not (597 - elapsed <= left <= 597) { panic("{left} seconds are left after {elapsed}") }

  if exec.stop(restarted, :term, 10s) is not :exited(0) { panic("the server didn't stop cleanly") }
}
