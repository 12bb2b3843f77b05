// Compares the real server's replies with a plain model of the rules, for two children in Berlin,
// through midnight, weekends, the clock changes, restarts, a clock that's set back and a parent's
// messages. The model shares no code with the server.
import random
import server/scenarios { kill, power_loss, start }
import ./scenes { ask, send, set_clock, with_server }

with scenarios

// Several of these hours begin or end between 02:00 and 03:00, which the clocks skip or repeat.
const rules = """
  \{
    "time_zone": "Europe/Berlin",
    "always_open": ["school.example.com"],
    "background": ["stats.play.example.com", "time.example.org"],
    "categories": [
      \{"name": "games", "sites": ["play.example.com"]},
      \{"name": "video", "sites": ["example.com"]},
      \{"name": "downloads", "sites": ["get.play.example.com"], "night_only": "01:30-02:45"}
    ],
    "children": [
      \{
        "name": "Ida", "devices": ["console", "watch"], "bedtime": "02:30-04:00",
        "daily_minutes": 5, "category_minutes": \{"games": 2},
        "weekend": \{"daily_minutes": 3, "category_minutes": \{"video": 2}}
      },
      \{
        "name": "Sam", "devices": ["desktop"], "bedtime": "23:00-02:15",
        "category_minutes": \{"games": 3, "video": 1},
        "weekend": \{"daily_minutes": 6, "category_minutes": \{"games": 4}}
      }
    ],
    "unrestricted_devices": ["laptop"]
  }
  """

// The same rules again. Times of day are written as on a clock, so 230 is 02:30.
table Kid | bedtime: (Int, Int) | daily: Int? | games: Int? | video: Int? {
  ida     | (230, 400)          | 5           | 2           | none
  sam     | (2300, 215)         | none        | 3           | 1
}

table weekend_limit(kid: Kid, count: Count) -> Int? {
  :ida | :daily => 3
  :ida | :video => 2
  :sam | :daily => 6
  :sam | :games => 4
  _    | _      => none
}

const night = (130, 245)

table Gadget | kid: Kid? {
  console    | :ida
  watch      | :ida
  desktop    | :sam
  laptop     | none
  stranger   | none
}

type Count = daily | games | video

table Visit    | site: Str                | category: Count? | is_chatter: Bool {
  homework     | "www.school.example.com" | none             | false
  download     | "get.play.example.com"   | none             | false
  game         | "eu.play.example.com"    | :games           | false
  game_chatter | "stats.play.example.com" | :games           | true
  video        | "replay.example.com"     | :video           | false
  other        | "example.org"            | none             | false
  chatter      | "time.example.org"       | none             | true
}

// Berlin's clocks change at 01:00 UTC on 28 March and 31 October 2027.
const spring = 1_806_195_600
const autumn = 1_824_944_400

fn local(now: Int) -> Int {
  now + if spring <= now < autumn { 7200 } else { 3600 }
}

fn is_clock_change(now: Int) -> Bool { now == spring or now == autumn }

fn day_of(now: Int) -> Int { local(now) / 86_400 }

// Day 0 was a Thursday.
fn is_weekend(now: Int) -> Bool { day_of(now) % 7 is 2 | 3 }

fn time_of(now: Int) -> Int { local(now) / 3600 % 24 * 100 + local(now) / 60 % 60 }

fn is_in(hours: (Int, Int), now: Int) -> Bool {
  (from, until) = hours
  if from < until { from <= time_of(now) < until } else { not (until <= time_of(now) < from) }
}

// Returns the seconds until the next whole minute that passes the test.
fn seconds_until(now: Int, has_come: fn(Int) -> Bool) -> Int {
  var then = now / 60 * 60 + 60
  while not has_come(then) { then += 60 }
  then - now
}

fn seconds_to_edge(hours: (Int, Int), now: Int) -> Int {
  seconds_until(now, then => is_in(hours, then) != is_in(hours, now))
}

data Minute { kid: Kid, count: Count, start: Int }

data Present { kid: Kid, count: Count, minutes: Int, at: Int }

type Wish = status | give(minutes: Int, category: Count?) | pause(Int) | resume

data Note { id: Int, kid: Kid, wish: Wish }

// The model keeps every minute that was charged, and every message that was carried out, in order.
data Model {
  minutes: List<Minute> = [],
  presents: List<Present> = [],
  obeyed: List<(Note, Int)> = [],
}

fn Model.seconds_paid(self, kid: Kid, count: Count, now: Int) -> Int {
  latest = @minutes.last_where(it => it.kid == kid and it.count == count) else return 0
  if latest.start <= now < latest.start + 60 { latest.start + 60 - now } else { 0 }
}

fn seconds_to_midnight(now: Int) -> Int { seconds_until(now, then => day_of(then) != day_of(now)) }

fn limit_of(kid: Kid, count: Count, now: Int) -> Int? {
  if is_weekend(now) and weekend_limit(kid, count) is some(minutes) { return minutes }
  match count {
    :daily => kid.daily
    :games => kid.games
    :video => kid.video
  }
}

fn Model.used(self, kid: Kid, count: Count, now: Int) -> Int {
  @minutes.count(it => it.kid == kid and it.count == count and day_of(it.start) == day_of(now))
}

fn Model.raised_limit(self, kid: Kid, count: Count, now: Int) -> Int? {
  todays =
    @presents.filter(it => it.kid == kid and it.count == count and day_of(it.at) == day_of(now))
  min(1440, (try limit_of(kid, count, now)) + todays.sum(it => it.minutes))
}

fn Model.seconds_allowed(self, kid: Kid, count: Count, now: Int) -> Int? {
  spent = @used(kid, count, now) * 60 - @seconds_paid(kid, count, now)
  plain = (try limit_of(kid, count, now)) * 60 - spent
  raised = (try @raised_limit(kid, count, now)) * 60 - spent
  to_midnight = seconds_to_midnight(now)
  if raised <= to_midnight { raised } else { max(plain, to_midnight) }
}

// This is never more than the time until midnight plus tomorrow's limit.
fn Model.seconds_promised(self, kid: Kid, count: Count, now: Int) -> Int? {
  today = @seconds_allowed(kid, count, now)
  to_midnight = seconds_to_midnight(now)
  tomorrow = limit_of(kid, count, now + to_midnight) else return today
  at_most = to_midnight + tomorrow * 60
  min(today else at_most, at_most)
}

fn Model.seconds_paused(self, kid: Kid, now: Int) -> Int {
  var until = now
  for (note, at) in @obeyed {
    if note.kid != kid { continue }
    if note.wish is :pause(minutes) { until = at + minutes * 60 }
    if note.wish is :resume { until = now }
  }

  max(until - now, 0)
}

// Whatever the clock has shown since, a gift is also a repeat of one that was made for this day.
fn Model.is_repeat(self, note: Note, now: Int) -> Bool {
  times = @obeyed.filter(((earlier, _)) => earlier == note).map(((_, at)) => at)
  (times.last() is some(at) and at - 48 * 3600 <= now < at + 600)
    or (note.wish is :give(_, _) and times.any(at => day_of(at) == day_of(now) and now < at + 600))
}

// Returns the whole reply to a parent.
fn Model.tell(edit self, note: Note, now: Int) -> Text {
  kid = note.kid
  if not @is_repeat(note, now) {
    if note.wish is :give(minutes, category) {
      counts = Count.all.filter(
        it => (it is :daily or category == it) and limit_of(kid, it, now) is not none
      )
      if counts.is_empty() { return "ERROR {note.id} no-limit" }
      for count in counts { @presents.push(Present { kid, count, minutes, at: now }) }
    }

    @obeyed.push((note, now))
  }

  [total, games, video] = Count.all.map(count => {
    allowed = @raised_limit(kid, count, now).map(it => "{it}") else "-"
    "{@used(kid, count, now)}/{allowed}"
  })[..] else panic("there are three counts")

  "OK {note.id} paused={@seconds_paused(kid, now)} total={total} games={games} video={video}"
}

// The questions are asked part of the way into a second, which the reply rounds away.
fn yes(code: Str, left: Int, reuse: Int) -> Text {
  "YES 1 {left - 1} {min(min(left, reuse), 60) - 1} {code} "
}

fn no(code: Str, lasts: Int) -> Text { "NO 1 0 {min(lasts, 60) - 1} {code} " }

// Returns the reply, up to its sentence.
fn Model.ask(edit self, gadget: Gadget, visit: Visit, now: Int) -> Text {
  if visit is :homework { return "YES 1 - 60 always-open " }
  if gadget is :laptop { return "YES 1 - 60 unrestricted " }
  kid = gadget.kid else return "NO 1 0 60 unknown-device "
  paused = @seconds_paused(kid, now)
  if paused > 0 { return "NO 1 0 {min(paused, 60)} paused " }
  to_bedtime_edge = seconds_to_edge(kid.bedtime, now)
  if visit is :download {
    if not is_in(night, now) { return no("night-only", seconds_to_edge(night, now)) }
    return yes("night", seconds_to_edge(night, now), to_bedtime_edge)
  }

  if is_in(kid.bedtime, now) { return no("bedtime", to_bedtime_edge) }
  var counts: List<Count> = [:daily], code: Text = "until-bedtime", left = to_bedtime_edge
  if visit.category is some(category) { counts.push(category) }
  for count in counts {
    limit = if count is :daily { "daily" } else { "category" }
    allowed = @seconds_promised(kid, count, now) else continue
    if allowed == 0 {
      // A change of the clocks could change the date, so a refusal stops at one too.
      lasts = seconds_until(now, then => day_of(then) != day_of(now) or is_clock_change(then))
      return no("{limit}-used-up", lasts)
    }

    if allowed < left {
      code = "{limit}-left"
      left = allowed
    }
  }

  if visit.is_chatter { return yes(code, left, 60) }
  var paid = 60
  for count in counts {
    if @seconds_paid(kid, count, now) == 0 { @minutes.push(Minute { kid, count, start: now }) }
    paid = min(paid, @seconds_paid(kid, count, now))
  }

  yes(code, left, paid)
}

fn Note.datagram(self) -> Text {
  start = "{@id} mellon {if @kid is :ida { "Ida" } else { "Sam" }}"
  match @wish {
    :status => "STATUS {start}"
    :give(minutes, category) => "GIVE {start} {minutes} {category?.name else ""}"
    :pause(minutes) => "PAUSE {start} {minutes}"
    :resume => "RESUME {start}"
  }
}

// A pause and a repeat are timed to the microsecond, so the server is always shown the same point
// in a second.
const tenth_past = 100ms

// Whether some rule's hours, or the day, or summer time, begins or ends then.
fn is_landmark(then: Int) -> Bool {
  [0, 130, 215, 230, 245, 400, 2300].has(time_of(then)) or is_clock_change(then)
}

fn pick(edit rng: random.Rng, seconds: [Int]) -> Int { seconds[rng.below(seconds.size)] }

// Returns when the next question is asked. children.tests sets the clock back over midnight.
fn next_time(edit rng: random.Rng, now: Int) -> Int {
  match rng.below(20) {
    0 | 1 => now + 120 + seconds_until(now + 120, is_landmark) - pick(edit rng, [0, 1, 30, 61, 120])
    2 => max(now - pick(edit rng, [1, 30, 59, 60, 61]), now - local(now) % 86_400)
    else => now + pick(edit rng, [0, 0, 1, 1, 10, 29, 59, 60])
  }
}

// There are so few different messages that many are repeats.
fn next_note(edit rng: random.Rng) -> Note {
  categories: List<Count?> = [none, :games, :video]
  wish: Wish = match rng.below(8) {
    0 => :status
    1 | 2 => :pause(pick(edit rng, [1, 2, 1440]))
    3 | 4 => :resume
    else => :give(pick(edit rng, [1, 1, 1, 2, 1440]), categories[rng.below(3)])
  }

  Note { id: rng.below(2), kid: Kid.all[rng.below(2)], wish }
}

// Asks random questions from the Saturday evening before a clock change, and returns the replies'
// codes.
fn compare(seed: u64, clock_change: Int, questions: Int, has_parent: Bool = false) -> Set<Text> {
  var rng = random.new(seed), model = Model {}, now = clock_change - 5 * 3600, codes = Set<Text>()
  with_server(
    rules,
    into_second: if has_parent { tenth_past } else { none },
    () => for _ in 0..questions {
      if rng.below(25) == 0 {
        if rng.below(2) == 0 { kill() } else { power_loss() }
        start([])
      }

      now = next_time(edit rng, now)
      if has_parent and rng.below(5) == 0 {
        note = next_note(edit rng)
        set_clock(Moment.from_seconds(now))
        expect send(note.datagram()) == model.tell(note, now)
      }

      gadget = Gadget.all[pick(edit rng, [0, 0, 0, 1, 1, 2, 2, 2, 2, 3, 4])]
      visit = Visit.all[rng.below(Visit.all.size)]
      expected = model.ask(gadget, visit, now)
      set_clock(Moment.from_seconds(now))
      expect ask(gadget.name, visit.site).starts_with(expected)
      codes.add(expected.words().get(4) else panic("a reply has a code"))
    },
  )
  codes
}

test "the server agrees with a plain model" (seed: u64, is_spring: Bool) {
  _ = compare(seed, if is_spring { spring } else { autumn }, 120)
}

test "a long comparison meets all eleven codes" {
  expect compare(1, each(spring, autumn), 600).size == 11
}

test "with a parent's messages, the server still agrees with the model" (
  seed: u64,
  is_spring: Bool,
) {
  _ = compare(seed, if is_spring { spring } else { autumn }, 120, has_parent: true)
}

test "a long comparison with a parent meets the twelfth code too" {
  expect compare(1, each(spring, autumn), 1500, has_parent: true).size == 12
}

table Jump        | seconds: Int {
  no_time         | 0
  second          | 1
  almost_ten      | 599
  ten_minutes     | 600
  two_days        | 48 * 3600
  beyond_two_days | 48 * 3600 + 1
  months          | 100 * 86_400
}

// The clock is set to before or after one moment, so it often comes back to where it was.
test "however the clock jumps, the model agrees on which copies of a message are repeats" (
  jumps: [(Jump, Bool); 12],
  is_gift: Bool,
) {
  note = Note { id: 1, kid: :ida, wish: if is_gift { :give(1, none) } else { :pause(30) } }
  var model = Model {}
  with_server(
    rules,
    into_second: tenth_past,
    () => for (jump, is_back) in jumps {
      now = autumn + 9 * 3600 + if is_back { -jump.seconds } else { jump.seconds }
      set_clock(Moment.from_seconds(now))
      expect send(note.datagram()) == model.tell(note, now)
    },
  )
}
