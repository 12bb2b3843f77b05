// Runs one child's questions through the lookup, the policy and the stored usage.
import clock { FakeClock }
import ./changes { charge }
import ./directory { Category, Directory }
import ./hours { Hours }
import ./limits { Limits }
import ./sites { Site }

table Visit    | site: Str                | category: Str | is_chatter: Bool {
  game         | "play.example.com"       | "games"       | false
  game_chatter | "stats.play.example.com" | "games"       | true
  video        | "www.example.com"        | "video"       | false
  other        | "example.org"            | ""            | false
}

// Bedtime is from 00:10 to 23:50, so that a short test meets both of its ends, and midnight.
const bedtime = Hours { from: 600, until: 85_800 }
const daily_minutes = 5
const game_minutes = 2

// `now` is in seconds since 1970, and the household keeps UTC.
fn ask(edit state: State, visit: Visit, now: Int) -> Verdict {
  lists = Directory {
    background: Set.of(["stats.play.example.com"]),
    categories: Map.of_pairs([
      ("play.example.com", Category { name: "games" }),
      ("example.com", Category { name: "video" }),
    ]),
  }

  limits = Limits {
    bedtime,
    daily: daily_minutes,
    categories: Map.of_pairs([("games", game_minutes)]),
  }

  site = Site.read(visit.site) else panic("that isn't a site")
  :limited(activity) = lists.look_up(site) else panic("no site is always open")
  child = Child { name: "Maya", usual: Frozen.of(limits), weekend: Frozen.of(limits) }
  with Clock = FakeClock { ms: now * 1000, frozen: true } {
    charge(edit state, Zone.new_utc(), child, activity).verdict
  }
}

// The model keeps the start of every minute that was charged.
data Model { all: List<Int> = [], games: List<Int> = [], videos: List<Int> = [] }

fn seconds_paid(starts: [Int], now: Int) -> Int {
  List
    .filled_by(60, wait => now + wait)
    .count(second => starts.any(start => start <= second < start + 60))
}

fn seconds_allowed(starts: [Int], minutes: Int, now: Int) -> Int {
  (minutes - starts.count(start => start / 86_400 == now / 86_400)) * 60 + seconds_paid(starts, now)
}

// Returns the seconds left and the seconds of reuse, or none for a refusal.
fn Model.ask(edit self, visit: Visit, now: Int) -> (Int, Int)? {
  var left = 0
  while not (600 <= (now + left) % 86_400 < 85_800) { left += 1 }
  left = min(left, seconds_allowed(@all, daily_minutes, now))
  if visit.category == "games" { left = min(left, seconds_allowed(@games, game_minutes, now)) }
  if left == 0 { return none }
  if visit.is_chatter { return (left, min(left, 60)) }

  var paid = pay(edit @all, now)
  if visit is :game { paid = min(paid, pay(edit @games, now)) }
  if visit is :video { paid = min(paid, pay(edit @videos, now)) }
  (left, min(left, paid))
}

fn pay(edit starts: List<Int>, now: Int) -> Int {
  if seconds_paid(starts, now) == 0 { starts.push(now) }
  seconds_paid(starts, now)
}

// The time between two questions.
table Gap         | seconds: Int {
  no_time         | 0
  instant         | 1
  short           | 25
  almost_a_minute | 59
  minute          | 60
  long            | 290
  almost_a_day    | 85_800
}

test "the answers agree with a plain model" (steps: List<(Gap, Visit)>) {
  var state = State(), model = Model {}, now = 85_775
  for (gap, visit) in steps {
    now += gap.seconds
    actual = ask(edit state, visit, now)
    match model.ask(visit, now) {
      none => expect not allows(actual.reason)
      some((left, reuse)) =>
        expect allows(actual.reason) and actual.time_left == left and actual.reuse == reuse
    }
  }
}

// The router here keeps each answer for as long as it may, and the child never takes a break.
test "a child on two devices gets exactly the allowance" {
  (first, second, minutes) = each(
    (Visit.game, Visit.game, game_minutes),
    (Visit.game, Visit.video, daily_minutes),
    (Visit.other, Visit.game_chatter, daily_minutes),
  )
  delay = each(0, 1, 30, 59)
  var state = State(), asks_at = [0, delay], is_open = [false, false], seconds_online = 0
  for now in 0..3600 {
    for device, visit in [first, second] {
      if now < asks_at[device] { continue }
      given = ask(edit state, visit, now)
      is_open[device] = allows(given.reason)
      asks_at[device] = now + given.reuse
    }

    if is_open[0] or is_open[1] { seconds_online += 1 }
  }

  expect seconds_online == minutes * 60
}

type FewMinutes = Int where 0 <= it <= 3
type Lead = Int where 1 <= it <= 200

data Day { daily: FewMinutes?, games: FewMinutes? }

fn Day.limits(self) -> Frozen<Limits> {
  var limits = Limits { bedtime, daily: none, categories: Map() }
  if @daily is some(minutes) { limits.daily = minutes }
  if @games is some(minutes) { limits.categories["games"] = minutes }
  Frozen.of(limits)
}

// Returns the verdict as it's sent, after a save that takes no time.
fn play(edit state: State, child: Child, is_chatter: Bool, now: Int) -> Verdict {
  activity = Activity { category: Category { name: "games" }, is_background: is_chatter }
  with Clock = FakeClock { ms: now * 1000, frozen: true } {
    decided = charge(edit state, Zone.new_utc(), child, activity)
    as_of_now(state, Zone.new_utc(), child, activity, decided)
  }
}

// The first Saturday of 1970 began two days in.
test "whatever tomorrow's limits are, a child can use all the time that they were promised" (
  friday: Day,
  saturday: Day,
  to_midnight: Lead,
  is_chatter: Bool,
) {
  child = Child { name: "Maya", usual: friday.limits(), weekend: saturday.limits() }
  var state = State(), now = 2 * 86_400 - to_midnight
  promised = play(edit state, child, is_chatter, now)
  ends = now + (promised.time_left else panic("bedtime limits the time"))
  if allows(promised.reason) { expect now + promised.reuse <= ends }

  while now < ends {
    expect allows(play(edit state, child, false, now).reason)
    now += 1
  }
}
