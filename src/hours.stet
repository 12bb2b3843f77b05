// The household's clock, and stretches of the day such as bedtime. Times are in whole seconds.
import time
import zone

const day = 86_400

pub type SecondOfDay = Int where 0 <= it < day

// The clocks will jump forward by `shift` seconds, or back if that's negative, `after` seconds from
// now.
pub data ClockChange { after: Size, shift: i32 } where after > 0

// One instant, as the household's clocks show it.
pub data WallClock {
  unix_time: time.UnixSeconds,
  date: time.Date,
  second: SecondOfDay,
  next_change: ClockChange?,
}

// The household's time at `moment`, in seconds from when its clocks showed the start of 1970.
spec fn local_seconds(home: zone.Zone, moment: Moment) -> Int {
  moment.seconds() + home.offset_at(moment).seconds
}

// Dates stop at the years 0 and 9999, and the library lets a zone be over a week from UTC.
spec fn is_in_calendar(moment: Moment) -> Bool {
  time.min_millis + 8 * day * 1000 <= moment.ms() <= time.max_millis - 8 * day * 1000
}

pub fn WallClock.at(home: zone.Zone, now: Moment) -> WallClock {
  spec midnight = time.epoch_day(result.date) * day
  claim if is_in_calendar(now) {
    Int(result.unix_time) == now.seconds() and midnight + result.second == local_seconds(home, now)
  }

  // What it predicts is what the clocks will show, up to and including their next change. Every
  // real zone changes on a whole second.
  claim every later: Moment {
    if is_in_calendar(now)
        and now <= later
        and (if home.next_change(now) is some(change) {
          later <= change and change.micros() % 1_000_000 == 0
        }) {
      midnight + result.reading_after(later.seconds() - now.seconds()) == local_seconds(home, later)
    }
  }

  local = home.to_local(now)
  WallClock {
    unix_time: time.UnixSeconds.of(now),
    date: local.date,
    second: local.time.ms_since_midnight() / 1000,
    next_change: home.next_change(now).map(change => ClockChange {
      after: change.seconds() - now.seconds(),
      shift: i32(home.offset_at(change).seconds - home.offset_at(now).seconds),
    }),
  }
}

// This stops at a change of the clocks, if that comes first, since it may change the date too.
pub fn WallClock.seconds_to_midnight_or_clock_change(self) -> Size {
  claim result > 0 and every wait in 0..result { @is_today_after(wait) }

  min(day - @second, @next_change?.after else day)
}

// Returns how long it really is until the date changes, even if the clocks change first.
pub fn WallClock.seconds_left_today(self) -> Size {
  claim result > 0 and every wait in 0..result { @is_today_after(wait) }
  claim not @is_today_after(result)

  plain = day - @second
  change = @next_change else return plain
  if plain < change.after { return plain }

  landing = @second + change.after + change.shift
  if 0 <= landing < day { change.after + day - landing } else { change.after }
}

// How far past the start of today the clocks will be in `wait` seconds.
spec fn WallClock.reading_after(self, wait: Int) -> Int {
  shift = if @next_change is some(change) and wait >= change.after { Int(change.shift) } else { 0 }
  @second + wait + shift
}

// What the clocks will show in `wait` seconds.
pub spec fn WallClock.second_after(self, wait: Int) -> Int { @reading_after(wait).floor_mod(day) }

pub spec fn WallClock.is_today_after(self, wait: Int) -> Bool { 0 <= @reading_after(wait) < day }

// These hours include `from` but not `until`, and pass midnight if `until` is the earlier.
pub data Hours { from: SecondOfDay, until: SecondOfDay } where from != until

// Reads hours such as "20:30-07:00".
pub fn Hours.read(text: Str) -> Hours? {
  [start, end] = text.split('-').list()[..] else return none
  from = try read_time(start)
  until = try read_time(end)
  if from == until { none } else { Hours { from, until } }
}

fn read_time(text: Str) -> SecondOfDay? {
  if text.size != "HH:MM".size { return none }
  (try time.TimeOfDay.parse(text)).ms_since_midnight() / 1000
}

pub fn format_time(second: SecondOfDay) -> Text {
  "{(second / 3600).zero_pad(2)}:{(second / 60 % 60).zero_pad(2)}"
}

pub fn Hours.include(self, second: SecondOfDay) -> Bool {
  // Counting on from the start, that second comes before the end does.
  claim result == ((second - @from).floor_mod(day) < (@until - @from).floor_mod(day))

  if @from < @until { @from <= second < @until } else { second >= @from or second < @until }
}

pub spec fn Hours.include_after(self, clock: WallClock, wait: Int) -> Bool {
  @include(clock.second_after(wait))
}

// Returns how long it really is until these hours begin, or until they end if they have begun.
pub fn Hours.seconds_to_edge(self, clock: WallClock) -> Size {
  claim 0 < result < 2 * day
  claim every wait in 0..result { @include_after(clock, wait) == @include(clock.second) }
  claim @include_after(clock, result) != @include(clock.second)

  plain = @steady_seconds_to_edge(clock.second)
  change = clock.next_change else return plain
  if plain < change.after { return plain }

  landing = (clock.second + change.after + change.shift).floor_mod(day)
  if @include(landing) != @include(clock.second) { return change.after }
  change.after + @steady_seconds_to_edge(landing)
}

// The same, if the clocks don't change.
fn Hours.steady_seconds_to_edge(self, second: SecondOfDay) -> SecondOfDay {
  edge = if @include(second) { @until } else { @from }
  (edge - second).floor_mod(day)
}
