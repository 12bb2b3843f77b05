// The tickets' cases, on the real main. Each is a function, so that it can run both in a test of
// its own and in the last test, where it goes on from all the cases before it.
import server/scenarios { checkpoint, kill, set_disk_fault, start, wait, write_file }
import ./scenes { friday, is_yes, london, monday, port, saturday, send, set_clock, sunday, utc }

with scenarios

const example_file: [u8] = embed "../rules.example.json"
const example: Text = example_file.utf8_lossy()
const maya = "3c:22:fb:01:02:03"
const mayas_other = "3c:22:fb:04:05:06"

// Returns the example's rules with a second child, whose entry ends with this text.
fn rules(mary_jos_limit: Str) -> Text {
  mary_jo = `{"name": "Mary Jo", "devices": ["phone"], "bedtime": "02:00-07:00"` + mary_jos_limit
  example.replace("    }\n  ],", "    },\n{mary_jo}}],")
}

fn weekday_rules() -> Text { rules(`, "daily_minutes": 0`) }

// The cases happen exactly on the second.
fn with_server(first_rules: Str, scene: fn()) {
  scenes.with_server(first_rules, keys: ["ROUTER_KEY=rk", "PARENT_KEY=pk"], into_second: 0s, scene)
}

fn send_at(moment: Moment, datagram: Str) -> Text {
  set_clock(moment)
  send(datagram)
}

fn restart() {
  kill()
  start([])
}

fn restart_with(new_rules: Str) {
  write_file("rules.json", new_rules)
  restart()
}

test "a gift reopens games that were used up" {
  with_server(weekday_rules(), use_up_games_and_give_more)
}

fn use_up_games_and_give_more() {
  expect send_at(london("16:00:00"), "ASK 0 rk {maya} roblox.com").starts_with("YES")
  expect send_at(london("16:00:10"), "STATUS 1 pk Maya")
    == "OK 1 paused=0 total=1/120 games=1/45 video=0/60"
  for minute in 1..=44 {
    expect send_at(london("16:{minute.zero_pad(2)}:00"), "ASK 0 rk {maya} roblox.com")
      .starts_with("YES")
  }

  expect send_at(london("16:45:00"), "ASK 0 rk {maya} roblox.com")
    .starts_with("NO 0 0 60 category-used-up ")
  expect send_at(london("17:00:00"), "GIVE 2 pk Maya 15 games")
    == "OK 2 paused=0 total=45/135 games=45/60 video=0/60"
  expect send_at(london("17:00:00"), "ASK 3 rk {maya} roblox.com")
    == "YES 3 900 60 category-left You have 15 minutes left for games today."
}

test "a gift is a repeat for ten minutes, even after a restart, and is then new" {
  with_server(weekday_rules(), () => {
    use_up_games_and_give_more()
    repeat_the_gift()
  })
}

fn repeat_the_gift() {
  restart()
  expect send_at(london("17:09:59"), "GIVE 2 pk Maya 15 games")
    == "OK 2 paused=0 total=46/135 games=46/60 video=0/60"
  expect send_at(london("17:10:00"), "GIVE 2 pk Maya 15 games")
    == "OK 2 paused=0 total=46/150 games=46/75 video=0/60"
}

test "a pause survives a restart, covers both devices and ends on time" {
  with_server(weekday_rules(), () => {
    use_up_games_and_give_more()
    repeat_the_gift()
    pause_for_dinner()
  })
}

fn pause_for_dinner() {
  expect send_at(london("18:00:00"), "PAUSE 4 pk Maya 30")
    == "OK 4 paused=1800 total=46/150 games=46/75 video=0/60"
  restart()
  for device in [maya, mayas_other] {
    for site in ["youtube.com", "pool.ntp.org", "steamcontent.com"] {
      expect send_at(london("18:29:40"), "ASK 5 rk {device} {site}")
        == "NO 5 0 20 paused A parent has paused your internet until 18:30."
    }

    expect send_at(london("18:29:40"), "ASK 5 rk {device} wikipedia.org")
      .starts_with("YES 5 - 60 always-open ")
  }

  expect send_at(london("18:30:00"), "ASK 6 rk {maya} youtube.com")
    == "YES 6 3600 60 category-left You have 60 minutes left for video today."
}

test "a repeat of a pause doesn't undo a resume" {
  with_server(weekday_rules(), () => {
    use_up_games_and_give_more()
    repeat_the_gift()
    pause_for_dinner()
    repeat_a_pause_that_was_resumed()
  })
}

fn repeat_a_pause_that_was_resumed() {
  expect send_at(london("19:00:00"), "PAUSE 7 pk Maya 60").starts_with("OK 7 paused=3600 ")
  expect send_at(london("19:00:00"), "RESUME 8 pk Maya").starts_with("OK 8 paused=0 ")
  expect send_at(london("19:00:00"), "PAUSE 7 pk Maya 60")
    == "OK 7 paused=0 total=47/150 games=46/75 video=1/60"
}

test "a gift doesn't move bedtime" {
  with_server(weekday_rules(), () => {
    use_up_games_and_give_more()
    repeat_the_gift()
    pause_for_dinner()
    repeat_a_pause_that_was_resumed()
    give_just_before_bedtime()
  })
}

fn give_just_before_bedtime() {
  expect send_at(london("20:29:30"), "GIVE 9 pk Maya 1440")
    == "OK 9 paused=0 total=47/1440 games=46/75 video=1/60"
  expect send_at(london("20:29:30"), "ASK 10 rk {maya} example.com")
    == "YES 10 30 30 until-bedtime This is open until bedtime, at 20:30."
}

test "a gift just before midnight lapses at midnight" {
  with_server(weekday_rules(), give_just_before_midnight)
}

fn give_just_before_midnight() {
  expect send_at(london("23:50:00"), "GIVE 11 pk Mary%20Jo 60")
    == "OK 11 paused=0 total=0/60 games=0/- video=0/-"
  expect send_at(london("23:50:00"), "ASK 12 rk phone example.com")
    == "YES 12 600 60 daily-left You have 10 minutes left today."
  expect send_at(london("23:59:50"), "ASK 13 rk phone pool.ntp.org")
    == "YES 13 10 10 daily-left You have less than a minute left today."
  expect send_at(london("00:00:00", day: 12), "ASK 0 rk phone example.com")
    .starts_with("NO 0 0 60 daily-used-up ")
  expect send_at(london("00:00:00", day: 12), "STATUS 14 pk Maya")
    == "OK 14 paused=0 total=0/120 games=0/45 video=0/60"
}

test "each mistake in a message gets its own error" { with_server(weekday_rules(), make_mistakes) }

fn make_mistakes() {
  for (datagram, error) in [
    ("PAUSE 15 pk Maya", "ERROR 15 malformed"),
    ("GIVE 16 rk Nobody 0", "ERROR 16 wrong-key"),
    ("ASK 0 pk {maya} example.com", "ERROR 0 wrong-key"),
    ("GIVE 17 pk maya 0", "ERROR 17 unknown-child"),
    ("GIVE 18 pk Maya 0 chess", "ERROR 18 bad-minutes"),
    ("GIVE 19 pk Maya 5 downloads", "ERROR 19 unknown-category"),
  ] {
    expect send_at(london("00:01:00", day: 12), datagram) == error
  }

  restart_with(rules(""))
  expect send_at(london("00:02:00", day: 12), "GIVE 20 pk Mary%20Jo 5 games") == "ERROR 20 no-limit"
}

fn weekend_rules(mayas_games: Int = 90) -> Text {
  rules(`, "weekend": {"daily_minutes": 30}`).replace(`"games": 90`, `"games": ` + "{mayas_games}")
}

test "the weekend's limits begin at midnight on Friday" {
  with_server(weekend_rules(), begin_the_weekend)
}

fn begin_the_weekend() {
  expect send_at(london("16:00:00", friday), "ASK 21 rk {maya} roblox.com")
    == "YES 21 2700 60 category-left You have 45 minutes left for games today."
  expect send_at(london("23:59:59", friday), "STATUS 22 pk Maya")
    == "OK 22 paused=0 total=1/120 games=1/45 video=0/60"
  expect send_at(london("00:00:00", saturday), "STATUS 23 pk Maya")
    == "OK 23 paused=0 total=0/180 games=0/90 video=0/60"
  expect send_at(london("10:00:00", saturday), "ASK 24 rk {maya} roblox.com")
    == "YES 24 5400 60 category-left You have 90 minutes left for games today."
  expect send_at(london("10:01:00", saturday), "ASK 25 rk {maya} youtube.com")
    == "YES 25 3600 60 category-left You have 60 minutes left for video today."
  expect send_at(london("10:02:00", saturday), "ASK 26 rk {maya} example.com")
    == "YES 26 10680 60 daily-left You have 178 minutes left today."
}

test "Saturday's games run out, and a gift stays on top of a lowered limit" {
  with_server(weekend_rules(), () => {
    begin_the_weekend()
    use_up_saturdays_games()
  })
}

fn use_up_saturdays_games() {
  game = "ASK 0 rk {maya} roblox.com"
  for minute in 0..=88 {
    expect send_at(london("{11 + minute / 60}:{(minute % 60).zero_pad(2)}:00", saturday), game)
      .starts_with("YES")
  }

  expect send_at(london("12:29:00", saturday), game).starts_with("NO 0 0 60 category-used-up ")
  expect send_at(london("12:30:00", saturday), "GIVE 27 pk Maya 15 games")
    == "OK 27 paused=0 total=92/195 games=90/105 video=1/60"
  restart_with(weekend_rules(mayas_games: 60))
  expect send_at(london("12:40:00", saturday), "STATUS 28 pk Maya")
    == "OK 28 paused=0 total=92/195 games=90/75 video=1/60"
  expect send_at(london("12:40:00", saturday), game).starts_with("NO 0 0 60 category-used-up ")
}

test "a limit that only the weekend has can be used and raised" {
  with_server(weekend_rules(), limit_only_the_weekend)
}

fn limit_only_the_weekend() {
  expect send_at(london("13:00:00", saturday), "ASK 29 rk phone example.com")
    == "YES 29 1800 60 daily-left You have 30 minutes left today."
  expect send_at(london("13:00:10", saturday), "GIVE 30 pk Mary%20Jo 10")
    == "OK 30 paused=0 total=1/40 games=0/- video=0/-"
}

test "Sunday has the weekend's limits, and Monday the usual ones" {
  with_server(weekend_rules(mayas_games: 60), end_the_weekend)
}

fn end_the_weekend() {
  expect send_at(london("20:29:30", sunday), "ASK 31 rk {maya} example.com")
    == "YES 31 30 30 until-bedtime This is open until bedtime, at 20:30."
  expect send_at(london("20:29:30", sunday), "STATUS 32 pk Maya")
    == "OK 32 paused=0 total=1/180 games=0/60 video=0/60"
  expect send_at(london("16:00:00", monday), "STATUS 33 pk Maya")
    == "OK 33 paused=0 total=0/120 games=0/45 video=0/60"
  expect send_at(london("16:00:00", monday), "GIVE 34 pk Mary%20Jo 10") == "ERROR 34 no-limit"
}

test "the weekend goes by the household's time zone" {
  with_server(weekend_rules(), move_to_auckland)
}

fn move_to_auckland() {
  restart_with(weekend_rules(mayas_games: 60).replace("Europe/London", "Pacific/Auckland"))
  expect send_at(london("10:59:59", day: 22), "STATUS 35 pk Maya")
    == "OK 35 paused=0 total=0/120 games=0/45 video=0/60"
  expect send_at(london("11:00:00", day: 22), "STATUS 36 pk Maya")
    == "OK 36 paused=0 total=0/180 games=0/60 video=0/60"
}

test "an empty weekend changes nothing, and a faulty one stops the server from starting" {
  with_server(weekend_rules(), make_mistakes_in_a_weekend)
}

fn make_mistakes_in_a_weekend() {
  restart_with(rules(`, "weekend": {}`))
  expect send_at(london("12:00:00", day: 23), "STATUS 0 pk Mary%20Jo")
    == "OK 0 paused=0 total=0/- games=0/- video=0/-"
  kill()
  for weekend in [
    `{"daily_minutes": 1441}`,
    `{"category_minutes": {"chess": 30}}`,
    `{"category_minutes": {"downloads": 30}}`,
    `{"bedtime": "22:00-08:00"}`,
  ] {
    write_file("rules.json", rules(`, "weekend": ` + weekend))
    since = checkpoint()
    start([])
    expect since.exit_codes() == [2]
  }
}

// Sends the datagram, which gets no yes, and asks about homework half a second later. A server
// that's blocked holds up the scene too, so only the clock shows it.
fn expect_open_after(from: Str, datagram: Str) {
  started = Clock.monotonic()
  expect not is_yes(send(datagram, from, patience: 500ms))
  expect send("ASK 1 rk {maya} wikipedia.org", from: "homework", patience: 1s)
    == "YES 1 - 60 always-open This site is always open."
  expect send("ASK 1 rk a4:83:e7:0a:0b:0c example.com", from: "adult", patience: 1s)
    == "YES 1 - 60 unrestricted This device has no limits."
  expect Clock.monotonic() - started < 1.5s
}

test "homework and adults are answered when a sync fails and the next hangs" {
  with_server(example, fail_a_sync_and_hang_the_next)
}

// A scene can't have the store's syncs fail slowly or its writes hang, so test/bad_disk.sh does.
fn fail_a_sync_and_hang_the_next() {
  game = "ASK 1 rk {maya} roblox.com"
  set_disk_fault(:error)
  expect send_at(london("16:00:00", day: 25), game) == "ERROR 1 not-saved"
  set_disk_fault(:slow(8s))
  for _ in 0..10 { expect_open_after("monday", game) }

  set_disk_fault(:ok)
  wait(1m)
}

test "homework and adults are answered while a save hangs, and the child once it ends" {
  with_server(example, hang_a_save)
}

fn hang_a_save() {
  set_clock(london("16:00:00", day: 26))
  set_disk_fault(:slow(8s))
  started = Clock.monotonic()
  expect_open_after("tuesday", "ASK 1 rk {maya} roblox.com")
  while Clock.monotonic() - started < 7s { expect_open_after("tuesday", "") }

  set_disk_fault(:ok)
  expect send("", from: "tuesday", patience: 2s).starts_with("YES 1 ")
  expect send_at(london("16:00:10", day: 26), "STATUS 37 pk Maya")
    == "OK 37 paused=0 total=1/120 games=1/45 video=0/60"
}

// Maya's bedtime is after midnight, and the example's rules have these other changes.
fn restart_with_late_bedtime(changes: [(Str, Str)] = []) {
  var late = example.replace("20:30-07:00", "02:00-07:00")
  for (piece, replacement) in changes { late = late.replace(piece, replacement) }
  restart_with(late)
}

fn ask_at(date_and_time: Str, site: Str) -> Text {
  send_at(utc(date_and_time), "ASK 1 rk {maya} {site}")
}

test "a yes ends at midnight if tomorrow has no minutes" {
  with_server(example, stay_up_into_a_day_with_no_minutes)
}

fn stay_up_into_a_day_with_no_minutes() {
  restart_with_late_bedtime([(`"daily_minutes": 120`, `"daily_minutes": 0`)])
  expect ask_at("2027-01-31T23:50:00", "example.com")
    == "YES 1 600 60 daily-left You have 10 minutes left today."
  for site in ["pool.ntp.org", "example.com"] {
    expect ask_at("2027-01-31T23:59:50", site)
      == "YES 1 10 10 daily-left You have less than a minute left today."
  }

  expect ask_at("2027-02-01T00:00:05", "example.com")
    == "YES 1 45 45 daily-left You have less than a minute left today."
  expect ask_at("2027-02-01T00:00:50", "example.com").starts_with("NO 1 0 60 daily-used-up ")
}

test "a lower limit tomorrow shortens a yes, and a higher one adds nothing" {
  with_server(example, stay_up_into_other_limits)
}

fn stay_up_into_other_limits() {
  restart_with_late_bedtime([
    (`"daily_minutes": 120,`, ""),
    (`"daily_minutes": 180, "category_minutes": {"games": 90}`, `"daily_minutes": 30`),
  ])
  expect ask_at("2027-02-05T23:50:00", "example.com")
    == "YES 1 2400 60 daily-left You have 40 minutes left today."

  restart_with_late_bedtime()
  expect ask_at("2027-02-07T23:50:00", "roblox.com")
    == "YES 1 3300 60 category-left You have 55 minutes left for games today."
  expect ask_at("2027-02-07T23:51:00", "example.com")
    == "YES 1 7740 60 until-bedtime This is open until bedtime, at 02:00."
  expect ask_at("2027-02-12T23:50:00", "roblox.com")
    == "YES 1 2700 60 category-left You have 45 minutes left for games today."
}

test "a pause that was sent while the clock was a year ahead can be sent again" {
  with_server(example, correct_a_clock_that_was_a_year_ahead)
}

fn correct_a_clock_that_was_a_year_ahead() {
  (pause, resume) = ("PAUSE 41 pk Maya 30", "RESUME 42 pk Maya")
  expect send_at(utc("2028-02-15T18:00:00"), pause).starts_with("OK 41 paused=1800 ")
  expect send_at(utc("2028-02-15T18:10:00"), resume).starts_with("OK 42 paused=0 ")
  expect send_at(utc("2027-02-15T18:20:00"), pause)
    == "OK 41 paused=1800 total=0/120 games=0/45 video=0/60"
  expect ask_at("2027-02-15T18:20:00", "roblox.com").starts_with("NO 1 0 60 paused ")
  expect send_at(utc("2027-02-15T18:21:00"), pause).starts_with("OK 41 paused=1740 ")
  expect send_at(utc("2027-02-15T18:25:00"), resume).starts_with("OK 42 paused=0 ")
}

test "a gift is a repeat until the clock is set back by over 48 hours" {
  with_server(example, set_the_clock_back_two_days)
}

fn set_the_clock_back_two_days() {
  for (date_and_time, allowed) in [
    ("2027-02-19T18:00:00", 135),
    ("2027-02-19T17:00:00", 135),
    ("2027-02-17T19:00:00", 120),
    ("2027-02-17T17:00:00", 135),
  ] {
    expect send_at(utc(date_and_time), "GIVE 43 pk Maya 15")
      == "OK 43 paused=0 total=0/{allowed} games=0/45 video=0/60"
  }
}

test "a gift counts once on its day, though the clock jumps back a year in between" {
  with_server(example, repeat_a_gift_across_a_jump_of_a_year)
}

fn repeat_a_gift_across_a_jump_of_a_year() {
  for (date_and_time, minutes, allowed) in [
    ("2027-03-01T16:00:00", "15", 135),
    ("2026-03-02T16:00:00", "15", 135),
    ("2027-03-01T16:05:00", "15", 135),
    ("2027-03-01T16:10:00", "15", 150),
    ("2027-03-01T16:11:00", "015", 165),
  ] {
    expect send_at(utc(date_and_time), "GIVE 44 pk Maya {minutes}")
      == "OK 44 paused=0 total=0/{allowed} games=0/45 video=0/60"
  }
}

test "a pause that's exactly 48 hours ahead is a repeat, and a second more makes it new" {
  with_server(example, repeat_a_pause_from_two_days_back)
}

fn repeat_a_pause_from_two_days_back() {
  (pause, resume) = ("PAUSE 45 pk Maya 30", "RESUME 46 pk Maya")
  expect send_at(utc("2027-03-04T18:00:00"), pause).starts_with("OK 45 paused=1800 ")
  expect send_at(utc("2027-03-04T18:00:00"), resume).starts_with("OK 46 paused=0 ")
  expect send_at(utc("2027-03-02T18:00:00"), pause).starts_with("OK 45 paused=0 ")
  expect send_at(utc("2027-03-02T17:59:59"), pause).starts_with("OK 45 paused=1800 ")
}

test "the total and each category count their own minutes, on any device" {
  with_server(example, use_two_categories_on_two_devices)
}

fn use_two_categories_on_two_devices() {
  game = "ASK 1 rk {mayas_other} roblox.com"
  expect ask_at("2027-03-05T16:00:00", "youtube.com")
    == "YES 1 3600 60 category-left You have 60 minutes left for video today."
  expect send_at(utc("2027-03-05T16:00:40"), game)
    == "YES 1 2700 20 category-left You have 45 minutes left for games today."
  expect send_at(utc("2027-03-05T16:01:00"), game)
    == "YES 1 2680 40 category-left You have 45 minutes left for games today."
  expect send("STATUS 47 pk Maya") == "OK 47 paused=0 total=2/120 games=1/45 video=1/60"
}

test "a renamed child starts afresh, and their old name brings back the day and the pause" {
  with_server(example, () => {
    use_two_categories_on_two_devices()
    rename_a_paused_child()
  })
}

fn rename_a_paused_child() {
  pause = "PAUSE 48 pk Maya 30"
  expect send_at(utc("2027-03-05T17:00:00"), pause).starts_with("OK 48 paused=1800 ")
  restart_with(example.replace("Maya", "May"))
  expect send_at(utc("2027-03-05T17:01:00"), pause) == "ERROR 48 unknown-child"
  expect send("STATUS 49 pk May") == "OK 49 paused=0 total=0/120 games=0/45 video=0/60"
  restart_with(example)
  expect send_at(utc("2027-03-05T17:02:00"), "STATUS 50 pk Maya")
    == "OK 50 paused=1680 total=2/120 games=1/45 video=1/60"
}

test "if tomorrow's total ties with its games, the total is named" {
  with_server(example, tie_tomorrows_total_with_its_games)
}

fn tie_tomorrows_total_with_its_games() {
  restart_with_late_bedtime([(`"daily_minutes": 120`, `"daily_minutes": 45`)])
  expect ask_at("2027-03-07T23:50:00", "roblox.com")
    == "YES 1 3300 60 daily-left You have 55 minutes left today."
}

test "downloads begin when the clocks skip their starting time, and cost nothing" {
  with_server(example, skip_an_hour_in_spring)
}

fn skip_an_hour_in_spring() {
  expect ask_at("2027-03-28T00:59:30", "steamcontent.com")
    == "NO 1 0 30 night-only The time for downloads is at night, from 01:00."
  expect ask_at("2027-03-28T01:00:00", "steamcontent.com")
    == "YES 1 14400 60 night This is open for downloads until 06:00."
  expect send("STATUS 51 pk Maya") == "OK 51 paused=0 total=0/180 games=0/90 video=0/60"
}

test "a refusal for a spent allowance isn't reused past a change of the clocks" {
  with_server(example, repeat_an_hour_in_autumn)
}

fn repeat_an_hour_in_autumn() {
  restart_with(
    example
      .replace("20:30-07:00", "03:00-07:00")
      .replace(`"daily_minutes": 180, "category_minutes": {"games": 90}`, `"daily_minutes": 0`)
  )
  for (time_of_day, reuse) in [("00:58:00", 60), ("00:59:30", 30)] {
    expect ask_at("2027-10-31T{time_of_day}", "example.com")
      == "NO 1 0 {reuse} daily-used-up You have no more time online today."
  }
}

test "with DATA_THERE, the server starts on its data, and refuses a folder that's missing" {
  with_server(example, () => {
    use_two_categories_on_two_devices()
    insist_that_the_data_is_there()
  })
}

fn insist_that_the_data_is_there() {
  start(["DATA_THERE=1"])
  expect send_at(utc("2027-03-05T18:00:00"), "STATUS 52 pk Maya")
    == "OK 52 paused=0 total=2/120 games=1/45 video=1/60"
  kill()
  since = checkpoint()
  start(["--listen", "127.0.0.1:{port}", "--rules", "rules.json", "--data", "missing"])
  expect since.exit_codes() == [2] and since.was_logged("DATA_THERE")
}

test "no case is upset by the data that the cases before it have left" {
  with_server(weekday_rules(), () => {
    use_up_games_and_give_more()
    repeat_the_gift()
    pause_for_dinner()
    repeat_a_pause_that_was_resumed()
    give_just_before_bedtime()
    give_just_before_midnight()
    make_mistakes()
    restart_with(weekend_rules())
    begin_the_weekend()
    use_up_saturdays_games()
    limit_only_the_weekend()
    end_the_weekend()
    move_to_auckland()
    make_mistakes_in_a_weekend()
    write_file("rules.json", example)
    start([])
    fail_a_sync_and_hang_the_next()
    hang_a_save()
    stay_up_into_a_day_with_no_minutes()
    stay_up_into_other_limits()
    restart_with(example)
    correct_a_clock_that_was_a_year_ahead()
    set_the_clock_back_two_days()
    repeat_a_gift_across_a_jump_of_a_year()
    repeat_a_pause_from_two_days_back()
    use_two_categories_on_two_devices()
    rename_a_paused_child()
    tie_tomorrows_total_with_its_games()
    restart_with(example)
    skip_an_hour_in_spring()
    repeat_an_hour_in_autumn()
    insist_that_the_data_is_there()
  })
}
