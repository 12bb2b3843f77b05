const sample = """
  \{
    "time_zone": "Europe/London",
    "always_open": ["wikipedia.org"],
    "categories": [
      \{"name": "games", "sites": ["roblox.com"]},
      \{"name": "video", "sites": ["youtube.com"]},
      \{"name": "downloads", "sites": ["steamcontent.com"], "night_only": "01:00-06:00"}
    ],
    "children": [
      \{"name": "Maya", "devices": ["tablet"], "bedtime": "20:30-07:00"},
      \{"name": "Leo", "devices": ["phone"], "bedtime": "22:00-06:30", "category_minutes": \{"games": 45}}
    ],
    "unrestricted_devices": ["laptop"]
  }
  """

// Reads the sample with one piece of its text replaced.
fn read_with(piece: Str, replacement: Str) -> Household {
  expect sample.contains(piece)
  json.decode_strict<RulesFile>(sample.replace(piece, replacement)).to_household()
}

test "a misspelled value is refused" {
  expect read_with("Europe/London", "London") fails Mistake.unknown_zone("London")
  expect read_with("wikipedia.org", "wikipedia.org/") fails Mistake.bad_site("wikipedia.org/")
  expect read_with("tablet", "my tablet") fails Mistake.bad_device("my tablet")
  expect read_with("20:30-07:00", "20:30") fails Mistake.bad_hours("20:30")
  expect read_with("01:00-06:00", "night") fails Mistake.bad_hours("night")
}

test "a device has one owner, and no two children have the same name" {
  expect read_with("phone", "TABLET") fails Mistake.repeated("TABLET")
  expect read_with("phone", "laptop") fails Mistake.repeated("laptop")
  expect read_with("Leo", "Maya") fails Mistake.repeated("Maya")
}

test "a site has one category, and no two categories have the same name" {
  expect read_with("youtube.com", "Roblox.com.") fails Mistake.repeated("roblox.com")
  expect read_with("video", "games") fails Mistake.repeated("games")
}

test "a limit that could never apply is refused" {
  expect read_with(`"games": 45`, `"gaming": 45`) fails Mistake.unknown_category("gaming")
  expect read_with(`"games": 45`, `"downloads": 45`) fails Mistake.minutes_at_night("downloads")
  expect read_with("youtube.com", "en.wikipedia.org") fails Mistake.already_open(
    "en.wikipedia.org",
    "wikipedia.org",
  )
}

test "an allowance fits in a day, and a name on one line" {
  expect read_with("45", each("-1", "1441")) fails json.Error { .. }
  expect read_with("video", each("", `two\nlines`)) fails json.Error { .. }
}

// Returns Leo, who has 45 minutes of games and no other limit, with this weekend.
fn leo_with(weekend: Str) -> Child {
  read_with(`"name": "Leo",`, `"name": "Leo", "weekend": ` + weekend + ",").children[1]
}

test "an empty weekend changes nothing" {
  leo = leo_with(each("\{}", "null", `{"daily_minutes": null, "category_minutes": {}}`))
  expect leo.weekend == leo.usual and leo.usual.categories == Map.of_pairs([("games", 45)])
}

test "a weekend's minutes are checked as the child's own are" {
  expect leo_with(`{"category_minutes": {"chess": 30}}`) fails Mistake.unknown_category("chess")
  expect leo_with(`{"category_minutes": {"downloads": 30}}`) fails Mistake.minutes_at_night(
    "downloads"
  )
  expect leo_with(
    each(
      `{"daily_minutes": -1}`,
      `{"daily_minutes": 1441}`,
      `{"category_minutes": {"games": 1441}}`,
      `{"category_minutes": null}`,
      `{"bedtime": "22:00-08:00"}`,
      `{"weekend": {}}`,
      "180",
    )
  ) fails json.Error { .. }
}

const example: [u8] = embed "../rules.example.json"

test "the example file has no mistakes" {
  expect json.decode_strict<RulesFile>(example).to_household().owners.size == 3
}
