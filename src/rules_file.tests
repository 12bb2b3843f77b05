const sample = """
  \{
    "time_zone": "Europe/London",
    "always_open": ["wikipedia.org"],
    "children": [
      \{"name": "Maya", "devices": ["tablet"], "bedtime": "20:30-07:00"},
      \{"name": "Leo", "devices": ["phone"], "bedtime": "22:00-06:30"}
    ],
    "unrestricted_devices": ["laptop"]
  }
  """

// Reads the sample with one piece of its text replaced.
fn read_with(piece: Str, replacement: Str) -> Household {
  expect sample.contains(piece)
  json.decode_strict<RulesFile>(sample.replace(piece, replacement)).to_household()
}

test "a misspelled value is refused" {
  expect read_with("Europe/London", "London") fails Mistake.unknown_zone("London")
  expect read_with("wikipedia.org", "wikipedia.org/") fails Mistake.bad_site("wikipedia.org/")
  expect read_with("tablet", "my tablet") fails Mistake.bad_device("my tablet")
  expect read_with("20:30-07:00", "20:30") fails Mistake.bad_hours("20:30")
}

test "a device has one owner, and no two children have the same name" {
  expect read_with("phone", "TABLET") fails Mistake.repeated("TABLET")
  expect read_with("phone", "laptop") fails Mistake.repeated("laptop")
  expect read_with("Leo", "Maya") fails Mistake.repeated("Maya")
}
