fn sample() -> Directory {
  Directory {
    always_open: Set.of(["school.example"]),
    background: Set.of(["example.com", "stats.play.example.com", "time.example"]),
    categories: Map.of_pairs([
      ("example.com", Category { name: "video" }),
      ("play.example.com", Category { name: "games" }),
      ("games.school.example", Category { name: "games" }),
    ]),
  }
}

fn look_up(name: Str) -> Listing {
  sample().look_up(Site.read(name) else panic("that isn't a site"))
}

fn activity_of(name: Str) -> Activity {
  :limited(activity) = look_up(name) else panic("that site is always open")
  activity
}

fn category_of(name: Str) -> Text? { activity_of(name).category?.name }

test "the most specific category wins" {
  expect category_of("example.com") == "video"
  expect category_of("www.example.com") == "video"
  expect category_of("play.example.com") == "games"
  expect category_of("eu.play.example.com") == "games"
}

test "only whole labels match" {
  expect category_of("replay.example.com") == "video"
  expect category_of("myexample.com") is none
  expect category_of("example.com.au") is none
}

test "the always-open list wins over any category" {
  expect look_up("games.school.example") is :always_open
}

test "a name is background chatter unless a category has a more specific one" {
  expect activity_of("eu.time.example").is_background
  expect activity_of("example.com").is_background
  expect not activity_of("play.example.com").is_background
  expect activity_of("stats.play.example.com").is_background
  expect category_of("stats.play.example.com") == "games"
  expect not activity_of("unlisted.example").is_background
}
