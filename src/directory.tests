fn sample() -> Directory {
  Directory {
    always_open: Set.of(["school.example"]),
    categories: Map.of_pairs([
      ("example.com", Category { name: "video" }),
      ("play.example.com", Category { name: "games" }),
      ("games.school.example", Category { name: "games" }),
    ]),
  }
}

fn look_up(name: Str) -> Listing {
  sample().look_up(Site.read(name) else panic("that isn't a site"))
}

fn category_of(name: Str) -> Text? {
  :limited(activity) = look_up(name) else panic("that site is always open")
  activity.category?.name
}

test "the most specific category wins" {
  expect category_of("example.com") == "video"
  expect category_of("www.example.com") == "video"
  expect category_of("play.example.com") == "games"
  expect category_of("eu.play.example.com") == "games"
}

test "only whole labels match" {
  expect category_of("replay.example.com") == "video"
  expect category_of("myexample.com") is none
  expect category_of("example.com.au") is none
}

test "the always-open list wins over any category" {
  expect look_up("games.school.example") is :always_open
}
