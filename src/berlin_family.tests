// The family of four children that main.tests, children.tests and disk.tests share.
import ./scenes { ask, router_key, set_clock, warm_up_store }

pub const rules = """
  \{
    "time_zone": "Europe/Berlin",
    "always_open": ["wikipedia.org", "School.Example."],
    "background": ["metrics.roblox.com", "pool.ntp.org"],
    "categories": [
      \{"name": "games", "sites": ["roblox.com", "play.google.com"]},
      \{"name": "video", "sites": ["youtube.com", "google.com"]},
      \{"name": "downloads", "sites": ["steamcontent.com"], "night_only": "00:30-06:00"}
    ],
    "children": [
      \{"name": "Maya", "devices": ["tablet", "3C:22:FB:01:02:03"], "bedtime": "20:30-07:00"},
      \{"name": "Leo", "devices": ["phone"], "bedtime": "22:00-06:30"},
      \{"name": "Ida", "devices": ["console", "watch"], "bedtime": "01:00-08:00", "daily_minutes": 3},
      \{
        "name": "Sam", "devices": ["desktop", "handheld"], "bedtime": "21:00-07:00",
        "daily_minutes": 4, "category_minutes": \{"games": 2}
      }
    ],
    "unrestricted_devices": ["laptop"]
  }
  """

const stricter_rules: Text = rules.replace(`"daily_minutes": 3`, `"daily_minutes": 1`)

pub fn with_server(scene: fn()) {
  scenes.with_server(rules, keys: [router_key], files: [("stricter.json", stricter_rules)], scene)
}

pub fn with_used_store(scene: fn()) {
  with_server(() => {
    set_clock(berlin("09:00:00"))
    warm_up_store()
    scene()
  })
}

// Returns a time in Berlin on a day of January 2027.
pub fn berlin(time_of_day: Str, day: Int = 8) -> Moment { scenes.london(time_of_day, day) - 1h }

pub fn ask_at(time_of_day: Str, device: Str, site: Str, day: Int = 8) -> Text {
  set_clock(berlin(time_of_day, day))
  ask(device, site)
}

// Asking about chatter shows the seconds that are left, without using any.
pub fn left_at_11(device: Str, chatter: Str) -> Int {
  number_in(ask_at("11:00:00", device, chatter), 2)
}

pub fn number_in(reply: Str, word: Int) -> Int {
  reply.words().get(word)?.to_int() else panic("that word isn't a number")
}
