// Reads the parent's JSON file. A mistake in it stops the server from starting, since a rule that
// silently did nothing would go unnoticed.
import json { Json }
import settings
import ./directory { Directory }
import ./household { Household }
import ./sites { Site }

data RulesFile is Json { always_open: List<Text> = [] }

pub type Mistake = bad_site(Text)

pub Mistake is Shown {
  fn text(self) -> LogLine {
    match self {
      :bad_site(name) => "{name} isn't a site name such as example.com"
    }
  }
}

pub fn load(file: Path) -> Household { settings.json_file<RulesFile>(file).to_household() }

fn RulesFile.to_household(self) -> Household {
  Household { directory: Directory { always_open: read_sites(@always_open) } }
}

fn read_sites(names: [Text]) -> Set<Text> {
  var found = Set<Text>()
  for name in names {
    site = Site.read(name) else fail Mistake.bad_site(name)
    found.add(Text(site))
  }

  found
}
