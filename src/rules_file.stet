// Reads the parent's JSON file. A mistake in it stops the server from starting, since a rule that
// silently did nothing would go unnoticed.
import json { Json }
import settings
import tzdata
import ./directory { Directory }
import ./hours { Hours }
import ./household { Child, Device, Household, Owner }
import ./meter { Allowance }
import ./policy { Limits }
import ./sites { Site }

type Name = Text where 1 <= it.size <= 64, "must be 1 to 64 bytes long"

data RulesFile is Json {
  time_zone: Text,
  always_open: List<Text> = [],
  children: List<ChildEntry>,
  unrestricted_devices: List<Text> = [],
}

data ChildEntry { name: Name, devices: List<Text>, bedtime: Text, daily_minutes: Allowance? = none }

pub type Mistake =
  | unknown_zone(Text)
  | bad_site(Text)
  | bad_device(Text)
  | bad_hours(Text)
  | repeated(Text)

pub Mistake is Shown {
  fn text(self) -> LogLine {
    match self {
      :unknown_zone(name) => "{name} isn't a time zone such as Europe/London"
      :bad_site(name) => "{name} isn't a site name such as example.com"
      :bad_device(name) => "{name} isn't a device name such as 3c:22:fb:01:02:03"
      :bad_hours(text) => "{text} isn't two different times such as 20:30-07:00"
      :repeated(name) => "{name} is listed twice"
    }
  }
}

pub fn load(file: Path) -> Household { settings.json_file<RulesFile>(file).to_household() }

fn RulesFile.to_household(self) -> Household {
  Household {
    home: tzdata.load(@time_zone) else fail Mistake.unknown_zone(@time_zone),
    directory: Directory { always_open: read_sites(@always_open) },
    owners: @owners(),
  }
}

fn RulesFile.owners(self) -> Map<Device, Owner> {
  var owners = Map<Device, Owner>(), names = Set<Text>()
  add_devices(edit owners, @unrestricted_devices, :unrestricted)
  for entry in @children {
    if not names.add(entry.name) { fail Mistake.repeated(entry.name) }
    add_devices(edit owners, entry.devices, :child(Child {
      name: entry.name,
      limits: entry.limits(),
    }))
  }

  owners
}

fn ChildEntry.limits(self) -> Limits {
  Limits { bedtime: read_hours(@bedtime), daily: @daily_minutes }
}

fn add_devices(edit owners: Map<Device, Owner>, names: [Text], owner: Owner) {
  for name in names {
    device = Device.read(name) else fail Mistake.bad_device(name)
    if owners.has(device) { fail Mistake.repeated(name) }
    owners[device] = owner
  }
}

fn read_hours(text: Str) -> Hours { Hours.read(text) else fail Mistake.bad_hours(text) }

fn read_sites(names: [Text]) -> Set<Text> {
  var found = Set<Text>()
  for name in names {
    site = Site.read(name) else fail Mistake.bad_site(name)
    found.add(Text(site))
  }

  found
}
