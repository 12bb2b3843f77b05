// Reads the parent's JSON file. A mistake in it stops the server from starting, since a rule that
// silently did nothing would go unnoticed.
import io
import json { Json }
import tzdata
import ./directory { Category, Directory }
import ./hours { Hours }
import ./household { Child, Device, Household, Owner }
import ./limits { Limits }
import ./meter { Allowance }
import ./sites { Site }

// A category's name is sent in replies, which are one line each.
type Name = Text where is_name(it), "must be one line of 1 to 64 bytes"

fn is_name(text: Str) -> Bool { 1 <= text.size <= 64 and text.bytes.all(byte => byte >= ' ') }

data RulesFile is Json {
  time_zone: Text,
  always_open: List<Text> = [],
  background: List<Text> = [],
  categories: List<CategoryEntry> = [],
  children: List<ChildEntry>,
  unrestricted_devices: List<Text> = [],
}

data CategoryEntry { name: Name, sites: List<Text>, night_only: Text? = none }

data ChildEntry {
  name: Name,
  devices: List<Text>,
  bedtime: Text,
  daily_minutes: Allowance? = none,
  category_minutes: Map<Text, Allowance> = Map(),
  weekend: WeekendEntry? = none,
}

data WeekendEntry {
  daily_minutes: Allowance? = none,
  category_minutes: Map<Text, Allowance> = Map(),
}

pub type Mistake =
  | unknown_zone(Text)
  | bad_site(Text)
  | bad_device(Text)
  | bad_hours(Text)
  | repeated(Text)
  | unknown_category(Text)
  | minutes_at_night(Text)
  | already_open(site: Text, covered_by: Text)

pub Mistake is Shown {
  fn text(self) -> LogLine {
    match self {
      :unknown_zone(name) => "{name} isn't a time zone such as Europe/London"
      :bad_site(name) => "{name} isn't a site name such as example.com"
      :bad_device(name) => "{name} isn't a device name such as 3c:22:fb:01:02:03"
      :bad_hours(text) => "{text} isn't two different times such as 20:30-07:00"
      :repeated(name) => "{name} is listed twice"
      :unknown_category(name) => "{name} has minutes, but isn't a category"
      :minutes_at_night(name) => "{name} has minutes, but a night_only category isn't timed"
      :already_open(site, covered_by) => "{site} can't be limited while {covered_by} is always open"
    }
  }
}

// `settings.json_file` won't do, since a setting can make it skip a misspelled field.
pub fn load(file: Path) -> Household { json.decode_strict<RulesFile>(io.read(file)).to_household() }

fn RulesFile.to_household(self) -> Household {
  home = tzdata.load(@time_zone) else fail Mistake.unknown_zone(@time_zone)
  lists = @directory()
  children = @children.map(entry => entry.to_child(@categories))
  Household {
    home,
    directory: lists,
    owners: @owners(children),
    children,
    timed_categories: @categories.filter(it => it.night_only is none).map(it => Text(it.name)),
  }
}

fn RulesFile.directory(self) -> Directory {
  var lists = Directory {
    always_open: read_sites(@always_open),
    background: read_sites(@background),
  }

  var names = Set<Text>()
  for entry in @categories {
    if not names.add(entry.name) { fail Mistake.repeated(entry.name) }
    category = Category {
      name: entry.name,
      night_only: entry.night_only.map(text => read_hours(text)),
    }

    for name in entry.sites { add_site(edit lists, read_site(name), category) }
  }

  lists
}

fn add_site(edit lists: Directory, site: Site, take category: Category) {
  name = Text(site)
  if site.domains().first_where(domain => lists.always_open.has(domain)) is some(domain) {
    fail Mistake.already_open(name, domain)
  }

  if lists.categories.has(name) { fail Mistake.repeated(name) }
  lists.categories[name] = category
}

// `children` has one for each of the file's entries.
fn RulesFile.owners(self, children: [Child]) -> Map<Device, Owner> {
  var owners = Map<Device, Owner>(), names = Set<Text>()
  add_devices(edit owners, @unrestricted_devices, :unrestricted)
  for at, entry in @children {
    if not names.add(entry.name) { fail Mistake.repeated(entry.name) }
    add_devices(edit owners, entry.devices, :child(children[at]))
  }

  owners
}

fn ChildEntry.to_child(self, categories: [CategoryEntry]) -> Child {
  // Nothing in a weekend reaches the other days.
  claim if succeeds {
    result.name == @name
      and result.usual.daily == @daily_minutes
      and identical(result.usual.categories, @category_minutes)
  }

  // A weekend has each number that it names, and is otherwise like any other day.
  claim if succeeds {
    result.weekend.bedtime == result.usual.bedtime
      and result.weekend.daily == (@weekend?.daily_minutes else @daily_minutes)
      and every category: Text {
        result.weekend.categories.get(category)
          == if @weekend is some(entry) and entry.category_minutes.has(category) {
            entry.category_minutes.get(category)
          } else {
            @category_minutes.get(category)
          }
      }
  }

  changes = @weekend else WeekendEntry {}
  check_timed(@category_minutes, categories)
  check_timed(changes.category_minutes, categories)
  usual = Limits {
    bedtime: read_hours(@bedtime),
    daily: @daily_minutes,
    categories: @category_minutes,
  }

  var weekend = Limits { ..usual, daily: changes.daily_minutes else usual.daily }
  for name, minutes in changes.category_minutes { weekend.categories[name] = minutes }
  Child { name: @name, usual: Frozen.of(usual), weekend: Frozen.of(weekend) }
}

fn check_timed(minutes: Map<Text, Allowance>, categories: [CategoryEntry]) {
  for name, _ in minutes {
    category =
      categories.first_where(entry => entry.name == name) else fail Mistake.unknown_category(name)
    if category.night_only is not none { fail Mistake.minutes_at_night(name) }
  }
}

fn add_devices(edit owners: Map<Device, Owner>, names: [Text], owner: Owner) {
  for name in names {
    device = Device.read(name) else fail Mistake.bad_device(name)
    if owners.has(device) { fail Mistake.repeated(name) }
    owners[device] = owner
  }
}

fn read_hours(text: Str) -> Hours { Hours.read(text) else fail Mistake.bad_hours(text) }

fn read_site(name: Str) -> Site { Site.read(name) else fail Mistake.bad_site(name) }

fn read_sites(names: [Text]) -> Set<Text> { Set.of(names.map(name => Text(read_site(name)))) }
