// Site names, and the domains that cover them.

// A site has only one spelling, so that a rule can't be dodged with capitals or a final dot.
pub type Site = distinct Text where is_site(it)

// These limits are DNS's.
const max_site_size = 253
const max_label_size = 63

fn is_site(name: Str) -> Bool {
  name.size <= max_site_size and name.split('.').all(label => is_label(label))
}

fn is_label(label: Str) -> Bool {
  1 <= label.size <= max_label_size
    and label.bytes.all(byte => byte is 'a'..='z' | '0'..='9' | '-' | '_')
}

pub fn Site.read(name: Str) -> Site? { Site.of(name.trim_suffix(".").lower_ascii()) }

// Whether this site is `domain` or is under it, as "a.b.org" is under "b.org" but "ab.org" isn't.
pub spec fn Site.is_within(self, domain: Str) -> Bool {
  name = Text(self)
  at = name.size - domain.size
  domain.size > 0
    and at >= 0
    and name.bytes[at..] == domain.bytes
    and (at == 0 or name[at - 1] == '.')
}

// Returns each name that covers this site, longest first. For "a.b.org" those are "a.b.org",
// "b.org" and "org".
pub fn Site.domains(self) -> List<Text> {
  claim every domain: Text { result.has(domain) == @is_within(domain) }
  claim every i in 0..result.size {
    every j in 0..i { result[j].size > result[i].size }
  }

  name = Text(self)
  var found = List<Text>()
  for at in 0..name.size {
    invariant every domain: Text {
      found.has(domain) == (@is_within(domain) and domain.size > name.size - at)
    }

    if at == 0 or name[at - 1] == '.' { found.push(name[at..]) }
  }

  found
}

expect Site.read("Play.Example.COM.")?.domains() == some(["play.example.com", "example.com", "com"])

test "a name that DNS wouldn't carry isn't a site" {
  name = each("", ".", "a..b", ".a", "a..", "*.a.org", "https://a.org", "a b", "bücher.de")
  expect Site.read(name) is none
}

// A name that was wrongly refused would be blocked, even under an always-open one.
test "a label may have letters, digits, hyphens and underscores, and nothing else" {
  byte = each(0..128)
  allowed = "ABCDEFGHIJKLMNOPQRSTUVWXYZabcdefghijklmnopqrstuvwxyz0123456789-_"
  expect (Site.read("{Char(u8(byte))}a.org") is not none) == allowed.has(u8(byte))
}

test "a site may be as long as DNS allows" {
  expect Site.read("a".repeat(63)) is not none
  expect Site.read("a".repeat(64)) is none
  expect Site.read("{"a.".repeat(126)}a") is not none
  expect Site.read("{"a.".repeat(126)}ab") is none
}
