// The parent's lists of sites. A listed name covers itself and every name under it.
import ./sites { Site }

pub data Directory { always_open: Set<Text> = Set() }

pub fn Directory.is_always_open(self, site: Site) -> Bool {
  site.domains().any(domain => @always_open.has(domain))
}
