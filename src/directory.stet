// The parent's lists of sites. A listed name covers itself and every name under it.
import ./hours { Hours }
import ./sites { Site }

// A category with `night_only` hours is for downloads that run while the child sleeps.
pub data Category { name: Text, night_only: Hours? = none }

pub data Directory {
  always_open: Set<Text> = Set(),
  background: Set<Text> = Set(),
  categories: Map<Text, Category> = Map(),
}

// What a request counts as, if its site isn't always open.
pub data Activity { category: Category?, is_background: Bool }

pub type Listing = always_open | limited(Activity)

pub fn Directory.look_up(self, site: Site) -> Listing {
  domains = site.domains()
  if domains.any(domain => @always_open.has(domain)) { return :always_open }
  closest = domains.find_where(domain => @categories.has(domain))

  // A category's site under a background name is real use, as a game on a vendor's domain is.
  chatter = domains.find_where(domain => @background.has(domain))
  :limited(Activity {
    category: closest.map(at => @categories[domains[at]]),
    is_background: chatter is some(at) and at <= (closest else domains.size),
  })
}
