// The parent's lists of sites. A listed name covers itself and every name under it.
import ./hours { Hours }
import ./sites { Site }

// A category with `night_only` hours is for downloads that run while the child sleeps.
pub data Category { name: Text, night_only: Hours? = none }

pub data Directory {
  always_open: Set<Text> = Set(),
  background: Set<Text> = Set(),
  categories: Map<Text, Category> = Map(),
}

// What a request counts as, if its site isn't always open.
pub data Activity { category: Category?, is_background: Bool }

pub type Listing = always_open | limited(Activity)

pub fn Directory.look_up(self, site: Site) -> Listing {
  claim (result is :always_open) == any listed in @always_open { site.is_within(listed) }

  // The category is that of the longest listed name that covers the site.
  claim if result is :limited(activity) {
    if activity.category is some(category) {
      any listed, its_category in @categories {
        site.is_within(listed) and its_category == category and every other, _ in @categories {
          if site.is_within(other) { other.size <= listed.size }
        }
      }
    } else {
      every listed, _ in @categories { not site.is_within(listed) }
    }
  }

  // It's chatter if a background name covers it, and no longer name in a category does.
  claim if result is :limited(activity) {
    activity.is_background == any listed in @background {
      site.is_within(listed) and every other, _ in @categories {
        if site.is_within(other) { other.size <= listed.size }
      }
    }
  }

  domains = site.domains()
  if domains.any(domain => @always_open.has(domain)) { return :always_open }
  closest = domains.find_where(domain => @categories.has(domain))
  chatter = domains.find_where(domain => @background.has(domain))
  :limited(Activity {
    category: closest.map(at => @categories[domains[at]]),
    is_background: chatter is some(at) and at <= (closest else domains.size),
  })
}
