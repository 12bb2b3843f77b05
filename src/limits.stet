// A child's limits for one day, and which of them a gift raises.
import ./hours { Hours }
import ./meter { Allowance }
import ./usage { Gift }

// What the parent allows one child on one day.
pub data Limits { bedtime: Hours, daily: Allowance?, categories: Map<Text, Allowance> }

// A gift raises the total and the named category, wherever there's such a limit. Returns none if
// there's neither.
pub fn Limits.gift(self, minutes: Allowance, named: Text?) -> Gift? {
  spec has_category = named is some(it) and @categories.has(it)
  claim if result is some(given) {
    given.minutes == minutes
      and given.raises_total == (@daily is not none)
      and given.category == if has_category { named } else { none }
  }

  claim (result is none) == (@daily is none and not has_category)

  category = if named is some(name) and @categories.has(name) { named } else { none }
  if @daily is none and category is none { return none }
  Gift { minutes, raises_total: @daily is not none, category }
}
