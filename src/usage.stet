// What one child has used and been given in one day, on all of their devices together.
import time { UnixSeconds }
import ./meter { Allowance, Meter }

// A minute with both a game and a video in it counts once in `total`, and once in each category.
pub data Usage { total: Meter = Meter {}, categories: Map<Text, Meter> = Map() }

// Extra minutes for the day's total, for one category, or for both.
pub data Gift { minutes: Allowance, raises_total: Bool, category: Text? }

pub fn Usage.meter_for(self, category: Str) -> Meter {
  claim if @categories.has(category) {
    result == @categories[category]
  } else {
    result.minutes == 0 and result.latest_start is none and result.given == 0
  }

  @categories.get(category) else Meter {}
}

pub spec fn Usage.has_no_minute_after(self, now: UnixSeconds) -> Bool {
  not @total.starts_after(now) and every name: Text { not @meter_for(name).starts_after(now) }
}

pub fn Usage.after_request(self, category: Text?, now: UnixSeconds) -> Usage {
  claim result.total == @total.after_request(now)
  claim every name: Text {
    result.meter_for(name)
      == if category == some(name) { @meter_for(name).after_request(now) } else { @meter_for(name) }
  }

  // It changes nothing exactly when the request is paid for.
  claim (result == self) == (@paid_seconds(category, now) > 0)

  var usage = Usage { ..self, total: @total.after_request(now) }
  if category is some(name) { usage.categories[name] = @meter_for(name).after_request(now) }
  usage
}

pub spec fn Usage.has_same_gifts(self, was: Usage) -> Bool {
  @total.given == was.total.given
    and every name: Text { @meter_for(name).given == was.meter_for(name).given }
}

pub spec fn Usage.is_raised_from(self, was: Usage, gift: Gift) -> Bool {
  @total == (if gift.raises_total { was.total.after_gift(gift.minutes) } else { was.total })
    and every name: Text {
      earlier = was.meter_for(name)
      @meter_for(name)
        == if gift.category == some(name) { earlier.after_gift(gift.minutes) } else { earlier }
    }
}

pub fn Usage.after_gift(self, gift: Gift) -> Usage {
  claim result.is_raised_from(self, gift)

  var usage = copy self
  if gift.raises_total { usage.total = @total.after_gift(gift.minutes) }
  if gift.category is some(name) {
    usage.categories[name] = @meter_for(name).after_gift(gift.minutes)
  }

  usage
}

// Returns how long further requests of this kind would cost nothing.
pub fn Usage.paid_seconds(self, category: Text?, now: UnixSeconds) -> Size {
  claim result <= @total.paid_seconds(now)
  claim if category is some(name) { result <= @meter_for(name).paid_seconds(now) }

  name = category else return @total.paid_seconds(now)
  min(@total.paid_seconds(now), @meter_for(name).paid_seconds(now))
}

pub spec fn Usage.is_carried_over_from(self, eve: Usage) -> Bool {
  @total.is_carried_over_from(eve.total)
    and every name: Text { @meter_for(name).is_carried_over_from(eve.meter_for(name)) }
}

pub fn Usage.next_day(self) -> Usage {
  claim result.is_carried_over_from(self)

  var usage = Usage { total: @total.next_day() }
  for name, category_meter in @categories { usage.categories[name] = category_meter.next_day() }
  usage
}
