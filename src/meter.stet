// Groups scattered requests into minutes of use.
//
// A request starts a minute unless one is running, and the rest of that minute is then paid for.
// Minutes don't follow the clock's, which would charge two for a burst from :59 to :01.
import time { UnixSeconds }

const minute = 60

const max_allowance = 24 * 60

// A day's allowance, in minutes.
pub type Allowance = Int where 0 <= it <= max_allowance, "must be 0 to 1440 minutes"

pub data Meter {
  minutes: u32 = 0,
  latest_start: UnixSeconds? = none,  // when the latest minute began, maybe on an earlier day
  given: Allowance = 0,               // what a parent has added to the day's allowance
}

pub spec fn Meter.is_running(self, now: UnixSeconds) -> Bool {
  @latest_start is some(start) and Int(start) <= Int(now) < Int(start) + 60
}

pub spec fn Meter.starts_after(self, now: UnixSeconds) -> Bool {
  @latest_start is some(start) and Int(start) > Int(now)
}

// Returns what's left of the running minute. One that starts in the future doesn't count, or
// setting the clock back would give free time.
pub fn Meter.paid_seconds(self, now: UnixSeconds) -> Size {
  claim result <= 60 and (result > 0) == @is_running(now)
  claim if result > 0 {
    @latest_start is some(start) and Int(now) + result == Int(start) + 60
  }

  start = @latest_start else return 0
  age = Int(now) - Int(start)
  if 0 <= age < minute { minute - age } else { 0 }
}

pub fn Meter.allowance_with_gifts(self, allowance: Allowance) -> Allowance {
  claim result == min(allowance + @given, 1440)

  min(allowance + @given, max_allowance)
}

pub fn Meter.after_gift(self, minutes: Allowance) -> Meter {
  // Gifts add up until the allowance is 1440, whatever it is in the rules.
  claim every allowance: Allowance {
    min(allowance + result.given, 1440) == min(allowance + @given + minutes, 1440)
  }

  claim result.minutes == @minutes and result.latest_start == @latest_start

  Meter { ..self, given: min(@given + minutes, max_allowance) }
}

// Returns how long the allowance would last if it were used without a break.
pub fn Meter.seconds_left(self, allowance: Allowance, now: UnixSeconds) -> Size {
  // The parent may have lowered the allowance to less than has been used.
  if @minutes > allowance { return 0 }
  (allowance - @minutes) * minute + @paid_seconds(now)
}

pub fn Meter.after_request(self, now: UnixSeconds) -> Meter {
  claim if @is_running(now) {
    result == self
  } else {
    result.minutes == @minutes + 1 and result.latest_start == some(now) and result.given == @given
  }

  if @paid_seconds(now) > 0 {
    self
  } else {
    Meter { ..self, minutes: @minutes + 1, latest_start: now }
  }
}

// A minute that's running at midnight was paid for by the day that it began in. Gifts lapse.
pub fn Meter.next_day(self) -> Meter {
  claim result.is_carried_over_from(self)

  Meter { minutes: 0, latest_start: @latest_start, given: 0 }
}

pub spec fn Meter.is_carried_over_from(self, eve: Meter) -> Bool {
  @minutes == 0 and @given == 0 and @latest_start == eve.latest_start
}
