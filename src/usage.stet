// What one child has used in one day, on all of their devices together.
import time { UnixSeconds }
import ./meter { Meter }

pub data Usage { total: Meter = Meter {} }

pub fn Usage.after_request(self, now: UnixSeconds) -> Usage {
  Usage { total: @total.after_request(now) }
}

pub fn Usage.next_day(self) -> Usage { Usage { total: @total.next_day() } }
