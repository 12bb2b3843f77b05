// Remembers when a parent's messages were carried out, and decides which are repeats.
import time
import server/store

pub const repeat_window = 10m

// A change that's dated further ahead than this makes nothing a repeat.
const max_ahead = 48h

// A message's latest receipt is kept far longer than the window, in case the clock is set back or a
// copy waits for the disk.
const kept_for = 24h

// Each new receipt clears away up to this many old ones, so that no change is large.
const max_cleared = 100

// The SHA-256 hash of a message's words, without its key.
pub type Fingerprint = [u8; 32]

data Receipt { at: Moment }
data ReceiptIndexes { at: store.Index<Moment> }

ReceiptIndexes is store.Indexes<Fingerprint, Receipt> {
  fn add_keys(edit self, _fingerprint: Fingerprint, receipt: Receipt) { @at.add(receipt.at) }
}

pub type Receipts {
  // When each message, of any kind, was last carried out. Old ones are cleared away.
  latest: store.Table<Fingerprint, Receipt, store.InMemory, ReceiptIndexes> = store.Table(),

  // When each gift was last made on each day. Like the days, these are kept for good, so that a
  // clock that jumps to another date and back doesn't let a gift count twice.
  gifts: store.Table<(Fingerprint, time.Date), Receipt> = store.Table(),
}

pub Receipts is store.Tables { latest as "rows" }

pub fn Receipts.new() -> Receipts { Receipts {} }

pub fn Receipts.time_of(self, fingerprint: Fingerprint) -> Moment? { @latest.get(fingerprint)?.at }

pub fn Receipts.time_of_gift(self, fingerprint: Fingerprint, day: time.Date) -> Moment? {
  @gifts.get((fingerprint, day))?.at
}

// A message has either just arrived, or has waited for the disk since `time_of` gave this receipt.
pub type Arrival = just_now | before_wait(receipt: Moment?)

// Whether a message with these words is a repeat at `now`, which is on the household's `today`.
pub fn Receipts.is_repeat(
  self,
  fingerprint: Fingerprint,
  arrival: Arrival,
  today: time.Date,
  now: Moment,
) -> Bool {
  claim result == @counts_as_repeat(fingerprint, arrival, today, now)

  if @time_of(fingerprint) is some(then) {
    if is_recent(then, now) { return true }

    // A receipt that has appeared during the wait is a copy's, however long the disk has taken.
    is_from_wait = arrival is :before_wait(receipt) and receipt != some(then)
    if is_from_wait and not is_too_far_ahead(then, now) { return true }
  }

  @time_of_gift(fingerprint, today) is some(given) and is_recent(given, now)
}

// A time in the next two days is recent too, or setting the clock back would let a gift count
// twice.
fn is_recent(carried_out: Moment, now: Moment) -> Bool {
  claim result
    == (not is_days_ahead(carried_out, now) and now.micros() < carried_out.micros() + 600_000_000)

  now - carried_out < repeat_window and not is_too_far_ahead(carried_out, now)
}

fn is_too_far_ahead(carried_out: Moment, now: Moment) -> Bool { carried_out - now > max_ahead }

// Records that a message was carried out. `gift_day` is the day that it raised, if it was a gift.
pub fn Receipts.add(edit self, fingerprint: Fingerprint, gift_day: time.Date?, now: Moment) {
  claim @time_of(fingerprint) == some(now)
  claim if not ((old self).time_of(fingerprint) is some(then) and is_recent(then, now)) {
    @remembers_recent(old self, now)
  }

  for oldest in @latest.all_by(it => it.at).limit(max_cleared).keys() {
    if @time_of(oldest) is some(at) and now - at > kept_for { @latest.remove(oldest) }
  }

  @latest.put(fingerprint, Receipt { at: now })
  if gift_day is some(day) { @gifts.put((fingerprint, day), Receipt { at: now }) }
}

// The rest is for claims. It spells out its own numbers, so that it shares no slip with the code.

spec fn is_days_ahead(carried_out: Moment, now: Moment) -> Bool {
  carried_out.micros() > now.micros() + 48 * 3600 * 1_000_000
}

pub spec fn Receipts.counts_as_repeat(
  self,
  fingerprint: Fingerprint,
  arrival: Arrival,
  today: time.Date,
  now: Moment,
) -> Bool {
  (@time_of(fingerprint) is some(then)
      and not is_days_ahead(then, now)
      and (now.micros() < then.micros() + 600_000_000
        or (arrival is :before_wait(receipt) and receipt != some(then))))
    or (@time_of_gift(fingerprint, today) is some(given)
      and not is_days_ahead(given, now)
      and now.micros() < given.micros() + 600_000_000)
}

// Whether no gift's receipt has changed but, at most, the one for these words and this day.
pub spec fn Receipts.remembers_other_gifts(
  self,
  was: Receipts,
  fingerprint: Fingerprint,
  day: time.Date,
) -> Bool {
  identical(@gifts, was.gifts) or @gifts.differs_only_at(was.gifts, (fingerprint, day))
}

pub spec fn Receipts.remembers_recent(self, was: Receipts, now: Moment) -> Bool {
  every fingerprint: Fingerprint {
    if was.latest.row(fingerprint) is some(receipt)
        and now.micros() < receipt.at.micros() + 600_000_000
        and not is_days_ahead(receipt.at, now) {
      @latest.row(fingerprint) == some(receipt)
    }
  }
}

test "receipts are cleared away after a day" {
  var receipts = Receipts()
  for hour in 0..100 {
    receipts.add([u8(hour); 32], none, Moment.epoch() + 1h * hour)
  }

  expect receipts.latest.size() == 25 and receipts.time_of([75; 32]) == Moment.epoch() + 75h
}
