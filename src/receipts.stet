// Remembers when each of a parent's recent messages was carried out, so that a repeat isn't.
import time
import server/store

pub const repeat_window = 10m

// A change that's dated further ahead than this makes nothing a repeat.
const max_ahead = 48h

// This is far longer than the window, in case the clock is set back or a copy waits for the disk.
const kept_for = 24h

// Each new receipt clears away up to this many old ones, so that no change is large.
const max_cleared = 100

// The SHA-256 hash of a message's words, without its key.
pub type Fingerprint = [u8; 32]

data Receipt { at: Moment }
data ReceiptIndexes { at: store.Index<Moment> }

ReceiptIndexes is store.Indexes<Fingerprint, Receipt> {
  fn add_keys(edit self, _fingerprint: Fingerprint, receipt: Receipt) { @at.add(receipt.at) }
}

pub type Receipts {
  rows: store.Table<Fingerprint, Receipt, store.InMemory, ReceiptIndexes> = store.Table(),

  // When each gift was last made on each day. Like the days, these are kept for good, so that a
  // clock that jumps to another date and back doesn't let a gift count twice.
  gifts: store.Table<(Fingerprint, time.Date), Receipt> = store.Table(),
}

pub Receipts is store.Tables

pub fn Receipts.new() -> Receipts { Receipts {} }

// A time in the next two days is recent too, or setting the clock back would let a gift count
// twice.
pub fn is_recent(carried_out: Moment, now: Moment) -> Bool {
  claim result
    == (not is_days_ahead(carried_out, now) and now.micros() < carried_out.micros() + 600_000_000)

  now - carried_out < repeat_window and can_be_repeated(carried_out, now)
}

pub fn can_be_repeated(carried_out: Moment, now: Moment) -> Bool { carried_out - now <= max_ahead }

pub spec fn is_days_ahead(carried_out: Moment, now: Moment) -> Bool {
  carried_out.micros() > now.micros() + 48 * 3600 * 1_000_000
}

pub fn Receipts.time_of(self, fingerprint: Fingerprint) -> Moment? { @rows.get(fingerprint)?.at }

pub fn Receipts.time_of_gift(self, fingerprint: Fingerprint, day: time.Date) -> Moment? {
  @gifts.get((fingerprint, day))?.at
}

// Whether these words were carried out recently, either the last time or as a gift for `today`.
pub fn Receipts.is_repeat(self, fingerprint: Fingerprint, today: time.Date, now: Moment) -> Bool {
  (@time_of(fingerprint) is some(then) and is_recent(then, now))
    or (@time_of_gift(fingerprint, today) is some(given) and is_recent(given, now))
}

// Whether no gift's receipt has changed but, at most, the one for these words and this day.
pub spec fn Receipts.remembers_other_gifts(
  self,
  was: Receipts,
  fingerprint: Fingerprint,
  day: time.Date,
) -> Bool {
  identical(@gifts, was.gifts) or @gifts.differs_only_at(was.gifts, (fingerprint, day))
}

pub spec fn Receipts.remembers_recent(self, was: Receipts, now: Moment) -> Bool {
  every fingerprint: Fingerprint {
    if was.rows.row(fingerprint) is some(receipt)
        and now.micros() < receipt.at.micros() + 600_000_000
        and not is_days_ahead(receipt.at, now) {
      @rows.row(fingerprint) == some(receipt)
    }
  }
}

pub fn Receipts.add(edit self, fingerprint: Fingerprint, now: Moment) {
  claim @time_of(fingerprint) == some(now)
  claim if not ((old self).time_of(fingerprint) is some(then) and is_recent(then, now)) {
    @remembers_recent(old self, now)
  }

  for oldest in @rows.all_by(it => it.at).limit(max_cleared).keys() {
    if @time_of(oldest) is some(at) and now - at > kept_for { @rows.remove(oldest) }
  }

  @rows.put(fingerprint, Receipt { at: now })
}

pub fn Receipts.add_gift(edit self, fingerprint: Fingerprint, day: time.Date, now: Moment) {
  @gifts.put((fingerprint, day), Receipt { at: now })
}

test "receipts are cleared away after a day" {
  var receipts = Receipts()
  for hour in 0..100 { receipts.add([u8(hour); 32], Moment.epoch() + 1h * hour) }

  expect receipts.rows.size() == 25 and receipts.time_of([75; 32]) == Moment.epoch() + 75h
}
