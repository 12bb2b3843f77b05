// What the server decides about one question. Times are in seconds from when it was asked.

// Even an answer that won't change is reused only this long, so a parent's edits soon take effect.
pub const max_reuse = 60

pub type Reason = always_open | unknown_device

pub table allows(reason: Reason) -> Bool {
  :always_open    => true
  :unknown_device => false
}

pub data Verdict {
  reason: Reason,
  time_left: Int?,  // This is none if nothing limits it.
  reuse: Int,
}

pub const always_open = Verdict { reason: :always_open, time_left: none, reuse: max_reuse }
pub const unknown_device = Verdict { reason: :unknown_device, time_left: 0, reuse: max_reuse }
