// How a verdict is put: as a code for the router, and as a sentence for the child.
import ./verdict { Reason, Verdict }

pub table code(reason: Reason) -> Str {
  :always_open    => "always-open"
  :unknown_device => "unknown-device"
}

pub fn sentence(verdict: Verdict) -> Text {
  match verdict.reason {
    :always_open => "This site is always open."
    :unknown_device => "This device isn't on the family's list. Ask a parent to add it."
  }
}
