// How a verdict is put: as a code for the router, and as a sentence for the child.
import ./hours { format_time }
import ./verdict { Reason, Verdict }

pub table code(reason: Reason) -> Str {
  :always_open      => "always-open"
  :unrestricted     => "unrestricted"
  :until_bedtime(_) => "until-bedtime"
  :unknown_device   => "unknown-device"
  :bedtime(_)       => "bedtime"
}

pub fn sentence(verdict: Verdict) -> Text {
  match verdict.reason {
    :always_open => "This site is always open."
    :unrestricted => "This device has no limits."
    :until_bedtime(bedtime) => "This is open until bedtime, at {format_time(bedtime.from)}."
    :unknown_device => "This device isn't on the family's list. Ask a parent to add it."
    :bedtime(bedtime) => "It's bedtime. You can go online again at {format_time(bedtime.until)}."
  }
}
