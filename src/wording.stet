// How a verdict is put: as a code for the router, and as a sentence for the child.
import ./hours { format_time }
import ./verdict { Reason, Verdict }

pub table code(reason: Reason) -> Str {
  :always_open         => "always-open"
  :unrestricted        => "unrestricted"
  :until_bedtime(_)    => "until-bedtime"
  :daily_left          => "daily-left"
  :category_left(_)    => "category-left"
  :night(_, _)         => "night"
  :unknown_device      => "unknown-device"
  :paused(_)           => "paused"
  :bedtime(_)          => "bedtime"
  :daily_used_up       => "daily-used-up"
  :category_used_up(_) => "category-used-up"
  :night_only(_, _)    => "night-only"
}

pub fn sentence(verdict: Verdict) -> Text {
  match verdict.reason {
    :always_open => "This site is always open."
    :unrestricted => "This device has no limits."
    :until_bedtime(bedtime) => "This is open until bedtime, at {format_time(bedtime.from)}."
    :daily_left => "You have {minutes_left(verdict)} left today."
    :category_left(name) => "You have {minutes_left(verdict)} left for {name} today."
    :night(name, night) => "This is open for {name} until {format_time(night.until)}."
    :unknown_device => "This device isn't on the family's list. Ask a parent to add it."
    :paused(until) => "A parent has paused your internet until {format_time(until)}."
    :bedtime(bedtime) => "It's bedtime. You can go online again at {format_time(bedtime.until)}."
    :daily_used_up => "You have no more time online today."
    :category_used_up(name) => "You have no more time for {name} today."
    :night_only(name, night) => "The time for {name} is at night, from {format_time(night.from)}."
  }
}

// A minute that has begun still counts, as on a kitchen timer.
fn minutes_left(verdict: Verdict) -> Text {
  seconds = verdict.time_left else panic("an allowance limits the time")
  if seconds < 60 { return "less than a minute" }
  seconds.ceil_div(60).with_noun("minute", "minutes")
}
