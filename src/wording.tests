fn sentence_with(seconds: Size) -> Text {
  sentence(Verdict { reason: :daily_left, time_left: seconds, reuse: 0 })
}

test sentence_with {
  0  => "You have less than a minute left today."
  59 => "You have less than a minute left today."
  60 => "You have 1 minute left today."
  61 => "You have 2 minutes left today."
}
