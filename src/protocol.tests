fn key_hash() -> KeyHash { sha256.sha256("sesame") }

test "any whitespace separates a question's words" {
  question = parse("ASK  7\tsesame Tablet A.org.\r\n", key_hash())
  expect question.device == Device.of("tablet") and Text(question.site) == "a.org"
}

test "bytes that aren't text are refused" {
  expect parse(concat(["ASK 7 sesame tablet a", [255]]), key_hash()) fails :bad_site
  expect id_of(concat(["ASK ", [255]])) is none
}

test "no datagram makes the parser panic" (rest: List<u8>) {
  datagram = concat([each("", "ASK ", "ASK 7 sesame ", "ASK 7 sesame tablet "), rest])
  _ = id_of(datagram)
  _ = parse(datagram, key_hash()) catch _ { return }
}
