// The datagrams that a parent and the server exchange. README.md describes them.
import sha256
import ./household { Child, Household }
import ./limits { Limits }
import ./meter { Allowance, Meter }
import ./protocol { Id, KeyHash, Problem, max_datagram_size }
import ./receipts { Fingerprint }
import ./usage { Usage }

// A message's first four words are its verb, its id, the key and the child.
pub table Verb | word: Str | min_words: Int | max_words: Int {
  status       | "STATUS"  | 4              | 4
  give         | "GIVE"    | 5              | 6
  pause        | "PAUSE"   | 5              | 5
  resume       | "RESUME"  | 4              | 4
}

// A message that has the parent's key. Its `details` are the words after the child. They're read
// later, since a repeat gets OK even if the rules no longer have what it names.
pub data Message { verb: Verb, child: Child, details: List<List<u8>>, fingerprint: Fingerprint }

pub type Minutes = Int where 1 <= it <= 1440

// What a message asks to have changed. Which limits a gift raises depends on the day.
pub type Order = give(minutes: Minutes, category: Text?) | pause(Minutes) | resume

// What came of an order. A repeat changes nothing, and nor does a gift with no limit to raise.
pub type Effect = changed | repeat | no_limit

// Returns none for a datagram that isn't meant as a parent's message.
pub fn heading_of(datagram: [u8]) -> (Verb, Id)? {
  spec words = datagram.word_list()
  claim if result is some((verb, tag)) {
    words.size >= 2 and words[0] == verb.word.bytes and words[1] == tag.bytes
  }

  [first, id, ..] = datagram.words().list()[..] else return none
  (try Verb.all.first_where(verb => first == verb.word), try Id.of(try id.utf8()))
}

pub fn parse(verb: Verb, datagram: [u8], key_hash: KeyHash?, household: Household) -> Message
    fails Problem {
  spec sent = datagram.word_list()
  claim if not (verb.min_words <= sent.size <= verb.max_words) {
    fails :malformed
  } else if key_hash != some(sha256.sha256(sent[2])) {
    fails :wrong_key
  } else if succeeds {
    result.verb == verb
      and sent[3] == as_word(result.child.name).bytes
      and any listed in household.children { identical(listed, result.child) }
  } else {
    fails :unknown_child
  }

  words = datagram.words().list()
  if not (verb.min_words <= words.size <= verb.max_words) { fail :malformed }
  if not sha256.constant_time_eq(sha256.sha256(words[2]), key_hash else fail :wrong_key) {
    fail :wrong_key
  }

  child = household.children.first_where(it => words[3] == as_word(it.name))
  Message {
    verb,
    child: child else fail :unknown_child,
    details: words[4..].map(word => copy word),
    fingerprint: sha256.sha256((words[..2] + words[3..]).join(" ")),  // The key is left out.
  }
}

// Returns none if the message changes nothing.
pub fn Message.order(self, categories: [Text]) -> Order? fails Problem {
  claim match @verb {
    :status => succeeds and result is none
    :give => if succeeds { result is some(:give(_, _)) }
    :pause => if succeeds { result is some(:pause(_)) }
    :resume => succeeds and result is some(:resume)
  }

  match @verb {
    :status => none
    :give => :give(@minutes(), @category(categories))
    :pause => :pause(@minutes())
    :resume => :resume
  }
}

fn Message.minutes(self) -> Minutes fails Problem {
  Minutes.of(@details[0].to_u64() else fail :bad_minutes) else fail :bad_minutes
}

fn Message.category(self, categories: [Text]) -> Text? fails Problem {
  word = try @details.get(1)
  name = categories.first_where(it => word == as_word(it)) else fail :unknown_category
  name
}

// A word is compared with this, and never decoded, so each name has just one spelling.
fn as_word(name: Str) -> Text { name.replace("%", "%25").replace(" ", "%20") }

pub fn day_line(
  id: Id,
  limits: Limits,
  categories: [Text],
  usage: Usage,
  seconds_paused: Int,
) -> Text {
  var line = "OK {id} paused={seconds_paused}{tally("total", usage.total, limits.daily)}"
  var size_if_cut = line.size
  for name in categories {
    line.add(tally(name, usage.meter_for(name), limits.categories.get(name)))
    if line.size + "\n".size > max_datagram_size { return "{line[..size_if_cut]} more\n" }
    if line.size + " more\n".size <= max_datagram_size { size_if_cut = line.size }
  }

  "{line}\n"
}

fn tally(name: Str, used: Meter, limit: Allowance?) -> Text {
  allowed = if limit is some(allowance) { "{used.allowance_with_gifts(allowance)}" } else { "-" }
  " {as_word(name)}={used.minutes}/{allowed}"
}
