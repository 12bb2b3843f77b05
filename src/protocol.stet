// The datagrams that the router and the server exchange. README.md describes them.
import sha256
import ./household { Device }
import ./sites { Site }
import ./verdict { Verdict, allows }
import ./wording

pub const max_datagram_size = 1024
const max_id_size = 32

// The router's tag for a question, which the reply repeats.
pub type Id = Text where 1 <= it.size <= max_id_size, it.bytes.all(byte => byte is '!'..='~')

// The SHA-256 hash of the key that the router sends with each question. Without a key, a child
// could spend a sibling's minutes by asking about the sibling's device.
pub type KeyHash = [u8; 32]

// `device` is none if its name isn't valid, which mustn't keep it from an always-open site.
pub data Question { device: Device?, site: Site }

// Why a question got neither a yes nor a no, or a parent's message no OK.
pub table Problem  | code: Str {
  malformed        | "malformed"
  wrong_key        | "wrong-key"
  bad_device       | "bad-device"
  bad_site         | "bad-site"
  unknown_child    | "unknown-child"
  bad_minutes      | "bad-minutes"
  unknown_category | "unknown-category"
  no_limit         | "no-limit"
  not_saved        | "not-saved"
}

// Returns none for a datagram that isn't meant as a question. It gets no reply, since two servers
// that replied to each other's errors would never stop.
pub fn id_of(datagram: [u8]) -> Id? {
  spec words = datagram.word_list()
  claim if words.size >= 2 and words[0] == "ASK".bytes and words[1].utf8() is some(tag) {
    result == Id.of(tag)
  } else {
    result is none
  }

  [verb, id, ..] = datagram.words().list()[..] else return none
  if verb != "ASK" { return none }
  Id.of(try id.utf8())
}

pub fn parse(datagram: [u8], key_hash: KeyHash) -> Question fails Problem {
  spec words = datagram.word_list()
  claim if words.size != 5 {
    fails :malformed
  } else if sha256.sha256(words[2]) != key_hash {
    fails :wrong_key
  } else if words[4].utf8() is some(site_name) and Site.read(site_name) is some(site) {
    succeeds
      and result.site == site
      and result.device == if words[3].utf8() is some(name) { Device.read(name) } else { none }
  } else {
    fails :bad_site
  }

  [_, _, key, device, site] = datagram.words().list()[..] else fail :malformed
  if not sha256.constant_time_eq(sha256.sha256(key), key_hash) { fail :wrong_key }
  Question {
    device: if device.utf8() is some(name) { Device.read(name) } else { none },
    site: Site.read(site.utf8() else fail :bad_site) else fail :bad_site,
  }
}

pub fn answer_line(id: Id, verdict: Verdict) -> Text {
  // Everything that the router acts on is the verdict's, in the order that README.md gives.
  spec start = if allows(verdict.reason) { "YES {id}".bytes } else { "NO {id}".bytes }
  spec left = if verdict.time_left is some(seconds) { " {seconds}".bytes } else { " -".bytes }
  spec rest = " {verdict.reuse} {wording.code(verdict.reason)} ".bytes
  claim result.bytes.starts_with(start + left + rest)

  word = if allows(verdict.reason) { "YES" } else { "NO" }
  time_left = if verdict.time_left is some(seconds) { "{seconds}" } else { "-" }
  reason = "{wording.code(verdict.reason)} {wording.sentence(verdict)}"
  "{word} {id} {time_left} {verdict.reuse} {reason}\n"
}

pub fn error_line(id: Id, problem: Problem) -> Text { "ERROR {id} {problem.code}\n" }
