// The datagrams that the router and the server exchange. README.md describes them.
import sha256
import ./household { Device }
import ./sites { Site }
import ./verdict { Verdict, allows }
import ./wording

const max_id_size = 32

// The router's tag for a question, which the reply repeats.
pub type Id = Text where 1 <= it.size <= max_id_size, it.bytes.all(byte => byte is '!'..='~')

// The SHA-256 hash of the key that the router sends with each question. Without a key, a child
// could spend a sibling's minutes by asking about the sibling's device.
pub type KeyHash = [u8; 32]

pub data Question { device: Device, site: Site }

// Why a question got neither a yes nor a no.
pub table Problem | code: Str {
  malformed       | "malformed"
  wrong_key       | "wrong-key"
  bad_device      | "bad-device"
  bad_site        | "bad-site"
  not_saved       | "not-saved"
}

// Returns none for a datagram that isn't meant as a question. It gets no reply, since two servers
// that replied to each other's errors would never stop.
pub fn id_of(datagram: [u8]) -> Id? {
  [verb, id, ..] = datagram.words().list()[..] else return none
  if verb != "ASK" { return none }
  Id.of(try id.utf8())
}

pub fn parse(datagram: [u8], key_hash: KeyHash) -> Question fails Problem {
  [_, _, key, device, site] = datagram.words().list()[..] else fail :malformed
  if not sha256.constant_time_eq(sha256.sha256(key), key_hash) { fail :wrong_key }
  Question {
    device: Device.read(device.utf8_lossy()) else fail :bad_device,
    site: Site.read(site.utf8_lossy()) else fail :bad_site,
  }
}

pub fn answer_line(id: Id, verdict: Verdict) -> Text {
  word = if allows(verdict.reason) { "YES" } else { "NO" }
  time_left = if verdict.time_left is some(seconds) { "{seconds}" } else { "-" }
  reason = "{wording.code(verdict.reason)} {wording.sentence(verdict)}"
  "{word} {id} {time_left} {verdict.reuse} {reason}\n"
}

pub fn error_line(id: Id, problem: Problem) -> Text { "ERROR {id} {problem.code}\n" }
