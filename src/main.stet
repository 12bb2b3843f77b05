// ROUTER_KEY=KEY [PARENT_KEY=KEY] timeleft --listen HOST:PORT --rules FILE [--data FOLDER]
//
// A UDP server that tells a home router whether a child's device may reach a site.
import cli
import cores
import io
import net
import queue
import serving
import settings
import sha256
import system
import tasks
import server/config
import server/mailbox
import server/saved_state
import server/slots
import ./answering
import ./changes
import ./handoff { Jobs, LogLines, Saved }
import ./household { Household }
import ./messages
import ./parenting
import ./protocol { KeyHash, max_datagram_size }
import ./rules_file
import ./saving
import ./state { State, database }

// The saved minutes change only through `charge` and `carry_out`, whose claims say how.
claim never uses saved_state.Database.change except [saving.save_charge, saving.save_order]
claim never uses State.record except [changes.charge, changes.carry_out]

// The answering core reaches those only by these two jobs, and sees only what they've saved.
claim never uses saving.save_charge except [saving.perform]
claim never uses saving.save_order except [saving.perform]
claim never uses Jobs except [handoff.post_charge, handoff.post_order, saving.serve, handoff.stop]
claim never uses handoff.post_charge except [answering.answer_child]
claim never uses Saved.publish except [saving.perform]

// Only `parenting.reply_to`, which checks the parent's key, leads to these.
claim never uses State.pause except [changes.carry_out]
claim never uses State.resume except [changes.carry_out]
claim never uses changes.carry_out except [saving.save_order]
claim never uses handoff.post_order except [parenting.reply_to]
claim never uses messages.day_line except [parenting.reply_to]

// Nothing is sent but the replies.
claim never uses Udp except [net.listen_udp, Udp.receive, respond]

// With the longest router's key, the longest question just fits in a datagram.
const max_key_size = 665
const max_parent_key_size = 256

// These answer the questions that don't wait for the disk, however many others do.
const spare_tasks = 256

data Options is cli.Cli {
  listen: net.Address,  // where the router sends its questions
  rules: cli.File,      // the household's rules, in JSON
  data: cli.File?,      // the folder that keeps minutes and pauses (data by default)
}

data KeyHashes { router: KeyHash, parent: KeyHash? }

data Datagram { sender: net.Peer, bytes: List<u8> }

// A datagram that's too long is dropped.
fn receive(socket: net.Socket) -> tasks.Next<Datagram> {
  var bytes = List<u8>()
  match Udp.receive(socket, edit bytes, max_datagram_size) {
    :ok(_, sender) => :ok(Datagram { sender, bytes })
    :refused | :timed_out => :not_yet
    :closed | :canceled | :malformed => :done
  }
}

fn respond(socket: net.Socket, household: Household, keys: KeyHashes, datagram: Datagram) {
  // Each kind of datagram is checked against its own key.
  claim before answering.reply_to(its_household, its_hash, question) {
    identical(its_household, household) and its_hash == keys.router and question == datagram.bytes
  }

  claim before parenting.reply_to(its_household, its_hash, message) {
    identical(its_household, household) and its_hash == keys.parent and message == datagram.bytes
  }

  // What's sent is this datagram's reply, to its sender, and no reply is held back.
  claim before Udp.reply(_, to, bytes) {
    identical(to, datagram.sender)
      and ((any answering.reply_to() returned some(reply) { bytes == reply.bytes })
        or (any parenting.reply_to() returned some(reply) { bytes == reply.bytes }))
  }

  claim (answering.reply_to returned none and parenting.reply_to returned none) or Udp.reply called
  claim never uses Udp except [Udp.reply]

  reply = answering.reply_to(household, keys.router, datagram.bytes)
    else parenting.reply_to(household, keys.parent, datagram.bytes)
  if reply is some(line) {
    _ = Udp.reply(socket, datagram.sender, line)  // If it's lost, the sender tries again.
  }
}

// Each question has a task of its own. Returns false if the socket failed.
//
// Keep everything that can reach a disk off this list of ports, the store and the log included. One
// call that hung would block every task on this core.
fn answer_until_canceled(socket: net.Socket, household: Household, keys: KeyHashes) -> Bool
    uses Udp, Clock, tasks, slots.Slots, Jobs, Saved, LogLines {
  tasks.workers<Datagram>(
    max_tasks: answering.max_waiting(household) + parenting.max_waiting + spare_tasks,
    limits: tasks.request_limits,
    () => receive(socket),
    datagram => respond(socket, household, keys, datagram),
  )
  tasks.is_canceled()
}

data SocketFailed {}

fn answer_until_told_to_stop(address: net.Address, household: Household, keys: KeyHashes) {
  socket = net.listen_udp(address.host, address.port)
  Console.line("listening on {address}")
  was_told_to_stop = tasks.cancel_when(
    () => answer_until_canceled(socket, household, keys),
    () => { _ = Signal.wait_for_term() },
  )
  handoff.stop()
  if not was_told_to_stop { fail SocketFailed {} }
}

// Core 0 is the answering core and core 1 the saving core, however few processors there are.
fn serve(address: net.Address, household: Household, keys: KeyHashes) -> u8 {
  claim before saving.serve(home) { identical(home, household.home) }

  _serving = serving.begin()
  with Jobs = mailbox.new(),
      Saved = handoff.Published { latest: database.state() },
      LogLines = queue.Queue<LogLine>.new(handoff.max_log_lines) {
    cores.each(2, core => {
      if core == 0 {
        answer_until_told_to_stop(address, household, keys)
      } else {
        saving.serve(household.home)
      }
    }) catch SocketFailed(_) {
      return io.report(1, "timeleft: the socket failed")
    }
  }

  0
}

// With a key that didn't fit in a question as one word, every site would be blocked.
fn is_sendable(key: Str) -> Bool { key.size <= max_key_size and key.words().count() == 1 }

// Returns none if the key is unset.
fn parent_key_hash(router: KeyHash) -> KeyHash? {
  // `settings.secret` alone would take an empty key for an unset one.
  if Env.get_hidden("PARENT_KEY") is none { return none }
  key = settings.secret("PARENT_KEY")?.expose().exact_bytes() else []
  if not (1 <= key.size <= max_parent_key_size) or key.any(byte => byte.is_space()) {
    fail settings.invalid("PARENT_KEY", "must be one word of at most {max_parent_key_size} bytes")
  }

  hash = sha256.sha256(key)
  if hash == router {
    fail settings.invalid("PARENT_KEY", "must differ from ROUTER_KEY")
  }

  hash
}

// The exit code is 2 for a bad option, key or rules file, 3 if the data is in use, 4 if it's
// damaged, and 1 for any other failure.
fn main() -> u8 {
  system.private_file_modes()  // so that this machine's other users can't read what it saves
  options = cli.read<Options>("timeleft")
  household = rules_file.load(options.rules.path()) catch e { return io.report(2, "timeleft: {e}") }
  router = config.secret_hash("ROUTER_KEY")
  if settings.secret("ROUTER_KEY") is some(key) and not is_sendable(key.expose()) {
    return io.report(2, "timeleft: ROUTER_KEY must be one word of at most {max_key_size} bytes")
  }

  parent = parent_key_hash(router) catch e { return settings.report(e) }
  keys = KeyHashes { router, parent }
  data: Path = options.data?.path() else "data"
  with saved_state.Store = database.open_in(data) {
    // This does without `database.upkeep()`, whose scheduled rewrites hold up every save for as
    // long as the disk takes. They only erase removed rows, and none that's removed here has to be
    // erased.
    exit_code = serve(options.listen, household, keys)
    database.close()
    exit_code
  }
}
