// ROUTER_KEY=KEY timeleft --listen HOST:PORT --rules FILE [--data FOLDER]
//
// A UDP server that tells a home router whether a child's device may reach a site.
import cli
import io
import net
import serving
import settings
import system
import tasks
import server/config
import server/saved_state
import ./answering
import ./household { Household }
import ./protocol { KeyHash }
import ./rules_file
import ./state { State, database }

// The saved minutes change only through `charge`, whose claims say how.
claim never uses saved_state.Database.change except [answering.answer_child]
claim never uses State.record except [answering.charge]

// Nothing is sent but the replies.
claim never uses Udp except [net.listen_udp, Udp.receive, respond]

// A longer datagram is dropped. This just fits the longest question with the longest key.
const max_datagram_size = 1024
const max_key_size = 665

// These answer the questions that don't wait for the disk, however many others do.
const spare_tasks = 256

data Options is cli.Cli {
  listen: net.Address,  // where the router sends its questions
  rules: cli.File,      // the household's rules, in JSON
  data: cli.File?,      // the folder that keeps the minutes used (data by default)
}

data Datagram { sender: net.Peer, bytes: List<u8> }

fn receive(socket: net.Socket) -> tasks.Next<Datagram> {
  var bytes = List<u8>()
  match Udp.receive(socket, edit bytes, max_datagram_size) {
    :ok(_, sender) => :ok(Datagram { sender, bytes })
    :refused | :timed_out => :not_yet
    :closed | :canceled | :malformed => :done
  }
}

fn respond(socket: net.Socket, household: Household, key_hash: KeyHash, datagram: Datagram) {
  // What's sent is this datagram's reply, to its sender, and no reply is held back.
  claim before Udp.reply(_, to, bytes) {
    identical(to, datagram.sender)
      and any answering.reply_to(its_household, its_hash, question) returned some(reply) {
        identical(its_household, household)
          and its_hash == key_hash
          and question == datagram.bytes
          and bytes == reply.bytes
      }
  }

  claim answering.reply_to returned none or Udp.reply called
  claim never uses Udp except [Udp.reply]

  if answering.reply_to(household, key_hash, datagram.bytes) is some(reply) {
    _ = Udp.reply(socket, datagram.sender, reply)  // If it's lost, the router asks again.
  }
}

// Each question has a task of its own. Returns false if the socket failed.
fn answer_until_canceled(socket: net.Socket, household: Household, key_hash: KeyHash) -> Bool {
  tasks.workers<Datagram>(
    max_tasks: answering.max_waiting(household) + spare_tasks,
    limits: tasks.request_limits,
    () => receive(socket),
    datagram => respond(socket, household, key_hash, datagram),
  )
  tasks.is_canceled()
}

fn serve(address: net.Address, household: Household, key_hash: KeyHash) -> u8 {
  _serving = serving.begin()
  socket = net.listen_udp(address.host, address.port)
  Console.line("listening on {address}")
  was_told_to_stop = tasks.cancel_when(
    () => answer_until_canceled(socket, household, key_hash),
    () => { _ = Signal.wait_for_term() },
  )
  if was_told_to_stop { 0 } else { io.report(1, "timeleft: the socket failed") }
}

// With a key that didn't fit in a question as one word, every site would be blocked.
fn is_sendable(key: Str) -> Bool { key.size <= max_key_size and key.words().count() == 1 }

// The exit code is 2 for a bad option, key or rules file, 3 if the data is in use, 4 if it's
// damaged, and 1 for any other failure.
fn main() -> u8 {
  system.private_file_modes()  // so that this machine's other users can't read what it saves
  options = cli.read<Options>("timeleft")
  household = rules_file.load(options.rules.path()) catch e { return io.report(2, "timeleft: {e}") }
  key_hash = config.secret_hash("ROUTER_KEY")
  if settings.secret("ROUTER_KEY") is some(key) and not is_sendable(key.expose()) {
    return io.report(2, "timeleft: ROUTER_KEY must be one word of at most {max_key_size} bytes")
  }

  data: Path = options.data?.path() else "data"
  with saved_state.Store = database.open_in(data) {
    // This does without `database.upkeep()`, whose scheduled rewrites hold up every answer for as
    // long as the disk takes. They only erase removed rows, and none is ever removed here.
    exit_code = serve(options.listen, household, key_hash)
    database.close()
    exit_code
  }
}
