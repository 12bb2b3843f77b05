// All that the two cores share: jobs for the store, what it has saved, and lines for the log.
//
// A call on a file blocks its whole core, and while the store makes one it can't even be read. So
// the answering core posts its changes and log lines here, and the saving core does them and
// publishes what it has saved. Nothing in this module touches the disk.
import error
import queue
import server/mailbox
import ./deciding { Decided }
import ./directory { Activity }
import ./household { Child }
import ./messages { Effect, Message, Order }
import ./state { State }

// Both kinds share one mailbox. Their order isn't promised, and two datagrams that were sent back
// to back can reach the store the other way round.
pub type Job = charge(Child, Activity) | order(Message, Order, on_arrival: Moment?)

pub type Outcome = decided(Decided) | ordered(Effect) | failed(error.Error)

pub locked port Jobs = mailbox.Mailbox<Job, Outcome>

// A job gets this in place of being posted, if too many like it are already waiting.
pub data QueueIsFull {}

pub QueueIsFull is Shown {
  fn text(self) -> LogLine { "too many others are waiting for the disk" }
}

// What the store had synced when the latest job ended.
pub locked port Saved = Published { state, publish }

pub data Published { latest: Frozen<State> }

pub fn Published.state(self) -> Frozen<State> { @latest }

pub fn Published.publish(edit self, take state: Frozen<State>) { @latest = state }

pub locked port LogLines = queue.Queue<LogLine> { handle }

// While the disk hangs, any more than this are dropped.
pub const max_log_lines = 1024

pub fn log_lines(take request: queue.Request<LogLine>) -> queue.Response<LogLine> {
  LogLines.handle(request)
}

// Logs without waiting, since the log may be on the bad disk too.
pub fn log(take line: LogLine) { _ = queue.try_put(log_lines, line) }

// Has the saving core run `changes.charge`, and waits until that's on disk.
pub fn post_charge(child: Child, activity: Activity) -> Decided {
  claim before post(job) { identical(job, :charge(child, activity)) }
  claim if succeeds { post returned :decided(result) } else { post failed _ }

  :decided(decided) = post(:charge(child, activity)) else panic("a charge is decided")
  decided
}

// Has the saving core run `changes.carry_out`, and waits until that's on disk.
pub fn post_order(message: Message, order: Order, on_arrival: Moment?) -> Effect {
  claim before post(job) { identical(job, :order(message, order, on_arrival)) }
  claim if succeeds { post returned :ordered(result) }
  claim post.calls.size <= 1

  :ordered(effect) = post(:order(message, order, on_arrival)) else panic("an order has an effect")
  effect
}

fn post(take job: Job) -> Outcome {
  outcome = mailbox.call(Jobs, job)
  if outcome is :failed(e) { fail e }
  outcome
}

pub fn stop() {
  Jobs.close()
  queue.close(log_lines)
}
