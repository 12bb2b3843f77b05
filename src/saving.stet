// Keeps the disk away from the core that answers.
//
// A call on a file blocks its whole core, and while the store makes one it can't even be read. So a
// second core makes every change and writes the log, and publishes what it has saved.
import error
import queue
import tasks
import zone { Zone }
import server/mailbox
import server/saved_state
import ./answering { Decided }
import ./directory { Activity }
import ./household { Child }
import ./messages { Message, Order }
import ./parenting
import ./state { State, database }

// Both kinds wait in one line, so that they reach the store in the order that they came.
pub type Job = charge(Child, Activity) | carry_out(Message, Order, earlier: Moment?)

pub type Outcome = decided(Decided) | carried_out(Bool) | failed(error.Error)

pub locked port Jobs = mailbox.Mailbox<Job, Outcome>

// What the store had synced when the latest job ended.
pub locked port Saved = Published { state, publish }

pub data Published { latest: Frozen<State> }

pub fn Published.state(self) -> Frozen<State> { @latest }

fn Published.publish(edit self, take state: Frozen<State>) { @latest = state }

pub locked port LogLines = queue.Queue<LogLine> { handle }

// While the disk hangs, any more than this are dropped.
pub const max_log_lines = 1024

fn log_lines(take request: queue.Request<LogLine>) -> queue.Response<LogLine> {
  LogLines.handle(request)
}

// Logs without waiting, since the log may be on the bad disk too.
pub fn log(take line: LogLine) { _ = queue.try_put(log_lines, line) }

// Has the second core call `answering.save`, and waits for that.
pub fn charge(child: Child, activity: Activity) -> Decided {
  claim before run(job) { identical(job, :charge(child, activity)) }
  claim if succeeds { run returned :decided(result) } else { run failed _ }

  :decided(decided) = run(:charge(child, activity)) else panic("a charge is decided")
  decided
}

// Has the second core call `parenting.save`, and waits for that.
pub fn carry_out(message: Message, order: Order, earlier: Moment?) -> Bool {
  claim before run(job) { identical(job, :carry_out(message, order, earlier)) }
  claim if succeeds { run returned :carried_out(result) }
  claim run.calls.size <= 1

  :carried_out(had_limit) =
    run(:carry_out(message, order, earlier)) else panic("an order is carried out")
  had_limit
}

fn run(take job: Job) -> Outcome {
  outcome = mailbox.call(Jobs, job)
  if outcome is :failed(e) { fail e }
  outcome
}

// This is the second core's work, until `stop` is called.
pub fn serve(home: Zone) {
  _ = tasks.all(
    () => mailbox.serve_each(Jobs, job => perform(home, job)),
    () => while queue.pop(log_lines) is :ok(line) { Log.line(line) },
  )
}

pub fn stop() {
  Jobs.close()
  queue.close(log_lines)
}

fn perform(home: Zone, job: Job) -> Outcome {
  // What's saved is this job, once, and the outcome is that save's.
  claim before answering.save(its_home, child, activity) {
    identical(its_home, home) and identical(job, :charge(child, activity))
  }

  claim before parenting.save(its_home, message, order, earlier) {
    identical(its_home, home) and identical(job, :carry_out(message, order, earlier))
  }

  claim answering.save.calls.size + parenting.save.calls.size <= 1
  claim match result {
    :decided(decided) => answering.save returned decided
    :carried_out(had_limit) => parenting.save returned had_limit
    :failed(_) => answering.save failed _ or parenting.save failed _
  }

  // Whoever gets the outcome finds the change in `Saved`, which shows only what's on disk.
  claim after answering.save returned _ { saved_state.Database<State>.state called }
  claim after parenting.save returned _ { saved_state.Database<State>.state called }
  claim after saved_state.Database<State>.state returned _ { Saved.publish called }
  claim before Saved.publish(state) {
    last saved_state.Database<State>.state(_) returned saved and identical(state, saved)
  }

  outcome: Outcome = {
    match job {
      :charge(child, activity) => :decided(answering.save(home, child, activity))
      :carry_out(message, order, earlier) =>
        :carried_out(parenting.save(home, message, order, earlier))
    }
  } catch e {
    :failed(e)
  }

  Saved.publish(database.state())
  outcome
}
