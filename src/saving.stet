// Takes each job from `handoff` to the store, and writes the log.
//
// This runs on the saving core, and may wait for the disk for any length of time.
import queue
import tasks
import zone { Zone }
import server/mailbox
import server/rules
import server/saved_state
import ./changes { carry_out, charge }
import ./deciding { Decided }
import ./directory { Activity }
import ./handoff { Job, Jobs, Outcome, Saved }
import ./household { Child }
import ./messages { Effect, Message, Order }
import ./state { State, database }

// Returns once `handoff.stop` has been called.
pub fn serve(home: Zone) {
  _ = tasks.all(
    () => mailbox.serve_each(Jobs, job => perform(home, job)),
    () => while queue.pop(handoff.log_lines) is :ok(line) { Log.line(line) },
  )
}

fn perform(home: Zone, job: Job) -> Outcome {
  // What's saved is this job, once, and the outcome is that save's.
  claim before save_charge(its_home, child, activity) {
    identical(its_home, home) and identical(job, :charge(child, activity))
  }

  claim before save_order(its_home, message, order, on_arrival) {
    identical(its_home, home) and identical(job, :order(message, order, on_arrival))
  }

  claim save_charge.calls.size + save_order.calls.size <= 1
  claim match result {
    :decided(decided) => save_charge returned decided
    :ordered(effect) => save_order returned effect
    :failed(_) => save_charge failed _ or save_order failed _
  }

  // Whoever gets the outcome finds the change in `Saved`, which shows only what's on disk.
  claim after save_charge returned _ { saved_state.Database<State>.state called }
  claim after save_order returned _ { saved_state.Database<State>.state called }
  claim after saved_state.Database<State>.state returned _ { Saved.publish called }
  claim before Saved.publish(state) {
    last saved_state.Database<State>.state(_) returned saved and identical(state, saved)
  }

  outcome: Outcome = {
    match job {
      :charge(child, activity) => :decided(save_charge(home, child, activity))
      :order(message, order, on_arrival) => :ordered(save_order(home, message, order, on_arrival))
    }
  } catch e {
    :failed(e)
  }

  Saved.publish(database.state())
  outcome
}

// Returns what `charge` decided, once that's on disk.
fn save_charge(home: Zone, child: Child, activity: Activity) -> Decided {
  claim before charge(_, its_home, who, what) {
    identical(its_home, home) and identical(who, child) and what == activity
  }

  claim if succeeds {
    charge returned result and saved_state.Database<State>.change<Decided> returned result
  } else {
    saved_state.Database.change failed _
  }

  // A charge first waits for the saves before it, and no other change can save something else.
  claim before charge(_, _, _, _) { wait_for_earlier_saves returned _ }
  claim saved_state.Database.change.calls.size <= 2

  wait_for_earlier_saves()
  database.change(rules.no_caller(), (state, _) => {
    // What the store saves is what `charge` left.
    claim any charge(left) returned given { given == result and identical(left, state) }

    charge(edit state, home, child, activity)
  })
}

// Without this, a router's retries would run up a minute every minute for as long as the disk hung.
fn wait_for_earlier_saves() {
  claim if succeeds { saved_state.Database.change returned _ }

  database.change(rules.no_caller(), (state, _) => {
    claim identical(state, old state)
  })
}

// Returns what `carry_out` did, once that's on disk.
fn save_order(home: Zone, message: Message, order: Order, on_arrival: Moment?) -> Effect {
  claim if succeeds {
    saved_state.Database.change returned _ and carry_out returned result
  }

  claim saved_state.Database.change.calls.size <= 1
  claim before carry_out(_, its_home, its_message, its_order, its_on_arrival, _) {
    identical(its_home, home)
      and identical(its_message, message)
      and its_order == order
      and its_on_arrival == on_arrival
  }

  database.change(rules.no_caller(), (state, _) => {
    // What the store saves is what `carry_out` left.
    claim any carry_out(left, _, _, _, _, now) returned given {
      given == result and identical(left, state) and Clock.now returned now
    }

    carry_out(edit state, home, message, order, on_arrival, Clock.now())
  })
}
