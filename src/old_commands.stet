// Runs the commands that an earlier build left in its log, when DATA_NEW_RULES is set. Each has to
// do just what it did then (rule 12), and nobody is waiting for its answer.
//
// Each `run_before_…` function handles what the next build changed, and passes the rest on to that
// build's function. The newest passes it to today's rules.
import ./journal { Logged }
import ./ledger { EntryId }
import ./mine { Command, Mine }
import ./old_snapshots
import ./points { Points }
import ./refusal { Refusal }
import ./snapshot { PointState }
import ./values { Name, Stamp }

pub fn run(edit mine: Mine, stamp: Stamp, logged: Logged) fails Refusal {
  match logged {
    :command(_) | :shrink => panic("that isn't an earlier build's command")
    :before_matches(command) => run_before_matches(edit mine, stamp, command)
    :before_strikes(command) => run_before_strikes(edit mine, stamp, command)
    :before_closure_limit(command) => run_before_closure_limit(edit mine, stamp, command)

    // Before closures were numbered, these four had no ticket or number.
    :set_model(model, bucket) => mine.restore_model(model, bucket)
    :revise(name, blast) => mine.stope(name).revise(blast)
    :close(name, point, reason) => set_point(edit mine.stope(name).points, point, :closed(reason))
    :reopen(name, point) => set_point(edit mine.stope(name).points, point, :open)

    :add_stope(name, blast) => run_before_closure_limit(edit mine, stamp, :add_stope(name, blast))
    :add_point(name, point) => run_before_closure_limit(edit mine, stamp, :add_point(name, point))
    :report(ticket, name, report) => {
      run_before_closure_limit(edit mine, stamp, :report(ticket, name, report))
    }
    :correct(ticket, name, correction) => {
      run_before_closure_limit(edit mine, stamp, :correct(ticket, name, correction))
    }
  }
}

// A report could be struck even if a CORRECT matched it.
fn run_before_matches(edit mine: Mine, stamp: Stamp, command: Command) fails Refusal {
  if command is :strike(ticket, name, strike) {
    _ = mine.stope(name).strike_even_if_matched(stamp, ticket, strike)
  } else {
    _ = mine.execute(stamp, command)
  }
}

// A report didn't keep the number of its plan.
fn run_before_strikes(edit mine: Mine, stamp: Stamp, command: Command) fails Refusal {
  run_before_matches(edit mine, stamp, command)
  if command is :report(ticket, name, _) {
    mine.stope(name).forget_plan_of(EntryId { by: stamp.by, ticket })
  }
}

// A person could have any number of closures on a point.
fn run_before_closure_limit(edit mine: Mine, stamp: Stamp, command: Command) fails Refusal {
  if command is :close(name, point, reason) {
    _ = mine.stope(name).points.close_without_limit(point, stamp.by, reason)
  } else {
    run_before_strikes(edit mine, stamp, command)
  }
}

// Replaces a point's one reason, or opens it, and numbers the closures afresh. Such commands come
// before any of this build's, so nobody has seen the numbers yet.
fn set_point(edit points: Points, changed: Name, state: PointState) fails Refusal {
  if not points.has(changed) { fail Refusal.unknown_point }
  var states = Map.of(points.all.keys(), point => (point, PointState.open))
  for closure in points.closures { states[closure.point] = :closed(closure.reason) }
  states[changed] = state

  points = Points.new()
  for point, each_state in states { old_snapshots.add_point(edit points, point, each_state) }
}
