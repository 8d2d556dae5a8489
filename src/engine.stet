// Runs the mine's commands one at a time, and logs each to disk before it's answered.
import error
import logging
import server/state_machine
import ./access { User }
import ./journal { Stamped }
import ./memory
import ./mine { Answer, Command, Query }
import ./refusal { Refusal }
import ./snapshot { State }
import ./values { Stamp }

pub shared port Engine = state_machine.Machine<State, Stamped, Query, Answer, Refusal, Answer?>

// Loads the mine from `folder`, and keeps the engine running for as long as `serve` runs. It fails
// without calling `serve` if the mine leaves too little memory to answer people.
pub fn run(folder: Path, serve: concurrent fn()) {
  state_machine.run(
    Engine,
    folder,
    State.new,
    config: state_machine.Config<Stamped> { may_grow: memory.can_wait },
    execute: (state, stamped) => journal.run(edit state.mine, stamped),
    look_up: (state, query) => state.mine.look_up(query),
    serve: () => {
      if memory.should_shrink() { shrink_mine() }
      memory.check_room_to_start()
      serve()
    },
  )
}

// Frees the mine's spare memory. Only a command can edit the mine, so this is logged as one.
fn shrink_mine() {
  claim before state_machine.execute<State, Stamped>(_, sent) { sent.command is :shrink }

  stamp = Stamp { by: "", at: Clock.now() }
  _ = state_machine.execute(Engine, Stamped { stamp, command: :shrink }) catch failure {
    logging.error("can't free the mine's spare memory", [("error", "{failure}")])
  }
}

pub type Outcome =
  | answered(Answer)
  | refused(Refusal)
  | forbidden
  | unavailable  // Nothing was changed, and the request can be sent again.
  | unconfirmed  // The command may or may not have been saved.

pub fn execute(user: User, command: Command) -> Outcome {
  // The command is tried at most once, and the sender is told what became of it. They're only told
  // that nothing changed if that's known.
  claim submit.calls.size <= 1
  claim match result {
    :answered(answer) => submit returned answer
    :refused(refusal) => any submit(_, _) failed Refusal(given) { given == refusal }
    :forbidden => submit never called
    :unavailable => {
      (submit never called and memory.has_room_for(command) returned false)
        or any submit(_, _) failed error.Error(failure) { failure.effect is :not_applied }
    }
    :unconfirmed => any submit(_, _) failed error.Error(failure) {
      failure.effect is :outcome_unknown
    }
  }

  // What's run and saved is this command, under its sender's name and the time by the clock.
  claim before submit(stamp, submitted) {
    submitted == command
      and stamp.by == user.name
      and any Clock.now returned now { stamp.at == now }
  }

  // It's tried exactly when the sender may run it, and there's room for it.
  claim before submit(_, _) {
    user.may_run(command) and memory.has_room_for(command) returned true
  }

  claim (result is :forbidden) == not user.may_run(command)

  if not user.may_run(command) { return :forbidden }
  if not memory.has_room_for(command) {
    logging.error("can't save a command", [("error", "memory is full, so nothing was saved")])
    return :unavailable
  }

  stamp = Stamp { by: user.name, at: Clock.now() }
  answer = submit(stamp, command) catch e {
    match e {
      Refusal(refusal) => return :refused(refusal)
      error.Error(failure) => {
        logging.error("can't save a command", [("error", "{failure}")])
        return if failure.had_no_effect() { :unavailable } else { :unconfirmed }
      }
    }
  }

  :answered(answer)
}

// Returns once the command is on disk. Claims name this function, since they can't read the failure
// of a generic one.
fn submit(take stamp: Stamp, take command: Command) -> Answer fails Refusal | error.Error {
  claim before state_machine.execute<State, Stamped>(_, sent) {
    sent.stamp == stamp and sent.command == :command(command)
  }

  claim state_machine.execute.calls.size == 1
  claim if succeeds {
    state_machine.execute<State, Stamped, Query, Answer> returned result
  }

  state_machine.execute(Engine, Stamped { stamp, command: :command(command) })
}

pub fn look_up(query: Query) -> Outcome {
  found = state_machine.look_up(Engine, query) catch failure {
    logging.error("can't answer a query", [("error", "{failure}")])
    return :unavailable
  }

  :answered(found else return :refused(:unknown_stope))
}
