// What the engine writes to disk for each command, and how that's run: at once, and again after a
// crash.
//
// A later build may be started on this one's log, and has to do just what this one did. So a change
// to which commands are accepted, or to what one does, has to add these (rule 12):
//
// 1. A `before_…` case below, which takes over the name that `command` is saved under. Give
//    `command` a name that has never been used, and run `stet accept`.
// 2. A function in src/old_commands.stet, which runs that case by the old rules.
// 3. The last build's data in src/scenes/earlier_data.tests, and a test of it in upgrades.tests.
import bytes { Bytes }
import ./ledger { Correction, Report }
import ./mine { Answer, Command, Mine }
import ./old_commands
import ./refusal { Refusal }
import ./stope { Blast }
import ./values { BucketKilograms, Name, Reason, Stamp, Ticket }

pub data Stamped { stamp: Stamp, command: Logged }
pub Stamped is Bytes

pub type Logged =
  | command(Command)
  | shrink  // It frees spare memory, and changes nothing.
  // Only earlier builds wrote the rest. The newest are first.
  | before_matches(Command)
  | before_strikes(Command)
  | before_closure_limit(Command)
  // Before closures were numbered, each command had a case of its own.
  | set_model(model: Name, bucket: BucketKilograms)
  | add_stope(stope: Name, blast: Blast)
  | revise(stope: Name, blast: Blast)
  | add_point(stope: Name, point: Name)
  | report(ticket: Ticket, stope: Name, report: Report)
  | correct(ticket: Ticket, stope: Name, correction: Correction)
  | close(stope: Name, point: Name, reason: Reason)
  | reopen(stope: Name, point: Name)

// These are the names that are on disk, so they can't change. Each was chosen while its case was
// the one that was written, which is why two obsolete cases are saved as "latest" and "current".
pub Logged is Bytes {
  command as "with_matches"
  before_matches as "with_strikes"
  before_strikes as "latest"
  before_closure_limit as "current"
}

pub fn run(edit mine: Mine, stamped: Stamped) -> Answer fails Refusal {
  match stamped.command {
    :command(command) => return mine.execute(stamped.stamp, command)
    :shrink => mine.shrink()
    else => old_commands.run(edit mine, stamped.stamp, stamped.command)
  }

  :done
}
