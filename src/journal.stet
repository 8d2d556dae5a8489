// What the engine writes to disk for each command, and how that's run: at once, and again after a
// crash.
import bytes { Bytes }
import ./mine { Answer, Command, Mine }
import ./old_data
import ./refusal { Refusal }
import ./stope { Blast, Correction, EntryId, Report }
import ./values { BucketKilograms, Name, Reason, Stamp, Ticket }

pub data Stamped { stamp: Stamp, command: Logged }
pub Stamped is Bytes

// Only the first two are written now. The rest are the commands of earlier builds, which are run if
// one of those left them in its log, and DATA_NEW_RULES is set.
pub type Logged =
  | with_matches(Command)
  | shrink  // It frees spare memory, and changes nothing.
  | before_matches(Command)
  | before_strikes(Command)
  | before_closure_limit(Command)
  | set_model(model: Name, bucket: BucketKilograms)
  | add_stope(stope: Name, blast: Blast)
  | revise(stope: Name, blast: Blast)
  | add_point(stope: Name, point: Name)
  | report(ticket: Ticket, stope: Name, report: Report)
  | correct(ticket: Ticket, stope: Name, correction: Correction)
  | close(stope: Name, point: Name, reason: Reason)
  | reopen(stope: Name, point: Name)

pub Logged is Bytes {
  before_matches as "with_strikes", before_strikes as "latest", before_closure_limit as "current"
}

// An earlier build's command has to do just what it did then. Nobody is waiting for its answer.
pub fn run(edit mine: Mine, stamped: Stamped) -> Answer fails Refusal {
  stamp = stamped.stamp
  match stamped.command {
    :shrink => {
      mine.shrink()
      :done
    }
    :before_closure_limit(:close(name, point, reason)) => {
      :closure(mine.stope(name).points.close_without_limit(point, stamp.by, reason))
    }
    :before_strikes(:report(ticket, name, report)) => {
      answer = mine.execute(stamp, :report(ticket, name, report))
      mine.stope(name).forget_plan_of(EntryId { by: stamp.by, ticket })
      answer
    }
    :before_matches(:strike(ticket, name, strike)) => {
      _ = mine.stope(name).strike_even_if_matched(stamp, ticket, strike)
      :done
    }
    :with_matches(command)
      | :before_matches(command)
      | :before_strikes(command)
      | :before_closure_limit(command) => mine.execute(stamp, command)
    :add_stope(name, blast) => mine.execute(stamp, :add_stope(name, blast))
    :add_point(name, point) => mine.execute(stamp, :add_point(name, point))
    :report(ticket, name, report) => mine.execute(stamp, :report(ticket, name, report))
    :correct(ticket, name, correction) => mine.execute(stamp, :correct(ticket, name, correction))
    :set_model(model, bucket) => {
      mine.restore_model(model, bucket)
      :done
    }
    :revise(name, blast) => {
      mine.stope(name).revise(blast)
      :done
    }
    :close(name, point, reason) => {
      old_data.set_point(edit mine.stope(name).points, point, :closed(reason))
      :done
    }
    :reopen(name, point) => {
      old_data.set_point(edit mine.stope(name).points, point, :open)
      :done
    }
  }
}
