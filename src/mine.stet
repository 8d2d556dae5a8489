// All that the server keeps, and the commands that change it. A restart runs the logged commands
// again, so nothing here uses a port. Nothing is rolled back, so every check comes before any edit.
must not panic

import bytes { Bytes }
import ./refusal { Refusal }
import ./stope { Blast, Correction, NumberedEntry, Report, Stope, Totals }
import ./values { BucketKilograms, Name, Reason, Stamp, Ticket }

pub type Command =
  | set_model(model: Name, bucket: BucketKilograms)
  | add_stope(stope: Name, blast: Blast)
  | revise(stope: Name, blast: Blast)
  | add_point(stope: Name, point: Name)
  | report(ticket: Ticket, stope: Name, report: Report)
  | correct(ticket: Ticket, stope: Name, correction: Correction)
  | close(stope: Name, point: Name, reason: Reason)
  | reopen(stope: Name, point: Name)

pub Command is Bytes

pub type Query = left(stope: Name) | history(stope: Name, after: Size)

pub type Answer = done | totals(Totals) | history(List<NumberedEntry>)

pub type Mine { models: Map<Name, BucketKilograms> = Map(), stopes: Map<Name, Stope> = Map() }
pub Mine is Bytes

pub fn Mine.new() -> Mine { Mine {} }

pub fn Mine.execute(edit self, stamp: Stamp, command: Command) -> Answer fails Refusal {
  match command {
    :set_model(model, bucket) => {
      @models[model] = bucket
      :done
    }
    :add_stope(name, blast) => {
      if @stopes.has(name) { fail Refusal.stope_exists }
      @stopes[name] = Stope.new(blast)
      :totals(@stopes[name].totals())
    }
    :revise(name, blast) => {
      edit stope = @stope(name)
      stope.revise(blast)
      :totals(stope.totals())
    }
    :add_point(name, point) => {
      @stope(name).add_point(point)
      :done
    }
    :report(ticket, name, report) => {
      bucket = @models.get(report.model) else fail Refusal.unknown_model
      edit stope = @stope(name)
      stope.draw(stamp, ticket, report, bucket)
      :totals(stope.totals())
    }
    :correct(ticket, name, correction) => {
      edit stope = @stope(name)
      stope.correct(stamp, ticket, correction)
      :totals(stope.totals())
    }
    :close(name, point, reason) => {
      @stope(name).set_point(point, :closed(reason))
      :done
    }
    :reopen(name, point) => {
      @stope(name).set_point(point, :open)
      :done
    }
  }
}

// Returns none if there's no such stope.
pub fn Mine.look_up(self, query: Query) -> Answer? {
  match query {
    :left(name) => :totals((try @stopes.get(name)).totals())
    :history(name, after) => :history((try @stopes.get(name)).history(after))
  }
}

fn Mine.stope(self, name: Name) -> edit Stope fails Refusal {
  @stopes.get(name) else fail Refusal.unknown_stope
}
