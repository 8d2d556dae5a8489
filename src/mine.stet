// All that the server keeps, and the commands that change it. A restart runs the logged commands
// again, so nothing here uses a port. Nothing is rolled back, so every check comes before any edit.
must only panic explicitly

part mine_claims

import ./ledger { Correction, Entry, EntryId, NumberedEntry, Report, Strike }
import ./plans { NumberedPlan, PlanId, Quotas }
import ./points { Closure }
import ./refusal { Refusal, check_is_new }
import ./stope { Blast, NumberedPoint, Stope, Totals }
import ./values { BucketKilograms, Name, Reason, Stamp, Ticket }

pub type Command =
  | set_model(ticket: Ticket, model: Name, bucket: BucketKilograms)
  | add_stope(stope: Name, blast: Blast)
  | revise(ticket: Ticket, stope: Name, blast: Blast)
  | add_point(stope: Name, point: Name)
  | plan(ticket: Ticket, stope: Name, quotas: Quotas)
  | report(ticket: Ticket, stope: Name, report: Report)
  | correct(ticket: Ticket, stope: Name, correction: Correction)
  | strike(ticket: Ticket, stope: Name, strike: Strike)
  | close(stope: Name, point: Name, reason: Reason)
  | reopen(stope: Name, point: Name, closure: Size)

pub type Query =
  | left(stope: Name)
  | history(stope: Name, after: Size)
  | closures(stope: Name, after: Size)
  | points(stope: Name, after: Size)
  | plans(stope: Name, after: Size)

pub type Answer =
  | done  // for MODEL and POINT
  // The stope's totals are all that LEFT, STOPE, REVISE and CORRECT answer.
  | totals(Totals)
  // A REPORT also gives its point's quota left, if the stope has quotas.
  | report_totals(totals: Totals, quota_left: Int?)
  // A STRIKE also gives its report's point and weight, which only the log shows.
  | strike_totals(totals: Totals, point: Name, weight: Int)
  | history(List<NumberedEntry>)
  | closures(List<Closure>)
  | points(List<NumberedPoint>)
  | plans(List<NumberedPlan>)
  | plan(number: Size)
  | closure(number: Size)
  | lifted(is_still_closed: Bool)

// An engineer's ticket is for one stope or one model, which `name` names.
pub data ChangeId { by: Text, ticket: Ticket, name: Name }

pub type Mine {
  pub readonly models: Map<Name, BucketKilograms> = Map(),
  pub readonly stopes: Map<Name, Stope> = Map(),

  // Every MODEL and REVISE that was accepted, so that one that's sent again is known.
  pub readonly model_changes: Map<ChangeId, BucketKilograms> = Map(),
  pub readonly revisions: Map<ChangeId, Blast> = Map(),
}

pub fn Mine.new() -> Mine { Mine {} }

// These four are only for loading saved data.
pub fn Mine.restore_model(edit self, name: Name, bucket: BucketKilograms) { @models[name] = bucket }
pub fn Mine.restore_stope(edit self, name: Name, take stope: Stope) { @stopes[name] = stope }
pub fn Mine.restore_revision(edit self, id: ChangeId, blast: Blast) { @revisions[id] = blast }

pub fn Mine.restore_model_change(edit self, id: ChangeId, bucket: BucketKilograms) {
  @model_changes[id] = bucket
}

// Frees the memory that its tables were keeping to grow into.
pub fn Mine.shrink(edit self) {
  claim @models == old @models and @model_changes == old @model_changes
  claim @revisions == old @revisions and @stopes.keys() == (old @stopes).keys()
  claim every at in 0..@stopes.size { @stopes.value_at(at).is_same_as((old @stopes).value_at(at)) }

  @models.shrink_to_fit()
  @model_changes.shrink_to_fit()
  @revisions.shrink_to_fit()
  @stopes.shrink_to_fit()
  for _, edit stope in @stopes { stope.shrink() }
}

// src/mine_claims.stet spells out each of these claims. The rules' numbers are those in NOTES.md.
pub fn Mine.execute(edit self, stamp: Stamp, command: Command) -> Answer fails Refusal {
  // Any command
  claim never panics except [points.run_out_of_numbers]
  claim if fails { identical(self, old self) }
  claim succeeds == is_valid(old self, stamp.by, command)
  claim if succeeds { gives_totals(self, command, result) }
  claim harms_no_stope(old self, self, command)
  claim harms_no_model(old self, self, command)

  // The allowance (rule 1), which Stope's own claim keeps the draw within
  claim if succeeds { keeps_what_was_entered(self, command) }

  // Reports (rule 2)
  claim if succeeds { counts_report_whole(old self, self, command) }
  claim if succeeds { keeps_within_quota(old self, self, command) }
  claim if fails Refusal(refusal) { tells_what_is_left(old self, stamp.by, command, refusal) }

  // Totals (rule 3), which Ledger's own claims keep equal to the sums of the history
  claim if succeeds { adds_to_history(old self, self, stamp, command) }
  claim if succeeds { counts_correction(old self, self, command) }

  // Strikes (rule 4)
  claim if succeeds { takes_back_exactly(old self, self, command, result) }
  claim if succeeds { strikes_no_match(old self, command) }
  claim if fails Refusal(refusal) { tells_earliest_match(old self, stamp.by, command, refusal) }

  // Plans (rule 5)
  claim if succeeds { puts_plan_in_force(old self, self, stamp, command, result) }
  claim if succeeds { moves_own_taken(old self, self, stamp.by, command) }
  claim if succeeds { notes_plan_in_force(old self, self, stamp.by, command) }
  claim if succeeds { gives_back_to_own_plan(old self, self, command) }

  // Closures (rule 6)
  claim if succeeds { adds_closure(old self, self, stamp.by, command, result) }
  claim if succeeds { lifts_closure(old self, self, command, result) }
  claim if fails Refusal(refusal) { tells_newest_reason(old self, stamp.by, command, refusal) }

  // Tickets (rule 7)
  claim if succeeds { uses_up_ticket(old self, self, stamp.by, command) }
  claim forgets_no_ticket(old self, self, stamp.by, command)
  claim if fails Refusal.already_counted { is_counted(old self, stamp.by, command) }

  // A request that's sent again is told so, even if its point has since closed. The exception can't
  // arise, since a report needs a known model and none is ever removed.
  claim if is_counted(old self, stamp.by, command) {
    fails Refusal.already_counted
      or (command is :report(_, _, report) and not (old @models).has(report.model))
  }

  match command {
    :set_model(ticket, model, bucket) => {
      id = ChangeId { by: stamp.by, ticket, name: model }
      check_is_new(@model_changes.get(id), earlier => earlier == bucket)
      @models[model] = bucket
      @model_changes[id] = bucket
      :done
    }
    :add_stope(name, blast) => {
      if @stopes.has(name) { fail Refusal.stope_exists }
      @stopes[name] = Stope.new(blast)
      :totals(@stopes[name].totals())
    }
    :revise(ticket, name, blast) => {
      id = ChangeId { by: stamp.by, ticket, name }
      check_is_new(@revisions.get(id), earlier => earlier == blast)
      @stope(name).revise(blast)
      @revisions[id] = blast
      :totals(@stopes[name].totals())
    }
    :add_point(name, point) => {
      @stope(name).points.add(point)
      :done
    }
    :plan(ticket, name, quotas) => :plan(@stope(name).plan(stamp, ticket, quotas))
    :report(ticket, name, report) => {
      bucket = @models.get(report.model) else fail Refusal.unknown_model
      edit stope = @stope(name)
      stope.draw(stamp, ticket, report, bucket)
      :report_totals(stope.totals(), stope.plans.quota_left(report.point))
    }
    :correct(ticket, name, correction) => {
      edit stope = @stope(name)
      stope.correct(stamp, ticket, correction)
      :totals(stope.totals())
    }
    :strike(ticket, name, strike) => {
      edit stope = @stope(name)
      (point, weight) = stope.strike(stamp, ticket, strike)
      :strike_totals(stope.totals(), point, weight)
    }
    :close(name, point, reason) => :closure(@stope(name).points.close(point, stamp.by, reason))
    :reopen(name, point, number) => :lifted(@stope(name).points.lift(point, number))
  }
}

// Returns none if there's no such stope.
pub fn Mine.look_up(self, query: Query) -> Answer? {
  claim never panics

  // A query is answered from the stope that it names, whenever that exists.
  claim if query is :left(name)
      | :history(name, _)
      | :closures(name, _)
      | :points(name, _)
      | :plans(name, _) {
    (result is not none) == @stopes.has(name)
  }

  claim if query is :left(name) and result is some(answer) {
    answer is :totals(totals) and are_totals_of(totals, @stopes[name])
  }

  claim if query is :history(name, after) and result is some(answer) {
    answer is :history(page) and page == @stopes[name].ledger.page_after(after)
  }

  claim if query is :closures(name, after) and result is some(answer) {
    answer is :closures(page) and page == @stopes[name].points.closures_after(after)
  }

  claim if query is :points(name, after) and result is some(answer) {
    answer is :points(page) and page == @stopes[name].points_after(after)
  }

  claim if query is :plans(name, after) and result is some(answer) {
    answer is :plans(page) and page == @stopes[name].plans.page_after(after)
  }

  match query {
    :left(name) => :totals((try @stopes.get(name)).totals())
    :history(name, after) => :history((try @stopes.get(name)).ledger.page_after(after))
    :closures(name, after) => :closures((try @stopes.get(name)).points.closures_after(after))
    :points(name, after) => :points((try @stopes.get(name)).points_after(after))
    :plans(name, after) => :plans((try @stopes.get(name)).plans.page_after(after))
  }
}

// Outside this module, it's only for running an earlier build's commands.
pub fn Mine.stope(self, name: Name) -> edit Stope fails Refusal {
  @stopes.get(name) else fail Refusal.unknown_stope
}
