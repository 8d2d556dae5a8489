// All that the server keeps, and the commands that change it. A restart runs the logged commands
// again, so nothing here uses a port. Nothing is rolled back, so every check comes before any edit.
must only panic explicitly

import ./ledger { Correction, Entry, EntryId, NumberedEntry, Report, Strike }
import ./plans { NumberedPlan, PlanId, Quotas }
import ./points { Closure }
import ./refusal { Refusal, check_is_new }
import ./stope { Blast, NumberedPoint, Stope, Totals }
import ./values { BucketKilograms, Name, Reason, Stamp, Ticket }

pub type Command =
  | set_model(ticket: Ticket, model: Name, bucket: BucketKilograms)
  | add_stope(stope: Name, blast: Blast)
  | revise(ticket: Ticket, stope: Name, blast: Blast)
  | add_point(stope: Name, point: Name)
  | plan(ticket: Ticket, stope: Name, quotas: Quotas)
  | report(ticket: Ticket, stope: Name, report: Report)
  | correct(ticket: Ticket, stope: Name, correction: Correction)
  | strike(ticket: Ticket, stope: Name, strike: Strike)
  | close(stope: Name, point: Name, reason: Reason)
  | reopen(stope: Name, point: Name, closure: Size)

pub type Query =
  | left(stope: Name)
  | history(stope: Name, after: Size)
  | closures(stope: Name, after: Size)
  | points(stope: Name, after: Size)
  | plans(stope: Name, after: Size)

pub type Answer =
  | done  // for MODEL and POINT
  // The stope's totals are all that LEFT, STOPE, REVISE and CORRECT answer.
  | totals(Totals)
  // A REPORT also gives its point's quota left, if the stope has quotas.
  | report_totals(totals: Totals, quota_left: Int?)
  // A STRIKE also gives its report's point and weight, which only the log shows.
  | strike_totals(totals: Totals, point: Name, weight: Int)
  | history(List<NumberedEntry>)
  | closures(List<Closure>)
  | points(List<NumberedPoint>)
  | plans(List<NumberedPlan>)
  | plan(number: Size)
  | closure(number: Size)
  | lifted(is_still_closed: Bool)

// An engineer's ticket is for one stope or one model, which `name` names.
pub data ChangeId { by: Text, ticket: Ticket, name: Name }

pub type Mine {
  pub readonly models: Map<Name, BucketKilograms> = Map(),
  pub readonly stopes: Map<Name, Stope> = Map(),

  // Every MODEL and REVISE that was accepted, so that one that's sent again is known.
  pub readonly model_changes: Map<ChangeId, BucketKilograms> = Map(),
  pub readonly revisions: Map<ChangeId, Blast> = Map(),
}

pub fn Mine.new() -> Mine { Mine {} }

// These four are only for loading saved data.
pub fn Mine.restore_model(edit self, name: Name, bucket: BucketKilograms) { @models[name] = bucket }
pub fn Mine.restore_stope(edit self, name: Name, take stope: Stope) { @stopes[name] = stope }
pub fn Mine.restore_revision(edit self, id: ChangeId, blast: Blast) { @revisions[id] = blast }

pub fn Mine.restore_model_change(edit self, id: ChangeId, bucket: BucketKilograms) {
  @model_changes[id] = bucket
}

// Frees the memory that its tables were keeping to grow into.
pub fn Mine.shrink(edit self) {
  claim @models == old @models and @model_changes == old @model_changes
  claim @revisions == old @revisions and @stopes.keys() == (old @stopes).keys()
  claim every at in 0..@stopes.size { @stopes.value_at(at).is_same_as((old @stopes).value_at(at)) }

  @models.shrink_to_fit()
  @model_changes.shrink_to_fit()
  @revisions.shrink_to_fit()
  @stopes.shrink_to_fit()
  for _, edit stope in @stopes { stope.shrink() }
}

pub fn Mine.execute(edit self, stamp: Stamp, command: Command) -> Answer fails Refusal {
  claim never panics except [points.run_out_of_numbers]

  // A refused command changes nothing.
  claim if fails { identical(self, old self) }

  // Every valid command is accepted, and no other.
  claim succeeds == is_valid(old self, stamp.by, command)

  // An engineer's figures are kept as they were entered, and a new stope starts with nothing drawn.
  claim if succeeds and command is :set_model(_, model, bucket) { @models[model] == bucket }
  claim if succeeds and command is :revise(_, name, blast) { @stopes[name].blast == blast }
  claim if succeeds and command is :add_stope(name, blast) {
    @stopes[name].blast == blast
      and @stopes[name].ledger.entries.is_empty()
      and @stopes[name].plans.all.is_empty()
      and @stopes[name].points.all.is_empty()
      and @stopes[name].points.last_number == 0
  }

  // An accepted report adds its full weight to the stope that it names, from a point that's open.
  claim if succeeds and command is :report(_, name, report) {
    (old @stopes).get(name) is some(before)
      and (old @models).get(report.model) is some(bucket)
      and before.points.is_open(report.point)
      and @stopes[name].ledger.drawn == before.ledger.drawn + report.buckets * bucket
  }

  // A new report from an open point is accepted if it fits, and otherwise is told what's left.
  claim if command is :report(ticket, name, report)
      and (old @stopes).get(name) is some(before)
      and (old @models).get(report.model) is some(bucket)
      and before.points.is_open(report.point)
      and not before.ledger.entries.has(EntryId { by: stamp.by, ticket }) {
    if before.ledger.drawn + report.buckets * bucket > before.blast.allowance() {
      fails Refusal.over_draw(left) and left == before.blast.allowance() - before.ledger.drawn
    } else if not before.plans.allows(report.point, report.buckets * bucket) {
      fails Refusal.over_quota(left) and before.plans.quota_left(report.point) == left
    } else {
      succeeds
    }
  }

  // Under quotas, an accepted report comes from a point that has one. It's added in full to what
  // that point has taken, and that's then still within the quota.
  claim if succeeds
      and command is :report(_, name, report)
      and (old @stopes)[name].plans.in_force() is some(was)
      and not was.quotas.is_empty() {
    weight = @stopes[name].ledger.drawn - (old @stopes)[name].ledger.drawn
    taken = @stopes[name].plans.taken_by(report.point)
    taken == was.taken_by(report.point) + weight
      and any quota in was.quotas { quota.point == report.point and taken <= quota.kilograms }
  }

  // A report or a correction only moves the taken of the point that it names.
  claim if succeeds and command is :report(ticket, name, _) | :correct(ticket, name, _) {
    (before, after) = ((old @stopes)[name].plans, @stopes[name].plans)
    added = @stopes[name].ledger.entries[EntryId { by: stamp.by, ticket }]
    if added.point() is some(point) {
      plans.has_counted(before, after, point, added.kilograms)
    } else {
      identical(after, before)
    }
  }

  // An accepted plan is in force, whole and with nothing taken. It has the stope's next number, and
  // leaves the earlier ones as they were.
  claim if succeeds and command is :plan(ticket, name, quotas) {
    (before, after) = ((old @stopes)[name].plans, @stopes[name].plans)
    result is :plan(number)
      and number == before.all.size + 1
      and after.all.keys() == before.all.keys() + [PlanId { by: stamp.by, ticket }]
      and (every at in 0..before.all.size {
        identical(after.all.value_at(at), before.all.value_at(at))
      })
      and after.in_force() is some(plan)
      and plan.at == stamp.at
      and plan.quotas == quotas
      and plan.taken.is_empty()
  }

  // A new report from a closed point is told the reason for its newest closure.
  claim if command is :report(ticket, name, report)
      and (old @stopes).get(name) is some(before)
      and (old @models).has(report.model)
      and before.points.has_closure_on(report.point)
      and not before.ledger.entries.has(EntryId { by: stamp.by, ticket }) {
    fails Refusal.closed(reason) and before.points.is_newest_reason(report.point, reason)
  }

  // An accepted correction moves the total by its amount.
  claim if succeeds and command is :correct(_, name, correction) {
    @stopes[name].ledger.drawn == (old @stopes)[name].ledger.drawn + correction.kilograms
  }

  // An accepted strike takes exactly its report's weight off the stope's total and its point's, and
  // nothing off another point's.
  claim if succeeds and command is :strike(_, name, strike) {
    (before, after) = ((old @stopes)[name], @stopes[name])
    undone = before.ledger.entries.value_at(strike.number - 1)
    undone.source is :report(report)
      and after.ledger.drawn == before.ledger.drawn - undone.kilograms
      and (every point: Name {
        after.ledger.total_of(point)
          == before.ledger.total_of(point)
            - if point == report.point { undone.kilograms } else { 0 }
      })
      and result is :strike_totals(_, told_point, weight)
      and told_point == report.point
      and weight == undone.kilograms
  }

  // No report is struck after a CORRECT that matches it.
  claim if command is :strike(_, name, strike) and (old @stopes).get(name) is some(before) {
    fails or not before.ledger.has_match(strike.number)
  }

  // A new strike of a report that still stands is told the earliest such CORRECT.
  claim if command is :strike(ticket, name, strike)
      and (old @stopes).get(name) is some(before)
      and not before.ledger.entries.has(EntryId { by: stamp.by, ticket })
      and not before.ledger.is_struck(strike.number)
      and before.ledger.has_match(strike.number) {
    fails Refusal.maybe_corrected(first) and before.ledger.is_earliest_match(strike.number, first)
  }

  // An accepted report keeps the number of the plan in force.
  claim if succeeds and command is :report(ticket, name, _) {
    @stopes[name].ledger.entries[EntryId { by: stamp.by, ticket }].plan
      == (old @stopes)[name].plans.all.size
  }

  // If that plan is still in force, its strike comes off its point's taken. If not, no taken moves.
  claim if succeeds and command is :strike(_, name, strike) {
    (before, after) = ((old @stopes)[name].plans, @stopes[name].plans)
    undone = (old @stopes)[name].ledger.entries.value_at(strike.number - 1)
    if undone.plan == before.all.size and undone.source is :report(report) {
      plans.has_counted(before, after, report.point, -undone.kilograms)
    } else {
      identical(after, before)
    }
  }

  // An accepted report, correction or strike uses up a ticket that its sender hadn't used there.
  claim if succeeds
      and command is :report(ticket, name, _)
        | :correct(ticket, name, _)
        | :strike(ticket, name, _) {
    not (old @stopes)[name].ledger.entries.has(EntryId { by: stamp.by, ticket })
      and @stopes[name].ledger.entries.has(EntryId { by: stamp.by, ticket })
  }

  // It goes at the end of that stope's history, with its sender, its time and its weight.
  claim if succeeds
      and command is :report(ticket, name, _)
        | :correct(ticket, name, _)
        | :strike(ticket, name, _) {
    added = @stopes[name].ledger.entries[EntryId { by: stamp.by, ticket }]
    @stopes[name].ledger.entries.keys()
        == (old @stopes)[name].ledger.entries.keys() + [EntryId { by: stamp.by, ticket }]
      and added.at == stamp.at
      and added.kilograms == @stopes[name].ledger.drawn - (old @stopes)[name].ledger.drawn
      and is_record_of(added, command)
  }

  // An accepted MODEL, REVISE or PLAN is kept under its ticket, so it's never accepted again.
  claim if succeeds and command is :set_model(_, _, _) | :revise(_, _, _) | :plan(_, _, _) {
    is_counted(self, stamp.by, command)
  }

  // No such ticket is forgotten or changed, and only its own command uses it up.
  claim every id: ChangeId {
    @model_changes.get(id) == (old @model_changes).get(id)
      or (not (old @model_changes).has(id)
        and id.by == stamp.by
        and command is :set_model(ticket, model, _)
        and ticket == id.ticket
        and model == id.name)
  }

  claim every id: ChangeId {
    @revisions.get(id) == (old @revisions).get(id)
      or (not (old @revisions).has(id)
        and id.by == stamp.by
        and command is :revise(ticket, name, _)
        and ticket == id.ticket
        and name == id.name)
  }

  // A sender is only told that a request is already counted if that very request is.
  claim if fails Refusal.already_counted { is_counted(old self, stamp.by, command) }

  // One that's sent again is told so, even if its point has since closed. The exception can't
  // arise, since a report needs a known model and none is ever removed.
  claim if is_counted(old self, stamp.by, command) {
    fails Refusal.already_counted
      or (command is :report(_, _, report) and not (old @models).has(report.model))
  }

  // A CLOSE is answered with the number of its closure, which now stands. That's the stope's next
  // number, unless the sender's own closure with that reason stood there already.
  claim if succeeds and command is :close(name, point, reason) {
    (before, after) = ((old @stopes)[name].points, @stopes[name].points)
    result is :closure(number)
      and after.closures.has(Closure { number, point, by: stamp.by, reason })
      and if before.has_own(point, stamp.by, reason) {
        identical(after, before)
      } else {
        number == before.last_number + 1
          and after.last_number == number
          and after.closures == before.closures + [Closure { number, point, by: stamp.by, reason }]
      }
  }

  // A REOPEN lifts the closure that it names, adds none, and is told whether another stands there.
  claim if succeeds and command is :reopen(name, point, number) {
    (before, after) = ((old @stopes)[name].points, @stopes[name].points)
    result == :lifted(after.has_closure_on(point))
      and after.last_number == before.last_number
      and every closure in after.closures {
        closure.number != number and before.closures.has(closure)
      }
  }

  // A new point starts open.
  claim if succeeds and command is :add_point(name, point) { @stopes[name].points.is_open(point) }

  // A command that can move a stope's totals is answered with them, as they now are.
  claim if succeeds {
    match command {
      :add_stope(name, _) | :revise(_, name, _) | :correct(_, name, _) => {
        result is :totals(totals) and are_totals_of(totals, @stopes[name])
      }
      :report(_, name, report) => {
        result is :report_totals(totals, quota_left)
          and are_totals_of(totals, @stopes[name])
          and quota_left == @stopes[name].plans.quota_left(report.point)
      }
      :strike(_, name, _) =>
        result is :strike_totals(totals, _, _) and are_totals_of(totals, @stopes[name])
      :set_model(_, _, _) | :add_point(_, _) => result is :done
      // Their answers are claimed above.
      :plan(_, _, _) | :close(_, _, _) | :reopen(_, _, _) => true
    }
  }

  // No stope is lost, or harmed by a command that was meant for something else. Only entering a
  // stope creates it.
  claim every name: Name {
    if (old @stopes).get(name) is some(before) {
      @stopes.get(name) is some(after) and is_unharmed(name, before, after, command)
    } else {
      not @stopes.has(name) or (command is :add_stope(added, _) and added == name)
    }
  }

  // Only entering a model changes its bucket.
  claim every model: Name {
    (command is :set_model(_, entered, _) and entered == model)
      or @models.get(model) == (old @models).get(model)
  }

  match command {
    :set_model(ticket, model, bucket) => {
      id = ChangeId { by: stamp.by, ticket, name: model }
      check_is_new(@model_changes.get(id), earlier => earlier == bucket)
      @models[model] = bucket
      @model_changes[id] = bucket
      :done
    }
    :add_stope(name, blast) => {
      if @stopes.has(name) { fail Refusal.stope_exists }
      @stopes[name] = Stope.new(blast)
      :totals(@stopes[name].totals())
    }
    :revise(ticket, name, blast) => {
      id = ChangeId { by: stamp.by, ticket, name }
      check_is_new(@revisions.get(id), earlier => earlier == blast)
      @stope(name).revise(blast)
      @revisions[id] = blast
      :totals(@stopes[name].totals())
    }
    :add_point(name, point) => {
      @stope(name).points.add(point)
      :done
    }
    :plan(ticket, name, quotas) => :plan(@stope(name).plan(stamp, ticket, quotas))
    :report(ticket, name, report) => {
      bucket = @models.get(report.model) else fail Refusal.unknown_model
      edit stope = @stope(name)
      stope.draw(stamp, ticket, report, bucket)
      :report_totals(stope.totals(), stope.plans.quota_left(report.point))
    }
    :correct(ticket, name, correction) => {
      edit stope = @stope(name)
      stope.correct(stamp, ticket, correction)
      :totals(stope.totals())
    }
    :strike(ticket, name, strike) => {
      edit stope = @stope(name)
      (point, weight) = stope.strike(stamp, ticket, strike)
      :strike_totals(stope.totals(), point, weight)
    }
    :close(name, point, reason) => :closure(@stope(name).points.close(point, stamp.by, reason))
    :reopen(name, point, number) => :lifted(@stope(name).points.lift(point, number))
  }
}

spec fn is_valid(mine: Mine, sender: Text, command: Command) -> Bool {
  match command {
    :set_model(ticket, name, _) => not mine.model_changes.has(ChangeId { by: sender, ticket, name })
    :add_stope(name, _) => not mine.stopes.has(name)
    :revise(ticket, name, blast) => {
      mine.stopes.get(name) is some(stope)
        and not mine.revisions.has(ChangeId { by: sender, ticket, name })
        and stope.ledger.drawn <= blast.allowance()
    }
    :add_point(name, point) => mine.stopes.get(name) is some(stope) and not stope.points.has(point)
    :plan(ticket, name, quotas) => {
      mine.stopes.get(name) is some(stope)
        and not stope.plans.all.has(PlanId { by: sender, ticket })
        and (every quota in quotas { stope.points.has(quota.point) })
        and stope.ledger.drawn + quotas.sum(quota => quota.kilograms) <= stope.blast.allowance()
    }
    :report(ticket, name, report) => {
      mine.stopes.get(name) is some(stope)
        and mine.models.get(report.model) is some(bucket)
        and stope.points.is_open(report.point)
        and not stope.ledger.entries.has(EntryId { by: sender, ticket })
        and stope.ledger.drawn + report.buckets * bucket <= stope.blast.allowance()
        and stope.plans.allows(report.point, report.buckets * bucket)
    }
    :correct(ticket, name, correction) => {
      mine.stopes.get(name) is some(stope)
        and not stope.ledger.entries.has(EntryId { by: sender, ticket })
        and 0 <= stope.ledger.drawn + correction.kilograms <= stope.blast.allowance()
        and stope.suits_its_point(correction)
    }
    :strike(ticket, name, strike) => {
      mine.stopes.get(name) is some(stope)
        and not stope.ledger.entries.has(EntryId { by: sender, ticket })
        and stope.ledger.can_strike(strike.number)
        and not stope.ledger.has_match(strike.number)
    }
    :close(name, point, reason) => {
      mine.stopes.get(name) is some(stope)
        and stope.points.has(point)
        and stope.points.is_within_limit(point, sender, reason)
    }
    :reopen(name, point, number) => {
      mine.stopes.get(name) is some(stope) and stope.points.stands(point, number)
    }
  }
}

spec fn is_record_of(entry: Entry, command: Command) -> Bool {
  match entry.source {
    :report(report) => command is :report(_, _, sent) and sent == report
    :correction(correction) => command is :correct(_, _, sent) and sent == correction
    :strike(strike, _) => command is :strike(_, _, sent) and sent == strike
  }
}

spec fn is_counted(mine: Mine, sender: Text, command: Command) -> Bool {
  match command {
    :report(ticket, name, _) | :correct(ticket, name, _) | :strike(ticket, name, _) => {
      mine.stopes.get(name) is some(stope)
        and stope.ledger.entries.get(EntryId { by: sender, ticket }) is some(entry)
        and is_record_of(entry, command)
    }
    :set_model(ticket, name, bucket) => {
      mine.model_changes.get(ChangeId { by: sender, ticket, name }) == bucket
    }
    :revise(ticket, name, blast) =>
      mine.revisions.get(ChangeId { by: sender, ticket, name }) == blast
    :plan(ticket, name, quotas) => {
      mine.stopes.get(name) is some(stope)
        and stope.plans.all.get(PlanId { by: sender, ticket }) is some(plan)
        and plan.quotas == quotas
    }
    :add_stope(_, _) | :add_point(_, _) | :close(_, _, _) | :reopen(_, _, _) => false
  }
}

spec fn are_totals_of(totals: Totals, stope: Stope) -> Bool {
  totals.drawn == stope.ledger.drawn
    and totals.allowance == stope.blast.allowance()
    and totals.left == totals.allowance - totals.drawn
}

spec fn is_unharmed(name: Name, before: Stope, after: Stope, command: Command) -> Bool {
  is_revised = command is :revise(_, revised, _) and revised == name
  is_drawn_from =
    command is :report(_, drawn, _) | :correct(_, drawn, _) | :strike(_, drawn, _) and drawn == name
  is_planned = command is :plan(_, planned, _) and planned == name
  is_supervised = command is :close(within, _, _) | :reopen(within, _, _) and within == name

  keeps_entries = every id: EntryId {
    if before.ledger.entries.has(id) {
      after.ledger.entries.get(id) == before.ledger.entries.get(id)
    }
  }

  // A closure is only lifted by a REOPEN that names it.
  keeps_closures = every closure in before.points.closures {
    after.points.closures.has(closure) or command == :reopen(name, closure.point, closure.number)
  }

  has_same_points = every point: Name {
    after.points.has(point) == before.points.has(point) or command == :add_point(name, point)
  }

  keeps_entries
    and keeps_closures
    and has_same_points
    and (is_supervised
      or (after.points.closures == before.points.closures
        and after.points.last_number == before.points.last_number))
    and (is_planned or is_drawn_from or identical(after.plans, before.plans))
    and (is_revised or after.blast == before.blast)
    and (is_drawn_from
      or (after.ledger.drawn == before.ledger.drawn
        and identical(after.ledger.entries, before.ledger.entries)))
}

// Returns none if there's no such stope.
pub fn Mine.look_up(self, query: Query) -> Answer? {
  claim never panics

  // A query is answered from the stope that it names, whenever that exists.
  claim if query is :left(name)
      | :history(name, _)
      | :closures(name, _)
      | :points(name, _)
      | :plans(name, _) {
    (result is not none) == @stopes.has(name)
  }

  claim if query is :left(name) and result is some(answer) {
    answer is :totals(totals) and are_totals_of(totals, @stopes[name])
  }

  claim if query is :history(name, after) and result is some(answer) {
    answer is :history(page) and page == @stopes[name].ledger.page_after(after)
  }

  claim if query is :closures(name, after) and result is some(answer) {
    answer is :closures(page) and page == @stopes[name].points.closures_after(after)
  }

  claim if query is :points(name, after) and result is some(answer) {
    answer is :points(page) and page == @stopes[name].points_after(after)
  }

  claim if query is :plans(name, after) and result is some(answer) {
    answer is :plans(page) and page == @stopes[name].plans.page_after(after)
  }

  match query {
    :left(name) => :totals((try @stopes.get(name)).totals())
    :history(name, after) => :history((try @stopes.get(name)).ledger.page_after(after))
    :closures(name, after) => :closures((try @stopes.get(name)).points.closures_after(after))
    :points(name, after) => :points((try @stopes.get(name)).points_after(after))
    :plans(name, after) => :plans((try @stopes.get(name)).plans.page_after(after))
  }
}

// Outside this module, it's only for running an earlier build's commands.
pub fn Mine.stope(self, name: Name) -> edit Stope fails Refusal {
  @stopes.get(name) else fail Refusal.unknown_stope
}
