// Spells out what `Mine.execute` claims, in the same order. `was` is the mine before the command,
// and `now` is the mine after it. A function that's about some commands is true of all the others.
part of mine

// ## Any command

// Every valid command is accepted, and no other.
spec fn is_valid(mine: Mine, sender: Text, command: Command) -> Bool {
  match command {
    :set_model(ticket, name, _) => not mine.model_changes.has(ChangeId { by: sender, ticket, name })
    :add_stope(name, _) => not mine.stopes.has(name)
    :revise(ticket, name, blast) => {
      mine.stopes.get(name) is some(stope)
        and not mine.revisions.has(ChangeId { by: sender, ticket, name })
        and stope.ledger.drawn <= blast.allowance()
    }
    :add_point(name, point) => mine.stopes.get(name) is some(stope) and not stope.points.has(point)
    :plan(ticket, name, quotas) => {
      mine.stopes.get(name) is some(stope)
        and not stope.plans.all.has(PlanId { by: sender, ticket })
        and (every quota in quotas { stope.points.has(quota.point) })
        and stope.ledger.drawn + quotas.sum(quota => quota.kilograms) <= stope.blast.allowance()
    }
    :report(ticket, name, report) => {
      mine.stopes.get(name) is some(stope)
        and mine.models.get(report.model) is some(bucket)
        and stope.points.is_open(report.point)
        and not stope.ledger.entries.has(EntryId { by: sender, ticket })
        and stope.ledger.drawn + report.buckets * bucket <= stope.blast.allowance()
        and stope.plans.allows(report.point, report.buckets * bucket)
    }
    :correct(ticket, name, correction) => {
      mine.stopes.get(name) is some(stope)
        and not stope.ledger.entries.has(EntryId { by: sender, ticket })
        and 0 <= stope.ledger.drawn + correction.kilograms <= stope.blast.allowance()
        and stope.suits_its_point(correction)
    }
    :strike(ticket, name, strike) => {
      mine.stopes.get(name) is some(stope)
        and not stope.ledger.entries.has(EntryId { by: sender, ticket })
        and stope.ledger.can_strike(strike.number)
        and not stope.ledger.has_match(strike.number)
    }
    :close(name, point, reason) => {
      mine.stopes.get(name) is some(stope)
        and stope.points.has(point)
        and stope.points.is_within_limit(point, sender, reason)
    }
    :reopen(name, point, number) => {
      mine.stopes.get(name) is some(stope) and stope.points.stands(point, number)
    }
  }
}

// A command that can move a stope's totals is answered with them, as they now are.
spec fn gives_totals(now: Mine, command: Command, answer: Answer) -> Bool {
  match command {
    :add_stope(name, _) | :revise(_, name, _) | :correct(_, name, _) => {
      now.stopes.get(name) is some(after)
        and answer is :totals(totals)
        and are_totals_of(totals, after)
    }
    :report(_, name, report) => {
      now.stopes.get(name) is some(after)
        and answer is :report_totals(totals, quota_left)
        and are_totals_of(totals, after)
        and quota_left == after.plans.quota_left(report.point)
    }
    :strike(_, name, _) => {
      now.stopes.get(name) is some(after)
        and answer is :strike_totals(totals, _, _)
        and are_totals_of(totals, after)
    }
    :set_model(_, _, _) | :add_point(_, _) => answer is :done
    // Their answers are claimed below.
    :plan(_, _, _) | :close(_, _, _) | :reopen(_, _, _) => true
  }
}

spec fn are_totals_of(totals: Totals, stope: Stope) -> Bool {
  totals.drawn == stope.ledger.drawn
    and totals.allowance == stope.blast.allowance()
    and totals.left == totals.allowance - totals.drawn
}

// No stope is lost, or harmed by a command that was meant for something else. Only entering a stope
// creates it.
spec fn harms_no_stope(was: Mine, now: Mine, command: Command) -> Bool {
  every name: Name {
    if was.stopes.get(name) is some(before) {
      now.stopes.get(name) is some(after)
        and keeps_entries(before, after)
        and keeps_closures(name, before, after, command)
        and has_same_points(name, before, after, command)
        and changes_own_part(name, before, after, command)
    } else {
      not now.stopes.has(name) or (command is :add_stope(added, _) and added == name)
    }
  }
}

spec fn keeps_entries(before: Stope, after: Stope) -> Bool {
  every id: EntryId {
    if before.ledger.entries.has(id) {
      after.ledger.entries.get(id) == before.ledger.entries.get(id)
    }
  }
}

// A closure is only lifted by a REOPEN that names it (rule 6).
spec fn keeps_closures(name: Name, before: Stope, after: Stope, command: Command) -> Bool {
  every closure in before.points.closures {
    after.points.closures.has(closure) or command == :reopen(name, closure.point, closure.number)
  }
}

spec fn has_same_points(name: Name, before: Stope, after: Stope, command: Command) -> Bool {
  every point: Name {
    after.points.has(point) == before.points.has(point) or command == :add_point(name, point)
  }
}

spec fn changes_own_part(name: Name, before: Stope, after: Stope, command: Command) -> Bool {
  is_revised = command is :revise(_, revised, _) and revised == name
  is_drawn_from =
    command is :report(_, drawn, _) | :correct(_, drawn, _) | :strike(_, drawn, _) and drawn == name
  is_planned = command is :plan(_, planned, _) and planned == name
  is_supervised = command is :close(within, _, _) | :reopen(within, _, _) and within == name

  (is_supervised
      or (after.points.closures == before.points.closures
        and after.points.last_number == before.points.last_number))
    and (is_planned or is_drawn_from or identical(after.plans, before.plans))
    and (is_revised or after.blast == before.blast)
    and (is_drawn_from
      or (after.ledger.drawn == before.ledger.drawn
        and identical(after.ledger.entries, before.ledger.entries)))
}

// Only entering a model changes its bucket.
spec fn harms_no_model(was: Mine, now: Mine, command: Command) -> Bool {
  every model: Name {
    (command is :set_model(_, entered, _) and entered == model)
      or now.models.get(model) == was.models.get(model)
  }
}

// ## The allowance (rule 1)

// An engineer's figures are kept as they were entered. A new stope starts with nothing drawn, and a
// new point starts open.
spec fn keeps_what_was_entered(now: Mine, command: Command) -> Bool {
  match command {
    :set_model(_, model, bucket) => now.models.get(model) == bucket
    :revise(_, name, blast) => now.stopes.get(name) is some(after) and after.blast == blast
    :add_stope(name, blast) => {
      now.stopes.get(name) is some(after)
        and after.blast == blast
        and after.ledger.entries.is_empty()
        and after.plans.all.is_empty()
        and after.points.all.is_empty()
        and after.points.last_number == 0
    }
    :add_point(name, point) => now.stopes.get(name) is some(after) and after.points.is_open(point)
    else => true
  }
}

// ## Reports (rule 2)

// An accepted report adds its full weight to the stope that it names. Its point is open, and it
// fits both the allowance and any quota.
spec fn counts_report_whole(was: Mine, now: Mine, command: Command) -> Bool {
  if command is :report(_, name, report) {
    was.stopes.get(name) is some(before)
      and now.stopes.get(name) is some(after)
      and was.models.get(report.model) is some(bucket)
      and before.points.is_open(report.point)
      and before.ledger.drawn + report.buckets * bucket <= before.blast.allowance()
      and before.plans.allows(report.point, report.buckets * bucket)
      and after.ledger.drawn == before.ledger.drawn + report.buckets * bucket
  }
}

// Under quotas, an accepted report comes from a point that has one. It's added in full to what that
// point has taken, and that's then still within the quota.
spec fn keeps_within_quota(was: Mine, now: Mine, command: Command) -> Bool {
  if command is :report(_, name, report)
      and was.stopes.get(name) is some(before)
      and now.stopes.get(name) is some(after)
      and before.plans.in_force() is some(plan)
      and not plan.quotas.is_empty() {
    weight = after.ledger.drawn - before.ledger.drawn
    taken = after.plans.taken_by(report.point)
    taken == plan.taken_by(report.point) + weight
      and any quota in plan.quotas { quota.point == report.point and taken <= quota.kilograms }
  }
}

// A new report from an open point is only refused if it doesn't fit, and is told what's left.
spec fn tells_what_is_left(was: Mine, sender: Text, command: Command, refusal: Refusal) -> Bool {
  if command is :report(ticket, name, report)
      and was.stopes.get(name) is some(before)
      and was.models.get(report.model) is some(bucket)
      and before.points.is_open(report.point)
      and not before.ledger.entries.has(EntryId { by: sender, ticket }) {
    if before.ledger.drawn + report.buckets * bucket > before.blast.allowance() {
      refusal is :over_draw(left) and left == before.blast.allowance() - before.ledger.drawn
    } else {
      not before.plans.allows(report.point, report.buckets * bucket)
        and refusal is :over_quota(left)
        and before.plans.quota_left(report.point) == left
    }
  }
}

// ## Totals (rule 3)

// An accepted report, correction or strike goes at the end of its stope's history, with its sender,
// its time and its weight.
spec fn adds_to_history(was: Mine, now: Mine, stamp: Stamp, command: Command) -> Bool {
  if command is :report(ticket, name, _) | :correct(ticket, name, _) | :strike(ticket, name, _) {
    id = EntryId { by: stamp.by, ticket }
    was.stopes.get(name) is some(before)
      and now.stopes.get(name) is some(after)
      and after.ledger.entries.keys() == before.ledger.entries.keys() + [id]
      and after.ledger.entries.get(id) is some(added)
      and added.at == stamp.at
      and added.kilograms == after.ledger.drawn - before.ledger.drawn
      and is_record_of(added, command)
  }
}

spec fn is_record_of(entry: Entry, command: Command) -> Bool {
  match entry.source {
    :report(report) => command is :report(_, _, sent) and sent == report
    :correction(correction) => command is :correct(_, _, sent) and sent == correction
    :strike(strike, _) => command is :strike(_, _, sent) and sent == strike
  }
}

// An accepted correction moves the total by its amount.
spec fn counts_correction(was: Mine, now: Mine, command: Command) -> Bool {
  if command is :correct(_, name, correction) {
    was.stopes.get(name) is some(before)
      and now.stopes.get(name) is some(after)
      and after.ledger.drawn == before.ledger.drawn + correction.kilograms
  }
}

// ## Strikes (rule 4)

// An accepted strike takes exactly its report's weight off the stope's total and its point's, and
// nothing off another point's.
spec fn takes_back_exactly(was: Mine, now: Mine, command: Command, answer: Answer) -> Bool {
  if command is :strike(_, name, strike) {
    was.stopes.get(name) is some(before)
      and now.stopes.get(name) is some(after)
      and before.ledger.entries.values().get(strike.number - 1) is some(undone)
      and undone.source is :report(report)
      and after.ledger.drawn == before.ledger.drawn - undone.kilograms
      and (every point: Name {
        after.ledger.total_of(point)
          == before.ledger.total_of(point)
            - if point == report.point { undone.kilograms } else { 0 }
      })
      and answer is :strike_totals(_, told_point, weight)
      and told_point == report.point
      and weight == undone.kilograms
  }
}

// No report is struck after a CORRECT that matches it.
spec fn strikes_no_match(was: Mine, command: Command) -> Bool {
  if command is :strike(_, name, strike) and was.stopes.get(name) is some(before) {
    not before.ledger.has_match(strike.number)
  }
}

// A new strike of a report that still stands is told the earliest such CORRECT.
spec fn tells_earliest_match(was: Mine, sender: Text, command: Command, refusal: Refusal) -> Bool {
  if command is :strike(ticket, name, strike)
      and was.stopes.get(name) is some(before)
      and not before.ledger.entries.has(EntryId { by: sender, ticket })
      and not before.ledger.is_struck(strike.number)
      and before.ledger.has_match(strike.number) {
    refusal is :maybe_corrected(first) and before.ledger.is_earliest_match(strike.number, first)
  }
}

// ## Plans (rule 5)

// An accepted plan is in force, whole and with nothing taken. It has the stope's next number, and
// leaves the earlier ones as they were.
spec fn puts_plan_in_force(
  was: Mine,
  now: Mine,
  stamp: Stamp,
  command: Command,
  answer: Answer,
) -> Bool {
  if command is :plan(ticket, name, quotas) {
    was.stopes.get(name)?.plans is some(before)
      and now.stopes.get(name)?.plans is some(after)
      and answer is :plan(number)
      and number == before.all.size + 1
      and after.all.keys() == before.all.keys() + [PlanId { by: stamp.by, ticket }]
      and (every at in 0..before.all.size {
        identical(after.all.value_at(at), before.all.value_at(at))
      })
      and after.in_force() is some(plan)
      and plan.at == stamp.at
      and plan.quotas == quotas
      and plan.taken.is_empty()
  }
}

// A report or a correction only moves the taken of the point that it names.
spec fn moves_own_taken(was: Mine, now: Mine, sender: Text, command: Command) -> Bool {
  if command is :report(ticket, name, _) | :correct(ticket, name, _) {
    was.stopes.get(name) is some(before)
      and now.stopes.get(name) is some(after)
      and after.ledger.entries.get(EntryId { by: sender, ticket }) is some(added)
      and if added.point() is some(point) {
        plans.has_counted(before.plans, after.plans, point, added.kilograms)
      } else {
        identical(after.plans, before.plans)
      }
  }
}

// An accepted report keeps the number of the plan in force.
spec fn notes_plan_in_force(was: Mine, now: Mine, sender: Text, command: Command) -> Bool {
  if command is :report(ticket, name, _) {
    was.stopes.get(name) is some(before)
      and now.stopes.get(name) is some(after)
      and after.ledger.entries.get(EntryId { by: sender, ticket }) is some(added)
      and added.plan == before.plans.all.size
  }
}

// If that plan is still in force, its strike comes off its point's taken. If not, no taken moves.
spec fn gives_back_to_own_plan(was: Mine, now: Mine, command: Command) -> Bool {
  if command is :strike(_, name, strike) {
    was.stopes.get(name) is some(before)
      and now.stopes.get(name) is some(after)
      and before.ledger.entries.values().get(strike.number - 1) is some(undone)
      and if undone.plan == before.plans.all.size and undone.source is :report(report) {
        plans.has_counted(before.plans, after.plans, report.point, -undone.kilograms)
      } else {
        identical(after.plans, before.plans)
      }
  }
}

// ## Closures (rule 6)

// A CLOSE is answered with the number of its closure, which now stands. That's the stope's next
// number, unless the sender's own closure with that reason stood there already.
spec fn adds_closure(was: Mine, now: Mine, sender: Text, command: Command, answer: Answer) -> Bool {
  if command is :close(name, point, reason) {
    was.stopes.get(name)?.points is some(before)
      and now.stopes.get(name)?.points is some(after)
      and answer is :closure(number)
      and after.closures.has(Closure { number, point, by: sender, reason })
      and if before.has_own(point, sender, reason) {
        identical(after, before)
      } else {
        number == before.last_number + 1
          and after.last_number == number
          and after.closures == before.closures + [Closure { number, point, by: sender, reason }]
      }
  }
}

// A REOPEN lifts the closure that it names, adds none, and is told whether another stands there.
spec fn lifts_closure(was: Mine, now: Mine, command: Command, answer: Answer) -> Bool {
  if command is :reopen(name, point, number) {
    was.stopes.get(name)?.points is some(before)
      and now.stopes.get(name)?.points is some(after)
      and answer == :lifted(after.has_closure_on(point))
      and after.last_number == before.last_number
      and every closure in after.closures {
        closure.number != number and before.closures.has(closure)
      }
  }
}

// A new report from a closed point is told the reason for its newest closure.
spec fn tells_newest_reason(was: Mine, sender: Text, command: Command, refusal: Refusal) -> Bool {
  if command is :report(ticket, name, report)
      and was.stopes.get(name) is some(before)
      and was.models.has(report.model)
      and before.points.has_closure_on(report.point)
      and not before.ledger.entries.has(EntryId { by: sender, ticket }) {
    refusal is :closed(reason) and before.points.is_newest_reason(report.point, reason)
  }
}

// ## Tickets (rule 7)

// An accepted report, correction or strike uses up a ticket that its sender hadn't used there. A
// MODEL, REVISE or PLAN is kept under its ticket too, so it's never accepted again.
spec fn uses_up_ticket(was: Mine, now: Mine, sender: Text, command: Command) -> Bool {
  match command {
    :report(ticket, name, _) | :correct(ticket, name, _) | :strike(ticket, name, _) => {
      was.stopes.get(name) is some(before)
        and now.stopes.get(name) is some(after)
        and not before.ledger.entries.has(EntryId { by: sender, ticket })
        and after.ledger.entries.has(EntryId { by: sender, ticket })
    }
    :set_model(_, _, _) | :revise(_, _, _) | :plan(_, _, _) => is_counted(now, sender, command)
    :add_stope(_, _) | :add_point(_, _) | :close(_, _, _) | :reopen(_, _, _) => true
  }
}

// No MODEL's or REVISE's ticket is forgotten or changed, and only its own command uses it up.
// `harms_no_stope` keeps the other tickets.
spec fn forgets_no_ticket(was: Mine, now: Mine, sender: Text, command: Command) -> Bool {
  keeps_model_changes = every id: ChangeId {
    now.model_changes.get(id) == was.model_changes.get(id)
      or (not was.model_changes.has(id)
        and id.by == sender
        and command is :set_model(ticket, model, _)
        and ticket == id.ticket
        and model == id.name)
  }

  keeps_revisions = every id: ChangeId {
    now.revisions.get(id) == was.revisions.get(id)
      or (not was.revisions.has(id)
        and id.by == sender
        and command is :revise(ticket, name, _)
        and ticket == id.ticket
        and name == id.name)
  }

  keeps_model_changes and keeps_revisions
}

// Whether this very request was accepted earlier.
spec fn is_counted(mine: Mine, sender: Text, command: Command) -> Bool {
  match command {
    :report(ticket, name, _) | :correct(ticket, name, _) | :strike(ticket, name, _) => {
      mine.stopes.get(name) is some(stope)
        and stope.ledger.entries.get(EntryId { by: sender, ticket }) is some(entry)
        and is_record_of(entry, command)
    }
    :set_model(ticket, name, bucket) => {
      mine.model_changes.get(ChangeId { by: sender, ticket, name }) == bucket
    }
    :revise(ticket, name, blast) =>
      mine.revisions.get(ChangeId { by: sender, ticket, name }) == blast
    :plan(ticket, name, quotas) => {
      mine.stopes.get(name) is some(stope)
        and stope.plans.all.get(PlanId { by: sender, ticket }) is some(plan)
        and plan.quotas == quotas
    }
    :add_stope(_, _) | :add_point(_, _) | :close(_, _, _) | :reopen(_, _, _) => false
  }
}
