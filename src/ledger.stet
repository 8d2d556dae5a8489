// A stope's history: the reports, corrections and strikes that it has accepted, and the figures and
// indexes that are worked out from them.
must only panic explicitly

import ./deductions { Deduction, Deductions }
import ./refusal { Refusal }
import ./values { Adjustment, Buckets, Name, Reason, Tally, Ticket, page_size }

pub data Report { point: Name, model: Name, buckets: Buckets }
pub data Correction { kilograms: Adjustment, reason: Reason, point: Name? = none }
pub data Strike { number: Size, reason: Reason }  // `number` is the report's, in the history.
pub type Source = report(Report) | correction(Correction) | strike(strike: Strike, point: Name)

// Each person numbers their own tickets.
pub data EntryId { by: Text, ticket: Ticket }

// Something that was accepted, and what it added to the draw. `plan` is the number of the plan that
// a strike of it would give its weight back to, or `no_plan`.
pub data Entry { at: Moment, kilograms: Int, source: Source, plan: Size = no_plan }

// Plans are numbered from 1. A report has none to give back to if none was in force, or if a build
// without STRIKE accepted it. Saved data doesn't say which, and no rule depends on that.
pub const no_plan = 0

pub fn Entry.gives_back_to(self, plan: Size) -> Bool { @plan != no_plan and @plan == plan }

// The point whose figures it moves, if any.
pub fn Entry.point(self) -> read Name? {
  claim if @source is :report(report) { result == report.point }
  claim if @source is :correction(correction) { result == correction.point }
  claim if @source is :strike(_, point) { result == point }

  match @source {
    :report(report) => report.point
    :correction(correction) => correction.point
    :strike(_, point) => point
  }
}

// Returns none unless it's a CORRECT that lowered the draw.
fn Entry.deduction(self) -> Deduction? {
  :correction(correction) = @source else return none
  if @kilograms < 0 { Deduction { point: correction.point, kilograms: @kilograms } } else { none }
}

// A stope's entries are numbered from 1, in the order that they were accepted.
pub data NumberedEntry { number: Int, id: EntryId, entry: Entry }

// Only `entries` is saved. A running stope and a start both work out the rest by `add`.
pub type Ledger {
  pub readonly entries: Map<EntryId, Entry> = Map(),
  pub readonly drawn: Size = 0,
  pub readonly point_totals: Map<Name, Tally> = Map(),  // It only has the points that have entries.
  pub readonly struck: Set<Size> = Set(),  // the numbers of the reports that were struck
  pub readonly deductions: Deductions = Deductions.new(),
}
  // A stope's total is the sum of what was accepted (rule 3).
  claim @drawn == @entries.values().sum(entry => entry.kilograms)

  // A point's total is the sum of its reports, and of the corrections that name it.
  claim every point: Name { (@point_totals.get(point) else 0) == sum_at(@entries, point) }

  // The stope's total is the sum of its points' totals, and of the corrections that name no point.
  claim @drawn == @point_totals.values().sum() + sum_at(@entries, none)

  // No report is struck twice (rule 4).
  claim every number: Size {
    strikes_of(@entries, number) == if @struck.has(number) { 1 } else { 0 }
  }

  // Each report adds something, and each strike takes back exactly that, from the same point.
  claim every at in 0..@entries.size { is_sound(@entries.value_at(at), @entries) }

  claim lists_exactly(@deductions, @entries)

pub fn Ledger.new() -> Ledger { Ledger {} }

pub fn Ledger.shrink(edit self) {
  @deductions.shrink()
  @entries.shrink_to_fit()
  @point_totals.shrink_to_fit()
  @struck.shrink_to_fit()
}

pub fn Ledger.total_of(self, point: Name) -> Tally { @point_totals.get(point) else 0 }

// Returns the entry that has this number in the history.
pub fn Ledger.entry_numbered(self, number: Size) -> read Entry? {
  claim if result is some(entry) and entry.source is :report(_) { entry.kilograms > 0 }

  if 1 <= number <= @entries.size { @entries.value_at(number - 1) } else { none }
}

// Returns a page of the entries that come after entry number `after`.
pub fn Ledger.page_after(self, after: Size) -> List<NumberedEntry> {
  // It has the next 100, or all that remain, in order and with none skipped.
  claim result.size == min(100, max(@entries.size - after, 0))
  claim every at, numbered in result {
    numbered.number == after + at + 1
      and numbered.id == @entries.key_at(after + at)
      and numbered.entry == @entries.value_at(after + at)
  }

  var page = List<NumberedEntry>()
  for at in after..min(after + page_size, @entries.size) {
    page.push(NumberedEntry {
      number: at + 1,
      id: @entries.key_at(at),
      entry: @entries.value_at(at),
    })
  }

  page
}

// Returns the number of the first CORRECT that matches this entry, if it's a report.
pub fn Ledger.earliest_match(self, number: Size) -> Size? {
  claim if result is some(first) {
    @is_earliest_match(number, first)
  } else {
    not @has_match(number)
  }

  entry = try @entry_numbered(number)
  :report(report) = entry.source else return none
  kilograms = -entry.kilograms
  here = @deductions.first_after(Deduction { point: report.point, kilograms }, number)
  anywhere = @deductions.first_after(Deduction { point: none, kilograms }, number)
  if here is some(first) and anywhere is some(second) {
    min(first, second)
  } else {
    here else anywhere
  }
}

// Fails if the entry would take the stope's total under 0, or its point's.
pub fn Ledger.check_has_enough_for(self, entry: Entry) fails Refusal {
  claim succeeds == @has_enough_for(entry)

  if entry.kilograms >= 0 { return }
  if entry.kilograms < -@drawn { fail Refusal.below_zero(@drawn) }
  if entry.point() is some(point) and @total_of(point) + entry.kilograms < 0 {
    fail Refusal.point_below_zero(Int(@total_of(point)))
  }
}

pub fn Ledger.add(edit self, id: EntryId, take entry: Entry) {
  proved require @could_follow(id, entry) and @has_enough_for(entry)
  proved require @drawn + entry.kilograms <= 1 << 56
  claim has_added(old self, self, id, entry)
  claim every point: Name {
    @struck_at(point) == (old self).struck_at(point) + struck_by(entry, point)
  }

  if entry.point() is some(point) {
    proof sum_fits(self, point)
    @point_totals[point] = @total_of(point) + entry.kilograms
  }

  if entry.source is :strike(strike, _) { @struck.add(strike.number) }
  if entry.deduction() is some(deduction) { @deductions.add(deduction, @entries.size + 1) }
  @drawn += entry.kilograms
  @entries[id] = entry
}

// Adds a saved entry. Returns false if no stope could have accepted it next.
pub fn Ledger.restore(edit self, id: EntryId, take entry: Entry) -> Bool {
  if @entries.has(id) or Size.of(i128(@drawn) + entry.kilograms) is none { return false }
  if entry.source is :report(_) and entry.kilograms <= 0 { return false }
  if entry.source is :strike(strike, point) {
    undone = @entry_numbered(strike.number) else return false
    :report(report) = undone.source else return false
    if @struck.has(strike.number) or report.point != point { return false }
    if entry.kilograms != -undone.kilograms { return false }
  }

  @check_has_enough_for(entry) catch _ { return false }
  @add(id, entry)
  true
}

// Returns the weight of each point's reports that were struck.
pub fn Ledger.struck_weights(self) -> Map<Name, Tally> {
  claim every point: Name { (result.get(point) else 0) == @struck_at(point) }

  var weights = Map<Name, Tally>()
  for at in 0..@entries.size {
    invariant every point: Name {
      (weights.get(point) else 0) == @entries.values()[..at].sum(each => struck_by(each, point))
    }

    invariant every point: Name { (weights.get(point) else 0) <= at * (1 << 63) }

    entry = @entries.value_at(at)
    if entry.source is :strike(strike, point) {
      prove is_sound(entry, @entries) and is_sound(@entries.value_at(strike.number - 1), @entries)
      weights[point] = (weights.get(point) else 0) - entry.kilograms
    }
  }

  weights
}

pub fn Ledger.forget_plan_of(edit self, id: EntryId) {
  if edit @entries.get(id) is some(entry) { entry.plan = no_plan }
}

// ## The terms that claims use

// Whether the entry has a new ticket, and is no second or inexact strike, nor an empty report.
pub spec fn Ledger.could_follow(self, id: EntryId, entry: Entry) -> Bool {
  not @entries.has(id)
    and is_sound(entry, @entries)
    and if entry.source is :strike(strike, _) { not @struck.has(strike.number) }
}

// Whether the only change is that this entry is at the end of the history, and in its totals.
pub spec fn has_added(before: Ledger, after: Ledger, id: EntryId, entry: Entry) -> Bool {
  after.entries.keys() == before.entries.keys() + [id]
    and after.entries.get(id) == entry
    and (every other: EntryId {
      other == id or after.entries.get(other) == before.entries.get(other)
    })
    and after.drawn == before.drawn + entry.kilograms
    and every point: Name {
      after.total_of(point)
        == before.total_of(point) + if entry.point() == point { entry.kilograms } else { 0 }
    }
}

pub spec fn Ledger.has_enough_for(self, entry: Entry) -> Bool {
  @drawn + entry.kilograms >= 0
    and if entry.point() is some(point) { @total_of(point) + entry.kilograms >= 0 }
}

// Whether that entry is a report that hasn't been struck, and both totals have its weight to give.
pub spec fn Ledger.can_strike(self, number: Size) -> Bool {
  1 <= number <= @entries.size
    and @entries.value_at(number - 1).source is :report(report)
    and not @is_struck(number)
    and @entries.value_at(number - 1).kilograms <= min(@drawn, @total_of(report.point))
}

pub spec fn Ledger.is_struck(self, number: Size) -> Bool { strikes_of(@entries, number) > 0 }

// Whether entry `later` is a CORRECT that may have taken back the report that's entry `number`.
pub spec fn Ledger.is_match(self, number: Size, later: Size) -> Bool {
  1 <= number < later <= @entries.size
    and @entries.value_at(number - 1).source is :report(report)
    and @entries.value_at(later - 1).source is :correction(correction)
    and @entries.value_at(later - 1).kilograms == -@entries.value_at(number - 1).kilograms
    and (correction.point is none or correction.point == report.point)
}

pub spec fn Ledger.has_match(self, number: Size) -> Bool {
  any later: Size { @is_match(number, later) }
}

pub spec fn Ledger.is_earliest_match(self, number: Size, first: Size) -> Bool {
  @is_match(number, first) and every later: Size { later >= first or not @is_match(number, later) }
}

spec fn lists_exactly(deductions: Deductions, entries: Map<EntryId, Entry>) -> Bool {
  every deduction: Deduction {
    every number: Size {
      deductions.has(deduction, number)
        == (1 <= number <= entries.size and entries.value_at(number - 1).deduction() == deduction)
    }
  }
}

spec fn sum_at(entries: Map<EntryId, Entry>, point: Name?) -> Int {
  entries.values().sum(entry => if entry.point() == point { entry.kilograms } else { 0 })
}

// The weight of the point's reports that were struck.
pub spec fn Ledger.struck_at(self, point: Name) -> Int {
  @entries.values().sum(entry => struck_by(entry, point))
}

pub spec fn struck_by(entry: Entry, point: Name) -> Int {
  if entry.source is :strike(_, at) and at == point { -entry.kilograms } else { 0 }
}

spec fn strikes_of(entries: Map<EntryId, Entry>, number: Size) -> Int {
  entries.values().count(entry => entry.source is :strike(strike, _) and strike.number == number)
}

spec fn is_sound(entry: Entry, entries: Map<EntryId, Entry>) -> Bool {
  match entry.source {
    :report(_) => entry.kilograms > 0
    :correction(_) => true
    :strike(strike, point) => {
      1 <= strike.number <= entries.size
        and entries.value_at(strike.number - 1).source is :report(report)
        and point == report.point
        and entry.kilograms == -entries.value_at(strike.number - 1).kilograms
    }
  }
}

// There can't be enough entries to overflow a Tally.
pub proof fn sum_fits(ledger: Ledger, point: Name) {
  claim ledger.total_of(point) <= ledger.entries.size * (1 << 63)
  claim ledger.struck_at(point) <= ledger.entries.size * (1 << 63)

  sum_bounds(
    ledger.entries.values(),
    entry => if entry.point() == point { entry.kilograms } else { 0 },
    -(1 << 63),
    1 << 63,
  )
  sum_bounds(ledger.entries.values(), entry => struck_by(entry, point), -(1 << 63), 1 << 63)
}
