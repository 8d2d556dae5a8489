// One stope, and the rules for drawing from it. Other modules can't write its figures.
must only panic explicitly

import ./deductions { Deduction, Deductions }
import ./ledger { Correction, Entry, EntryId, NumberedEntry, Report, Strike }
import ./plans { Plan, PlanId, Plans, Quotas }
import ./points { Points }
import ./refusal { Refusal, check_is_new }
import ./values {
  Adjustment, BucketKilograms, Buckets, Kilograms, Name, Permille, Reason, Stamp, Tally, Ticket,
  page_size,
}

// What an engineer enters for a stope.
pub data Blast { kilograms: Kilograms, swell: Permille }

// The most that may be drawn, in kilograms.
pub fn Blast.allowance(self) -> Size {
  // It's the swollen weight, rounded down.
  claim result * 1000 <= @kilograms * (1000 + @swell) < (result + 1) * 1000

  @kilograms * (1000 + @swell) / 1000
}

// A stope's figures at one moment, in kilograms.
pub data Totals { left: Int, drawn: Int, allowance: Int }

// A point's figures at one moment. `room` is the most that a report there could weigh.
pub data NumberedPoint { number: Int, name: Name, is_closed: Bool, total: Tally, room: Size }

pub type Stope {
  pub readonly blast: Blast,
  pub points: Points = Points.new(),
  pub readonly plans: Plans = Plans.new(),
  pub readonly entries: Map<EntryId, Entry> = Map(),
  pub readonly drawn: Size = 0,
  pub readonly point_totals: Map<Name, Tally> = Map(),  // It only has the points that have entries.
  pub readonly struck: Set<Size> = Set(),  // the numbers of the reports that were struck
  pub readonly deductions: Deductions = Deductions.new(),
}
  // A stope is never over-drawn.
  claim @drawn <= @blast.allowance()

  // Its total is the sum of what was accepted.
  claim @drawn == @entries.values().sum(entry => entry.kilograms)

  // A point's total is the sum of its reports, and of the corrections that name it.
  claim every point: Name { (@point_totals.get(point) else 0) == sum_at(@entries, point) }

  // The stope's total is the sum of its points' totals, and of the corrections that name no point.
  claim @drawn == @point_totals.values().sum() + sum_at(@entries, none)

  // No point has taken more under the plan in force than it would have in all, but for strikes.
  claim every point: Name {
    @plans.taken_by(point) <= (@point_totals.get(point) else 0) + struck_at(@entries, point)
  }

  // No report is struck twice.
  claim every number: Size {
    strikes_of(@entries, number) == if @struck.has(number) { 1 } else { 0 }
  }

  // Each report adds something, and each strike takes back exactly that, from the same point.
  claim every at in 0..@entries.size { is_sound(@entries.value_at(at), @entries) }

  claim lists_exactly(@deductions, @entries)

spec fn lists_exactly(deductions: Deductions, entries: Map<EntryId, Entry>) -> Bool {
  every deduction: Deduction {
    every number: Size {
      deductions.has(deduction, number)
        == (1 <= number <= entries.size and entries.value_at(number - 1).deduction() == deduction)
    }
  }
}

spec fn sum_at(entries: Map<EntryId, Entry>, point: Name?) -> Int {
  entries.values().sum(entry => if entry.point() == point { entry.kilograms } else { 0 })
}

spec fn struck_at(entries: Map<EntryId, Entry>, point: Name) -> Int {
  entries.values().sum(entry => {
    if entry.source is :strike(_, at) and at == point { -entry.kilograms } else { 0 }
  })
}

spec fn strikes_of(entries: Map<EntryId, Entry>, number: Size) -> Int {
  entries.values().count(entry => entry.source is :strike(strike, _) and strike.number == number)
}

spec fn is_sound(entry: Entry, entries: Map<EntryId, Entry>) -> Bool {
  match entry.source {
    :report(_) => entry.kilograms > 0
    :correction(_) => true
    :strike(strike, point) => {
      1 <= strike.number <= entries.size
        and entries.value_at(strike.number - 1).source is :report(report)
        and point == report.point
        and entry.kilograms == -entries.value_at(strike.number - 1).kilograms
    }
  }
}

// There can't be enough entries to overflow a Tally.
proof fn sum_fits(entries: Map<EntryId, Entry>, point: Name) {
  claim sum_at(entries, point) <= entries.size * (1 << 63)
  claim struck_at(entries, point) <= entries.size * (1 << 63)

  sum_bounds(
    entries.values(),
    entry => if entry.point() == point { entry.kilograms } else { 0 },
    -(1 << 63),
    1 << 63,
  )
  sum_bounds(
    entries.values(),
    entry => if entry.source is :strike(_, at) and at == point { -entry.kilograms } else { 0 },
    -(1 << 63),
    1 << 63,
  )
}

pub fn Stope.new(blast: Blast) -> Stope { Stope { blast } }

pub fn Stope.shrink(edit self) {
  claim @is_same_as(old self)

  @points.shrink()
  @plans.shrink()
  @deductions.shrink()
  @entries.shrink_to_fit()
  @point_totals.shrink_to_fit()
  @struck.shrink_to_fit()
}

// `==` alone ignores the order of a Map, which gives entries, plans and points their numbers.
pub spec fn Stope.is_same_as(self, other: Stope) -> Bool {
  self == other
    and @entries.keys() == other.entries.keys()
    and @plans.all.keys() == other.plans.all.keys()
    and @points.all.keys() == other.points.all.keys()
}

pub fn Stope.left(self) -> Size { @blast.allowance() - @drawn }

pub fn Stope.total_of(self, point: Name) -> Tally { @point_totals.get(point) else 0 }

pub fn Stope.totals(self) -> Totals {
  claim result.drawn == @drawn and result.allowance == @blast.allowance()
  claim result.left == result.allowance - result.drawn

  Totals { left: @left(), drawn: @drawn, allowance: @blast.allowance() }
}

// Returns a page of the entries that come after entry number `after`.
pub fn Stope.history(self, after: Size) -> List<NumberedEntry> {
  // It has the next 100, or all that remain, in order and with none skipped.
  claim result.size == min(100, max(@entries.size - after, 0))
  claim every at, numbered in result {
    numbered.number == after + at + 1
      and numbered.id == @entries.key_at(after + at)
      and numbered.entry == @entries.value_at(after + at)
  }

  var page = List<NumberedEntry>()
  for at in after..min(after + page_size, @entries.size) {
    page.push(NumberedEntry {
      number: at + 1,
      id: @entries.key_at(at),
      entry: @entries.value_at(at),
    })
  }

  page
}

// Returns a page of the points that come after point number `after`.
pub fn Stope.points_after(self, after: Size) -> List<NumberedPoint> {
  // It has the next 100, or all that remain, in order and with none skipped.
  claim result.size == min(100, max(@points.all.size - after, 0))
  claim every at, point in result {
    point.number == after + at + 1
      and point.name == @points.all.key_at(after + at)
      and point.is_closed == @points.has_closure_on(point.name)
      and point.total == @total_of(point.name)
      and @has_room_of(point.name, point.room)
  }

  var page = List<NumberedPoint>()
  for at in after..min(after + page_size, @points.all.size) {
    (name, is_closed) = (@points.all.key_at(at), @points.all.value_at(at) is :closed)
    room = if is_closed { 0 } else { min(@left(), @plans.quota_left(name) else @left()) }
    page.push(NumberedPoint { number: at + 1, name, is_closed, total: @total_of(name), room })
  }

  page
}

// Whether a report there could weigh anything up to `room`, and no more.
spec fn Stope.has_room_of(self, point: Name, room: Int) -> Bool {
  every weight: Int {
    if weight > 0 {
      (weight <= room)
        == (@points.is_open(point)
          and @drawn + weight <= @blast.allowance()
          and @plans.allows(point, weight))
    }
  }
}

// Replaces the blast's figures, as when more rings have been fired.
pub fn Stope.revise(edit self, blast: Blast) fails Refusal {
  claim succeeds == (old @drawn <= blast.allowance())
  claim if succeeds { @blast == blast } else { identical(self, old self) }

  if blast.allowance() < @drawn { fail Refusal.below_drawn(@drawn) }
  @blast = blast
}

// Puts a plan in force, and returns its number.
pub fn Stope.plan(edit self, stamp: Stamp, ticket: Ticket, quotas: Quotas) -> Size fails Refusal {
  id = PlanId { by: stamp.by, ticket }
  check_is_new(@plans.all.get(id), earlier => earlier.quotas == quotas)
  if quotas.any(quota => not @points.has(quota.point)) { fail Refusal.unknown_point }
  if quotas.sum(quota => i128(quota.kilograms)) > @left() { fail Refusal.over_draw(@left()) }
  @plans.add(id, Plan { at: stamp.at, quotas })
  @plans.all.size
}

// Counts a report, whose buckets each hold `bucket` kilograms.
pub fn Stope.draw(edit self, stamp: Stamp, ticket: Ticket, report: Report, bucket: BucketKilograms)
    fails Refusal {
  spec weight = report.buckets * bucket
  spec is_new = not (old @entries).has(EntryId { by: stamp.by, ticket })
  spec is_open = (old @points).is_open(report.point)
  spec room = (old @blast).allowance() - old @drawn
  spec is_within_quota = (old @plans).allows(report.point, weight)

  // A new report is accepted exactly when its point is open and it fits. It's counted whole or not
  // at all.
  claim succeeds == (is_new and is_open and weight <= room and is_within_quota)
  claim if succeeds { @drawn == old @drawn + weight } else { identical(self, old self) }

  // One that doesn't fit is told what's left.
  claim if is_new and is_open and weight > room { fails Refusal.over_draw(left) and left == room }

  id = EntryId { by: stamp.by, ticket }
  check_is_new(@entries.get(id), earlier => earlier.source is :report(sent) and sent == report)
  @points.check_is_open(report.point)
  kilograms = report.buckets * bucket
  entry = Entry { at: stamp.at, kilograms, source: :report(report), plan: @plans.all.size }
  @count(id, entry, moves_taken: true)
}

// It's only for a report that an earlier build accepted, whose strike must move no taken.
pub fn Stope.forget_plan_of(edit self, id: EntryId) {
  if edit @entries.get(id) is some(entry) { entry.plan = 0 }
}

pub fn Stope.correct(edit self, stamp: Stamp, ticket: Ticket, correction: Correction)
    fails Refusal {
  spec corrected = old @drawn + correction.kilograms
  spec is_new = not (old @entries).has(EntryId { by: stamp.by, ticket })

  // A new correction is accepted exactly when it leaves the total between 0 and the allowance, and
  // any point that it names can take it.
  claim succeeds
    == (is_new
      and 0 <= corrected <= (old @blast).allowance()
      and (old self).suits_its_point(correction))
  claim if succeeds { @drawn == corrected } else { identical(self, old self) }

  id = EntryId { by: stamp.by, ticket }
  check_is_new(
    @entries.get(id),
    earlier => earlier.source is :correction(sent) and sent == correction,
  )
  if correction.point is some(point) and not @points.has(point) { fail Refusal.unknown_point }
  kilograms = correction.kilograms
  @count(id, Entry { at: stamp.at, kilograms, source: :correction(correction) }, moves_taken: true)
}

// Takes back a report, at the weight that it was counted at. Returns its point and that weight.
pub fn Stope.strike(edit self, stamp: Stamp, ticket: Ticket, strike: Strike) -> (Name, Int)
    fails Refusal {
  spec is_new = not (old @entries).has(EntryId { by: stamp.by, ticket })

  claim succeeds
    == (is_new and (old self).can_strike(strike.number) and not (old self).has_match(strike.number))
  claim if fails { identical(self, old self) }

  @take_back(stamp, ticket, strike, refuses_matches: true)
}

// It's only for the strikes that an earlier build accepted.
pub fn Stope.strike_even_if_matched(
  edit self,
  stamp: Stamp,
  ticket: Ticket,
  strike: Strike,
) -> (Name, Int) fails Refusal {
  spec is_new = not (old @entries).has(EntryId { by: stamp.by, ticket })

  claim succeeds == (is_new and (old self).can_strike(strike.number))
  claim if fails { identical(self, old self) }

  @take_back(stamp, ticket, strike, refuses_matches: false)
}

// A strike's refusals come in this order, and then those of `count`.
fn Stope.take_back(
  edit self,
  stamp: Stamp,
  ticket: Ticket,
  strike: Strike,
  refuses_matches: Bool,
) -> (Name, Int) fails Refusal {
  id = EntryId { by: stamp.by, ticket }
  check_is_new(@entries.get(id), earlier => earlier.source is :strike(sent, _) and sent == strike)
  entry = entry_numbered(@entries, strike.number) else fail Refusal.no_report
  :report(report) = entry.source else fail Refusal.no_report
  if @struck.has(strike.number) { fail Refusal.already_struck }
  if refuses_matches and @earliest_match(strike.number) is some(number) {
    fail Refusal.maybe_corrected(number)
  }

  (point, weight) = (report.point, entry.kilograms)
  undoing = Entry { at: stamp.at, kilograms: -weight, source: :strike(strike, point) }

  // Only the taken that the report was added to can move, and not once its plan has been replaced.
  @count(id, undoing, moves_taken: entry.plan == @plans.all.size)
  (point, weight)
}

// Returns the number of the first CORRECT that matches this entry, if it's a report.
fn Stope.earliest_match(self, number: Size) -> Size? {
  claim if result is some(first) {
    @is_earliest_match(number, first)
  } else {
    not @has_match(number)
  }

  entry = try entry_numbered(@entries, number)
  :report(report) = entry.source else return none
  kilograms = -entry.kilograms
  here = @deductions.first_after(Deduction { point: report.point, kilograms }, number)
  anywhere = @deductions.first_after(Deduction { point: none, kilograms }, number)
  if here is some(first) and anywhere is some(second) {
    min(first, second)
  } else {
    here else anywhere
  }
}

// Returns the entry that has this number in the history.
fn entry_numbered(entries: Map<EntryId, Entry>, number: Size) -> read Entry? {
  if 1 <= number <= entries.size { entries.value_at(number - 1) } else { none }
}

// Whether that entry is a report that hasn't been struck, and both totals have its weight to give.
pub spec fn Stope.can_strike(self, number: Size) -> Bool {
  1 <= number <= @entries.size
    and @entries.value_at(number - 1).source is :report(report)
    and not @is_struck(number)
    and @entries.value_at(number - 1).kilograms <= min(@drawn, @total_of(report.point))
}

pub spec fn Stope.is_struck(self, number: Size) -> Bool { strikes_of(@entries, number) > 0 }

// Whether entry `later` is a CORRECT that may have taken back the report that's entry `number`.
pub spec fn Stope.is_match(self, number: Size, later: Size) -> Bool {
  1 <= number < later <= @entries.size
    and @entries.value_at(number - 1).source is :report(report)
    and @entries.value_at(later - 1).source is :correction(correction)
    and @entries.value_at(later - 1).kilograms == -@entries.value_at(number - 1).kilograms
    and (correction.point is none or correction.point == report.point)
}

pub spec fn Stope.has_match(self, number: Size) -> Bool {
  any later: Size { @is_match(number, later) }
}

pub spec fn Stope.is_earliest_match(self, number: Size, first: Size) -> Bool {
  @is_match(number, first) and every later: Size { later >= first or not @is_match(number, later) }
}

pub spec fn Stope.suits_its_point(self, correction: Correction) -> Bool {
  if correction.point is some(point) {
    @points.has(point) and @total_of(point) + correction.kilograms >= 0
  }
}

// This is the only place where a total changes.
fn Stope.count(edit self, id: EntryId, take entry: Entry, moves_taken: Bool) fails Refusal {
  proved require not @entries.has(id) and is_sound(entry, @entries)
  proved require if entry.source is :strike(strike, _) {
    not @struck.has(strike.number)
  } else {
    moves_taken
  }

  if entry.kilograms > @left() { fail Refusal.over_draw(@left()) }
  if entry.kilograms < -@drawn { fail Refusal.below_zero(@drawn) }
  if entry.source is :report(report)
      and @plans.quota_left(report.point) is some(left)
      and entry.kilograms > left {
    fail Refusal.over_quota(left)
  }

  if entry.point() is some(point) {
    total = @total_of(point)
    proof sum_fits(@entries, point)
    prove @plans.taken_by(point) < 1 << 121 and total < 1 << 120
    if total + entry.kilograms < 0 { fail Refusal.point_below_zero(Int(total)) }
    @point_totals[point] = total + entry.kilograms
    if moves_taken { @plans.count(point, entry.kilograms) }
  }

  if entry.source is :strike(strike, _) { @struck.add(strike.number) }
  if entry.deduction() is some(deduction) { @deductions.add(deduction, @entries.size + 1) }
  @drawn += entry.kilograms
  @entries[id] = entry
}

// A stope that's being read from a snapshot. Its entries can't be counted against its allowance one
// at a time, since the allowance may have been higher when they were accepted.
pub type Loading {
  pub points: Points = Points.new(),
  plans: Plans = Plans.new(),
  entries: Map<EntryId, Entry> = Map(),
  sum: Size = 0,
  point_totals: Map<Name, Tally> = Map(),
  struck: Set<Size> = Set(),
  struck_weights: Map<Name, Tally> = Map(),  // by point
  deductions: Deductions = Deductions.new(),
}
  claim @sum == @entries.values().sum(entry => entry.kilograms)
  claim every point: Name { (@point_totals.get(point) else 0) == sum_at(@entries, point) }
  claim @sum == @point_totals.values().sum() + sum_at(@entries, none)
  claim every point: Name {
    (@struck_weights.get(point) else 0) == struck_at(@entries, point)
  }
  claim every number: Size {
    strikes_of(@entries, number) == if @struck.has(number) { 1 } else { 0 }
  }
  claim every at in 0..@entries.size { is_sound(@entries.value_at(at), @entries) }
  claim lists_exactly(@deductions, @entries)

pub fn Loading.new() -> Loading { Loading {} }

// Returns false if no stope could have accepted this entry next.
pub fn Loading.add_entry(edit self, id: EntryId, take entry: Entry) -> Bool {
  if @entries.has(id) { return false }
  sum = Size.of(@sum.checked_add(entry.kilograms) else return false) else return false
  if entry.source is :report(_) and entry.kilograms <= 0 { return false }
  if entry.source is :strike(strike, point) {
    undone = entry_numbered(@entries, strike.number) else return false
    :report(report) = undone.source else return false
    if @struck.has(strike.number) or report.point != point { return false }
    if entry.kilograms != -undone.kilograms { return false }
  }

  if entry.point() is some(point) {
    if not @points.has(point) { return false }
    total = (@point_totals.get(point) else 0) + entry.kilograms
    @point_totals[point] = Tally.of(total) else return false
  }

  if entry.source is :strike(strike, point) {
    @struck.add(strike.number)
    proof sum_fits(@entries, point)
    @struck_weights[point] = (@struck_weights.get(point) else 0) - entry.kilograms
  }

  if entry.deduction() is some(deduction) { @deductions.add(deduction, @entries.size + 1) }
  @sum = sum
  @entries[id] = entry
  true
}

// Returns false if the plan is repeated, or names a point that the stope doesn't have.
pub fn Loading.add_plan(edit self, id: PlanId, take plan: Plan) -> Bool {
  if @plans.all.has(id) or plan.quotas.any(quota => not @points.has(quota.point)) { return false }
  @plans.add(id, plan)
  true
}

// Returns none unless the entries add up to `drawn`, that's within the allowance, and no point has
// taken more under the plan in force than its total and its struck reports.
pub fn Loading.finish(take self, blast: Blast, drawn: Size) -> Stope? {
  Loading { points, plans, entries, sum, point_totals, struck, struck_weights, deductions } =
    take self
  if sum != drawn or drawn > blast.allowance() { return none }
  if plans.in_force() is some(plan) and plan.taken.any((point, taken) => {
    taken - (struck_weights.get(point) else 0) > (point_totals.get(point) else 0)
  }) {
    return none
  }

  Stope { blast, points, plans, entries, drawn, point_totals, struck, deductions }
}
