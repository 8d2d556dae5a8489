// One stope, and the rules for drawing from it. Other modules can't write its figures.
must only panic explicitly

import ./ledger { Correction, Entry, EntryId, Ledger, Report, Strike, no_plan }
import ./plans { Plan, PlanId, Plans, Quotas }
import ./points { Points }
import ./refusal { Refusal, check_is_new }
import ./values { BucketKilograms, Kilograms, Name, Permille, Stamp, Tally, Ticket, page_size }

// What an engineer enters for a stope.
pub data Blast { kilograms: Kilograms, swell: Permille }

// The most that may be drawn, in kilograms.
pub fn Blast.allowance(self) -> Size {
  // It's the swollen weight, rounded down.
  claim result * 1000 <= @kilograms * (1000 + @swell) < (result + 1) * 1000

  @kilograms * (1000 + @swell) / 1000
}

// A stope's figures at one moment, in kilograms.
pub data Totals { left: Int, drawn: Int, allowance: Int }

// A point's figures at one moment. `room` is the most that a report there could weigh.
pub data NumberedPoint { number: Int, name: Name, is_closed: Bool, total: Tally, room: Size }

pub type Stope {
  pub readonly blast: Blast,
  pub points: Points = Points.new(),
  pub readonly plans: Plans = Plans.new(),
  pub readonly ledger: Ledger = Ledger.new(),
}
  // A stope is never over-drawn (rule 1).
  claim @ledger.drawn <= @blast.allowance()

  // No point has taken more under the plan in force than it would have in all, but for strikes.
  claim every point: Name {
    @plans.taken_by(point) <= @ledger.total_of(point) + @ledger.struck_at(point)
  }

pub fn Stope.new(blast: Blast) -> Stope { Stope { blast } }

// Puts a saved stope together. Returns none if it's over-drawn, or if a point has taken more under
// the plan in force than its total and its struck reports.
pub fn Stope.restore(
  blast: Blast,
  take points: Points,
  take plans: Plans,
  take ledger: Ledger,
) -> Stope? {
  if ledger.drawn > blast.allowance() { return none }
  if plans.in_force() is some(plan) {
    struck = ledger.struck_weights()
    if plan.taken.any(
      (point, taken) => taken - (struck.get(point) else 0) > ledger.total_of(point)
    ) {
      return none
    }
  }

  Stope { blast, points, plans, ledger }
}

pub fn Stope.shrink(edit self) {
  claim @is_same_as(old self)

  @points.shrink()
  @plans.shrink()
  @ledger.shrink()
}

// `==` alone ignores the order of a Map, which gives entries, plans and points their numbers.
pub spec fn Stope.is_same_as(self, other: Stope) -> Bool {
  self == other
    and @ledger.entries.keys() == other.ledger.entries.keys()
    and @plans.all.keys() == other.plans.all.keys()
    and @points.all.keys() == other.points.all.keys()
}

pub fn Stope.left(self) -> Size { @blast.allowance() - @ledger.drawn }

pub fn Stope.totals(self) -> Totals {
  claim result.drawn == @ledger.drawn and result.allowance == @blast.allowance()
  claim result.left == result.allowance - result.drawn

  Totals { left: @left(), drawn: @ledger.drawn, allowance: @blast.allowance() }
}

// Returns a page of the points that come after point number `after`.
pub fn Stope.points_after(self, after: Size) -> List<NumberedPoint> {
  // It has the next 100, or all that remain, in order and with none skipped.
  claim result.size == min(100, max(@points.all.size - after, 0))
  claim every at, point in result {
    point.number == after + at + 1
      and point.name == @points.all.key_at(after + at)
      and point.is_closed == @points.has_closure_on(point.name)
      and point.total == @ledger.total_of(point.name)
      and @has_room_of(point.name, point.room)
  }

  var page = List<NumberedPoint>()
  for at in after..min(after + page_size, @points.all.size) {
    (name, is_closed) = (@points.all.key_at(at), @points.all.value_at(at) is :closed)
    room = if is_closed { 0 } else { min(@left(), @plans.quota_left(name) else @left()) }
    page.push(NumberedPoint {
      number: at + 1,
      name,
      is_closed,
      total: @ledger.total_of(name),
      room,
    })
  }

  page
}

// Whether a report there could weigh anything up to `room`, and no more.
spec fn Stope.has_room_of(self, point: Name, room: Int) -> Bool {
  every weight: Int {
    if weight > 0 {
      (weight <= room)
        == (@points.is_open(point)
          and @ledger.drawn + weight <= @blast.allowance()
          and @plans.allows(point, weight))
    }
  }
}

// Replaces the blast's figures, as when more rings have been fired.
pub fn Stope.revise(edit self, blast: Blast) fails Refusal {
  claim succeeds == ((old @ledger).drawn <= blast.allowance())
  claim if succeeds { @blast == blast } else { identical(self, old self) }

  if blast.allowance() < @ledger.drawn { fail Refusal.below_drawn(@ledger.drawn) }
  @blast = blast
}

// Puts a plan in force, and returns its number.
pub fn Stope.plan(edit self, stamp: Stamp, ticket: Ticket, quotas: Quotas) -> Size fails Refusal {
  id = PlanId { by: stamp.by, ticket }
  check_is_new(@plans.all.get(id), earlier => earlier.quotas == quotas)
  if quotas.any(quota => not @points.has(quota.point)) { fail Refusal.unknown_point }
  if quotas.sum(quota => i128(quota.kilograms)) > @left() { fail Refusal.over_draw(@left()) }
  @plans.add(id, Plan { at: stamp.at, quotas })
  @plans.all.size
}

// Counts a report, whose buckets each hold `bucket` kilograms.
pub fn Stope.draw(edit self, stamp: Stamp, ticket: Ticket, report: Report, bucket: BucketKilograms)
    fails Refusal {
  spec weight = report.buckets * bucket
  spec is_new = not (old @ledger).entries.has(EntryId { by: stamp.by, ticket })
  spec is_open = (old @points).is_open(report.point)
  spec room = (old @blast).allowance() - (old @ledger).drawn
  spec is_within_quota = (old @plans).allows(report.point, weight)

  // A new report is accepted exactly when its point is open and it fits. It's counted whole or not
  // at all.
  claim succeeds == (is_new and is_open and weight <= room and is_within_quota)
  claim if succeeds {
    @ledger.drawn == (old @ledger).drawn + weight
  } else {
    identical(self, old self)
  }

  // One that doesn't fit is told what's left.
  claim if is_new and is_open and weight > room { fails Refusal.over_draw(left) and left == room }

  id = EntryId { by: stamp.by, ticket }
  check_is_new(
    @ledger.entries.get(id),
    earlier => earlier.source is :report(sent) and sent == report,
  )
  @points.check_is_open(report.point)
  kilograms = report.buckets * bucket
  plan = @plans.number_in_force() else no_plan
  @count(id, Entry { at: stamp.at, kilograms, source: :report(report), plan }, moves_taken: true)
}

// It's only for a report that an earlier build accepted, whose strike must move no taken.
pub fn Stope.forget_plan_of(edit self, id: EntryId) { @ledger.forget_plan_of(id) }

pub fn Stope.correct(edit self, stamp: Stamp, ticket: Ticket, correction: Correction)
    fails Refusal {
  spec corrected = (old @ledger).drawn + correction.kilograms
  spec is_new = not (old @ledger).entries.has(EntryId { by: stamp.by, ticket })

  // A new correction is accepted exactly when it leaves the total between 0 and the allowance, and
  // any point that it names can take it.
  claim succeeds
    == (is_new
      and 0 <= corrected <= (old @blast).allowance()
      and (old self).suits_its_point(correction))
  claim if succeeds { @ledger.drawn == corrected } else { identical(self, old self) }

  id = EntryId { by: stamp.by, ticket }
  check_is_new(
    @ledger.entries.get(id),
    earlier => earlier.source is :correction(sent) and sent == correction,
  )
  if correction.point is some(point) and not @points.has(point) { fail Refusal.unknown_point }
  kilograms = correction.kilograms
  @count(id, Entry { at: stamp.at, kilograms, source: :correction(correction) }, moves_taken: true)
}

// Takes back a report, at the weight that it was counted at. Returns its point and that weight.
pub fn Stope.strike(edit self, stamp: Stamp, ticket: Ticket, strike: Strike) -> (Name, Int)
    fails Refusal {
  spec is_new = not (old @ledger).entries.has(EntryId { by: stamp.by, ticket })

  claim succeeds
    == (is_new
      and (old @ledger).can_strike(strike.number)
      and not (old @ledger).has_match(strike.number))
  claim if fails { identical(self, old self) }

  @take_back(stamp, ticket, strike, refuses_matches: true)
}

// It's only for the strikes that an earlier build accepted.
pub fn Stope.strike_even_if_matched(
  edit self,
  stamp: Stamp,
  ticket: Ticket,
  strike: Strike,
) -> (Name, Int) fails Refusal {
  spec is_new = not (old @ledger).entries.has(EntryId { by: stamp.by, ticket })

  claim succeeds == (is_new and (old @ledger).can_strike(strike.number))
  claim if fails { identical(self, old self) }

  @take_back(stamp, ticket, strike, refuses_matches: false)
}

// A strike's refusals come in this order, and then those of `count`. It's inline so that the proof
// of `Mine.execute` sees through it.
inline fn Stope.take_back(
  edit self,
  stamp: Stamp,
  ticket: Ticket,
  strike: Strike,
  refuses_matches: Bool,
) -> (Name, Int) fails Refusal {
  id = EntryId { by: stamp.by, ticket }
  check_is_new(
    @ledger.entries.get(id),
    earlier => earlier.source is :strike(sent, _) and sent == strike,
  )
  entry = @ledger.entry_numbered(strike.number) else fail Refusal.no_report
  :report(report) = entry.source else fail Refusal.no_report
  if @ledger.struck.has(strike.number) { fail Refusal.already_struck }
  if refuses_matches and @ledger.earliest_match(strike.number) is some(number) {
    fail Refusal.maybe_corrected(number)
  }

  (point, weight) = (report.point, entry.kilograms)
  undoing = Entry { at: stamp.at, kilograms: -weight, source: :strike(strike, point) }

  // Only the taken that the report was added to can move, and not once its plan has been replaced.
  moves_taken = @plans.number_in_force() is some(plan) and entry.gives_back_to(plan)
  @count(id, undoing, moves_taken)
  (point, weight)
}

pub spec fn Stope.suits_its_point(self, correction: Correction) -> Bool {
  if correction.point is some(point) {
    @points.has(point) and @ledger.total_of(point) + correction.kilograms >= 0
  }
}

// This is the only place where a stope's totals change.
fn Stope.count(edit self, id: EntryId, take entry: Entry, moves_taken: Bool) fails Refusal {
  proved require @ledger.could_follow(id, entry)
  proved require moves_taken or entry.source is :strike(_, _)
  claim if succeeds {
    has_counted(old self, self, id, entry, moves_taken)
  } else {
    identical(self, old self)
  }

  if entry.kilograms > @left() { fail Refusal.over_draw(@left()) }
  @ledger.check_has_enough_for(entry)
  if entry.source is :report(report)
      and @plans.quota_left(report.point) is some(left)
      and entry.kilograms > left {
    fail Refusal.over_quota(left)
  }

  if moves_taken and entry.point() is some(point) {
    proof ledger.sum_fits(@ledger, point)
    @plans.count(point, entry.kilograms)
  }

  @ledger.add(id, entry)
}

// Whether the only changes are to the ledger and, with `moves_taken`, to the entry's point's taken.
spec fn has_counted(
  before: Stope,
  after: Stope,
  id: EntryId,
  entry: Entry,
  moves_taken: Bool,
) -> Bool {
  ledger.has_added(before.ledger, after.ledger, id, entry)
    and after.blast == before.blast
    and identical(after.points, before.points)
    and if moves_taken and entry.point() is some(point) {
      plans.has_counted(before.plans, after.plans, point, entry.kilograms)
    } else {
      identical(after.plans, before.plans)
    }
}
