// A stope's history: the reports, corrections and strikes that it has accepted.
must only panic explicitly

import ./deductions { Deduction }
import ./values { Adjustment, Buckets, Name, Reason, Ticket }

pub data Report { point: Name, model: Name, buckets: Buckets }
pub data Correction { kilograms: Adjustment, reason: Reason, point: Name? = none }
pub data Strike { number: Size, reason: Reason }  // `number` is the report's, in the history.
pub type Source = report(Report) | correction(Correction) | strike(strike: Strike, point: Name)

// Each person numbers their own tickets.
pub data EntryId { by: Text, ticket: Ticket }

// Something that was accepted, and what it added to the draw. For a report, `plan` is the number of
// the plan that was in force. It's 0 if there wasn't one, or if an earlier build accepted it.
pub data Entry { at: Moment, kilograms: Int, source: Source, plan: Size = 0 }

// The point whose figures it moves, if any.
pub fn Entry.point(self) -> read Name? {
  claim if @source is :report(report) { result == report.point }
  claim if @source is :correction(correction) { result == correction.point }
  claim if @source is :strike(_, point) { result == point }

  match @source {
    :report(report) => report.point
    :correction(correction) => correction.point
    :strike(_, point) => point
  }
}

// Returns none unless it's a CORRECT that lowered the draw.
pub fn Entry.deduction(self) -> Deduction? {
  :correction(correction) = @source else return none
  if @kilograms < 0 { Deduction { point: correction.point, kilograms: @kilograms } } else { none }
}

// A stope's entries are numbered from 1, in the order that they were accepted.
pub data NumberedEntry { number: Int, id: EntryId, entry: Entry }
