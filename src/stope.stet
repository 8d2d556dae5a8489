// One stope, and the rules for drawing from it. Other modules can't write its fields.
must not panic

import bytes { Bytes }
import ./refusal { Refusal }
import ./values { BucketKilograms, Buckets, Kilograms, Name, Permille, Reason, Stamp, Ticket }

// What an engineer enters for a stope.
pub data Blast { kilograms: Kilograms, swell: Permille }

// The most that may be drawn, in kilograms.
pub fn Blast.allowance(self) -> Size {
  // It's the swollen weight, rounded down.
  claim result * 1000 <= @kilograms * (1000 + @swell) < (result + 1) * 1000

  @kilograms * (1000 + @swell) / 1000
}

// A stope's figures at one moment, in kilograms.
pub data Totals { left: Int, drawn: Int, allowance: Int }

pub type PointState = open | closed(Reason)

pub data Report { point: Name, model: Name, buckets: Buckets }

// Each person numbers their own tickets.
pub data EntryId { by: Text, ticket: Ticket }

// Something that was accepted, and what it added to the draw.
pub data Entry { at: Moment, kilograms: Int, report: Report }

pub type Stope {
  pub readonly blast: Blast,
  pub readonly points: Map<Name, PointState> = Map(),
  pub readonly entries: Map<EntryId, Entry> = Map(),
  pub readonly drawn: Size = 0,
}
  // A stope is never over-drawn.
  claim @drawn <= @blast.allowance()

  // Its total is the sum of what was accepted.
  claim @drawn == @entries.values().sum(entry => entry.kilograms)

pub Stope is Bytes

pub fn Stope.new(blast: Blast) -> Stope { Stope { blast } }

pub fn Stope.left(self) -> Size { @blast.allowance() - @drawn }

pub fn Stope.totals(self) -> Totals {
  claim result.drawn == @drawn and result.allowance == @blast.allowance()
  claim result.left == result.allowance - result.drawn

  Totals { left: @left(), drawn: @drawn, allowance: @blast.allowance() }
}

pub fn Stope.add_point(edit self, point: Name) fails Refusal {
  claim if fails { identical(self, old self) }

  if @points.has(point) { fail Refusal.point_exists }
  @points[point] = :open
}

pub fn Stope.set_point(edit self, point: Name, state: PointState) fails Refusal {
  claim if fails { identical(self, old self) }

  if not @points.has(point) { fail Refusal.unknown_point }
  @points[point] = state
}

// Counts a report, whose buckets each hold `bucket` kilograms.
pub fn Stope.draw(edit self, stamp: Stamp, ticket: Ticket, report: Report, bucket: BucketKilograms)
    fails Refusal {
  spec weight = report.buckets * bucket
  spec is_new = not (old @entries).has(EntryId { by: stamp.by, ticket })
  spec is_open = (old @points).get(report.point) is some(:open)
  spec room = (old @blast).allowance() - old @drawn

  // A new report is accepted exactly when its point is open and it fits. It's counted whole or not
  // at all.
  claim succeeds == (is_new and is_open and weight <= room)
  claim if succeeds { @drawn == old @drawn + weight } else { identical(self, old self) }

  // One that doesn't fit is told what's left.
  claim if is_new and is_open and weight > room { fails Refusal.over_draw(left) and left == room }

  id = EntryId { by: stamp.by, ticket }
  if @entries.get(id) is some(earlier) {
    fail if earlier.report == report { Refusal.already_counted } else { Refusal.ticket_used }
  }

  point = @points.get(report.point) else fail Refusal.unknown_point
  if point is :closed(reason) { fail Refusal.closed(reason) }
  kilograms = report.buckets * bucket
  if kilograms > @left() { fail Refusal.over_draw(@left()) }
  @entries[id] = Entry { at: stamp.at, kilograms, report }
  @drawn += kilograms
}
