// Gathers a stope's parts while they're read from a snapshot. Its entries can't be counted against
// its allowance one at a time, since the allowance may have been higher when they were accepted.
must only panic explicitly

import ./ledger { Entry, EntryId, Ledger }
import ./plans { Plan, PlanId, Plans }
import ./points { Points }
import ./stope { Blast, Stope }

pub type Loading {
  pub points: Points = Points.new(),
  plans: Plans = Plans.new(),
  ledger: Ledger = Ledger.new(),
}

pub fn Loading.new() -> Loading { Loading {} }

// Returns false if no stope could have accepted this entry next.
pub fn Loading.add_entry(edit self, id: EntryId, take entry: Entry) -> Bool {
  if entry.point() is some(point) and not @points.has(point) { return false }
  @ledger.restore(id, entry)
}

// Returns false if the plan is repeated, or names a point that the stope doesn't have.
pub fn Loading.add_plan(edit self, id: PlanId, take plan: Plan) -> Bool {
  if @plans.all.has(id) or plan.quotas.any(quota => not @points.has(quota.point)) { return false }
  @plans.add(id, plan)
  true
}

// Returns none unless the entries add up to `drawn`, and the parts make a stope.
pub fn Loading.finish(take self, blast: Blast, drawn: Size) -> Stope? {
  if @ledger.drawn != drawn { return none }
  Stope.restore(blast, take @points, take @plans, take @ledger)
}
