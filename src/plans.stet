// A stope's plans, which give its points their quotas, and what each point took under each.
must only panic explicitly

import ./values { Kilograms, Name, Tally, Ticket, page_size }

pub data Quota { point: Name, kilograms: Kilograms }

// They're in the order sent, and name no point twice. A `free` plan has none.
pub type Quotas = List<Quota>
  where every later in 0..it.size {
    every at in 0..later { it[at].point != it[later].point }
  }

pub data PlanId { by: Text, ticket: Ticket }

// `taken` leaves out the points that haven't had an entry under this plan.
pub data Plan { at: Moment, quotas: Quotas, taken: Map<Name, Tally> = Map() }

pub fn Plan.taken_by(self, point: Name) -> Tally { @taken.get(point) else 0 }

pub spec fn Plan.names(self, point: Name) -> Bool {
  any quota in @quotas { quota.point == point }
}

// Returns none if the plan doesn't name the point.
pub fn Plan.quota_for(self, point: Name) -> Kilograms? {
  claim (result is not none) == @names(point)
  claim every quota in @quotas { quota.point != point or result == quota.kilograms }

  @quotas.first_where(quota => quota.point == point)?.kilograms
}

// A plan's figures at one moment.
pub data NumberedPlan { number: Int, at: Moment, by: Text, shares: List<Share> }
pub data Share { quota: Quota, taken: Tally }

// They're numbered from 1, in the order that they were accepted. The last is in force.
pub type Plans { pub readonly all: Map<PlanId, Plan> = Map() }

pub fn Plans.new() -> Plans { Plans {} }

pub fn Plans.shrink(edit self) { @all.shrink_to_fit() }

pub fn Plans.add(edit self, id: PlanId, take plan: Plan) {
  proved require not @all.has(id)

  @all[id] = plan
}

pub fn Plans.in_force(self) -> read Plan? {
  claim result == @all.values().last()

  if @all.is_empty() { none } else { @all.value_at(@all.size - 1) }
}

pub fn Plans.number_in_force(self) -> Size? {
  if @all.is_empty() { none } else { @all.size }
}

// Returns none if the stope has no quotas.
pub fn Plans.quota_left(self, point: Name) -> Kilograms? {
  claim (result is not none) == (@in_force() is some(plan) and not plan.quotas.is_empty())

  // It's the point's quota less its taken, or 0. A point that isn't named has none left.
  claim if result is some(left) and @in_force() is some(plan) {
    (plan.names(point) or left == 0) and every quota in plan.quotas {
      quota.point != point or left == max(quota.kilograms - plan.taken_by(point), 0)
    }
  }

  plan = try @in_force()
  if plan.quotas.is_empty() { return none }
  quota = plan.quota_for(point) else return 0
  Int(max(quota - plan.taken_by(point), 0))
}

pub spec fn Plans.allows(self, point: Name, weight: Int) -> Bool {
  if @quota_left(point) is some(left) { weight <= left }
}

// Moves what a point has taken, if the plan in force names it. That stops at 0, since a correction
// may take back what was drawn under an earlier plan.
pub fn Plans.count(edit self, point: Name, kilograms: Int) {
  proved require @taken_by(point) < 1 << 126
  claim has_counted(old self, self, point, kilograms)
  claim every other: Name {
    other == point or @taken_by(other) == (old self).taken_by(other)
  }

  claim @taken_by(point) <= max((old self).taken_by(point) + kilograms, 0)

  if @all.is_empty() { return }
  edit plan = @all.value_at(@all.size - 1)
  if plan.quota_for(point) is none { return }
  plan.taken[point] = max(plan.taken_by(point) + kilograms, 0)
}

// What a point has taken under the plan in force, or 0 if that doesn't name it.
pub spec fn Plans.taken_by(self, point: Name) -> Int {
  if @in_force() is some(plan) and plan.names(point) { plan.taken_by(point) } else { 0 }
}

// Whether the only change is to that point's taken, in the plan in force.
pub spec fn has_counted(before: Plans, after: Plans, moved: Name, kilograms: Int) -> Bool {
  after.all.keys() == before.all.keys()
    and (every at in 0..before.all.size - 1 {
      identical(after.all.value_at(at), before.all.value_at(at))
    })
    and if before.in_force() is some(was) {
      after.in_force() is some(now)
        and now.at == was.at
        and now.quotas == was.quotas
        and every point: Name {
          now.taken_by(point)
            == if point == moved and was.names(point) {
              max(was.taken_by(point) + kilograms, 0)
            } else {
              was.taken_by(point)
            }
        }
    }
}

// Returns a page of the plans that come after plan number `after`.
pub fn Plans.page_after(self, after: Size) -> List<NumberedPlan> {
  // It has the next 100, or all that remain, in order and with none skipped.
  claim result.size == min(100, max(@all.size - after, 0))
  claim every at, numbered in result {
    plan = @all.value_at(after + at)
    numbered.number == after + at + 1
      and numbered.at == plan.at
      and numbered.by == @all.key_at(after + at).by
      and numbered.shares.size == plan.quotas.size
      and every place, share in numbered.shares {
        share.quota == plan.quotas[place] and share.taken == plan.taken_by(share.quota.point)
      }
  }

  var page = List<NumberedPlan>()
  for at in after..min(after + page_size, @all.size) {
    plan = @all.value_at(at)
    shares = plan.quotas.map(quota => Share { quota, taken: plan.taken_by(quota.point) })
    page.push(NumberedPlan { number: at + 1, at: plan.at, by: @all.key_at(at).by, shares })
  }

  page
}
