// A stope's draw points, and the closures that stand on them.
must only panic explicitly

import ./memory
import ./refusal { Refusal }
import ./values { Name, Reason, page_size }

const max_own_closures = 10  // that one person may have standing on one point

// `by` is none for a closure from before they were numbered, which is nobody's own.
pub data Closure { number: Size, point: Name, by: Text?, reason: Reason }

// Whether any closure stands on a point. It saves a report from searching them.
pub type Status = open | closed

pub type Points {
  pub readonly all: Map<Name, Status> = Map(),  // in the order that they were entered
  pub readonly closures: List<Closure> = [],
  pub readonly last_number: Size = 0,  // That closure may have been lifted.
}
  // A point is closed exactly while a closure stands on it (rule 6).
  claim every point: Name { (@all.get(point) is some(:closed)) == @has_closure_on(point) }

  // The closures are oldest first, and no number is used twice.
  claim every closure in @closures { 1 <= closure.number <= @last_number }
  claim every newer in 0..@closures.size {
    every older in 0..newer { @closures[older].number < @closures[newer].number }
  }

pub fn Points.new() -> Points { Points {} }

pub fn Points.shrink(edit self) {
  @all.shrink_to_fit()
  @closures.shrink_to_fit()
}

pub fn Points.has(self, point: Name) -> Bool { @all.has(point) }

pub spec fn Points.has_closure_on(self, point: Name) -> Bool {
  any closure in @closures { closure.point == point }
}

pub spec fn Points.is_open(self, point: Name) -> Bool { @has(point) and not @has_closure_on(point) }

pub spec fn Points.stands(self, point: Name, number: Size) -> Bool {
  any closure in @closures { closure.number == number and closure.point == point }
}

pub spec fn Points.has_own(self, point: Name, by: Text?, reason: Reason) -> Bool {
  any closure in @closures {
    closure.point == point and closure.by == by and closure.reason == reason
  }
}

// Whether this person's CLOSE would repeat a closure of theirs, or stay within their 10.
pub spec fn Points.is_within_limit(self, point: Name, by: Text, reason: Reason) -> Bool {
  @has_own(point, by, reason)
    or @closures.count(closure => closure.point == point and closure.by == by) < 10
}

pub spec fn Points.is_newest_reason(self, point: Name, reason: Reason) -> Bool {
  any newest in @closures {
    newest.point == point
      and newest.reason == reason
      and every other in @closures { other.point != point or other.number <= newest.number }
  }
}

pub fn Points.add(edit self, point: Name) fails Refusal {
  claim succeeds == not (old self).has(point)
  claim if fails { identical(self, old self) }

  if @has(point) { fail Refusal.point_exists }
  @all[point] = :open
}

pub fn Points.check_is_open(self, point: Name) fails Refusal {
  claim succeeds == @is_open(point)
  claim if @has_closure_on(point) {
    fails Refusal.closed(reason) and @is_newest_reason(point, reason)
  }

  status = @all.get(point) else fail Refusal.unknown_point
  if status is :closed and @closures.last_where(closure => closure.point == point) is some(newest) {
    fail Refusal.closed(newest.reason)
  }
}

// Returns the closure's number. If the same one already stands, nothing changes.
pub fn Points.close(edit self, point: Name, by: Text, reason: Reason) -> Size fails Refusal {
  claim succeeds == ((old self).has(point) and (old self).is_within_limit(point, by, reason))
  claim if fails { identical(self, old self) }

  if @all.get(point) is some(:closed)
      and @closures.count(own => own.point == point and own.by == by) >= max_own_closures
      and not @closures.any(own => own.point == point and own.by == by and own.reason == reason) {
    fail Refusal.too_many_closures
  }

  @close_without_limit(point, by, reason)
}

// Outside this module, it's only for the closures that earlier builds accepted.
pub fn Points.close_without_limit(edit self, point: Name, by: Text?, reason: Reason) -> Size
    fails Refusal {
  claim succeeds == (old self).has(point)
  claim if fails { identical(self, old self) }

  status = @all.get(point) else fail Refusal.unknown_point
  if status is :closed
      and @closures.first_where(own => own.point == point and own.by == by and own.reason == reason)
        is some(own) {
    return own.number
  }

  number = Size.of(@last_number + 1) else run_out_of_numbers()
  memory.grow_by_steps(edit @closures)
  @closures.push(Closure { number, point, by, reason })
  @all[point] = :closed
  @last_number = number
  number
}

// That would take 2^56 closures of one stope.
pub fn run_out_of_numbers() -> never { panic("a stope has used every closure number") }

// Returns whether the point is still closed.
pub fn Points.lift(edit self, point: Name, number: Size) -> Bool fails Refusal {
  claim succeeds == (old self).stands(point, number)
  claim if fails { identical(self, old self) }

  if not @has(point) { fail Refusal.unknown_point }
  at = @closures.find_where(closure => closure.number == number and closure.point == point)
    else fail Refusal.no_closure
  @closures.remove(at)
  is_closed = @closures.any(closure => closure.point == point)
  @all[point] = if is_closed { :closed } else { :open }
  is_closed
}

// Returns a page of the closures that are numbered above `after`.
pub fn Points.closures_after(self, after: Size) -> List<Closure> {
  // It has the next 100, or all that remain, in order and with none skipped.
  claim result == @closures.filter(closure => closure.number > after).first_items(100)

  first = @closures.partition_point(closure => closure.number <= after)
  prove @closures == @closures[..first] + @closures[first..]
  copy @closures[first..].first_items(page_size)
}

// These two are for loading a snapshot, and return false if it can't be right.
pub fn Points.restore_closure(edit self, closure: Closure) -> Bool {
  if closure.number <= @last_number or not @has(closure.point) { return false }
  @closures.push(closure)
  @all[closure.point] = :closed
  @last_number = closure.number
  true
}

pub fn Points.restore_last_number(edit self, number: Size) -> Bool {
  if number < @last_number { return false }
  @last_number = number
  true
}
