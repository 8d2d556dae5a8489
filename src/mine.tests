import ./engine { Outcome }
import ./model { Boss, Count, Model, Person, Place, Point, Position, Quota, Sharing, Step, Weight }
import ./replies
import ./requests
import ./snapshot_checks

fn reply(edit mine: Mine, step: Step) -> Text {
  outcome: Outcome = match requests.parse(step.line()) {
    :login(_) => panic("no step signs in")
    :query(query) => if mine.look_up(query) is some(answer) {
      :answered(answer)
    } else {
      :refused(:unknown_stope)
    }
    :command(command) => {
      stamp = Stamp { by: step.sender(), at: Moment.epoch() }
      Outcome.answered(mine.execute(stamp, command)) catch refusal { Outcome.refused(refusal) }
    }
  }

  model.without_times(replies.to_outcome(outcome))
}

fn compare_with_model(steps: [Step]) {
  var mine = Mine.new(), expected = Model {}
  for step in steps {
    expect reply(edit mine, step) == expected.reply(step)

    // The next step runs on what a snapshot would bring back.
    mine = snapshot_checks.reloaded(mine)
  }
}

test "a new mine replies as the model does" (steps: List<Step>) { compare_with_model(steps) }

test "a working mine replies as the model does" (steps: [Step; 40]) {
  compare_with_model(model.setup + steps)
}

// Most steps draw from north, so that its quotas are used up and given back.
type ShiftStep =
  | report(Person, Point, Count)
  | correct(Point, is_more: Bool, Weight)
  | strike(Boss, Position)
  | plan(Sharing)
  | other(Step)

test "a mine under quotas replies as the model does" (first: Quota, shift: [ShiftStep; 40]) {
  var steps =
    model.setup + [:revise(:eve, 0, :north, 40, 999), :plan(:eve, 0, :north, :a_then_b(first, 12))]
  for at, step in shift {
    steps.push(match step {
      :report(person, point, count) => :report(person, at % 6, :north, point, :small, count)
      :correct(point, is_more, weight) => :correct_point(at % 6, :north, point, is_more, weight)
      :strike(boss, number) => :strike(boss, at % 6, :north, number)
      :plan(quotas) => :plan(:ed, at % 6, :north, quotas)
      :other(other) => other
    })

    steps.extend([:points(:north, 0), :plans(:north, 0)])
  }

  compare_with_model(steps)
}

// Every weight is one or two small buckets, so that corrections often match reports.
type Slip =
  | report(Point, is_double: Bool)
  | correct(Point?, is_more: Bool, is_double: Bool)
  | strike(Position)

test "a mine whose reports are corrected and struck replies as the model does" (slips: [Slip; 18]) {
  var steps = model.setup + [:revise(:eve, 0, :north, 40, 999)]
  for at, slip in slips {
    steps.push(match slip {
      :report(point, is_double) => {
        :report(Person.all[at % 2], at / 3, :north, point, :small, if is_double { 2 } else { 1 })
      }
      :correct(point, is_more, is_double) => {
        weight = if is_double { 6 } else { 3 }
        if point is some(named) {
          :correct_point(at / 3, :north, named, is_more, weight)
        } else {
          :correct(at / 3, :north, is_more, weight)
        }
      }
      :strike(number) => :strike(:ben, at / 3, :north, number)
    })
  }

  compare_with_model(steps)
}

test "a mine that's near the limit on closures replies as the model does" (steps: [Step; 40]) {
  closures = List.filled_by(each(9, 10), at => Step.close(:sue, :north, :a, :check(at + 1)))
  compare_with_model(model.setup + closures + steps)
}

fn Step.closes(self, place: Place, point: Point) -> Bool {
  self is :close(_, closed_in, closed, _) and closed_in == place and closed == point
}

// After each step, this tries every earlier line that was accepted.
test "any line that's sent again changes nothing" (steps: [Step; 40]) {
  var mine = Mine.new(), accepted = List<Step>()
  for step in model.setup + steps {
    if not reply(edit mine, step).starts_with("OK") { continue }
    accepted.push(step)

    // Once its point has been reopened, a CLOSE may make a new closure.
    if step is :reopen(place, point, _) {
      accepted.retain(earlier => not earlier.closes(place, point))
    }

    for earlier in accepted {
      var resent = copy mine
      _ = reply(edit resent, earlier)
      expect resent == mine
    }
  }
}
