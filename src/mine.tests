import ./engine { Outcome }
import ./model { Model, Place, Point, Step }
import ./replies
import ./requests
import ./snapshot_checks

fn reply(edit mine: Mine, step: Step) -> Text {
  outcome: Outcome = match requests.parse(step.line()) {
    :login(_) => panic("no step signs in")
    :query(query) => if mine.look_up(query) is some(answer) {
      :answered(answer)
    } else {
      :refused(:unknown_stope)
    }
    :command(command) => {
      stamp = Stamp { by: step.sender(), at: Moment.epoch() }
      Outcome.answered(mine.execute(stamp, command)) catch refusal { Outcome.refused(refusal) }
    }
  }

  replies.to_outcome(outcome)
}

fn compare_with_model(steps: [Step]) {
  var mine = Mine.new(), expected = Model {}
  for step in steps {
    expect reply(edit mine, step) == expected.reply(step)

    // The next step runs on what a snapshot would bring back.
    mine = snapshot_checks.reloaded(mine)
  }
}

test "a new mine replies as the model does" (steps: List<Step>) { compare_with_model(steps) }

test "a working mine replies as the model does" (steps: [Step; 40]) {
  compare_with_model(model.setup + steps)
}

test "a mine that's near the limit on closures replies as the model does" (steps: [Step; 40]) {
  closures = List.filled_by(each(9, 10), at => Step.close(:sue, :north, :a, :check(at + 1)))
  compare_with_model(model.setup + closures + steps)
}

fn Step.closes(self, place: Place, point: Point) -> Bool {
  self is :close(_, closed_in, closed, _) and closed_in == place and closed == point
}

// After each step, this tries every earlier line that was accepted.
test "any line that's sent again changes nothing" (steps: [Step; 40]) {
  var mine = Mine.new(), accepted = List<Step>()
  for step in model.setup + steps {
    if not reply(edit mine, step).starts_with("OK") { continue }
    accepted.push(step)

    // Once its point has been reopened, a CLOSE may make a new closure.
    if step is :reopen(place, point, _) {
      accepted.retain(earlier => not earlier.closes(place, point))
    }

    for earlier in accepted {
      var resent = copy mine
      _ = reply(edit resent, earlier)
      expect resent == mine
    }
  }
}
