import sim
import tasks
import ./ledger { Correction, Report, Strike }
import ./mine { Command }
import ./model { Step }
import ./plans { Quota }
import ./requests
import ./snapshot_checks { load, reloaded }
import ./values { Adjustment, Reason, Stamp, Tally, Ticket, max_kilograms }

// Each step runs on what a snapshot brought back.
fn run_with_snapshots(steps: [Step]) -> Mine {
  var mine = Mine.new()
  for at, step in steps {
    :command(command) = requests.parse(step.line()) else continue
    stamp = Stamp { by: step.sender(), at: Moment.epoch() + 1s * at }
    _ = mine.execute(stamp, command) catch _ {}
    mine = reloaded(mine)
  }

  mine
}

test "any mine is loaded as it was saved" (steps: [Step; 40]) {
  _ = run_with_snapshots(model.setup + [:stope(:south, 40, 0), :point(:south, :a)] + steps)
}

// Returns a number from 1 to `limit`. Every count of digits is as likely as the next, and the last
// digits are random, since generated numbers tend to be small or round.
fn figure(limit: Int) -> Int {
  digits = 1 + Sim.below("{limit}".size)
  1 + Sim.below(min(10.pow(digits), limit))
}

fn any_blast() -> Blast {
  Blast { kilograms: figure(max_kilograms), swell: figure(1_000_000) }
}

test "a mine with figures of any size is loaded as it was saved" (
  name: Name,
  ticket: Ticket,
  reason: Reason,
  by: Text,
) {
  var mine = Mine.new()
  for round in 0..10 {
    stope: Name = "stope-{round}"
    commands: List<Command> = [
      :add_stope(stope, any_blast()),
      :add_point(stope, name),
      :plan("first", stope, [Quota { point: name, kilograms: figure(max_kilograms) }]),
      :correct("early", stope, Correction {
        kilograms: figure(max_kilograms),
        reason,
        point: name,
      }),
      :plan("free", stope, []),
      :set_model("m{round}", name, figure(max_kilograms)),
      :report(ticket, stope, Report { point: name, model: name, buckets: figure(1_000_000) }),
      :correct("more", stope, Correction { kilograms: figure(max_kilograms), reason }),
      :correct("less", stope, Correction { kilograms: -figure(max_kilograms), reason }),
      :plan("last", stope, [Quota { point: name, kilograms: figure(max_kilograms) }]),
      :correct("at", stope, Correction { kilograms: figure(max_kilograms), reason, point: name }),
      :strike("struck", stope, Strike { number: figure(3), reason }),
      :revise(ticket, stope, any_blast()),
      :close(stope, name, reason),
    ]
    for command in commands {
      stamp = Stamp { by, at: Moment.epoch() + 1us * figure(1 << 56) }
      _ = mine.execute(stamp, command) catch _ {}
    }

    mine = reloaded(mine)
  }
}

// No test could make this many closures, so it starts from their rows.
test "closure numbers of any size are loaded as they were saved" (reason: Reason, by: Text?) {
  closure = Closure { number: figure(1 << 55), point: "a", by, reason }
  last_number = closure.number + figure(1 << 55) - 1
  mine = load([:point("a", :open), :closure(closure), :last_closure(last_number), stope_row(0)])
  points = reloaded(mine).stopes["north"].points
  expect points.closures == [closure] and points.last_number == last_number
}

// It would take millions of commands to get here, so it starts from rows that none could leave.
test "a point's total and taken can pass the largest Int" {
  var rows: List<Row> = [:point("a", :open)]
  for round in 0..256 {
    taken_back = Entry {
      at: Moment.epoch(),
      kilograms: -(1 << 55),
      source: :correction(Correction { kilograms: -1, reason: "survey" }),
    }

    rows.extend([
      report_row("t{round}", 1 << 55),
      :entry(EntryId { by: "bo", ticket: "c{round}" }, taken_back),
    ])
  }

  huge = i128(1) << 63
  var mine = load(rows + [plan_row("p1", huge), stope_row(0)])
  correction = Correction { kilograms: 7, reason: "survey", point: "a" }
  _ = mine.execute(Stamp { by: "bo", at: Moment.epoch() }, :correct("last", "north", correction))

  north = reloaded(mine).stopes["north"]
  expect north.ledger.total_of("a") == huge + 7
    and north.plans.in_force()?.taken_by("a") == huge + 7
  expect north.plans.quota_left("a") == 0
}

test "a stope is loaded even if its draw was once over today's allowance" {
  steps: List<Step> = [
    :report(:lou, 1, :north, :a, :large, 3),
    :correct(1, :north, false, 12),
    :revise(:eve, 1, :north, 21, 0),
  ]
  north = run_with_snapshots(model.setup + steps).stopes["north"]
  expect north.ledger.drawn == 21 and north.left() == 0
}

fn entry_row(ticket: Str, kilograms: Adjustment) -> Row {
  correction = Correction { kilograms, reason: "survey" }
  entry = Entry { at: Moment.epoch(), kilograms, source: :correction(correction) }
  :entry(EntryId { by: "bo", ticket }, entry)
}

// The row of a stope that allows 100 kg.
fn stope_row(drawn: Size) -> Row { :stope("north", Blast { kilograms: 100, swell: 0 }, drawn) }

fn loads(rows: [Row]) -> Bool {
  tasks.isolated(() => load(rows).stopes.has("north")) catch _ { false }
}

test "rows aren't loaded if a stope is over-drawn, or if its total isn't the sum of its entries" {
  sim.allow_panics(5)  // one for each that isn't loaded
  expect loads([entry_row("c1", 100), stope_row(100)])
  expect not loads([entry_row("c1", 101), stope_row(101)])
  expect not loads([entry_row("c1", 100), stope_row(99)])
  expect not loads([stope_row(100)])
  expect not loads([entry_row("c1", 50), entry_row("c1", 50), stope_row(each(50, 100))])
  expect not loads([entry_row("c1", -1), entry_row("c2", 1), stope_row(0)])
}

fn report_row(ticket: Str, kilograms: Int) -> Row {
  report = Report { point: "a", model: "lh10", buckets: 1 }
  :entry(
    EntryId { by: "lou", ticket },
    Entry { at: Moment.epoch(), kilograms, source: :report(report) },
  )
}

test "rows aren't loaded if an entry has no point, or takes its point's total under 0" {
  sim.allow_panics(3)  // one for each that isn't loaded
  point: Row = :point("a", :open)
  expect loads([point, report_row("t1", 10), stope_row(10)])
  expect not loads([report_row("t1", 10), stope_row(10)])
  expect not loads([point, entry_row("c1", 10), report_row("t1", -1), stope_row(9)])

  correction = Correction { kilograms: -1, reason: "survey", point: "a" }
  entry = Entry { at: Moment.epoch(), kilograms: -1, source: :correction(correction) }
  at_point: Row = :entry(EntryId { by: "bo", ticket: "c2" }, entry)
  expect not loads([point, entry_row("c1", 10), at_point, stope_row(9)])
}

fn strike_row(ticket: Str, number: Size, kilograms: Int, point: Name = "a") -> Row {
  strike = Strike { number, reason: "typo" }
  :entry(
    EntryId { by: "bo", ticket },
    Entry { at: Moment.epoch(), kilograms, source: :strike(strike, point) },
  )
}

test "rows aren't loaded unless each strike takes back a different report, exactly" {
  sim.allow_panics(5)  // one for each that isn't loaded
  rows: List<Row> = [
    :point("a", :open),
    report_row("t1", 10),
    report_row("t2", 10),
    entry_row("c1", 10),
  ]
  expect loads(rows + [strike_row("k1", 1, -10), strike_row("k2", 2, -10), stope_row(10)])
  expect not loads(rows + [strike_row("k1", 1, -10), strike_row("k2", 1, -10), stope_row(10)])
  expect not loads(rows + [strike_row("k1", each(0, 3, 4), -10), stope_row(20)])
  expect not loads(rows + [strike_row("k1", 1, -9), stope_row(21)])
  expect not loads(rows + [report_row("t3", 0), stope_row(30)])

  correction = Correction { kilograms: 10, reason: "survey", point: "b" }
  entry = Entry { at: Moment.epoch(), kilograms: 10, source: :correction(correction) }
  at_b: List<Row> = [:point("b", :open), :entry(EntryId { by: "bo", ticket: "c2" }, entry)]
  expect not loads(rows + at_b + [strike_row("k1", 1, -10, "b"), stope_row(30)])
}

fn plan_row(ticket: Str, taken: Tally = 0) -> Row {
  var plan = Plan { at: Moment.epoch(), quotas: [Quota { point: "a", kilograms: 10 }] }
  plan.taken["a"] = taken
  :plan(PlanId { by: "eve", ticket }, plan)
}

test "rows aren't loaded if a plan is repeated, has no point, or has taken more than was drawn" {
  sim.allow_panics(4)  // one for each that isn't loaded
  point: Row = :point("a", :open)
  expect loads([point, plan_row("p1"), plan_row("p2"), stope_row(0)])
  expect not loads([point, plan_row("p1"), plan_row("p1"), stope_row(0)])
  expect not loads([plan_row("p1"), stope_row(0)])
  expect loads([point, plan_row("p1", 5), report_row("t1", 5), stope_row(5)])
  expect not loads([point, plan_row("p1", 6), report_row("t1", 5), stope_row(5)])

  // A strike needn't move the taken.
  struck = [report_row("t1", 5), strike_row("k1", 1, -5), stope_row(0)]
  expect loads([point, plan_row("p1", 5)] + struck)
  expect not loads([point, plan_row("p1", 6)] + struck)
}

fn closure_row(number: Size) -> Row {
  :closure(Closure { number, point: "a", by: "sue", reason: "dilution" })
}

test "rows aren't loaded if a closure has no point, or if a number could be used twice" {
  sim.allow_panics(4)  // one for each that isn't loaded
  point: Row = :point("a", :open)
  expect loads([point, closure_row(1), closure_row(3), :last_closure(3), stope_row(0)])
  expect not loads([closure_row(1), :last_closure(1), stope_row(0)])
  expect not loads([point, closure_row(1), point, :last_closure(1), stope_row(0)])
  expect not loads([point, closure_row(3), closure_row(each(1, 3)), :last_closure(3), stope_row(0)])
  expect not loads([point, closure_row(3), :last_closure(2), stope_row(0)])
}
