// Clients act at once, with and without faults. Their replies have to be those that the model gives
// in some serial order (rule 8).
import concurrency_check { Call, Timing }
import decimal
import tasks
import server/scenarios { power_loss, start }
import ../main { with_server }
import ../model { Model, Step }
import ./helpers { login, page, send, sign_in }

with scenarios

// Takes a step on a new connection. Returns none if the client can't tell what became of it.
fn attempt(connection: Str, step: Step) -> Text? {
  request = "{login(step.sender())}\n{step.line()}\n"
  received = scenarios.write_bytes_until(connection, request, 30s, reply => {
    reply.bytes().count(byte => byte == '\n') >= 2
  })

  text = received.bytes().utf8_lossy()
  reply = try (try text.cut('\n').1).strip_suffix("\n")
  if reply == "ERR unconfirmed" { none } else { model.without_times(reply) }
}

// Each client takes its steps in turn, while the others take theirs.
fn race(round: Str, clients: [List<Step>]) -> List<List<Call<Step, Text>>> {
  tasks.map_index(clients.size, client => {
    var calls = List<Call<Step, Text>>()
    for at, step in clients[client] {
      pace = Timing { gaps: [0s, 0s, 1ms] }
      connection = "{round}-{client}-{at}"
      calls.push(concurrency_check.call_or_unknown(step, pace, sent => attempt(connection, sent)))
    }

    calls
  })
}

// Enters model.setup and then `more` in the server, and returns a model that has had the same.
fn set_up(more: [Step] = []) -> Model {
  var expected = Model {}
  for at, step in model.setup + more { expect attempt("setup-{at}", step) == expected.reply(step) }

  expected
}

fn expect_serial_order(first: Model, calls: List<List<Call<Step, Text>>>) {
  violation = concurrency_check.find_violation(
    first,
    concurrency_check.merge(calls),
    (mine, call) => call.result == "ERR unavailable" or call.result == mine.reply(call.request),
  )
  expect violation is none
}

fn expect_all_answered(calls: [List<Call<Step, Text>>]) {
  for client in calls {
    expect client.all(call => call.result is some(reply) and reply != "ERR unavailable")
  }
}

// Races the clients in many orders, and then takes the steps in `checks`.
fn race_in_any_order(first: Model, clients: [List<Step>], checks: List<Step>) {
  calls = simulate(only: [], () => race("race", clients)) + race("check", [checks])
  expect_all_answered(calls)
  expect_serial_order(first, calls)
}

// Races the clients many times, with a crash, a power cut, a full disk or a failed sync at each
// write. It then sends `retries`, cuts the power, and takes the steps in `checks`.
fn race_through_faults(
  first: Model,
  clients: [List<Step>],
  retries: List<Step>,
  checks: List<Step>,
) {
  raced = simulate(() => race("race", clients))
  retried = race("retry", [retries])
  power_loss()
  start([])
  checked = race("check", [checks])
  expect_all_answered(retried + checked)
  expect_serial_order(first, raced + retried + checked)
}

const figures: List<Step> = [:points(:north, 0), :plans(:north, 0)]

// The two loaders want 58 kg of north's 40.
const rivals: List<List<Step>> = [
  [:report(:lou, 1, :north, :a, :large, 2), :report(:lou, 2, :north, :a, :small, 1)],
  [:report(:lee, 1, :north, :b, :large, 2), :report(:lee, 2, :north, :a, :large, 1)],
  [:close(:sue, :north, :a, :dilution), :correct(1, :north, false, 5)],
]

test "loaders who race for a stope's last tonnes get the replies of some serial order" {
  with_server(() => { race_in_any_order(set_up(), rivals, checks: [:left(:north)]) })
}

test "any clients at once get the replies of some serial order" (clients: [[Step; 4]; 3]) {
  with_server(() => {
    first = set_up()
    calls = race("race", clients.map(steps => copy steps[..]))
      + race("check", [[:left(:north), :left(:south), :closures(:north, 0)] + figures])
    expect_all_answered(calls)
    expect_serial_order(first, calls)
  })
}

test "a report that's sent on two connections at once is counted once" {
  with_server(() => {
    _ = set_up()
    step: Step = :report(:lou, 1, :north, :a, :small, 1)
    replies =
      simulate(only: [], () => tasks.map(["old", "new"], name => attempt(name, step) else ""))
    expect replies.sorted() == ["ERR already_counted", "OK left=0.037 drawn=0.003 allowance=0.040"]
  })
}

test "whatever fails, replies stay true, and a total is the sum of its history" {
  with_server(() => {
    race_through_faults(set_up(), rivals, retries: rivals.join([]), checks: [
      :left(:north),
      :report(:lou, 3, :north, :a, :small, 1),
    ])

    sign_in(["viv"])
    sum = page("viv", "HISTORY north").sum(line => {
      decimal.read(line.words().list()[4], 3) else panic("that's the weight")
    })

    expect send("viv", "LEFT north").contains(" drawn={decimal.text(sum, 3)} ")
  })
}

// Two engineers disagree about the same figures, and two supervisors about the same point.
const deciders: List<List<Step>> = [
  [:revise(:eve, 1, :north, 40, 500), :model(:eve, 1, :small, 4)],
  [:revise(:ed, 1, :north, 20, 0), :model(:ed, 1, :small, 5)],
  [:close(:sue, :north, :a, :hung_up), :reopen(:north, :a, 1)],
  [:close(:sam, :north, :a, :dilution)],
]

test "whatever fails, a decision that's sent again doesn't undo a newer one" {
  with_server(() => {
    race_through_faults(
      set_up(),
      deciders,
      retries: deciders.join([]),
      checks: deciders[0] + [:report(:lou, 1, :north, :b, :small, 1), :closures(:north, 0)],
    )
  })
}

// The two loaders want 17 kg of a's 14, as a correction and the next shift's plan arrive.
const first_plan: Step = :plan(:eve, 1, :north, :a_then_b(14, 3))

const quota_rivals: List<List<Step>> = [
  [:report(:lou, 1, :north, :a, :large, 1), :report(:lou, 2, :north, :b, :small, 1)],
  [:report(:lee, 1, :north, :a, :small, 2), :correct_point(1, :north, :a, false, 2)],
  [:plan(:ed, 1, :north, :b_then_a(2, 6))],
]

test "loaders who race for a point's quota get the replies of some serial order" {
  with_server(() => {
    race_in_any_order(set_up([first_plan]), quota_rivals, checks: figures)
  })
}

test "whatever fails, quotas hold, and a plan takes effect whole and once" {
  with_server(() => {
    race_through_faults(
      set_up([first_plan]),
      quota_rivals,
      retries: figures + quota_rivals.join([]) + [first_plan],
      checks: figures + quota_rivals[2],
    )
  })
}

// Two shift bosses strike the same report, as a loader and the next shift's plan arrive.
const mistake: Step = :report(:lou, 1, :north, :a, :large, 1)

const strikers: List<List<Step>> = [
  [:strike(:bo, 1, :north, 1), :report(:lee, 1, :north, :a, :small, 2)],
  [:strike(:ben, 1, :north, 1), :strike(:ben, 2, :north, 3)],
  [:plan(:ed, 1, :north, :one(:a, 6))],
]

test "shift bosses who race to strike a report get the replies of some serial order" {
  with_server(() => {
    race_in_any_order(set_up([first_plan, mistake]), strikers, checks: figures)
  })
}

test "whatever fails, a report is struck once" {
  with_server(() => {
    race_through_faults(
      set_up([first_plan, mistake]),
      strikers,
      retries: figures + strikers.join([]),
      checks: figures + [:strike(:bo, 2, :north, 1), mistake],
    )

    sign_in(["viv"])
    expect page("viv", "HISTORY north").count(line => line.ends_with(" -0.011 strike 1 a typo"))
      == 1
  })
}

// Bo corrects the report as ben strikes it, while other entries add enough for both.
const menders: List<List<Step>> = [
  [:correct_point(1, :north, :a, false, 11)],
  [:report(:lee, 1, :north, :a, :small, 1), :strike(:ben, 1, :north, 1)],
  [:correct_point(2, :north, :a, true, 12)],
]

test "shift bosses who race to correct and strike a report get the replies of some serial order" {
  with_server(() => {
    race_in_any_order(set_up([first_plan, mistake]), menders, checks: figures)
  })
}

test "whatever fails, no report is struck after a CORRECT that matches it" {
  with_server(() => {
    race_through_faults(
      set_up([first_plan, mistake]),
      menders,
      retries: menders.join([]),
      checks: figures + menders[1],
    )

    sign_in(["viv"])
    undoings = page("viv", "HISTORY north").filter(line => line.contains(" -0.011 "))
    expect not undoings[1..].any(line => line.contains(" strike "))
  })
}
