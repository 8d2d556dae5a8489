// One shift of small things that reshaping the code could change: the order of a strike's refusals,
// which strikes move a taken, where a reason begins, and how small weights and empty pages look.
import server/scenarios { checkpoint, start, start_build, write_bytes }
import ../main { tokens_file, with_server }
import ./earlier_data { log_with_matches, new_rules, replace_data, snapshot_with_matches }
import ./helpers { latin_1, logged, page, restart, send, sign_in, totals }

with scenarios

fn judge_strikes() {
  since = checkpoint()
  expect send("max", "REPORT t1 g a ten 2") == totals(20, of: 100)
  expect send("lou", "REPORT t1 g a ten 2") == totals(40, of: 100)
  expect since.log_lines().is_empty()
  expect send("bo", "STRIKE k1 g 2 typo") == totals(20, of: 100)
  expect send("bo", "CORRECT k2 g -20 survey") == totals(0, of: 100)

  // The ticket is judged first, even though that CORRECT matches both reports.
  expect send("bo", "STRIKE k1 g 2 typo") == "ERR already_counted"
  expect send("bo", "STRIKE k1 g 1 typo") == "ERR ticket_used"
  expect send("max", "STRIKE t1 g 1 typo") == "ERR ticket_used"
  expect send("bo", "STRIKE k3 g 4 typo") == "ERR no_report"
  expect send("bo", "STRIKE k3 g 1 typo") == "ERR maybe_corrected entry=4"
  expect logged("bo", "STRIKE k3 g 1 typo")
    == `"level":"warn","msg":"refused","command":"strike","stope":"g","ticket":"k3","reason":"typo","user":"bo","why":"maybe_corrected","entry":1}`
}

// Striking a report from before any plan, or from under a free one, moves no taken.
fn strike_reports_that_had_no_quota() {
  expect send("lou", "REPORT t2 g b ten 1") == totals(10, of: 100)
  expect send("eve", "PLAN p1 g free") == "OK plan=1"
  expect send("lou", "REPORT t3 g b ten 1") == totals(20, of: 100)
  expect send("eve", "PLAN p2 g b=30") == "OK plan=2"
  expect send("lou", "REPORT t4 g b ten 3") == "{totals(50, of: 100)} quota_left=0.000"

  since = checkpoint()
  expect send("bo", "STRIKE k3 g 5 typo") == totals(40, of: 100)
  expect since.was_logged(`"point":"b","entry":5,"change_kg":-10000,"left_kg":60000}`)
  expect send("bo", "STRIKE k4 g 6 typo") == totals(30, of: 100)
  expect page("viv", "PLANS g") == ["1 TIME eve free", "2 TIME eve b=30.000/30.000"]
}

// In Latin-1, ó is a byte that isn't UTF-8. Only the last line closes its connection.
fn find_where_reasons_begin() {
  expect send("sue", "CLOSE g a\twet") == "ERR invalid point"
  expect send("sue", "close  G  A \twet\r") == "OK closure=1"
  expect send("sue", "CLOSE g a wet") == "OK closure=1"
  expect send("bo", latin_1("CORRECT k5 g POINT=B -0.05 ó"))
    == "OK left=70.050 drawn=29.950 allowance=100.000"
  expect send("bo", latin_1("CORRECT k6 g 1 ó")) == "ERR invalid tonnes"
  expect send("bo", latin_1("STRIKE k6 g x ó")) == "ERR invalid entry"
  last = write_bytes("bo", latin_1("CORRECT k6 g point=b -1ó spill\n"), 1s)
  expect last.bytes() == "ERR unknown_command\n" and last.is_closed()
}

fn finish_shift() {
  expect page("viv", "HISTORY g 9") == ["10 TIME bo k5 -0.050 point_correction b ?"]
  expect send("viv", "POINTS g") == "OK 2\n1 a closed 20.000 0.000\n2 b open 29.950 0.050"
  expect send("bo", "STRIKE k6 g 1 typo") == "ERR maybe_corrected entry=4"
  expect send("bo", "CORRECT k6 g +0.05 survey") == totals(30, of: 100)
  expect send("bo", "STRIKE k7 g 7 typo") == "ERR point_below_zero drawn=29.950"
  expect send("bo", "CORRECT k7 g point=b +0.1 survey")
    == "OK left=69.900 drawn=30.100 allowance=100.000"
  expect send("bo", "STRIKE k8 g 7 typo") == "OK left=99.900 drawn=0.100 allowance=100.000"
  expect page("viv", "PLANS g 1") == ["2 TIME eve b=0.050/30.000"]
  for query in ["HISTORY g 13", "CLOSURES g 1", "POINTS g 2", "PLANS g 2"] {
    expect send("viv", query) == "OK 0"
  }
}

test "a shift of fine points, and a restart" {
  with_server(() => {
    scenarios.write_file("tokens", "{tokens_file}\nmax 2 max-aaaabbbbccccdddd\n")
    start([])
    sign_in(["eve", "bo", "sue", "lou", "max", "viv"])
    for request in ["MODEL m1 ten 10", "STOPE g 100 0", "POINT g a", "POINT g b"] {
      expect send("eve", request).starts_with("OK")
    }

    judge_strikes()
    strike_reports_that_had_no_quota()
    find_where_reasons_begin()
    restart(["bo", "viv"])
    finish_shift()
  })
}

test "that shift ends in the same way if an earlier build began it" {
  with_server(() => {
    is_killed = each(false, true)
    replace_data(if is_killed { log_with_matches } else { snapshot_with_matches })
    start_build(1, if is_killed { new_rules } else { [] })
    sign_in(["bo", "viv"])
    finish_shift()
  })
}
