// Requests that are sent again (rule 7).
import server/scenarios
import ./helpers { page, restart, send, sign_in, totals, with_north }

with scenarios

test "a report that's sent again is counted once, even after a restart" {
  with_north(() => {
    expect send("lou", "REPORT t1 north a lh10 13") == totals(130)
    restart(["lou"])
    expect send("lou", "REPORT t1 north a lh10 13") == "ERR already_counted"
    expect send("lou", "REPORT t1 north b lh10 13") == "ERR ticket_used"
    expect send("lou", "LEFT north") == totals(130)
  })
}

test "a REVISE that's sent again doesn't overwrite a newer one" {
  with_north(() => {
    sign_in(["ed"])
    expect send("eve", "REVISE r1 north 200 350") == "OK left=270.000 drawn=0.000 allowance=270.000"
    expect send("ed", "REVISE r1 north 50 200") == "OK left=60.000 drawn=0.000 allowance=60.000"
    expect send("eve", "REVISE r1 north 200 350") == "ERR already_counted"
    expect send("lou", "REPORT t1 north a lh10 7") == "ERR over_draw left=60.000"
  })
}

test "a MODEL that's sent again doesn't overwrite a newer one" {
  with_north(() => {
    sign_in(["ed"])
    expect send("ed", "MODEL m2 lh10 12") == "OK"
    expect send("eve", "MODEL m1 lh10 10") == "ERR already_counted"
    expect send("lou", "REPORT t1 north a lh10 1") == totals(12)
  })
}

test "a ticket is kept apart for each stope and model, and from reports" {
  with_north(() => {
    sign_in(["max"])
    expect send("max", "STOPE south 100 350") == totals(0)
    expect send("max", "REVISE t1 north 100 350") == totals(0)
    expect send("max", "REVISE t1 south 100 350") == totals(0)
    expect send("max", "MODEL t1 north 1") == "OK"
    expect send("max", "PLAN t1 north free") == "OK plan=1"
    expect send("max", "PLAN t1 south free") == "OK plan=1"
    expect send("max", "REPORT t1 north a lh10 1") == totals(10)
    expect send("max", "REPORT t2 north a lh10 1") == totals(20)
    expect send("max", "REVISE t2 north 100 350") == totals(20)
    expect page("max", "HISTORY north")
      == ["1 TIME max t1 10.000 report a lh10 1", "2 TIME max t2 10.000 report a lh10 1"]
  })
}
