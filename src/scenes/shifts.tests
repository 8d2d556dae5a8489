// Whole shifts, in which the rules meet each other. They're the cases of the project's tickets.
import server/scenarios { write_bytes }
import ../main { with_server }
import ./helpers { latin_1, page, reconnect, restart, send, sign_in, totals, with_north }

with scenarios

test "a shift with lost replies, and a restart" {
  with_north(() => {
    sign_in(["sam", "ed"])

    // A REOPEN is sent again.
    expect send("sue", "CLOSE north a hung up") == "OK closure=1"
    expect send("sue", "REOPEN north a 1") == "OK open"
    expect send("sam", "CLOSE north a dilution") == "OK closure=2"
    expect send("sue", "REOPEN north a 1") == "ERR no_closure"
    expect send("lou", "REPORT t1 north a lh10 1") == "ERR closed dilution"

    // Two closures stand on one point.
    expect send("sue", "CLOSE north a hung up") == "OK closure=3"
    expect send("sue", "CLOSE north a hung up") == "OK closure=3"
    expect send("lou", "CLOSURES north") == "OK 2\n2 a sam dilution\n3 a sue hung up"
    expect send("lou", "CLOSURES north 2") == "OK 1\n3 a sue hung up"
    expect send("lou", "REPORT t1 north a lh10 1") == "ERR closed hung up"
    expect send("sue", "REOPEN north a 3") == "OK still_closed"
    expect send("lou", "REPORT t1 north a lh10 1") == "ERR closed dilution"

    // A REOPEN has to name the right closure.
    expect send("sue", "REOPEN north a") == "ERR invalid closure"
    expect send("sue", "REOPEN north b 2") == "ERR no_closure"
    expect send("sue", "REOPEN north c 2") == "ERR unknown_point"
    expect send("sue", "REOPEN north a 2") == "OK open"
    expect send("lou", "CLOSURES north") == "OK 0"
    expect send("lou", "CLOSURES south") == "ERR unknown_stope"
    expect send("lou", "REPORT t1 north a lh10 1") == totals(10)

    // A REVISE is sent again.
    expect send("eve", "REVISE r1 north 200 350")
      == "OK left=260.000 drawn=10.000 allowance=270.000"
    expect send("ed", "REVISE r1 north 50 200") == "OK left=50.000 drawn=10.000 allowance=60.000"
    expect send("eve", "REVISE r1 north 200 350") == "ERR already_counted"
    expect send("eve", "REVISE r1 north 5 0") == "ERR ticket_used"
    expect send("eve", "REVISE r2 north 5 0") == "ERR below_drawn drawn=10.000"
    expect send("eve", "REVISE north 200 350") == "ERR invalid swell"
    expect send("lou", "LEFT north") == "OK left=50.000 drawn=10.000 allowance=60.000"

    // A MODEL is sent again.
    expect send("ed", "MODEL m1 lh10 10.4") == "OK"
    expect send("eve", "MODEL m1 lh10 10") == "ERR already_counted"
    expect send("eve", "MODEL m1 lh10 9") == "ERR ticket_used"
    expect send("eve", "MODEL m1 r1700 14") == "OK"

    restart(["eve", "lou", "sam"])
    expect send("eve", "REVISE r1 north 200 350") == "ERR already_counted"
    expect send("eve", "MODEL m1 lh10 10") == "ERR already_counted"
    expect send("lou", "REPORT t2 north b lh10 1") == "OK left=39.600 drawn=20.400 allowance=60.000"
    expect send("sam", "CLOSE north b dilution") == "OK closure=4"
  })
}

test "three shifts under plans, and a restart" {
  with_server(() => {
    people = ["eve", "ed", "bo", "sue", "sam", "lou", "viv"]
    sign_in(people)
    for request in [
      "MODEL m1 st14 12.5", "STOPE west 400 250", "POINT west a", "POINT west b", "POINT west c",
    ] {
      expect send("eve", request).starts_with("OK")
    }

    // Before any plan.
    expect send("lou", "REPORT t1 west a st14 4")
      == "OK left=450.000 drawn=50.000 allowance=500.000"
    expect send("bo", "CORRECT k1 west +5 survey")
      == "OK left=445.000 drawn=55.000 allowance=500.000"
    expect send("viv", "POINTS west") == """
      OK 3
      1 a open 50.000 445.000
      2 b open 0.000 445.000
      3 c open 0.000 445.000
      """

    expect send("viv", "PLANS west") == "OK 0"

    // A shift under quotas.
    expect send("eve", "PLAN p1 west b=60 a=25") == "OK plan=1"
    expect send("lou", "REPORT t2 west a st14 1")
      == "OK left=432.500 drawn=67.500 allowance=500.000 quota_left=12.500"
    expect send("lou", "REPORT t3 west a st14 2") == "ERR over_quota left=12.500"
    expect send("lou", "REPORT t3 west a st14 1")
      == "OK left=420.000 drawn=80.000 allowance=500.000 quota_left=0.000"
    expect send("lou", "REPORT t3 west a st14 1") == "ERR already_counted"
    expect send("lou", "REPORT t4 west c st14 1") == "ERR over_quota left=0.000"
    expect send("lou", "REPORT t4 west b st14 40") == "ERR over_draw left=420.000"
    expect send("sue", "CLOSE west b hung up") == "OK closure=1"
    expect send("viv", "POINTS west 1") == """
      OK 2
      2 b closed 0.000 0.000
      3 c open 0.000 0.000
      """

    expect send("sue", "REOPEN west b 1") == "OK open"

    // Corrections that name a point.
    expect send("bo", "CORRECT k2 west point=a -40 counted twice")
      == "OK left=460.000 drawn=40.000 allowance=500.000"
    expect send("bo", "CORRECT k3 west point=b +70 not reported")
      == "OK left=390.000 drawn=110.000 allowance=500.000"
    expect send("bo", "CORRECT k3 west +70 not reported") == "ERR ticket_used"
    expect send("bo", "CORRECT k4 west point=a -35.001 typo") == "ERR point_below_zero drawn=35.000"
    expect send("bo", "CORRECT k4 west point=d +1 typo") == "ERR unknown_point"
    expect send("lou", "REPORT t4 west b st14 1") == "ERR over_quota left=0.000"
    expect send("lou", "REPORT t4 west a st14 1")
      == "OK left=377.500 drawn=122.500 allowance=500.000 quota_left=12.500"
    expect page("viv", "HISTORY west 4") == [
      "5 TIME bo k2 -40.000 point_correction a counted twice",
      "6 TIME bo k3 70.000 point_correction b not reported",
      "7 TIME lou t4 12.500 report a st14 1",
    ]

    expect page("viv", "PLANS west") == ["1 TIME eve b=70.000/60.000 a=12.500/25.000"]

    // The next shift's plan, and the last one sent again.
    expect send("ed", "PLAN p1 west a=300 c=77.501") == "ERR over_draw left=377.500"
    expect send("ed", "PLAN p1 west a=1 A=2") == "ERR invalid quota"
    expect send("ed", "PLAN p1 west") == "ERR invalid quota"
    expect send("ed", "PLAN p1 west a=1 d=1") == "ERR unknown_point"
    expect send("bo", "PLAN p1 west a=1") == "ERR forbidden"
    expect send("ed", "PLAN p1 west a=300 c=77.5") == "OK plan=2"
    expect send("eve", "PLAN p1 west b=60 a=25") == "ERR already_counted"
    expect send("eve", "PLAN p1 west b=60") == "ERR ticket_used"

    // The allowance is cut to less than the quotas.
    expect send("eve", "REVISE p1 west 150 250") == "OK left=65.000 drawn=122.500 allowance=187.500"
    expect send("lou", "REPORT t5 west c st14 2")
      == "OK left=40.000 drawn=147.500 allowance=187.500 quota_left=52.500"
    expect send("viv", "POINTS west") == """
      OK 3
      1 a open 47.500 40.000
      2 b open 70.000 0.000
      3 c open 25.000 40.000
      """

    restart(people)
    expect send("ed", "PLAN p1 west a=300 c=77.5") == "ERR already_counted"
    expect send("lou", "REPORT t6 west b st14 1") == "ERR over_quota left=0.000"
    expect send("eve", "PLAN p2 west free") == "OK plan=3"
    expect send("lou", "REPORT t6 west b st14 1")
      == "OK left=27.500 drawn=160.000 allowance=187.500"
    expect page("viv", "PLANS west") == [
      "1 TIME eve b=70.000/60.000 a=12.500/25.000",
      "2 TIME ed a=0.000/300.000 c=25.000/77.500",
      "3 TIME eve free",
    ]

    // Sue reaches her limit of closures.
    for n in 1..=10 {
      expect send("sue", "CLOSE west c check {n}") == "OK closure={n + 1}"
    }

    expect send("sue", "CLOSE west c check 11") == "ERR too_many_closures"
    expect send("sue", "CLOSE west c check 3") == "OK closure=4"
    expect send("sam", "CLOSE west c check 11") == "OK closure=12"
    expect send("sue", "CLOSE west a check 11") == "OK closure=13"
    expect send("sue", "REOPEN west c 2") == "OK still_closed"
    expect send("sue", "CLOSE west c check 11") == "OK closure=14"
  })
}

test "a shift with mistaken reports, and a restart" {
  with_server(() => {
    people = ["eve", "bo", "ben", "sue", "lou", "viv"]
    sign_in(people)
    for request in ["MODEL m1 r17 17.25", "STOPE south 400 250", "POINT south a", "POINT south b"] {
      expect send("eve", request).starts_with("OK")
    }

    // Buckets are reported twice, and struck after the model's bucket has changed.
    expect send("lou", "REPORT t1 south a r17 2")
      == "OK left=465.500 drawn=34.500 allowance=500.000"
    expect send("lou", "REPORT t2 south a r17 2")
      == "OK left=431.000 drawn=69.000 allowance=500.000"
    expect send("eve", "MODEL m2 r17 20") == "OK"
    expect send("bo", "STRIKE k1 south 2 reported twice")
      == "OK left=465.500 drawn=34.500 allowance=500.000"
    expect send("lou", "REPORT t2 south a r17 2") == "ERR already_counted"
    expect page("viv", "HISTORY south 1")
      == ["2 TIME lou t2 34.500 report a r17 2", "3 TIME bo k1 -34.500 strike 2 a reported twice"]

    // Strikes that change nothing.
    expect send("bo", "STRIKE k1 south 2 reported twice") == "ERR already_counted"
    expect send("ben", "STRIKE k1 south 2 reported twice") == "ERR already_struck"
    expect send("bo", "STRIKE k1 south 1 reported twice") == "ERR ticket_used"
    expect send("bo", "CORRECT k1 south point=a -34.5 reported twice") == "ERR ticket_used"
    expect send("bo", "STRIKE k2 south 3 undo") == "ERR no_report"
    expect send("bo", "STRIKE k2 south 4 typo") == "ERR no_report"
    expect send("bo", "STRIKE k2 south 0 typo") == "ERR no_report"
    expect send("bo", "STRIKE k2 south -1 typo") == "ERR invalid entry"
    expect send("bo", "STRIKE k2 south 1") == "ERR invalid reason"
    expect send("bo", "STRIKE k2 nowhere 1 typo") == "ERR unknown_stope"
    expect send("lou", "STRIKE k2 south 1 my mistake") == "ERR forbidden"

    // Under quotas, a report from the wrong point, which has since been closed.
    expect send("eve", "PLAN p1 south a=60 b=40") == "OK plan=1"
    expect send("lou", "REPORT t3 south b r17 2")
      == "OK left=425.500 drawn=74.500 allowance=500.000 quota_left=0.000"
    expect send("sue", "CLOSE south b hung up") == "OK closure=1"
    expect send("bo", "STRIKE k2 south 4 was from a")
      == "OK left=465.500 drawn=34.500 allowance=500.000"
    expect send("lou", "REPORT t4 south a r17 2")
      == "OK left=425.500 drawn=74.500 allowance=500.000 quota_left=20.000"
    expect page("viv", "PLANS south") == ["1 TIME eve a=40.000/60.000 b=0.000/40.000"]

    expect send("viv", "POINTS south") == """
      OK 2
      1 a open 74.500 20.000
      2 b closed 0.000 0.000
      """

    // Report 1 was added to no taken. A correction has taken back part of the point's draw.
    expect send("bo", "CORRECT k3 south point=a -30 recount")
      == "OK left=455.500 drawn=44.500 allowance=500.000"
    expect send("lou", "REPORT t5 south a r17 1")
      == "OK left=435.500 drawn=64.500 allowance=500.000 quota_left=30.000"
    expect send("ben", "STRIKE k1 south 1 never hauled")
      == "OK left=470.000 drawn=30.000 allowance=500.000"
    expect page("viv", "PLANS south") == ["1 TIME eve a=30.000/60.000 b=0.000/40.000"]

    expect send("bo", "STRIKE k4 south 6 typo") == "ERR below_zero drawn=30.000"
    expect send("bo", "CORRECT k4 south +50 survey")
      == "OK left=420.000 drawn=80.000 allowance=500.000"
    expect send("bo", "STRIKE k5 south 6 typo") == "ERR point_below_zero drawn=30.000"

    // A taken above its point's total.
    for request in ["STOPE deep 100 0", "POINT deep a"] {
      expect send("eve", request).starts_with("OK")
    }

    expect send("lou", "REPORT t1 deep a r17 1") == "OK left=80.000 drawn=20.000 allowance=100.000"
    expect send("bo", "CORRECT k1 deep point=a -5 light")
      == "OK left=85.000 drawn=15.000 allowance=100.000"
    expect send("eve", "PLAN p1 deep a=50") == "OK plan=1"
    expect send("lou", "REPORT t2 deep a r17 2")
      == "OK left=45.000 drawn=55.000 allowance=100.000 quota_left=10.000"
    expect send("bo", "STRIKE k2 deep 1 never hauled")
      == "OK left=65.000 drawn=35.000 allowance=100.000"

    restart(people)
    expect send("viv", "POINTS deep") == """
      OK 1
      1 a open 35.000 10.000
      """

    expect send("bo", "STRIKE k2 deep 1 never hauled") == "ERR already_counted"
    expect send("ben", "STRIKE k2 south 4 was from a") == "ERR already_struck"
    expect send("ben", "STRIKE k2 south 8 reported twice")
      == "OK left=440.000 drawn=60.000 allowance=500.000"
    expect page("viv", "PLANS south") == ["1 TIME eve a=10.000/60.000 b=0.000/40.000"]
  })
}

test "a shift with slips that could miscount the draw, and a restart" {
  with_server(() => {
    people = ["eve", "bo", "ben", "sue", "lou", "viv"]
    sign_in(people)
    for request in ["MODEL m1 ten 10", "STOPE h 100 0", "POINT h a", "POINT h b"] {
      expect send("eve", request).starts_with("OK")
    }

    // A report that a CORRECT has taken back. The server can't tell which of the two was meant.
    expect send("lou", "REPORT t1 h a ten 3") == totals(30, of: 100)
    expect send("lou", "REPORT t2 h a ten 3") == totals(60, of: 100)
    expect send("bo", "CORRECT k1 h point=a -30 sent twice") == totals(30, of: 100)
    expect send("ben", "STRIKE k1 h 2 sent twice") == "ERR maybe_corrected entry=3"
    expect send("ben", "STRIKE k1 h 1 sent twice") == "ERR maybe_corrected entry=3"
    expect send("viv", "LEFT h") == totals(30, of: 100)

    // An earlier CORRECT, a strike, and another point's CORRECT don't count. One that names no
    // point does.
    expect send("lou", "REPORT t3 h a ten 3") == totals(60, of: 100)
    expect send("lou", "REPORT t4 h a ten 3") == totals(90, of: 100)
    expect send("ben", "STRIKE k1 h 5 typo") == totals(60, of: 100)
    expect send("ben", "STRIKE k2 h 4 typo") == totals(30, of: 100)
    expect send("lou", "REPORT t5 h b ten 2") == totals(50, of: 100)
    expect send("bo", "CORRECT k2 h point=a -20 light") == totals(30, of: 100)
    expect send("ben", "STRIKE k3 h 8 never hauled") == totals(10, of: 100)
    expect send("lou", "REPORT t6 h b ten 4") == totals(50, of: 100)
    expect send("bo", "CORRECT k3 h -40 survey") == totals(10, of: 100)
    expect send("ben", "STRIKE k4 h 11 typo") == "ERR maybe_corrected entry=12"
    expect send("bo", "CORRECT k4 h +50 survey") == totals(60, of: 100)
    expect send("bo", "CORRECT k5 h -30 recount") == totals(30, of: 100)
    expect send("bo", "STRIKE k6 h 4 typo") == "ERR already_struck"
    expect send("bo", "STRIKE k6 h 2 typo") == "ERR maybe_corrected entry=3"

    // Odd characters in reasons. Only the last line closes its connection.
    expect send("sue", "CLOSE h a hung\tup") == "OK closure=1"
    expect send("sue", "CLOSE h a hung up") == "OK closure=1"
    expect send("sue", latin_1("CLOSE h a dilución")) == "OK closure=2"
    expect send("sue", "CLOSE h b \u{200f}wet\u{1b}[D") == "OK closure=3"
    expect send("sue", "CLOSE h b \t") == "ERR invalid reason"
    expect send("lou", "REPORT t7 h a ten 1") == "ERR closed diluci?n"
    expect send("viv", "CLOSURES h") == """
      OK 3
      1 a sue hung up
      2 a sue diluci?n
      3 b sue ?wet?[D
      """

    expect send("bo", latin_1("CORRECT k6 h +1 pesó")) == totals(31, of: 100)
    expect send("bo", "CORRECT k6 h +1 pes?") == "ERR already_counted"
    last = write_bytes("sue", latin_1("CLOSE hó a wet\n"), 1s)
    expect last.bytes() == "ERR unknown_command\n" and last.is_closed()

    // A point after the tonnes.
    reconnect(["sue"])
    expect send("eve", "STOPE k 100 0") == totals(0, of: 100)
    expect send("eve", "POINT k a") == "OK"
    expect send("eve", "PLAN p1 k a=20") == "OK plan=1"
    expect send("bo", "CORRECT k1 k +20 point=a missed") == "ERR invalid reason"
    expect send("bo", "CORRECT k1 k +20 missed at\tPOINT=a") == "ERR invalid reason"
    expect send("bo", "CORRECT k1 k point=a +20 point=b too") == "ERR invalid reason"
    expect send("bo", "CORRECT k1 k point=a +20 checkpoint=3") == totals(20, of: 100)
    expect send("lou", "REPORT t1 k a ten 2") == "ERR over_quota left=0.000"
    expect send("sue", "CLOSE k a point=a is wet") == "OK closure=1"

    restart(people)
    expect send("ben", "STRIKE k4 h 11 typo") == "ERR maybe_corrected entry=12"
    expect send("ben", "STRIKE k4 h 1 typo") == "ERR maybe_corrected entry=3"
    expect send("sue", latin_1("CLOSE h a dilución")) == "OK closure=2"
  })
}
