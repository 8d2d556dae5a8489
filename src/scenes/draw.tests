// A stope's allowance, and its reports, corrections and strikes (rules 1, 2, 3 and 4).
import time
import server/scenarios { power_loss, start }
import ../main { with_server }
import ./helpers { logged, page, restart, send, sign_in, timed, totals, with_north }

with scenarios

test "a stope is entered once, and its allowance survives a power cut" {
  with_server(() => {
    sign_in(["eve"])
    expect send("eve", "LEFT north") == "ERR unknown_stope"
    expect send("eve", "STOPE north 100 350") == "OK left=135.000 drawn=0.000 allowance=135.000"
    expect send("eve", "STOPE NORTH 900 350") == "ERR stope_exists"

    power_loss()
    start([])
    sign_in(["lou"])
    expect send("lou", "LEFT north") == "OK left=135.000 drawn=0.000 allowance=135.000"
  })
}

test "a stope's points share its allowance, to the last kilogram" {
  with_north(() => {
    expect send("lou", "REPORT t1 north a lh10 7") == totals(70)
    expect send("lee", "REPORT t1 north b lh10 7") == "ERR over_draw left=65.000"
    expect send("lee", "REPORT t1 north b lh10 6") == totals(130)

    expect send("eve", "MODEL m1 small 5.001") == "OK"
    expect send("lou", "REPORT t2 north a small 1") == "ERR over_draw left=5.000"
    expect send("eve", "MODEL m2 small 5") == "OK"
    expect send("lou", "REPORT t2 north a small 1") == totals(135)

    expect send("eve", "MODEL m3 small 0.001") == "OK"
    expect send("lou", "REPORT t3 north a small 1") == "ERR over_draw left=0.000"
    expect send("lou", "LEFT north") == totals(135)
  })
}

test "a report has to name a stope, one of its own points and a model" {
  with_north(() => {
    expect send("eve", "POINT south a") == "ERR unknown_stope"
    expect send("eve", "POINT north a") == "ERR point_exists"
    expect send("lou", "REPORT t1 south a lh10 1") == "ERR unknown_stope"
    expect send("lou", "REPORT t1 north a lh99 1") == "ERR unknown_model"
    expect send("eve", "STOPE south 100 350") == totals(0)
    expect send("lou", "REPORT t1 south a lh10 1") == "ERR unknown_point"
    expect send("lou", "LEFT north") == totals(0)
  })
}

test "a correction moves the total either way, between 0 and the allowance" {
  with_north(() => {
    expect send("lou", "REPORT t1 north a lh10 3") == totals(30)
    expect send("bo", "CORRECT c1 north -30.001 survey") == "ERR below_zero drawn=30.000"
    expect send("bo", "CORRECT c1 north -30 wrong stope") == totals(0)
    expect send("bo", "CORRECT c1 north -30 wrong stope") == "ERR already_counted"
    expect send("bo", "CORRECT c1 north +5 survey") == "ERR ticket_used"
    expect send("bo", "CORRECT c2 north +135.001 survey") == "ERR over_draw left=135.000"
    expect send("bo", "CORRECT c2 north +135 survey") == totals(135)
    expect send("bo", "CORRECT c3 south +1 survey") == "ERR unknown_stope"
  })
}

test "a correction that names a point moves its total too, but not under 0" {
  with_north(() => {
    expect send("lou", "REPORT t1 north a lh10 3") == totals(30)
    expect send("lou", "REPORT t2 north b lh10 1") == totals(40)
    expect send("sue", "CLOSE north b hung up") == "OK closure=1"
    expect send("bo", "CORRECT c1 north point=c +999 typo") == "ERR unknown_point"
    expect send("bo", "CORRECT c1 north point=b +95.001 typo") == "ERR over_draw left=95.000"
    expect send("bo", "CORRECT c1 north point=b -40.001 typo") == "ERR below_zero drawn=40.000"
    expect send("bo", "CORRECT c1 north point=b -10.001 typo")
      == "ERR point_below_zero drawn=10.000"
    expect logged("bo", "CORRECT c1 north point=b -10 wrong point")
      == `"level":"info","msg":"accepted","command":"correct","stope":"north","point":"b","ticket":"c1","reason":"wrong point","user":"bo","change_kg":-10000,"left_kg":105000}`
    expect send("bo", "CORRECT c2 north -25 survey") == totals(5)

    restart(["bo"])
    expect send("bo", "CORRECT c1 north point=b -10 wrong point") == "ERR already_counted"
    for point in ["", "point=a", "point=c"] {
      expect send("bo", "CORRECT c1 north {point} -10 wrong point") == "ERR ticket_used"
    }

    expect send("bo", "POINTS north") == "OK 2\n1 a open 30.000 130.000\n2 b closed 0.000 0.000"
    expect page("bo", "HISTORY north 2") == [
      "3 TIME bo c1 -10.000 point_correction b wrong point",
      "4 TIME bo c2 -25.000 correction survey",
    ]
  })
}

test "a report is struck once, at the weight that it was counted at, even after a restart" {
  with_north(() => {
    expect send("lou", "REPORT t1 north a lh10 3") == totals(30)
    expect send("lou", "REPORT t2 north b lh10 1") == totals(40)
    expect send("eve", "MODEL m2 lh10 12") == "OK"
    expect logged("bo", "STRIKE k1 north 1 reported twice")
      == `"level":"info","msg":"accepted","command":"strike","stope":"north","ticket":"k1","reason":"reported twice","user":"bo","point":"a","entry":1,"change_kg":-30000,"left_kg":125000}`

    restart(["bo"])
    expect send("bo", "STRIKE k1 north 1 reported twice") == "ERR already_counted"
    for request in ["1 Reported twice", "2 reported twice", "9 reported twice"] {
      expect send("bo", "STRIKE k1 north {request}") == "ERR ticket_used"
    }

    expect logged("bo", "STRIKE k2 north 1 typo")
      == `"level":"warn","msg":"refused","command":"strike","stope":"north","ticket":"k2","reason":"typo","user":"bo","why":"already_struck","entry":1}`
    expect send("bo", "POINTS north") == "OK 2\n1 a open 0.000 125.000\n2 b open 10.000 125.000"
    expect page("bo", "HISTORY north") == [
      "1 TIME lou t1 30.000 report a lh10 3",
      "2 TIME lou t2 10.000 report b lh10 1",
      "3 TIME bo k1 -30.000 strike 1 a reported twice",
    ]
  })
}

test "a revision keeps the draw, and can't put the allowance under it" {
  with_north(() => {
    expect send("lou", "REPORT t1 north a lh10 12") == totals(120)
    expect send("eve", "REVISE r1 north 100 199") == "ERR below_drawn drawn=120.000"
    expect send("eve", "REVISE r1 north 100 200") == "OK left=0.000 drawn=120.000 allowance=120.000"
    expect send("eve", "REVISE r2 north 200 350")
      == "OK left=150.000 drawn=120.000 allowance=270.000"
    expect send("eve", "REVISE r1 south 200 350") == "ERR unknown_stope"
  })
}

test "the history has what was accepted, at the weight that it had then" {
  with_north(() => {
    expect send("lou", "HISTORY south") == "ERR unknown_stope"
    expect send("lou", "HISTORY north") == "OK 0"
    expect send("lou", "REPORT t1 north a lh10 3") == totals(30)
    expect send("lou", "REPORT t2 north a lh10 11") == "ERR over_draw left=105.000"
    expect send("eve", "MODEL m2 lh10 12") == "OK"
    expect send("lee", "REPORT t1 north b lh10 1") == totals(42)
    expect send("bo", "CORRECT c1 north -2 half a bucket") == totals(40)
    expect page("lou", "HISTORY north") == [
      "1 TIME lou t1 30.000 report a lh10 3",
      "2 TIME lee t1 12.000 report b lh10 1",
      "3 TIME bo c1 -2.000 correction half a bucket",
    ]

    before = send("lou", "HISTORY north")
    restart(["lou"])
    expect send("lou", "HISTORY north") == before
  })
}

test "an entry has the time that it arrived, and keeps its place if the clock is set back" {
  with_north(() => {
    var spans = List<(Moment, Moment)>()
    spans.push(timed("lou", "REPORT t1 north a lh10 1"))
    scenarios.move_clock(8h)
    spans.push(timed("bo", "CORRECT c1 north +1 survey"))
    scenarios.move_clock(-24h)
    spans.push(timed("lou", "REPORT t2 north a lh10 1"))

    lines = send("lee", "HISTORY north").lines().map(line => Text(line))
    expect lines.size == 4
    for at, (sent, answered) in spans {
      stamped = time.parse(lines[at + 1].words().list()[1]) else panic("that's the time")
      expect sent <= stamped <= answered
    }
  })
}

test "the history comes in pages of 100" {
  with_north(() => {
    _ = send("bo", List.filled_by(101, i => "CORRECT c{i + 1} north +1 survey").join("\n"))
    expect page("lou", "HISTORY north").size == 100
    expect page("lou", "HISTORY north 100") == ["101 TIME bo c101 1.000 correction survey"]
    expect page("lou", "HISTORY north 101").is_empty()
    expect page("lou", "HISTORY north 5000").is_empty()
    expect send("lou", "HISTORY north -1") == "ERR invalid after"
  })
}

test "the points come in pages of 100, in the order that they were entered" {
  with_north(() => {
    _ = send("eve", List.filled_by(99, i => "POINT north p{99 - i}").join("\n"))
    expect send("lou", "REPORT t1 north p1 lh10 2") == totals(20)
    expect send("lou", "POINTS north").starts_with("OK 100\n1 a open 0.000 115.000\n")
    expect send("lou", "POINTS north 99")
      == "OK 2\n100 p2 open 0.000 115.000\n101 p1 open 20.000 115.000"
    expect send("lou", "POINTS north {each(101, 5000)}") == "OK 0"
    expect send("lou", "POINTS north -1") == "ERR invalid after"
    expect send("lou", "POINTS south") == "ERR unknown_stope"
  })
}
