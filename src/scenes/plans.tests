// Plans and their quotas (rules 2 and 5).
import time
import server/scenarios
import ./helpers { logged, page, restart, send, timed, totals, with_north }

with scenarios

test "a plan has to fit what's left, and is accepted once, even after a restart" {
  with_north(() => {
    expect send("lou", "REPORT t1 north a lh10 3") == totals(30)
    expect send("eve", "PLAN p1 south a=1") == "ERR unknown_stope"
    expect send("eve", "PLAN p1 north a=999 c=0") == "ERR unknown_point"
    expect send("eve", "PLAN p1 north b=100 a=5.001") == "ERR over_draw left=105.000"
    expect send("eve", "PLAN p1 north b=100 a=5") == "OK plan=1"
    expect send("eve", "PLAN p2 north free") == "OK plan=2"
    expect send("bo", "CORRECT c1 north +105 survey") == totals(135)
    before = send("lou", "PLANS north")

    restart(["eve"])
    expect send("eve", "PLAN p1 north B=100.0 a=5") == "ERR already_counted"
    for quotas in ["a=5 b=100", "b=100", "c=999", "free"] {
      expect send("eve", "PLAN p1 north {quotas}") == "ERR ticket_used"
    }

    expect send("eve", "PLANS north") == before
    expect page("eve", "PLANS north")
      == ["1 TIME eve b=0.000/100.000 a=0.000/5.000", "2 TIME eve free"]
  })
}

test "a report has to fit its point's quota, to the last kilogram" {
  with_north(() => {
    expect send("sue", "CLOSE north b hung up") == "OK closure=1"
    expect send("eve", "PLAN p1 north a=29.999 b=50") == "OK plan=1"
    expect send("eve", "POINT north c") == "OK"
    expect send("lou", "REPORT t1 north b lh10 1") == "ERR closed hung up"
    expect send("lou", "REPORT t1 north c lh10 1") == "ERR over_quota left=0.000"
    expect send("lou", "REPORT t1 north a lh10 2") == "{totals(20)} quota_left=9.999"
    expect logged("lou", "REPORT t2 north a lh10 1")
      == `"level":"warn","msg":"refused","command":"report","stope":"north","point":"a","ticket":"t2","model":"lh10","user":"lou","why":"over_quota","buckets":1,"quota_left_kg":9999}`

    // Only a correction that names the point gives any of it back.
    expect send("bo", "CORRECT c1 north -5 survey") == totals(15)
    expect send("lou", "REPORT t2 north a lh10 1") == "ERR over_quota left=9.999"
    expect send("bo", "CORRECT c2 north point=a -0.001 spill").starts_with("OK")
    expect send("lou", "REPORT t2 north a lh10 1").ends_with(" quota_left=0.000")
  })
}

test "a strike gives back what its report took under the plan in force, but not under 0" {
  with_north(() => {
    expect send("eve", "PLAN p1 north a=60 b=10") == "OK plan=1"
    expect send("lou", "REPORT t1 north a lh10 2") == "{totals(20)} quota_left=40.000"
    expect send("lou", "REPORT t2 north b lh10 1") == "{totals(30)} quota_left=0.000"
    expect send("eve", "PLAN p2 north a=60 b=10") == "OK plan=2"
    expect send("lou", "REPORT t3 north a lh10 3") == "{totals(60)} quota_left=30.000"
    expect send("lou", "REPORT t4 north b lh10 1") == "{totals(70)} quota_left=0.000"
    expect send("bo", "CORRECT c1 north point=a -5 light") == totals(65)

    restart(["bo"])
    expect send("bo", "STRIKE k1 north 3 never hauled") == totals(35)
    expect page("bo", "PLANS north 1") == ["2 TIME eve a=0.000/60.000 b=10.000/10.000"]
  })
}

test "striking a report from an earlier shift changes neither that shift's plan nor this one's" {
  with_north(() => {
    expect send("eve", "PLAN p1 north a=60") == "OK plan=1"
    expect send("lou", "REPORT t1 north a lh10 2") == "{totals(20)} quota_left=40.000"
    expect send("eve", "PLAN p2 north a=30") == "OK plan=2"
    expect send("lou", "REPORT t2 north a lh10 3") == "{totals(50)} quota_left=0.000"
    expect send("bo", "STRIKE k1 north 1 never hauled") == totals(30)
    expect page("bo", "PLANS north") == ["1 TIME eve a=20.000/60.000", "2 TIME eve a=30.000/30.000"]
    expect send("bo", "POINTS north") == "OK 2\n1 a open 30.000 0.000\n2 b open 0.000 0.000"
  })
}

test "the plans come in pages of 100, with the times that they arrived" {
  with_north(() => {
    _ = send("eve", List.filled_by(100, i => "PLAN p{i + 1} north a={i + 1}").join("\n"))
    scenarios.move_clock(8h)
    (sent, answered) = timed("eve", "PLAN p101 north free")
    expect page("lou", "PLANS north").size == 100
    expect page("lou", "PLANS north 99") == ["100 TIME eve a=0.000/100.000", "101 TIME eve free"]
    expect page("lou", "PLANS north {each(101, 5000)}").is_empty()
    expect send("lou", "PLANS north -1") == "ERR invalid after"
    expect send("lou", "PLANS south") == "ERR unknown_stope"

    words = send("lou", "PLANS north 100").lines()[1].words().map(word => Text(word))
    expect time.parse(words[1]) is some(stamped) and sent <= stamped <= answered
  })
}
