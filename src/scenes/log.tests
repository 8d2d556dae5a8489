// What's logged, and that no reply or record shows a control character (rule 11).
import json
import server/scenarios { checkpoint, set_disk_fault, write_bytes }
import ../main { with_server }
import ../model { Step }
import ./helpers { logged, login, send, sign_in, with_north }

with scenarios

test "refusals, closures and corrections are logged, and tokens aren't" {
  with_north(() => {
    expect logged("lou", "REPORT t1 north a lh10 10") == ""
    expect logged("lou", "REPORT t2 north a lh10 4")
      == `"level":"warn","msg":"refused","command":"report","stope":"north","point":"a","ticket":"t2","model":"lh10","user":"lou","why":"over_draw","buckets":4,"left_kg":35000}`
    expect logged("sue", `CLOSE north a "hung" up`)
      == `"level":"info","msg":"accepted","command":"close","stope":"north","point":"a","reason":"\"hung\" up","user":"sue","closure":1}`
    expect logged("sue", "REOPEN north a 1")
      == `"level":"info","msg":"accepted","command":"reopen","stope":"north","point":"a","user":"sue","closure":1}`
    expect logged("sue", "REOPEN north a 1")
      == `"level":"warn","msg":"refused","command":"reopen","stope":"north","point":"a","user":"sue","why":"no_closure","closure":1}`
    expect logged("bo", "CORRECT c1 north -2.5 survey")
      == `"level":"info","msg":"accepted","command":"correct","stope":"north","ticket":"c1","reason":"survey","user":"bo","change_kg":-2500,"left_kg":37500}`
    expect logged("lou", "REVISE r1 north 900 350")
      == `"level":"warn","msg":"refused","command":"revise","stope":"north","ticket":"r1","user":"lou","why":"forbidden","blasted_kg":900000,"swell":350}`
    expect logged("lou", "REPORT t3 north a lh10 0")
      == `"level":"warn","msg":"refused","user":"lou","why":"invalid buckets"}`
    expect logged("lou", "LOGIN guess")
      == `"level":"warn","msg":"refused","command":"login","why":"bad_token"}`
  })
}

test "a request that's refused before it's read is logged too" {
  with_north(() => {
    expect logged("stranger", "REPORT t1 north a lh10 1")
      == `"level":"warn","msg":"refused","why":"login_first"}`
    expect logged("sue", "CLOSE north a {"dilution ".repeat(200)}")
      == `"level":"warn","msg":"refused","why":"line_too_long"}`
  })
}

type Line = step(Step) | login | wrong_login | unknown | field_short | field_over | too_long

fn Line.text(self, person: Str) -> Text {
  match self {
    :step(step) => step.line()
    :login => login(person)
    :wrong_login => "LOGIN guess"
    :unknown => "DIG north"
    :field_short => "CLOSE north a"
    :field_over => "REOPEN north a 1 b"
    :too_long => "CLOSE north a ".pad_end(1_025, 'x')
  }
}

test "any ERR is logged once with its reason, unless it answers a question" (line: Line) {
  with_north(() => {
    connection = each("stranger", "lou", "bo", "sue", "eve")
    since = checkpoint()
    words = send(connection, line.text("lee")).words().map(word => Text(word))
    refusals = since.log_lines().filter(record => record.contains(`"msg":"refused"`))

    is_question = line is :step(:left(_) | :closures(_, _) | :points(_, _) | :plans(_, _))
      and connection != "stranger"
    if words[0] == "ERR" and not is_question {
      expect refusals.size == 1
      expect refusals[0].contains(`"why":"` + words[1])
    } else {
      expect refusals.is_empty()
    }
  })
}

test "any CLOSE closes its point, and no reply or record shows a control character" (
  typed: [u8; 12],
) {
  with_north(() => {
    since = checkpoint()
    reason = concat(["wet", typed.filter(byte => byte != '\n')])  // A line break would end it.
    expect send("sue", concat(["CLOSE north a ", reason])) == "OK closure=1"
    kept = Text(send("lou", "REPORT t1 north a lh10 1").strip_prefix("ERR closed ") else "")
    expect kept.starts_with("wet") and not kept.chars.any(c => c.is_unsafe_to_print())
    expect send("lou", "CLOSURES north") == "OK 1\n1 a sue {kept}"
    expect json.decode<ReasonRecord>(since.log_lines()[0]).reason == kept
  })
}

data ReasonRecord is json.Json { reason: Text }

test "an engineer's changes are logged with their figures" {
  with_server(() => {
    sign_in(["eve"])
    expect logged("eve", "MODEL m1 lh10 10")
      == `"level":"info","msg":"accepted","command":"model","model":"lh10","ticket":"m1","user":"eve","bucket_kg":10000}`
    expect logged("eve", "STOPE north 100 350")
      == `"level":"info","msg":"accepted","command":"stope","stope":"north","user":"eve","blasted_kg":100000,"swell":350,"left_kg":135000}`
    expect logged("eve", "REVISE r1 north 200 100")
      == `"level":"info","msg":"accepted","command":"revise","stope":"north","ticket":"r1","user":"eve","blasted_kg":200000,"swell":100,"left_kg":220000}`
    expect logged("eve", "POINT north a")
      == `"level":"info","msg":"accepted","command":"point","stope":"north","point":"a","user":"eve"}`
    expect send("eve", "POINT north b") == "OK"
    expect logged("eve", "PLAN p1 north b=60 a=0.5")
      == `"level":"info","msg":"accepted","command":"plan","stope":"north","ticket":"p1","user":"eve","quota_kg.b":60000,"quota_kg.a":500,"plan":1}`
    expect logged("eve", "PLAN p1 north free")
      == `"level":"warn","msg":"refused","command":"plan","stope":"north","ticket":"p1","quotas":"free","user":"eve","why":"ticket_used"}`
  })
}

test "a closure that can't be saved is logged as refused" {
  with_north(() => {
    set_disk_fault(:full)
    expect logged("sue", "CLOSE north a dilution").lines().last()
      == `"level":"warn","msg":"refused","command":"close","stope":"north","point":"a","reason":"dilution","user":"sue","why":"unavailable"}`
  })
}

test "a closure is kept and logged even if the supervisor's connection drops first" {
  with_north(() => {
    since = checkpoint()
    set_disk_fault(:slow(2s))
    expect write_bytes("sue", "CLOSE north a dilution\n", 500ms).bytes() == ""
    scenarios.close("sue")
    expect send("lou", "REPORT t1 north a lh10 1") == "ERR closed dilution"
    expect since.was_logged(`"msg":"accepted","command":"close"`)
  })
}
