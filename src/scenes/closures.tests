// Closing and reopening draw points (rule 6).
import server/scenarios
import ./helpers { logged, restart, send, sign_in, totals, with_north }

with scenarios

test "a closed point refuses reports until it's reopened, and its neighbour stays open" {
  with_north(() => {
    expect send("sue", "CLOSE north c hung up") == "ERR unknown_point"
    expect send("sue", "REOPEN north c 1") == "ERR unknown_point"
    expect send("sue", "CLOSE north a hung up") == "OK closure=1"
    expect send("lou", "REPORT t1 north a lh10 1") == "ERR closed hung up"
    expect send("lee", "REPORT t1 north b lh10 1") == totals(10)

    // Neither entering the point again nor a restart reopens it.
    expect send("eve", "POINT north a") == "ERR point_exists"
    restart(["lou", "sue"])
    expect send("lou", "REPORT t1 north a lh10 1") == "ERR closed hung up"

    expect send("sue", "REOPEN north a 1") == "OK open"
    expect send("lou", "REPORT t1 north a lh10 1") == totals(20)
  })
}

test "a REOPEN that's sent again doesn't lift a closure that its sender never saw" {
  with_north(() => {
    sign_in(["sam"])
    expect send("sue", "CLOSE north a hung up") == "OK closure=1"
    expect send("sue", "REOPEN north a 1") == "OK open"

    // A number isn't used again, even if no closure stood when the server stopped.
    restart(["lou", "sue", "sam"])
    expect send("sam", "CLOSE north a dilution") == "OK closure=2"
    expect send("sue", "REOPEN north a 1") == "ERR no_closure"
    expect send("lou", "REPORT t1 north a lh10 1") == "ERR closed dilution"
  })
}

test "a CLOSE that's sent again doesn't wipe out a newer reason" {
  with_north(() => {
    sign_in(["sam"])
    expect send("sue", "CLOSE north a hung up") == "OK closure=1"
    expect send("sam", "CLOSE north a dilution") == "OK closure=2"
    expect send("sue", "CLOSE north a hung up") == "OK closure=1"
    expect send("lou", "REPORT t1 north a lh10 1") == "ERR closed dilution"

    // It's only the same closure if the person, the point and the reason all are.
    expect send("sam", "CLOSE north a hung up") == "OK closure=3"
    expect send("sue", "CLOSE north b hung up") == "OK closure=4"
    expect send("sue", "CLOSE north a Hung up") == "OK closure=5"
  })
}

test "a person may have 10 closures on a point, and one that's refused stays so after a crash" {
  with_north(() => {
    for n in 1..=10 {
      expect send("sue", "CLOSE north a check {n}") == "OK closure={n}"
    }

    expect logged("sue", "CLOSE north a check 11").contains(`"why":"too_many_closures"`)

    restart(["sue"])
    sign_in(["sam"])
    expect send("sue", "CLOSE north a check 11") == "ERR too_many_closures"
    expect send("sue", "CLOSE north a check 3") == "OK closure=3"
    expect send("sam", "CLOSE north a check 11") == "OK closure=11"
    expect send("sue", "CLOSE north b check 11") == "OK closure=12"
    expect send("sue", "REOPEN north a 1") == "OK still_closed"
    expect send("sue", "CLOSE north a check 11") == "OK closure=13"
  })
}

test "closures are listed in pages of 100, without those that were lifted" {
  with_north(() => {
    _ = send("eve", List.filled_by(11, i => "POINT north p{i}").join("\n"))
    numbers = List.filled_by(103, i => i + 1)
    _ = send("sue", numbers.map(n => "CLOSE north p{n / 10} reason {n}").join("\n"))
    expect send("sue", "REOPEN north p5 50") == "OK still_closed"
    lines = numbers[..101].filter(n => n != 50).map(n => "{n} p{n / 10} sue reason {n}")
    expect send("lou", "CLOSURES north") == "OK 100\n{lines.join("\n")}"
    expect send("lou", "CLOSURES north 101")
      == "OK 2\n102 p10 sue reason 102\n103 p10 sue reason 103"
    expect send("lou", "CLOSURES north {each(103, 5000)}") == "OK 0"
    expect send("lou", "CLOSURES north -1") == "ERR invalid after"
  })
}
