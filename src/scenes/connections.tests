// How lines are read, when a connection ends, and how many one person may have (rule 10).
import tasks
import server/scenarios { checkpoint, write_bytes }
import ../main { with_server }
import ./helpers { login, send, sign_in, totals, with_north }

with scenarios

test "a bad field is named, and a line that isn't a command closes the connection" {
  with_server(() => {
    sign_in(["eve", "lou"])
    reply = write_bytes("eve", "STOPE north lots 350\r\nHELLO\nSTOPE north 100 350\n", 1s)
    expect reply.bytes() == "ERR invalid tonnes\nERR unknown_command\n"
    expect reply.is_closed()
    expect send("lou", "LEFT north") == "ERR unknown_stope"
  })
}

test "a command with a field too many isn't run, and the connection stays open" {
  with_north(() => {
    expect send("lou", "REPORT t1 north a lh10 1 2") == "ERR too_many_fields"
    expect send("lou", "LEFT north") == totals(0)
  })
}

test "a line that's too long closes the connection" {
  with_server(() => {
    sign_in(["lou"])
    expect send("lou", "LEFT north".pad_end(1_024)) == "ERR unknown_stope"
    reply = write_bytes("lou", "{"LEFT north".pad_end(1_025)}\n", 1s)
    expect reply.bytes() == "ERR line_too_long\n"
    expect reply.is_closed()
  })
}

test "a connection stays open through a silence of under 30 minutes, and no longer" {
  with_server(() => {
    sign_in(["lou", "lee"])
    scenarios.wait(29m + 50s)
    expect send("lou", "LEFT north") == "ERR unknown_stope"

    scenarios.wait(20s)
    expect write_bytes("lee", "", 1s).is_closed()
    expect send("lou", "LEFT north") == "ERR unknown_stope"  // Its silence has started again.
  })
}

test "a line has 30 seconds to arrive, however steadily it trickles" {
  with_server(() => {
    sign_in(["eve", "lou"])
    seconds = each(29, 31)
    _ = write_bytes("eve", "STOPE north 100 350", 1s)
    for _ in 1..seconds { _ = write_bytes("eve", " ", 1s) }

    ending = write_bytes("eve", "\n", 1s)
    expect ending.is_closed() == (seconds > 30)
    expect send("lou", "LEFT north") == if seconds > 30 { "ERR unknown_stope" } else { totals(0) }
  })
}

test "a report that's cut off by a dropped connection isn't counted" {
  with_north(() => {
    expect write_bytes("lou", "REPORT t1 north a lh10 1", 1s).bytes() == ""
    scenarios.close("lou")
    scenarios.wait(1s)
    expect send("lee", "LEFT north") == totals(0)
  })
}

// Signs a person in on this many connections at once, which have names such as viv-0.
fn crowd_in(person: Str, count: Size) {
  tasks.map_index(count, at => { expect send("{person}-{at}", login(person)) == "OK {person}" })
}

test "a person may be signed in on 100 connections, and no more" {
  with_server(() => {
    crowd_in("viv", 100)
    since = checkpoint()
    reply = write_bytes("extra", "{login("viv")}\nLEFT north\n", 1s)
    expect reply.bytes().utf8_lossy() == "ERR busy\n"
    expect reply.is_closed()
    expect since.was_logged(`"msg":"refused","command":"login","user":"viv","why":"busy"`)
    expect send("sue", login("sue")) == "OK sue"
    expect send("viv-0", login("viv")) == "OK viv"

    if each(true, false) {
      scenarios.close("viv-0")
    } else {
      expect send("viv-0", login("lou")) == "OK lou"
    }

    expect send("new", login("viv")) == "OK viv"
    expect send("newer", login("viv")) == "ERR busy"
  })
}

table Badge | person: Str | token: Str {
  viv       | "viv"       | "viv-0123456789abcdef"
  max       | "max"       | "max-0123456789abcdef"
  max_spare | "max"       | "max-fedcba9876543210"
}

// The ways for a connection to end.
type Ending = hang_up | cut_off | unread | wrong_login | unknown | too_long | stall

fn end(connection: Str, ending: Ending) {
  match ending {
    :hang_up => {}
    :cut_off => _ = write_bytes(connection, "LEFT no", 1s)
    :unread => _ = write_bytes(connection, "LEFT north\n", 0s)
    :wrong_login => expect send(connection, "LOGIN guess") == "ERR bad_token"
    :unknown => expect send(connection, "DIG") == "ERR unknown_command"
    :too_long => expect send(connection, "x".repeat(1_025)) == "ERR line_too_long"
    :stall => expect write_bytes(connection, "LEFT no", 40s).is_closed()
  }

  // If the server ended it, the client never hangs up.
  if ending is :hang_up | :cut_off | :unread { scenarios.close(connection) }
}

type Cab = Int where 0 <= it <= 3

// Someone signs in on a cab's connection, which may then end.
data Visit { cab: Cab, badge: Badge, ending: Ending? }

test "a sign-in is refused exactly when its person has 100 other connections" (
  visits: [Visit; 30],
) {
  with_server(() => {
    for person in ["viv", "max"] { crowd_in(person, 99) }

    var open = Map<Cab, (Text, Text)>()  // each cab's connection, and who's signed in on it
    for at, Visit { cab, badge, ending } in visits {
      connection = if open.swap_remove(cab) is some((name, _)) { name } else { "cab-{at}" }
      others = 99 + open.count((_, (_, person)) => person == badge.person)
      reply = write_bytes(connection, "LOGIN {badge.token}\n", 1s)
      expect reply.bytes().utf8_lossy()
        == if others < 100 { "OK {badge.person}\n" } else { "ERR busy\n" }
      expect reply.is_closed() == (others == 100)
      if reply.is_closed() { continue }
      if ending is some(how) {
        end(connection, how)
      } else {
        open[cab] = (connection, badge.person)
      }
    }
  })
}

test "of those who race for the last place one gets it, and silence frees them all" {
  with_server(() => {
    crowd_in("viv", 99)
    replies = tasks.map(["a", "b", "c"], connection => send(connection, login("viv")))
    expect replies.sorted() == ["ERR busy", "ERR busy", "OK viv"]

    scenarios.wait(31m, jumps: 2)
    tasks.map_index(100, at => { expect send("later-{at}", login("viv")) == "OK viv" })
  })
}
