// Signing in, keeping tokens secret, and who may do what (rule 9).
import net
import server/scenarios { checkpoint, send_sigterm, start, write_bytes }
import ../main { with_server }
import ./helpers { login, reconnect, send, sign_in, totals, with_north }

with scenarios

test "nothing is run before a sign-in, or after one that's refused" {
  with_server(() => {
    (opening, expected) = each(
      ("", "ERR login_first\n"),
      ("LEFT north\n{login("eve")}\n", "ERR login_first\n"),
      ("LOGIN\n", "ERR bad_token\n"),
      ("LOGIN guess\n", "ERR bad_token\n"),
      ("{login("eve")}\nLOGIN guess\n", "OK eve\nERR bad_token\n"),
    )
    reply = write_bytes("stranger", "{opening}STOPE north 100 350\n", 1s)
    expect reply.bytes().utf8_lossy() == expected
    expect reply.is_closed()

    sign_in(["lou"])
    expect send("lou", "LEFT north") == "ERR unknown_stope"
  })
}

test "a second sign-in replaces the first" {
  with_server(() => {
    expect send("cab", login("eve")) == "OK eve"
    expect send("cab", login("lou")) == "OK lou"
    expect send("cab", "STOPE north 100 350") == "ERR forbidden"
  })
}

test "a mistyped sign-in doesn't leave the cab signed in as its last driver" {
  with_north(() => {
    expect send("cab", login("lee")) == "OK lee"
    expect send("cab", "REPORT t1 north a lh10 1") == totals(10)

    // Under lee's name, lou's first report would pass for a repeat of lee's.
    reply = write_bytes("cab", "LOGIN lou lou-0123456789abcdef\nREPORT t1 north a lh10 1\n", 1s)
    expect reply.bytes().utf8_lossy() == "ERR bad_token\n"
    expect reply.is_closed()
  })
}

// What might follow the word LOGIN.
type Typed = space | tab | name | token | byte(u8)

fn Typed.bytes(self) -> List<u8> {
  match self {
    :space => copy " ".bytes
    :tab => copy "\t".bytes
    :name => copy " lou".bytes
    :token => copy " lou-0123456789abcdef".bytes
    :byte(byte) => if byte == '\n' { [] } else { [byte] }  // A line break would end the LOGIN.
  }
}

test "any LOGIN signs in its token's owner, or else closes the connection" (typed: List<Typed>) {
  with_server(() => {
    expect send("cab", login("eve")) == "OK eve"
    rest = typed.flat_map(part => part.bytes())
    reply = write_bytes("cab", concat(["LOGIN ", rest, "\nSTOPE north 100 350\n"]), 1s)
    lines = reply.bytes().utf8_lossy().trim_end().lines().map(line => Text(line))

    if rest.trim() == "lou-0123456789abcdef" {
      expect lines == ["OK lou", "ERR forbidden"]
    } else {
      expect lines.size == 1 and lines[0].starts_with("ERR ")
      expect reply.is_closed()
    }

    sign_in(["viv"])
    expect send("viv", "LEFT north") == "ERR unknown_stope"
  })
}

// A scene's clients are all local, so this stands in for the address, which the libraries ask for
// three times in a sign-in.
fn send_from_public_address(connection: Str, request: Str) -> Text {
  key = net.PeerKey { network: 1, subnet: 1, is_public: true }
  for _ in 0..3 { Net.peer_key.answer_next(key) }
  send(connection, request)
}

test "a public address that keeps guessing is told to try later, but a long token still works" {
  with_server(() => {
    since = checkpoint()
    replies = List.filled_by(40, at => send_from_public_address("guess-{at}", "LOGIN guess"))
    expect replies[..30].all(reply => reply == "ERR bad_token")
    expect replies.has("ERR try_later")
    expect since.was_logged(`"command":"login","why":"try_later"`)
    expect send_from_public_address("lou", login("lou")) == "OK lou"
  })
}

// Tokens that are nearly eve's.
const guesses: [Str] = [
  "eve",
  "eve-0123456789abcde",
  "eve-0123456789abcdefg",
  "EVE-0123456789ABCDEF",
  "lou-fedcba9876543210",
]

test "a stranger's replies don't depend on the tokens, or on what's in the mine" {
  with_north(() => {
    if each(false, true) {
      send_sigterm()
      scenarios.write_file("tokens", "ann 4 ann-aaaabbbbccccdddd\n")
      start(["--listen", "127.0.0.1:8090", "--data", "empty", "--tokens", "tokens"])
    }

    for guess in guesses {
      expect send("stranger-{guess}", "LOGIN {guess}") == "ERR bad_token"
    }

    for line in [
      "LEFT north",
      "HISTORY north",
      "CLOSURES north",
      "POINTS north",
      "PLANS north",
      "REPORT t1 north a lh10 99",
      "LEFT",
      "DIG",
    ] {
      expect send(line, line) == "ERR login_first"
    }
  })
}

test "a token is never logged, saved or sent back, however it's mistyped" {
  with_server(() => {
    token = "eve-0123456789abcdef"
    since = checkpoint()
    lines: List<Text> = [
      "LOGIN {token}x",
      "LOGIN {token} eve",
      "LOGIN eve {token}",
      "LOGN {token}",
      token,
    ]
    for at, line in lines {
      expect not send("first-{at}", line).contains(token)
      expect send("second-{at}", "LOGIN {token}") == "OK eve"
      expect not send("second-{at}", line).contains(token)
    }

    sign_in(["eve"])
    expect send("eve", "STOPE north 100 350") == totals(0)
    send_sigterm()

    // The stope's name shows that these searches find what's there.
    since.check_places_reached([("a token", token), ("a stope's name", "north")], """
      a token: nowhere
      a stope's name: the log
      """)
    expect scenarios.count_writes_containing("north") > 0
    expect scenarios.count_writes_containing(token) == 0
  })
}

const everyone: [Str] = ["lou", "bo", "sue", "eve", "max", "viv"]

fn who_may(request: Str) -> Text {
  everyone.filter(person => send(person, request) != "ERR forbidden").join(" ")
}

test "each command is for one role, and everyone may ask" {
  with_server(() => {
    sign_in(everyone)
    expect who_may("STOPE north 100 350") == "eve max"
    expect who_may("MODEL m1 lh10 10") == "eve max"
    expect who_may("POINT north a") == "eve max"
    expect who_may("REPORT t1 north a lh10 1") == "lou max"
    expect who_may("REVISE r1 north 200 350") == "eve max"
    expect who_may("CORRECT c1 north +1 survey") == "bo"
    expect who_may("STRIKE k1 north 1 typo") == "bo"
    expect who_may("CLOSE north a dilution") == "sue"
    expect who_may("REOPEN north a 1") == "sue"
    expect who_may("LEFT north") == "lou bo sue eve max viv"
    expect who_may("CLOSURES north") == "lou bo sue eve max viv"
    expect who_may("POINTS north") == "lou bo sue eve max viv"
    expect who_may("PLAN p1 north free") == "eve max"
    expect who_may("PLANS north") == "lou bo sue eve max viv"
  })
}

test "a role or a token that's taken out of the file is gone after a restart" {
  with_north(() => {
    scenarios.write_file("tokens", "bo 1 bo-0123456789abcdef\n")
    start([])
    reconnect(["bo"])
    expect send("bo", "CORRECT c1 north +1 survey") == "ERR forbidden"
    expect send("former", login("eve")) == "ERR bad_token"
  })
}
