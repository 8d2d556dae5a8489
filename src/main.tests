// These tests run the real main on a simulated network, disk and clock.
import server/scenarios { checkpoint, power_loss, send_sigterm, start, write_bytes }

with scenarios

const tokens_file = """
  lou 1 lou-0123456789abcdef
  lee 1 lee-0123456789abcdef
  bo 2 bo-0123456789abcdef
  sue 3 sue-0123456789abcdef
  eve 4 eve-0123456789abcdef
  max 1 max-0123456789abcdef
  max 4 max-fedcba9876543210
  viv 0 viv-0123456789abcdef
  """

fn with_server(scenario: fn()) {
  scenarios.run(
    main,
    settings: ["--listen", "127.0.0.1:8090", "--data", "data", "--tokens", "tokens"],
    files: [("tokens", tokens_file)],
    scenario,
  )
}

fn login(person: Str) -> Text { "LOGIN {person}-0123456789abcdef" }

// Opens a connection for each person, under their own name.
fn sign_in(people: [Str]) {
  for person in people { expect send(person, login(person)) == "OK {person}" }
}

// Sends a request on the named connection, which stays open. Returns the reply, which is empty if
// there wasn't one.
fn send(connection: Str, request: Str) -> Text {
  write_bytes(connection, "{request}\n", 10s).bytes().utf8_lossy().trim_end()
}

test "a stope is entered once, and its allowance survives a power cut" {
  with_server(() => {
    sign_in(["eve"])
    expect send("eve", "LEFT north") == "ERR unknown_stope"
    expect send("eve", "STOPE north 100 350") == "OK left=135.000 drawn=0.000 allowance=135.000"
    expect send("eve", "STOPE NORTH 900 350") == "ERR stope_exists"

    power_loss()
    start([])
    sign_in(["lou"])
    expect send("lou", "LEFT north") == "OK left=135.000 drawn=0.000 allowance=135.000"
  })
}

test "a bad field is named, and a line that isn't a command closes the connection" {
  with_server(() => {
    sign_in(["eve", "lou"])
    reply = write_bytes("eve", "STOPE north lots 350\r\nHELLO\nSTOPE north 100 350\n", 1s)
    expect reply.bytes() == "ERR invalid tonnes\nERR unknown_command\n"
    expect reply.is_closed()
    expect send("lou", "LEFT north") == "ERR unknown_stope"
  })
}

test "a line that's too long closes the connection" {
  with_server(() => {
    sign_in(["lou"])
    expect send("lou", "LEFT north".pad_end(1_024)) == "ERR unknown_stope"
    reply = write_bytes("lou", "{"LEFT north".pad_end(1_025)}\n", 1s)
    expect reply.bytes() == "ERR line_too_long\n"
    expect reply.is_closed()
  })
}

test "a shutdown doesn't wait for an idle client" {
  with_server(() => {
    sign_in(["lou"])
    since = checkpoint()
    send_sigterm()
    expect since.exit_codes() == [0]
    expect checkpoint().at - since.at < 1000
  })
}

test "nothing is run before a sign-in, or after one that's refused" {
  with_server(() => {
    (opening, expected) = each(
      ("", "ERR login_first\n"),
      ("LEFT north\n{login("eve")}\n", "ERR login_first\n"),
      ("LOGIN\n", "ERR bad_token\n"),
      ("LOGIN guess\n", "ERR bad_token\n"),
      ("{login("eve")}\nLOGIN guess\n", "OK eve\nERR bad_token\n"),
    )
    reply = write_bytes("stranger", "{opening}STOPE north 100 350\n", 1s)
    expect reply.bytes().utf8_lossy() == expected
    expect reply.is_closed()

    sign_in(["lou"])
    expect send("lou", "LEFT north") == "ERR unknown_stope"
  })
}

test "a second sign-in replaces the first" {
  with_server(() => {
    expect send("cab", login("eve")) == "OK eve"
    expect send("cab", login("lou")) == "OK lou"
    expect send("cab", "STOPE north 100 350") == "ERR forbidden"
  })
}

const everyone: [Str] = ["lou", "bo", "sue", "eve", "max", "viv"]

fn who_may(request: Str) -> Text {
  everyone.filter(person => send(person, request) != "ERR forbidden").join(" ")
}

test "each command is for one role, and everyone may ask" {
  with_server(() => {
    sign_in(everyone)
    expect who_may("STOPE north 100 350") == "eve max"
    expect who_may("LEFT north") == "lou bo sue eve max viv"
  })
}
