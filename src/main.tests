// A scene runs the real main on a simulated network, disk and clock. This file sets one up, and has
// the scenes on stopping and starting. The others are in scenes/.
import server/scenarios { checkpoint, kill, send_sigterm, start, start_build }
import ./scenes/helpers { page, reconnect, restart, send, sign_in, totals, with_north }

with scenarios

pub const tokens_file = """
  lou 1 lou-0123456789abcdef
  lee 1 lee-0123456789abcdef
  bo 2 bo-0123456789abcdef
  ben 2 ben-0123456789abcdef
  sue 3 sue-0123456789abcdef
  sam 3 sam-0123456789abcdef
  eve 4 eve-0123456789abcdef
  ed 4 ed-0123456789abcdef
  max 1 max-0123456789abcdef
  max 4 max-fedcba9876543210
  viv 0 viv-0123456789abcdef
  """

pub fn with_server(scenario: fn()) {
  scenarios.run(
    main,
    settings: ["--listen", "127.0.0.1:8090", "--data", "data", "--tokens", "tokens"],
    files: [("tokens", tokens_file)],
    scenario,
  )
}

test "a shutdown doesn't wait for an idle client" {
  with_server(() => {
    sign_in(["lou"])
    since = checkpoint()
    send_sigterm()
    expect since.exit_codes() == [0]
    expect checkpoint().at - since.at < 1000
  })
}

test "a restart brings back figures of real size, to the kilogram" {
  with_server(() => {
    sign_in(["eve", "lou", "bo"])
    corrected = "OK left=1955376.159 drawn=2283.127 allowance=1957659.286"
    expect send("eve", "MODEL m1 lh17 17.237") == "OK"
    expect send("eve", "STOPE deep 1 0").starts_with("OK")
    expect send("eve", "REVISE r1 deep 876302.277 1234").starts_with("OK")
    expect send("eve", "POINT deep a") == "OK"
    expect send("lou", "REPORT t1 deep a lh17 137").starts_with("OK")
    expect send("bo", "CORRECT c1 deep -78.342 survey") == corrected

    restart(["eve", "lou"])
    expect send("lou", "LEFT deep") == corrected
    expect page("lou", "HISTORY deep")
      == ["1 TIME lou t1 2361.469 report a lh17 137", "2 TIME bo c1 -78.342 correction survey"]
    expect send("eve", "MODEL m1 lh17 17.237") == "ERR already_counted"
    expect send("eve", "REVISE r1 deep 876302.277 1234") == "ERR already_counted"
    expect send("lou", "REPORT t2 deep a lh17 1").contains(" drawn=2300.364 ")
  })
}

test "a new build takes over after a shutdown, but won't run the commands that a kill left" {
  with_north(() => {
    expect send("lou", "REPORT t1 north a lh10 3") == totals(30)
    if each(false, true) {
      kill()
      since = checkpoint()
      start_build(1, [])
      expect since.exit_codes() == [2]
      start_build(0, [])
    }

    send_sigterm()
    start_build(1, [])
    reconnect(["lou"])
    expect send("lou", "LEFT north") == totals(30)
  })
}

test "with DATA_THERE, the server won't start again from nothing" {
  with_north(() => {
    start(["DATA_THERE=1"])
    reconnect(["lou"])
    expect send("lou", "LEFT north") == totals(0)

    send_sigterm()
    since = checkpoint()
    start(["--listen", "127.0.0.1:8090", "--data", "empty", "--tokens", "tokens"])
    expect since.exit_codes() == [2]
  })
}
