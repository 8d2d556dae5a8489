// These tests run the real main on a simulated network, disk and clock.
import server/scenarios { checkpoint, power_loss, send_sigterm, start, write_bytes }

with scenarios

fn with_server(scenario: fn()) {
  scenarios.run(main, settings: ["--listen", "127.0.0.1:8090", "--data", "data"], scenario)
}

// Sends a request on the named connection, which stays open. Returns the reply, which is empty if
// there wasn't one.
fn send(connection: Str, request: Str) -> Text {
  write_bytes(connection, "{request}\n", 10s).bytes().utf8_lossy().trim_end()
}

test "a stope is entered once, and its allowance survives a power cut" {
  with_server(() => {
    expect send("eve", "LEFT north") == "ERR unknown_stope"
    expect send("eve", "STOPE north 100 350") == "OK left=135.000 drawn=0.000 allowance=135.000"
    expect send("eve", "STOPE NORTH 900 350") == "ERR stope_exists"

    power_loss()
    start([])
    expect send("lou", "LEFT north") == "OK left=135.000 drawn=0.000 allowance=135.000"
  })
}

test "a bad field is named, and a line that isn't a command closes the connection" {
  with_server(() => {
    reply = write_bytes("eve", "STOPE north lots 350\r\nHELLO\nSTOPE north 100 350\n", 1s)
    expect reply.bytes() == "ERR invalid tonnes\nERR unknown_command\n"
    expect reply.is_closed()
    expect send("lou", "LEFT north") == "ERR unknown_stope"
  })
}

test "a line that's too long closes the connection" {
  with_server(() => {
    expect send("lou", "LEFT north".pad_end(1_024)) == "ERR unknown_stope"
    reply = write_bytes("lou", "{"LEFT north".pad_end(1_025)}\n", 1s)
    expect reply.bytes() == "ERR line_too_long\n"
    expect reply.is_closed()
  })
}

test "a shutdown doesn't wait for an idle client" {
  with_server(() => {
    expect send("lou", "LEFT north") == "ERR unknown_stope"
    since = checkpoint()
    send_sigterm()
    expect since.exit_codes() == [0]
    expect checkpoint().at - since.at < 1000
  })
}
