// The steps that the scenes share.
import server/scenarios { checkpoint, kill, power_loss, send_sigterm, start, write_bytes }
import ../main { with_server }
import ../model

pub fn login(person: Str) -> Text { "LOGIN {person}-0123456789abcdef" }

// Opens a connection for each person, under their own name.
pub fn sign_in(people: [Str]) {
  for person in people { expect send(person, login(person)) == "OK {person}" }
}

// Replaces the connections that a restart has ended.
pub fn reconnect(people: [Str]) {
  for person in people { scenarios.close(person) }
  sign_in(people)
}

// Stops the server and starts it again. The test runs once for each way that it can stop.
pub fn restart(people: [Str]) {
  match each(Stop.all) {
    :shutdown => send_sigterm()
    :crash => kill()
    :power_cut => power_loss()
  }

  start([])
  reconnect(people)
}

type Stop = shutdown | crash | power_cut

// Sends a request on the named connection, which stays open. Returns the reply, which is empty if
// there wasn't one.
pub fn send(connection: Str, request: [u8]) -> Text {
  write_bytes(connection, concat([request, "\n"]), 10s).bytes().utf8_lossy().trim_end()
}

// Starts a server whose stope north allows 135 t, through the points a and b, and whose model lh10
// has a bucket of 10 t.
pub fn with_north(scenario: fn()) {
  with_server(() => {
    sign_in(["lou", "lee", "bo", "sue", "eve"])
    expect send("eve", "STOPE north 100 350") == totals(0)
    for request in ["POINT north a", "POINT north b", "MODEL m1 lh10 10"] {
      expect send("eve", request) == "OK"
    }

    scenario()
  })
}

// The reply that gives a stope's totals, in whole tonnes. North allows 135.
pub fn totals(drawn: Int, of: Int = 135) -> Text {
  "OK left={of - drawn}.000 drawn={drawn}.000 allowance={of}.000"
}

// Returns the lines of a page of HISTORY or PLANS, with TIME in place of each time.
pub fn page(connection: Str, query: Str) -> List<Text> {
  lines = model.without_times(send(connection, query)).lines().map(line => Text(line))
  expect lines[0] == "OK {lines.size - 1}"
  expect lines[1..].all(line => line.words().get(1) == "TIME")
  copy lines[1..]
}

// Sends a command, and returns the times just before and after it.
pub fn timed(connection: Str, request: Str) -> (Moment, Moment) {
  sent = Moment.from_ms(checkpoint().at)
  expect send(connection, request).starts_with("OK ")
  (sent, Moment.from_ms(checkpoint().at))
}

// Sends a request, and returns what was logged for it, from after the time.
pub fn logged(connection: Str, request: Str) -> Text {
  since = checkpoint()
  _ = send(connection, request)
  since.log_lines().map(line => Text(line.cut(',').1 else line)).join("\n")
}

// Returns what a Latin-1 terminal would send.
pub fn latin_1(text: Str) -> List<u8> { text.chars.map(c => u8(Int(c))) }
