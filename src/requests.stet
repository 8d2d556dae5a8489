// Reads a line from a client. README.md describes the protocol.
import decimal
import ./ledger { Correction, Report, Strike }
import ./mine { Command, Query }
import ./plans { Quota, Quotas }
import ./stope { Blast }
import ./values { Adjustment, BucketKilograms, Buckets, Kilograms, Name, Permille, Reason, Ticket }

pub type Request = login(token: Text) | command(Command) | query(Query)

pub type BadLine =
  | unknown_command
  | invalid(field: Text)  // The field is missing, malformed or out of range.
  | too_many_fields

pub fn BadLine.text(self) -> Text {
  match self {
    :unknown_command => "unknown_command"
    :invalid(field) => "invalid {field}"
    :too_many_fields => "too_many_fields"
  }
}

pub fn parse(line: [u8]) -> Request fails BadLine {
  var words = Words { rest: line.trim() }
  match words.next().text.upper_ascii() {
    "CORRECT" => :command(read_correct(edit words))
    "STRIKE" => :command(read_strike(edit words))
    "CLOSE" => :command(read_close(edit words))
    verb => read_without_reason(verb, edit words)
  }
}

// Returns none if the line is anything but a LOGIN.
pub fn login_token(line: [u8]) -> Text? {
  request = parse(line) catch _ { return none }
  if request is :login(token) { token } else { none }
}

fn read_without_reason(verb: Str, edit words: Words) -> Request fails BadLine {
  arguments = words.rest.utf8() else fail BadLine.unknown_command
  request: Request = match verb {
    // This can't fail, since a bad line would leave the last person signed in.
    "LOGIN" => return :login(arguments)
    "MODEL" => :command(:set_model(words.ticket(), words.name("model"), words.next().bucket()))
    "STOPE" => :command(:add_stope(words.name("stope"), words.blast()))
    "REVISE" => :command(:revise(words.ticket(), words.name("stope"), words.blast()))
    "POINT" => :command(:add_point(words.name("stope"), words.name("point")))
    "PLAN" => :command(:plan(words.ticket(), words.name("stope"), words.quotas()))
    "REPORT" => :command(:report(words.ticket(), words.name("stope"), words.report()))
    "REOPEN" =>
      :command(:reopen(words.name("stope"), words.name("point"), words.next().number("closure")))
    "LEFT" => :query(:left(words.name("stope")))
    "HISTORY" => :query(:history(words.name("stope"), words.after()))
    "CLOSURES" => :query(:closures(words.name("stope"), words.after()))
    "POINTS" => :query(:points(words.name("stope"), words.after()))
    "PLANS" => :query(:plans(words.name("stope"), words.after()))
    else => fail BadLine.unknown_command
  }

  if not words.rest.is_empty() { fail BadLine.too_many_fields }
  request
}

// These three take all of their words before they judge any, and the reason is whatever is left. So
// a byte that isn't UTF-8 gets `unknown_command` in any of those words, even after a bad one.
fn read_correct(edit words: Words) -> Command fails BadLine {
  (ticket, stope) = (words.next(), words.next())
  point: Word? = if names_a_point(words.rest) { words.next() } else { none }
  tonnes = words.next()

  :correct(ticket.ticket(), stope.name("stope"), Correction {
    point: if point is some(word) { word.named_point() } else { none },
    kilograms: tonnes.adjustment(),
    reason: words.reason_without_point(),
  })
}

fn read_strike(edit words: Words) -> Command fails BadLine {
  (ticket, stope, entry) = (words.next(), words.next(), words.next())
  :strike(ticket.ticket(), stope.name("stope"), Strike {
    number: entry.number("entry"),
    reason: words.reason(),
  })
}

fn read_close(edit words: Words) -> Command fails BadLine {
  (stope, point) = (words.next(), words.next())
  :close(stope.name("stope"), point.name("point"), words.reason())
}

// The part of a line that hasn't been read yet.
type Words { rest: [u8] }

// Returns an empty word at the end of the line.
fn Words.next(edit self) -> Word fails BadLine {
  (word, rest) = @rest.cut(' ')
  @rest = (rest else []).trim_start()
  Word { text: word.utf8() else fail BadLine.unknown_command }
}

fn Words.ticket(edit self) -> Ticket fails BadLine { @next().ticket() }
fn Words.name(edit self, field: Str) -> Name fails BadLine { @next().name(field) }

fn Words.after(edit self) -> Size fails BadLine {
  if @rest.is_empty() { 0 } else { @next().number("after") }
}

fn Words.blast(edit self) -> Blast fails BadLine {
  kilograms = Kilograms.of(@next().weight()) else fail BadLine.invalid("tonnes")
  swell = Permille.of(@next().integer("swell")) else fail BadLine.invalid("swell")
  Blast { kilograms, swell }
}

fn Words.report(edit self) -> Report fails BadLine {
  point = @name("point")
  model = @name("model")
  buckets = Buckets.of(@next().integer("buckets")) else fail BadLine.invalid("buckets")
  Report { point, model, buckets }
}

// Reads the rest of the line, which is `free` or at least one quota.
fn Words.quotas(edit self) -> Quotas fails BadLine {
  if @rest.equals_no_case_ascii("free") {
    @rest = []
    return []
  }

  var quotas = List<Quota>()
  loop {
    quotas.push(read_quota(@next().text) else fail BadLine.invalid("quota"))
    if @rest.is_empty() { return Quotas.of(quotas) else fail BadLine.invalid("quota") }
  }
}

fn Words.reason(self) -> Reason fails BadLine {
  if @rest.utf8_lossy().is_blank() { fail BadLine.invalid("reason") }
  Reason.of(printable(@rest)) else fail BadLine.invalid("reason")
}

// A misplaced point would otherwise pass for part of the reason, and move none of its figures.
fn Words.reason_without_point(self) -> Reason fails BadLine {
  reason = @reason()
  if reason.words().any(word => names_a_point(word)) { fail BadLine.invalid("reason") }
  reason
}

// One word of a line, which hasn't been judged yet.
type Word { text: Str }

fn Word.name(self, field: Str) -> Name fails BadLine {
  Name.of(@text.lower_ascii()) else fail BadLine.invalid(field)
}

fn Word.named_point(self) -> Name fails BadLine {
  Name.of(@text.lower_ascii().trim_prefix("point=")) else fail BadLine.invalid("point")
}

fn Word.ticket(self) -> Ticket fails BadLine {
  Ticket.of(@text) else fail BadLine.invalid("ticket")
}

fn Word.integer(self, field: Str) -> Int fails BadLine {
  @text.parse_digits(10) else fail BadLine.invalid(field)
}

fn Word.number(self, field: Str) -> Size fails BadLine {
  Size.of(@integer(field)) else fail BadLine.invalid(field)
}

fn Word.weight(self) -> Int fails BadLine { read_weight(@text) else fail BadLine.invalid("tonnes") }

fn Word.bucket(self) -> BucketKilograms fails BadLine {
  BucketKilograms.of(@weight()) else fail BadLine.invalid("tonnes")
}

// The sign is required, so that nobody takes the amount for the new total.
fn Word.adjustment(self) -> Adjustment fails BadLine {
  if not (@text.starts_with("+") or @text.starts_with("-")) { fail BadLine.invalid("tonnes") }
  Adjustment.of(@weight()) else fail BadLine.invalid("tonnes")
}

// Reads tonnes, and returns kilograms. A part of a kilogram is refused, and never rounded.
fn read_weight(word: Str) -> Int? {
  // With an exponent, one stray letter would multiply a weight.
  if word.bytes.any(byte => byte.is_letter()) { return none }
  decimal.read(word, 3)
}

fn read_quota(word: Str) -> Quota? {
  (name, tonnes) = word.cut('=')
  point = try Name.of(name.lower_ascii())
  Quota { point, kilograms: try Kilograms.of(try read_weight(try tonnes)) }
}

fn names_a_point(word: [u8]) -> Bool { word.first_items(6).equals_no_case_ascii("point=") }

// Puts a space for each tab, and a ? for any other character that's unsafe to print, or any byte
// that isn't UTF-8.
fn printable(typed: [u8]) -> Text {
  var text = "", at = 0
  while at < typed.size {
    (c, size) = typed.decode_char(at) else ('?', 1)
    text.push_char(if c == '\t' { ' ' } else if c.is_unsafe_to_print() { '?' } else { c })
    at += size
  }

  text
}
