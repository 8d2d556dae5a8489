// Reads a line from a client. README.md describes the protocol.
import decimal
import ./mine { Command, Query }
import ./plans { Quota, Quotas }
import ./stope { Blast, Correction, Report, Strike }
import ./values { Adjustment, BucketKilograms, Buckets, Kilograms, Name, Permille, Reason, Ticket }

pub type Request = login(token: Text) | command(Command) | query(Query)

pub type BadLine =
  | unknown_command
  | invalid(field: Text)  // The field is missing, malformed or out of range.
  | too_many_fields

pub fn BadLine.text(self) -> Text {
  match self {
    :unknown_command => "unknown_command"
    :invalid(field) => "invalid {field}"
    :too_many_fields => "too_many_fields"
  }
}

pub fn parse(line: [u8]) -> Request fails BadLine {
  (opening, typed_reason) = cut_at_reason(line.trim())
  var fields = Fields { rest: opening.utf8() else fail BadLine.unknown_command, typed_reason }
  request: Request = match fields.word().upper_ascii() {
    // This can't fail, since a bad line would leave the last person signed in.
    "LOGIN" => :login(fields.rest_of_line())
    "MODEL" => :command(:set_model(fields.ticket(), fields.name("model"), fields.bucket()))
    "STOPE" => :command(:add_stope(fields.name("stope"), fields.blast()))
    "REVISE" => :command(:revise(fields.ticket(), fields.name("stope"), fields.blast()))
    "POINT" => :command(:add_point(fields.name("stope"), fields.name("point")))
    "PLAN" => :command(:plan(fields.ticket(), fields.name("stope"), fields.quotas()))
    "REPORT" => :command(:report(fields.ticket(), fields.name("stope"), fields.report()))
    "CORRECT" => :command(:correct(fields.ticket(), fields.name("stope"), fields.correction()))
    "STRIKE" => :command(:strike(fields.ticket(), fields.name("stope"), fields.strike()))
    "CLOSE" => :command(:close(fields.name("stope"), fields.name("point"), fields.reason()))
    "REOPEN" =>
      :command(:reopen(fields.name("stope"), fields.name("point"), fields.number("closure")))
    "LEFT" => :query(:left(fields.name("stope")))
    "HISTORY" => :query(:history(fields.name("stope"), fields.after()))
    "CLOSURES" => :query(:closures(fields.name("stope"), fields.after()))
    "POINTS" => :query(:points(fields.name("stope"), fields.after()))
    "PLANS" => :query(:plans(fields.name("stope"), fields.after()))
    else => fail BadLine.unknown_command
  }

  if not fields.rest.is_empty() { fail BadLine.too_many_fields }
  request
}

// Returns none if the line is anything but a LOGIN.
pub fn login_token(line: [u8]) -> Text? {
  request = parse(line) catch _ { return none }
  if request is :login(token) { token } else { none }
}

// Returns the words before a line's reason, and that reason, which is empty if there isn't one. It
// goes by position alone, so that a bad byte in a reason doesn't hide what's wrong with a field.
fn cut_at_reason(line: [u8]) -> ([u8], [u8]) {
  skipped = match line.cut(' ').0.upper_ascii() {
    "CLOSE" => 3
    "STRIKE" => 4
    "CORRECT" => if names_a_point(after_words(line, 3)) { 5 } else { 4 }
    else => return (line, [])
  }

  reason = after_words(line, skipped)
  (line[..line.size - reason.size], reason)
}

fn after_words(line: [u8], count: Size) -> [u8] {
  var rest = line
  for _ in 0..count { rest = (rest.cut(' ').1 else []).trim_start() }
  rest
}

fn names_a_point(word: [u8]) -> Bool { word.first_items(6).equals_no_case_ascii("point=") }

// Puts a space for each tab, and a ? for any other character that's unsafe to print, or any byte
// that isn't UTF-8.
fn printable(typed: [u8]) -> Text {
  var text = "", at = 0
  while at < typed.size {
    (c, size) = typed.decode_char(at) else ('?', 1)
    text.push_char(if c == '\t' { ' ' } else if c.is_unsafe_to_print() { '?' } else { c })
    at += size
  }

  text
}

// The part of a line that hasn't been read yet. `rest` stops where the reason begins.
type Fields { rest: Str, typed_reason: [u8] }

// Returns an empty word at the end of the line.
fn Fields.word(edit self) -> Text {
  (word, rest) = @rest.cut(' ')
  @rest = (rest else "").trim_start()
  word
}

fn Fields.rest_of_line(edit self) -> Text {
  rest = Text(@rest)
  @rest = ""
  rest
}

fn Fields.name(edit self, field: Str) -> Name fails BadLine {
  Name.of(@word().lower_ascii()) else fail BadLine.invalid(field)
}

fn Fields.ticket(edit self) -> Ticket fails BadLine {
  Ticket.of(@word()) else fail BadLine.invalid("ticket")
}

fn Fields.reason(self) -> Reason fails BadLine {
  if @typed_reason.utf8_lossy().is_blank() { fail BadLine.invalid("reason") }
  Reason.of(printable(@typed_reason)) else fail BadLine.invalid("reason")
}

fn Fields.integer(edit self, field: Str) -> Int fails BadLine {
  @word().parse_digits(10) else fail BadLine.invalid(field)
}

fn Fields.number(edit self, field: Str) -> Size fails BadLine {
  Size.of(@integer(field)) else fail BadLine.invalid(field)
}

fn Fields.after(edit self) -> Size fails BadLine {
  if @rest.is_empty() { 0 } else { @number("after") }
}

// Reads tonnes, and returns kilograms. A part of a kilogram is refused, and never rounded.
fn read_weight(word: Str) -> Int? {
  // With an exponent, one stray letter would multiply a weight.
  if word.bytes.any(byte => byte.is_letter()) { return none }
  decimal.read(word, 3)
}

fn Fields.weight(edit self) -> Int fails BadLine {
  read_weight(@word()) else fail BadLine.invalid("tonnes")
}

fn Fields.blast(edit self) -> Blast fails BadLine {
  kilograms = Kilograms.of(@weight()) else fail BadLine.invalid("tonnes")
  swell = Permille.of(@integer("swell")) else fail BadLine.invalid("swell")
  Blast { kilograms, swell }
}

fn Fields.bucket(edit self) -> BucketKilograms fails BadLine {
  BucketKilograms.of(@weight()) else fail BadLine.invalid("tonnes")
}

// Reads the rest of the line, which is `free` or at least one quota.
fn Fields.quotas(edit self) -> Quotas fails BadLine {
  if @rest.equals_no_case_ascii("free") {
    @rest = ""
    return []
  }

  var quotas = List<Quota>()
  loop {
    quotas.push(read_quota(@word()) else fail BadLine.invalid("quota"))
    if @rest.is_empty() { return Quotas.of(quotas) else fail BadLine.invalid("quota") }
  }
}

fn read_quota(word: Str) -> Quota? {
  (name, tonnes) = word.cut('=')
  point = try Name.of(name.lower_ascii())
  Quota { point, kilograms: try Kilograms.of(try read_weight(try tonnes)) }
}

fn Fields.report(edit self) -> Report fails BadLine {
  point = @name("point")
  model = @name("model")
  buckets = Buckets.of(@integer("buckets")) else fail BadLine.invalid("buckets")
  Report { point, model, buckets }
}

// The sign is required, so that nobody takes the amount for the new total.
fn Fields.correction(edit self) -> Correction fails BadLine {
  point = @corrected_point()
  if not (@rest.starts_with("+") or @rest.starts_with("-")) { fail BadLine.invalid("tonnes") }
  kilograms = Adjustment.of(@weight()) else fail BadLine.invalid("tonnes")
  reason = @reason()

  // A misplaced point would otherwise pass for part of the reason, and move none of its figures.
  if reason.words().any(word => names_a_point(word)) { fail BadLine.invalid("reason") }
  Correction { kilograms, reason, point }
}

// Returns none, and reads nothing, unless the next word begins with `point=`.
fn Fields.corrected_point(edit self) -> Name? fails BadLine {
  if not names_a_point(@rest) { return none }
  point = Name.of(@word().lower_ascii().trim_prefix("point=")) else fail BadLine.invalid("point")
  point
}

fn Fields.strike(edit self) -> Strike fails BadLine {
  number = @number("entry")
  Strike { number, reason: @reason() }
}
