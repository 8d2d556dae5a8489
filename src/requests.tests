fn blasted(tonnes: Str) -> Int? {
  request = parse("STOPE s {tonnes} 0") catch :invalid("tonnes") { return none }
  :command(:add_stope(_, blast)) = request else panic("that's a STOPE")
  blast.kilograms
}

test "tonnes are read exactly, to the kilogram" {
  expect blasted("12") == 12_000
  expect blasted("12.5") == 12_500
  expect blasted("0.001") == 1
  expect blasted("1000000000") == 1_000_000_000_000
  expect blasted(each("0.0001", "-1", "1000000000.001", "12,5", "1e3", "ten", ".")) is none
  expect blasted("99999999999999999999999") is none
}

test "case and extra spaces don't matter" {
  expect parse("  left   North-1 ") == :query(:left("north-1"))
}

expect parse("") fails :unknown_command
expect parse("DIG north") fails :unknown_command
expect parse("LEFT") fails :invalid("stope")
expect parse("LEFT nörth") fails :invalid("stope")
expect parse("LEFT {"n".repeat(65)}") fails :invalid("stope")
expect parse("LEFT north south") fails :too_many_fields
expect parse("STOPE north 100") fails :invalid("swell")
expect parse("STOPE north 100 {each("-1", "3.5", "1000001")}") fails :invalid("swell")
expect parse("MODEL m1 lh10 {each("0", "-10")}") fails :invalid("tonnes")
expect parse("MODEL lh10 10") fails :invalid("tonnes")
expect parse(each("REPORT", "MODEL", "REVISE", "PLAN")) fails :invalid("ticket")
expect parse("REPORT {"t".repeat(65)} north a lh10 1") fails :invalid("ticket")

expect parse("REPORT t1 north a lh10 {each("", "0", "-1", "1.5", "1000001")}") fails :invalid(
  "buckets"
)

expect parse("report Tk-1 North A LH10 2")
  == :command(:report("Tk-1", "north", Report { point: "a", model: "lh10", buckets: 2 }))

expect parse("CLOSE north a  Hung up,  again ") == :command(:close("north", "a", "Hung up,  again"))
expect parse("CLOSE north a") fails :invalid("reason")
expect parse("CLOSE north a hung\rOK \u{1b}[2J") == :command(:close("north", "a", "hung?OK ?[2J"))

expect parse("REOPEN north a {each("", "x", "-1", "+1", "1.0", "9".repeat(20))}") fails :invalid(
  "closure"
)

expect parse("CORRECT c1 north -0.5 survey")
  == :command(:correct("c1", "north", Correction { kilograms: -500, reason: "survey" }))

expect parse("CORRECT c1 north {each("5", "+0", "-0", "-1000000001")} survey") fails :invalid(
  "tonnes"
)

expect parse("CORRECT c1 north +5") fails :invalid("reason")

// Something in a reason.
type Piece = char(Char) | ascii(Ascii) | stray(Stray) | cut_off(Char) | direction_mark
type Ascii = u8 where it < 0x80
type Stray = u8 where it >= 0x80

fn Piece.sent_and_kept(self) -> (List<u8>, Text) {
  match self {
    :char(c) => {
      (copy "{c}".bytes, if c == '\t' { " " } else if c.is_unsafe_to_print() { "?" } else { "{c}" })
    }
    :ascii(byte) => Piece.char(Char(byte)).sent_and_kept()
    :stray(byte) => ([byte], "?")
    :cut_off(c) => (copy "{c}".bytes[..c.utf8_size() - 1], "?".repeat(c.utf8_size() - 1))
    :direction_mark => (copy "\u{200f}".bytes, "?")
  }
}

fn reason_of(line: [u8]) -> Text {
  match parse(line) {
    :command(:close(_, _, reason)) => reason
    :command(:correct(_, _, correction)) => correction.reason
    :command(:strike(_, _, strike)) => strike.reason
    else => panic("that has no reason")
  }
}

// Each of these lacks only its reason.
const openings: [Str] = [
  "CLOSE north a",
  " close  north \ta",
  "CORRECT c1 north +5",
  "CORRECT c1 north Point=a -5",
  "STRIKE k1 north 1",
]

test "any reason is taken, with a space for a tab and a ? for what can't be shown" (
  pieces: List<Piece>,
) {
  // The dots keep stray bytes from making up a character, and the ends from being trimmed.
  var line = concat([each(openings), " ."]), expected: Text = "."
  for piece in pieces {
    (sent, kept) = piece.sent_and_kept()
    line += sent + ['.']
    expected += "{kept}."
  }

  expect reason_of(line) == expected
}

test "a reason is trimmed, and refused if it's blank, before anything in it is replaced" {
  opening = each(openings)
  expect reason_of("{opening} \t\r\u{c}wet\u{c}\r\t ") == "wet"
  expect reason_of("{opening} \u{200f}") == "?"
  for blank in ["", "\t", "\r", "\u{b}", "\u{a0}\t\u{200b}", "\u{2028}"] {
    expect parse("{opening} {blank}") fails :invalid("reason")
  }
}

test "a byte that isn't UTF-8 gets unknown_command anywhere but in a reason" (stray: Stray) {
  others: List<Str> = ["CLOSE n! a", "STRIKE k1 north x", "LOGIN token", "LEFT north", "POINT n a"]
  for opening in openings + others {
    for at in 0..=opening.size {
      expect parse(concat([opening[..at], [stray], opening[at..], " wet"])) fails :unknown_command
    }
  }

  expect parse(concat([each("LOGIN token ", "REOPEN north a 1 "), [stray]])) fails :unknown_command
  expect parse(concat(["CLOSE n! a ", [stray]])) fails :invalid("stope")
}

test "the first bad field is the one that's named" {
  expect parse("CORRECT ä n! point=! 5") fails :invalid("ticket")
  expect parse("CORRECT c1 n! point=! 5") fails :invalid("stope")
  expect parse("CORRECT c1 north point=! 5") fails :invalid("point")
  expect parse("CORRECT c1 north point=a 5") fails :invalid("tonnes")
  expect parse("STRIKE k1 n! x") fails :invalid("stope")
  expect parse("STRIKE k1 north x") fails :invalid("entry")
}

test "a correction may name a point, just before its amount" {
  expect parse("CORRECT c1 north Point=A  +5 survey")
    == :command(:correct("c1", "north", Correction {
      kilograms: 5000,
      reason: "survey",
      point: "a",
    }))

  expect parse("CORRECT c1 north +5 point=a") fails :invalid("reason")

  for name in ["", " a", "a=b", "a+5", "ä", "a".repeat(65)] {
    expect parse("CORRECT c1 north point={name} +5 survey") fails :invalid("point")
  }

  for words in ["a +5", "point +5", "point=a 5", "point=a point=a +5"] {
    expect parse("CORRECT c1 north {words} survey") fails :invalid("tonnes")
  }
}

// A word that might be typed after a CORRECT's stope, and the point that its sender would mean.
table Typed | typed: Str     | point: Str? {
  tonnes    | "+5"           | none
  plain     | "missed"       | none
  lookalike | "checkpoint=a" | none
  bare      | "point"        | none
  at_a      | "point=a"      | "a"
  at_b      | "POINT=b"      | "b"
  at_c      | "poInt=C"      | "c"
  at_blank  | "point="       | ""
}

test "a CORRECT is taken exactly when it's for the point that was typed, wherever that was" (
  words: List<(Typed, Bool)>,
) {
  (opening, first) = each(("+5", Typed.tonnes), ("point=a +5", Typed.at_a))
  reason = words.map(((word, has_tab)) => "{word.typed}{if has_tab { "\t" } else { " " }}").join("")
  line = "CORRECT c1 north {opening} {reason}ok"
  if words.any(((word, _)) => word.point is not none) {
    expect parse(line) fails :invalid("reason")
  } else {
    expect parse(line) is :command(:correct(_, _, correction)) and correction.point == first.point
  }

  // No other command takes a point that way.
  for other in ["CLOSE north a", "STRIKE k1 north 1"] {
    expect reason_of("{other} {reason}ok") == "{reason}ok".replace("\t", " ")
  }
}

test "a strike has a report's number, in digits alone, and then a reason" {
  expect parse("strike k1 North 02  reported  twice ")
    == :command(:strike("k1", "north", Strike { number: 2, reason: "reported  twice" }))

  for number in ["", "-1", "+1", "1.0", "{(1 << 56) + 1}", "9".repeat(20)] {
    expect parse("STRIKE k1 north {number} typo") fails :invalid("entry")
  }

  expect parse("STRIKE k1 north 1") fails :invalid("reason")
  expect reason_of("STRIKE k1 north 1 typo\rOK") == "typo?OK"
}

test "a plan has `free`, or quotas that each name a different point" {
  expect parse("plan p1 North FREE ") == :command(:plan("p1", "north", []))
  quotas: Quotas = [Quota { point: "free", kilograms: 0 }, Quota { point: "a", kilograms: 1500 }]
  expect parse("PLAN p1 north Free=0   A=1.5") == :command(:plan("p1", "north", quotas))

  malformed: List<Str> = [
    "", "a", "a=", "=1", "a = 1", "a=1=2", "a=1,b=2", "a=-1", "a=0.0001", "a=1e3", "ä=1",
  ]
  for words in malformed
      + ["a=1000000000.001", "a=1 b=1 A=1", "free a=1", "a=1 free", "free free"] {
    expect parse("PLAN p1 north {words}") fails :invalid("quota")
  }
}

expect parse("MODEL m1 lh10 {each("1e3", "1E3", "1.5E-1")}") fails :invalid("tonnes")
expect parse("HISTORY north {each("-1", "x", "9223372036854775807")}") fails :invalid("after")
expect reason_of(concat(["CLOSE north a hung ", [0xff]])) == "hung ?"

expect login_token("login Tk-AbC") == "Tk-AbC"
expect login_token("LOGIN one two") == "one two"
expect login_token(each("", "LEFT north", "DIG")) is none

fn tonnes(kilograms: Int) -> Text { "{kilograms / 1000}.{(kilograms % 1000).zero_pad(3)}" }

// Writes a command as README.md says to.
fn line_for(command: Command) -> Text {
  match command {
    :set_model(ticket, model, bucket) => "MODEL {ticket} {model} {tonnes(bucket)}"
    :add_stope(stope, blast) => "STOPE {stope} {tonnes(blast.kilograms)} {blast.swell}"
    :revise(ticket, stope, blast) =>
      "REVISE {ticket} {stope} {tonnes(blast.kilograms)} {blast.swell}"
    :add_point(stope, point) => "POINT {stope} {point}"
    :plan(ticket, stope, quotas) => {
      listed = quotas.map(quota => "{quota.point}={tonnes(quota.kilograms)}").join(" ")
      "PLAN {ticket} {stope} {if quotas.is_empty() { "free" } else { listed }}"
    }
    :report(ticket, stope, report) => {
      "REPORT {ticket} {stope} {report.point} {report.model} {report.buckets}"
    }
    :correct(ticket, stope, correction) => {
      sign = if correction.kilograms < 0 { "-" } else { "+" }
      point = if correction.point is some(name) { " point={name}" } else { "" }
      "CORRECT {ticket} {stope}{point} {sign}{tonnes(correction.kilograms.abs())} {correction.reason}"
    }
    :strike(ticket, stope, strike) => "STRIKE {ticket} {stope} {strike.number} {strike.reason}"
    :close(stope, point, reason) => "CLOSE {stope} {point} {reason}"
    :reopen(stope, point, closure) => "REOPEN {stope} {point} {closure}"
  }
}

// The spaces around a reason aren't part of it.
fn with_trimmed_reason(command: Command) -> Command {
  match command {
    :correct(ticket, stope, correction) => {
      :correct(ticket, stope, Correction { ..correction, reason: correction.reason.trim() })
    }
    :strike(ticket, stope, strike) => {
      :strike(ticket, stope, Strike { ..strike, reason: strike.reason.trim() })
    }
    :close(stope, point, reason) => :close(stope, point, reason.trim())
    else => command
  }
}

test "any command is read as it was written" (command: Command) {
  if command is :correct(_, _, correction)
      and " {correction.reason.lower_ascii()}".contains(" point=") {
    expect parse(line_for(command)) fails :invalid("reason")
  } else {
    expect parse(line_for(command)) == :command(with_trimmed_reason(command))
  }
}

test "any query is read as it was written" (stope: Name, after: Size) {
  expect parse("LEFT {stope}") == :query(:left(stope))
  expect parse("HISTORY {stope}") == :query(:history(stope, 0))
  expect parse("HISTORY {stope} {after}") == :query(:history(stope, after))
  expect parse("PLANS {stope}") == :query(:plans(stope, 0))
  expect parse("PLANS {stope} {after}") == :query(:plans(stope, after))
  expect parse("POINTS {stope}") == :query(:points(stope, 0))
  expect parse("POINTS {stope} {after}") == :query(:points(stope, after))
  expect parse("CLOSURES {stope}") == :query(:closures(stope, 0))
  expect parse("CLOSURES {stope} {after}") == :query(:closures(stope, after))
}
