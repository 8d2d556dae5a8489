// Words each reply. README.md describes the protocol.
import decimal
import ./engine { Outcome }
import ./mine { Answer }
import ./refusal { Refusal }
import ./requests { BadLine }
import ./stope { NumberedEntry }

pub fn to_outcome(outcome: Outcome) -> Text {
  match outcome {
    :answered(answer) => to_answer(answer)
    :refused(refusal) => to_refusal(refusal)
    :forbidden => "ERR forbidden"
    :unavailable => "ERR unavailable"
    :unconfirmed => "ERR unconfirmed"
  }
}

pub fn to_bad_line(problem: BadLine) -> Text {
  match problem {
    :unknown_command => "ERR unknown_command"
    :invalid(field) => "ERR invalid {field}"
    :too_many_fields => "ERR too_many_fields"
  }
}

fn to_answer(answer: Answer) -> Text {
  match answer {
    :done => "OK"
    :totals(totals) => {
      "OK left={tonnes(totals.left)} drawn={tonnes(totals.drawn)} allowance={tonnes(totals.allowance)}"
    }
    :history(page) => {
      var reply = "OK {page.size}"
      for numbered in page { reply.add("\n{history_line(numbered)}") }
      reply
    }
  }
}

fn history_line(numbered: NumberedEntry) -> Text {
  NumberedEntry { number, id, entry } = numbered
  details = match entry.source {
    :report(report) => "report {report.point} {report.model} {report.buckets}"
    :correction(correction) => "correction {correction.reason}"
  }

  "{number} {entry.at} {id.by} {id.ticket} {tonnes(entry.kilograms)} {details}"
}

fn to_refusal(refusal: Refusal) -> Text {
  match refusal {
    :unknown_stope => "ERR unknown_stope"
    :unknown_point => "ERR unknown_point"
    :unknown_model => "ERR unknown_model"
    :stope_exists => "ERR stope_exists"
    :point_exists => "ERR point_exists"
    :closed(reason) => "ERR closed {reason}"
    :over_draw(left) => "ERR over_draw left={tonnes(left)}"
    :below_zero(drawn) => "ERR below_zero drawn={tonnes(drawn)}"
    :below_drawn(drawn) => "ERR below_drawn drawn={tonnes(drawn)}"
    :already_counted => "ERR already_counted"
    :ticket_used => "ERR ticket_used"
  }
}

fn tonnes(kilograms: Int) -> Text { decimal.text(kilograms, 3) }
