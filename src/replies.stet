// Words each reply. README.md describes the protocol.
import decimal
import ./engine { Outcome }
import ./ledger { NumberedEntry }
import ./mine { Answer }
import ./plans { NumberedPlan, Share }
import ./points { Closure }
import ./refusal { Refusal }
import ./stope { NumberedPoint, Totals }

pub fn to_outcome(outcome: Outcome) -> Text {
  // Only what was carried out gets OK, and what may have been saved is never worded as a refusal.
  claim result.starts_with(if outcome is :answered(_) { "OK" } else { "ERR " })
  claim if outcome is :unconfirmed { result == "ERR unconfirmed" }

  match outcome {
    :answered(answer) => to_answer(answer)
    :refused(refusal) => to_refusal(refusal)
    :forbidden => "ERR forbidden"
    :unavailable => "ERR unavailable"
    :unconfirmed => "ERR unconfirmed"
  }
}

fn to_answer(answer: Answer) -> Text {
  match answer {
    :done => "OK"
    :report_totals(totals, some(left)) => "{to_totals(totals)} quota_left={tonnes(left)}"
    :totals(totals) | :report_totals(totals, none) | :strike_totals(totals, _, _) =>
      to_totals(totals)
    :history(page) => to_page(page, history_line)
    :closures(page) => to_page(page, closure_line)
    :points(page) => to_page(page, point_line)
    :plans(page) => to_page(page, plan_line)
    :plan(number) => "OK plan={number}"
    :closure(number) => "OK closure={number}"
    :lifted(is_still_closed) => if is_still_closed { "OK still_closed" } else { "OK open" }
  }
}

fn to_totals(totals: Totals) -> Text {
  "OK left={tonnes(totals.left)} drawn={tonnes(totals.drawn)} allowance={tonnes(totals.allowance)}"
}

fn to_page<T>(page: [T], line: fn(T) -> Text) -> Text {
  var reply = "OK {page.size}"
  for item in page { reply.add("\n{line(item)}") }
  reply
}

fn history_line(numbered: NumberedEntry) -> Text {
  NumberedEntry { number, id, entry } = numbered
  details = match entry.source {
    :report(report) => "report {report.point} {report.model} {report.buckets}"
    :correction(correction) => if correction.point is some(point) {
      "point_correction {point} {correction.reason}"
    } else {
      "correction {correction.reason}"
    }
    :strike(strike, point) => "strike {strike.number} {point} {strike.reason}"
  }

  "{number} {entry.at} {id.by} {id.ticket} {tonnes(entry.kilograms)} {details}"
}

fn closure_line(closure: Closure) -> Text {
  "{closure.number} {closure.point} {closure.by else "-"} {closure.reason}"
}

fn point_line(point: NumberedPoint) -> Text {
  state = if point.is_closed { "closed" } else { "open" }
  "{point.number} {point.name} {state} {tonnes(point.total)} {tonnes(point.room)}"
}

fn plan_line(plan: NumberedPlan) -> Text {
  var line = "{plan.number} {plan.at} {plan.by}"
  if plan.shares.is_empty() { line.add(" free") }
  for Share { quota, taken } in plan.shares {
    line.add(" {quota.point}={tonnes(taken)}/{tonnes(quota.kilograms)}")
  }

  line
}

fn to_refusal(refusal: Refusal) -> Text {
  details = match refusal {
    :closed(reason) => " {reason}"
    :maybe_corrected(entry) => " entry={entry}"
    :over_draw(left) | :over_quota(left) => " left={tonnes(left)}"
    :below_zero(drawn) | :point_below_zero(drawn) | :below_drawn(drawn) => " drawn={tonnes(drawn)}"
    else => ""
  }

  "ERR {refusal.code()}{details}"
}

fn tonnes(kilograms: i128) -> Text { decimal.text(kilograms, 3) }
