// Logs each change that's refused, and each one that's accepted apart from reports, which are only
// in their stope's history.
import logging
import ./access { SignInError, User }
import ./engine { Outcome }
import ./mine { Command }
import ./requests { BadLine }
import ./stope { Blast }

pub fn log_command(user: User, command: Command, outcome: Outcome) {
  if command is :report(_, _, _) and outcome is :answered(_) { return }

  var record = describe(command)
  record.fields.push(("user", "{user.name}"))
  match outcome {
    :answered(answer) => {
      if answer is :totals(totals) { record.numbers.push(("left_kg", totals.left)) }
      if answer is :strike_totals(totals, point, weight) {
        record.fields.push(("point", "{point}"))
        record.numbers.extend([("change_kg", -weight), ("left_kg", totals.left)])
      }

      if answer is :closure(number) { record.numbers.push(("closure", number)) }
      if answer is :plan(number) { record.numbers.push(("plan", number)) }
      record.write(:info, "accepted")
    }
    :refused(refusal) => {
      if refusal is :over_draw(left) { record.numbers.push(("left_kg", left)) }
      if refusal is :over_quota(left) { record.numbers.push(("quota_left_kg", left)) }
      record.write_refusal(refusal.code())
    }
    :forbidden => record.write_refusal("forbidden")
    :unavailable => record.write_refusal("unavailable")
    :unconfirmed => record.write(:error, "unconfirmed")
  }
}

// The line itself is left out, since it may hold a token.
pub fn log_bad_line(user: User, problem: BadLine) {
  logging.warn("refused", [("user", "{user.name}"), ("why", "{problem.text()}")])
}

pub fn log_refused_login(problem: SignInError) {
  logging.warn("refused", [("command", "login"), ("why", "{problem.name}")])
}

pub fn log_no_place(user: User) {
  logging.warn("refused", [("command", "login"), ("user", "{user.name}"), ("why", "busy")])
}

// For a client that's turned away with no request to describe.
pub fn log_turned_away(why: Str) { logging.warn("refused", [("why", "{why}")]) }

type Record { fields: List<(LogLine, LogLine)>, numbers: List<(LogLine, Int)> = [] }

fn Record.write(self, level: logging.Level, message: LogLine) {
  logging.log(level, message, @fields, @numbers)
}

fn Record.write_refusal(edit self, why: Str) {
  @fields.push(("why", "{why}"))
  @write(:warn, "refused")
}

fn describe(command: Command) -> Record {
  match command {
    :set_model(ticket, model, bucket) => Record {
      fields: [("command", "model"), ("model", "{model}"), ("ticket", "{ticket}")],
      numbers: [("bucket_kg", bucket)],
    }
    :add_stope(stope, blast) => describe_blast("stope", stope, blast)
    :revise(ticket, stope, blast) => {
      var record = describe_blast("revise", stope, blast)
      record.fields.push(("ticket", "{ticket}"))
      record
    }
    :add_point(stope, point) => describe_point("point", stope, point)
    :plan(ticket, stope, quotas) => {
      var record = Record {
        fields: [("command", "plan"), ("stope", "{stope}"), ("ticket", "{ticket}")],
      }

      if quotas.is_empty() { record.fields.push(("quotas", "free")) }

      // As one field, a long plan's quotas would be cut short.
      for quota in quotas {
        record.numbers.push(("quota_kg.{quota.point}", quota.kilograms))
      }

      record
    }
    :report(ticket, stope, report) => {
      var record = describe_point("report", stope, report.point)
      record.fields.extend([("ticket", "{ticket}"), ("model", "{report.model}")])
      record.numbers.push(("buckets", report.buckets))
      record
    }
    :correct(ticket, stope, correction) => {
      var record = Record { fields: [("command", "correct"), ("stope", "{stope}")] }
      if correction.point is some(point) { record.fields.push(("point", "{point}")) }
      record.fields.extend([("ticket", "{ticket}"), ("reason", "{correction.reason}")])
      record.numbers.push(("change_kg", correction.kilograms))
      record
    }
    :strike(ticket, stope, strike) => {
      var record = Record { fields: [("command", "strike"), ("stope", "{stope}")] }
      record.fields.extend([("ticket", "{ticket}"), ("reason", "{strike.reason}")])
      record.numbers.push(("entry", strike.number))
      record
    }
    :close(stope, point, reason) => {
      var record = describe_point("close", stope, point)
      record.fields.push(("reason", "{reason}"))
      record
    }
    :reopen(stope, point, closure) => {
      Record { ..describe_point("reopen", stope, point), numbers: [("closure", closure)] }
    }
  }
}

fn describe_blast(command: LogLine, stope: Str, blast: Blast) -> Record {
  Record {
    fields: [("command", command), ("stope", "{stope}")],
    numbers: [("blasted_kg", blast.kilograms), ("swell", blast.swell)],
  }
}

fn describe_point(command: LogLine, stope: Str, point: Str) -> Record {
  Record { fields: [("command", command), ("stope", "{stope}"), ("point", "{point}")] }
}
