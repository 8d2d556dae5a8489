// A slow, plain mine that's written from SPEC.md and README.md, for tests to compare with. It uses
// none of the server's code, and keeps no totals: it adds up what it has accepted each time.
import time

// There are few names and small weights, so that steps often meet each other and the limits.
pub type Place = north | south
pub type Point = a | b
pub type Machine = small | large
pub type Person = lou | lee
pub type Engineer = eve | ed
pub type Boss = bo | ben
pub type Supervisor = sue | sam
pub type Cause = dilution | hung_up | check(Check)
pub type Check = Int where 1 <= it <= 12
pub type Number = Int where 1 <= it <= 3    // a closure's
pub type Position = Int where 0 <= it <= 8  // an entry's number
pub type Label = Int where 0 <= it <= 5
pub type Skipped = Int where 0 <= it <= 2
pub type Weight = Int where 1 <= it <= 12  // in kilograms
pub type Count = Int where 1 <= it <= 3
pub type Blasted = Int where 0 <= it <= 40
pub type Swell = Int where 0 <= it <= 999
pub type Quota = Int where 0 <= it <= 24

pub type Sharing = free | one(Point, Quota) | a_then_b(Quota, Quota) | b_then_a(Quota, Quota)

fn Sharing.list(self) -> List<(Point, Int)> {
  match self {
    :free => []
    :one(point, quota) => [(point, quota)]
    :a_then_b(first, second) => [(:a, first), (:b, second)]
    :b_then_a(first, second) => [(:b, first), (:a, second)]
  }
}

pub type Step =
  | model(Engineer, Label, Machine, Weight)
  | stope(Place, Blasted, Swell)
  | revise(Engineer, Label, Place, Blasted, Swell)
  | point(Place, Point)
  | plan(Engineer, Label, Place, Sharing)
  | report(Person, Label, Place, Point, Machine, Count)
  | correct(Label, Place, is_more: Bool, Weight)
  | correct_point(Label, Place, Point, is_more: Bool, Weight)
  | strike(Boss, Label, Place, Position)
  | close(Supervisor, Place, Point, Cause)
  | reopen(Place, Point, Number)
  | left(Place)
  | closures(Place, after: Label)
  | points(Place, after: Skipped)
  | plans(Place, after: Skipped)

fn tonnes(kilograms: Int) -> Text { "{kilograms / 1000}.{(kilograms % 1000).zero_pad(3)}" }

fn Cause.reason(self) -> Text {
  match self {
    :dilution => "dilution"
    :hung_up => "hung_up"
    :check(number) => "check {number}"
  }
}

// The model has no clock, so this puts TIME in place of each time in a reply's list.
pub fn without_times(reply: Str) -> Text {
  reply.lines()
    .map(line => {
      var words = line.split(' ').map(word => Text(word))
      if words.size > 1 and time.parse(words[1]) is not none { words[1] = "TIME" }
      words.join(" ")
    })
    .join("\n")
}

pub fn Step.line(self) -> Text {
  match self {
    :model(_, label, machine, weight) => "MODEL t{label} {machine.name} {tonnes(weight)}"
    :stope(place, blasted, swell) => "STOPE {place.name} {tonnes(blasted)} {swell}"
    :revise(_, label, place, blasted, swell) =>
      "REVISE t{label} {place.name} {tonnes(blasted)} {swell}"
    :point(place, point) => "POINT {place.name} {point.name}"
    :plan(_, label, place, quotas) => {
      words = quotas.list().map(((point, quota)) => "{point.name}={tonnes(quota)}").join(" ")
      "PLAN t{label} {place.name} {if quotas is :free { "free" } else { words }}"
    }
    :report(_, label, place, point, machine, count) => {
      "REPORT t{label} {place.name} {point.name} {machine.name} {count}"
    }
    :correct(label, place, is_more, weight) => {
      "CORRECT t{label} {place.name} {if is_more { "+" } else { "-" }}{tonnes(weight)} survey"
    }
    :correct_point(label, place, point, is_more, weight) => {
      sign = if is_more { "+" } else { "-" }
      "CORRECT t{label} {place.name} point={point.name} {sign}{tonnes(weight)} survey"
    }
    :strike(_, label, place, number) => "STRIKE t{label} {place.name} {number} typo"
    :close(_, place, point, cause) => "CLOSE {place.name} {point.name} {cause.reason()}"
    :reopen(place, point, number) => "REOPEN {place.name} {point.name} {number}"
    :left(place) => "LEFT {place.name}"
    :closures(place, after) => "CLOSURES {place.name} {after}"
    :points(place, after) => "POINTS {place.name} {after}"
    :plans(place, after) => "PLANS {place.name} {after}"
  }
}

pub fn Step.sender(self) -> Text {
  match self {
    :model(engineer, _, _, _) | :revise(engineer, _, _, _, _) => engineer.name
    :plan(engineer, _, _, _) => engineer.name
    :stope(_, _, _) | :point(_, _) => "eve"
    :report(person, _, _, _, _, _) => person.name
    :correct(_, _, _, _) | :correct_point(_, _, _, _, _) => "bo"
    :strike(boss, _, _, _) => boss.name
    :close(supervisor, _, _, _) => supervisor.name
    :reopen(_, _, _) => "sue"
    :left(_) | :closures(_, _) | :points(_, _) | :plans(_, _) => "lou"
  }
}

// With these, north allows 40 kg through two points, and the buckets hold 3 kg and 11 kg.
pub const setup: List<Step> = [
  :model(:eve, 0, :small, 3),
  :model(:eve, 0, :large, 11),
  :stope(:north, 30, 350),
  :point(:north, :a),
  :point(:north, :b),
]

data Accepted { step: Step, label: Label, place: Place, point: Point?, kilograms: Int }

// `first` is how many entries the whole mine had accepted before it.
data Planned { by: Engineer, place: Place, quotas: Sharing, first: Size }

data Made { number: Int, by: Supervisor, place: Place, point: Point, cause: Cause }

pub data Model {
  buckets: Map<Machine, Int> = Map(),
  allowances: Map<Place, Int> = Map(),
  points: Set<(Place, Point)> = Set(),
  made: List<Made> = [],  // every closure, even if it's lifted
  lifted: Set<(Place, Int)> = Set(),
  accepted: List<Accepted> = [],
  changes: List<Step> = [],  // every MODEL, REVISE and PLAN that was accepted
  planned: List<Planned> = [],
}

// Takes the step, and returns the reply that it should get.
pub fn Model.reply(edit self, step: Step) -> Text {
  match step {
    :model(_, _, machine, weight) => {
      if @repeated_change_reply(step) is some(reply) { return reply }
      @changes.push(step)
      @buckets[machine] = weight
      "OK"
    }
    :stope(place, blasted, swell) => {
      if @allowances.has(place) { return "ERR stope_exists" }
      @allow(place, blasted + blasted * swell / 1000)
    }
    :revise(_, _, place, blasted, swell) => {
      if not @allowances.has(place) { return "ERR unknown_stope" }
      if @repeated_change_reply(step) is some(reply) { return reply }
      reply = @allow(place, blasted + blasted * swell / 1000)
      if reply.starts_with("OK") { @changes.push(step) }
      reply
    }
    :point(place, point) => {
      if not @allowances.has(place) { return "ERR unknown_stope" }
      if @points.has((place, point)) { return "ERR point_exists" }
      @points.add((place, point))
      "OK"
    }
    :plan(by, _, place, quotas) => {
      if not @allowances.has(place) { return "ERR unknown_stope" }
      if @repeated_change_reply(step) is some(reply) { return reply }
      if quotas.list().any(each => not @points.has((place, each.0))) { return "ERR unknown_point" }
      left = @allowances[place] - @drawn(place)
      if quotas.list().sum(each => each.1) > left { return "ERR over_draw left={tonnes(left)}" }
      @changes.push(step)
      @planned.push(Planned { by, place, quotas, first: @accepted.size })
      "OK plan={@plans(place).size}"
    }
    :report(_, label, place, point, machine, count) => {
      bucket = @buckets.get(machine) else return "ERR unknown_model"
      if not @allowances.has(place) { return "ERR unknown_stope" }
      if @repeat_reply(step, label, place) is some(reply) { return reply }
      if not @points.has((place, point)) { return "ERR unknown_point" }
      if @standing_on(place, point).last() is some(newest) {
        return "ERR closed {newest.cause.reason()}"
      }

      @accept(Accepted { step, label, place, point, kilograms: bucket * count })
    }
    :correct(label, place, is_more, weight) => {
      if not @allowances.has(place) { return "ERR unknown_stope" }
      if @repeat_reply(step, label, place) is some(reply) { return reply }
      kilograms = if is_more { weight } else { -weight }
      @accept(Accepted { step, label, place, point: none, kilograms })
    }
    :correct_point(label, place, point, is_more, weight) => {
      if not @allowances.has(place) { return "ERR unknown_stope" }
      if @repeat_reply(step, label, place) is some(reply) { return reply }
      if not @points.has((place, point)) { return "ERR unknown_point" }
      kilograms = if is_more { weight } else { -weight }
      @accept(Accepted { step, label, place, point, kilograms })
    }
    :strike(_, label, place, number) => {
      if not @allowances.has(place) { return "ERR unknown_stope" }
      if @repeat_reply(step, label, place) is some(reply) { return reply }
      report = @accepted[@find_entry(place, number) else return "ERR no_report"]
      if report.step is not :report(_, _, _, _, _, _) { return "ERR no_report" }
      if @accepted.any(
        each => each.place == place and each.step is :strike(_, _, _, n) and n == number
      ) {
        return "ERR already_struck"
      }

      for at, each in @accepted.filter(entry => entry.place == place) {
        if at >= number
            and each.step is :correct(_, _, _, _) | :correct_point(_, _, _, _, _)
            and each.kilograms == -report.kilograms
            and (each.point is none or each.point == report.point) {
          return "ERR maybe_corrected entry={at + 1}"
        }
      }

      @accept(Accepted { step, label, place, point: report.point, kilograms: -report.kilograms })
    }
    :close(by, place, point, cause) => {
      if not @allowances.has(place) { return "ERR unknown_stope" }
      if not @points.has((place, point)) { return "ERR unknown_point" }
      for each in @standing_on(place, point) {
        if each.by == by and each.cause == cause { return "OK closure={each.number}" }
      }

      if @standing_on(place, point).count(each => each.by == by) == 10 {
        return "ERR too_many_closures"
      }

      number = @made.count(each => each.place == place) + 1
      @made.push(Made { number, by, place, point, cause })
      "OK closure={number}"
    }
    :reopen(place, point, number) => {
      if not @allowances.has(place) { return "ERR unknown_stope" }
      if not @points.has((place, point)) { return "ERR unknown_point" }
      if not @standing_on(place, point).any(each => each.number == number) {
        return "ERR no_closure"
      }

      @lifted.add((place, number))
      if @standing_on(place, point).is_empty() { "OK open" } else { "OK still_closed" }
    }
    :left(place) => if @allowances.has(place) { @totals(place) } else { "ERR unknown_stope" }
    :closures(place, after) => {
      if not @allowances.has(place) { return "ERR unknown_stope" }
      lines = @standing(place)
        .filter(each => each.number > after)
        .map(each => "\n{each.number} {each.point.name} {each.by.name} {each.cause.reason()}")
      "OK {lines.size}{lines.join("")}"
    }
    :points(place, after) => {
      if not @allowances.has(place) { return "ERR unknown_stope" }
      points = @points.keys().filter(each => each.0 == place)
      page(points.map(each => @point_line(place, each.1)), after)
    }
    :plans(place, after) => {
      if not @allowances.has(place) { return "ERR unknown_stope" }
      page(List.filled_by(@plans(place).size, at => @plan_line(place, at)), after)
    }
  }
}

// Numbers the lines from 1, and leaves out the first `after`.
fn page(lines: [Text], after: Int) -> Text {
  var reply = "OK {max(lines.size - after, 0)}"
  for at, line in lines {
    if at >= after { reply.add("\n{at + 1} {line}") }
  }

  reply
}

fn Model.point_line(self, place: Place, point: Point) -> Text {
  total = tonnes(@point_total(place, point))
  if not @standing_on(place, point).is_empty() { return "{point.name} closed {total} 0.000" }
  var room = @allowances[place] - @drawn(place)
  if @quota_left(place, point) is some(left) and left < room { room = left }
  "{point.name} open {total} {tonnes(room)}"
}

fn Model.point_total(self, place: Place, point: Point) -> Int {
  @accepted.filter(each => each.place == place and each.point == point).sum(each => each.kilograms)
}

fn Model.plans(self, place: Place) -> List<Planned> { @planned.filter(each => each.place == place) }

// Returns where the stope's entry with that number is, among those of the whole mine.
fn Model.find_entry(self, place: Place, number: Int) -> Int? {
  List
    .filled_by(@accepted.size, at => at)
    .filter(at => @accepted[at].place == place)
    .get(number - 1)
}

// Goes through the point's entries between that plan and the next. A strike only counts if its
// report is among them.
fn Model.taken(self, place: Place, at: Int, point: Point) -> Int {
  plans = @plans(place)
  var taken = 0
  for each in @accepted[plans[at].first..(plans.get(at + 1)?.first else @accepted.size)] {
    if each.step is :strike(_, _, within, number)
        and @find_entry(within, number) is some(report_at)
        and report_at < plans[at].first {
      continue
    }

    if each.place == place and each.point == point { taken = max(taken + each.kilograms, 0) }
  }

  taken
}

fn Model.quota_left(self, place: Place, point: Point) -> Int? {
  plans = @plans(place)
  quotas = try plans.last()?.quotas
  if quotas is :free { return none }
  for (named, quota) in quotas.list() {
    if named == point { return max(quota - @taken(place, plans.size - 1, point), 0) }
  }

  0
}

fn Model.plan_line(self, place: Place, at: Int) -> Text {
  Planned { by, quotas, .. } = @plans(place)[at]
  words = quotas.list().map(((point, quota)) => {
    "{point.name}={tonnes(@taken(place, at, point))}/{tonnes(quota)}"
  })

  "TIME {by.name} {if quotas is :free { "free" } else { words.join(" ") }}"
}

fn Model.standing(self, place: Place) -> List<Made> {
  @made.filter(each => each.place == place and not @lifted.has((place, each.number)))
}

fn Model.standing_on(self, place: Place, point: Point) -> List<Made> {
  @standing(place).filter(each => each.point == point)
}

fn Model.drawn(self, place: Place) -> Int {
  @accepted.filter(each => each.place == place).sum(each => each.kilograms)
}

fn Model.totals(self, place: Place) -> Text {
  (drawn, allowance) = (@drawn(place), @allowances[place])
  "OK left={tonnes(allowance - drawn)} drawn={tonnes(drawn)} allowance={tonnes(allowance)}"
}

fn Model.allow(edit self, place: Place, allowance: Int) -> Text {
  if @drawn(place) > allowance { return "ERR below_drawn drawn={tonnes(@drawn(place))}" }
  @allowances[place] = allowance
  @totals(place)
}

fn Model.repeat_reply(self, step: Step, label: Label, place: Place) -> Text? {
  earlier = try @accepted.first_where(each => {
    each.step.sender() == step.sender() and each.label == label and each.place == place
  })

  if earlier.step == step { "ERR already_counted" } else { "ERR ticket_used" }
}

// Such a line begins with its command, its ticket, and its stope or model.
fn Model.repeated_change_reply(self, step: Step) -> Text? {
  earlier = try @changes.first_where(each => {
    each.sender() == step.sender()
      and each.line().words().list()[..3] == step.line().words().list()[..3]
  })

  if earlier == step { "ERR already_counted" } else { "ERR ticket_used" }
}

fn Model.accept(edit self, new: Accepted) -> Text {
  (drawn, allowance) = (@drawn(new.place), @allowances[new.place])
  if drawn + new.kilograms > allowance { return "ERR over_draw left={tonnes(allowance - drawn)}" }
  if drawn + new.kilograms < 0 { return "ERR below_zero drawn={tonnes(drawn)}" }
  if new.point is some(point) and @point_total(new.place, point) + new.kilograms < 0 {
    return "ERR point_below_zero drawn={tonnes(@point_total(new.place, point))}"
  }

  if new.step is :report(_, _, _, point, _, _) and @quota_left(new.place, point) is some(left) {
    if new.kilograms > left { return "ERR over_quota left={tonnes(left)}" }
    @accepted.push(new)
    return "{@totals(new.place)} quota_left={tonnes(left - new.kilograms)}"
  }

  @accepted.push(new)
  @totals(new.place)
}
