// A slow, plain judge. It reads the rules as they're written, and calls none of the library's code.
import time { Date }
import ./money { Amount, Parts }
import ./names { Name }
import ./policy { Clause, Evidence, Limit, Period, Rules, Threshold }
import ./report { Line, Receipt, Report }
import ./verdicts { JudgedShare }

pub data Outcome {
  parts: Parts,
  shares: List<JudgedShare>,
  clauses: Set<Clause>,
  needs: Set<Evidence>,
}

data Row { payer: Name, receipt: Receipt, line: Line, seats: List<(Name, Date)> }

fn seats_of(rules: Rules, payer: Name, receipt: Receipt, line: Line) -> List<(Name, Date)> {
  day = line.date else receipt.date
  var seats = List<(Name, Date)>()
  if rules.meal_categories.has(line.category) {
    (attendees, guests) = if (line.attendees + line.guests).is_empty() {
      (receipt.attendees, receipt.guests)
    } else {
      (line.attendees, line.guests)
    }

    for person in attendees + guests { seats.push_unique((person, day)) }
    if attendees.is_empty() { seats.push_unique((payer, day)) }
  } else if rules.room_categories.has(line.category)
      and line.date is none
      and receipt.stay is some(stay) {
    var night = stay.check_in
    while night < stay.check_out {
      seats.push((payer, night))
      night = night.plus_days(1) else panic("the stay ends later")
    }
  } else {
    seats.push((payer, day))
  }

  seats.sorted()
}

fn limits_of(rules: Rules, seat: (Name, Date), row: Row) -> List<Limit> {
  (person, day) = seat
  entry = rules.employees.first_where(
    entry => entry.name == person and (entry.from else day) <= day <= (entry.until else day)
  )
  grade = entry?.grade else Name("guest")
  fitting = rules.limits.filter(
    limit => limit.category == row.line.category
      and (limit.city else row.receipt.city) == row.receipt.city
      and (limit.grade else grade) == grade
      and (limit.from else day) <= day <= (limit.until else day)
  )
  if fitting.is_empty() {
    (clause, approver) = (rules.unlisted.clause, rules.unlisted.approver)
    return [Limit { clause, category: row.line.category, amount: 0, approver }]
  }

  closest_first = fitting.sorted_by(limit => (limit.city is none, limit.grade is none))
  Period.all.filter_map(per => closest_first.first_where(limit => limit.per == per))
}

// The limits of the row's own city, but with the highest limit of the seat's day, or its purchase.
fn highest_limits(rules: Rules, seat: (Name, Date), row: Row, rows: [Row]) -> List<Limit> {
  limits_of(rules, seat, row).map(own => {
    candidates = rows
      .filter(
        other => other.line.amount > 0
          and other.line.category == row.line.category
          and other.seats.has(seat)
          and (own.per is :day or other.receipt.merchant == row.receipt.merchant)
      )
      .sorted_by(other => other.receipt.city)
      .flat_map(other => limits_of(rules, seat, other))
      .filter(limit => limit.per == own.per and limit.clause != rules.unlisted.clause)
    highest = candidates.map(limit => limit.amount).max()
    if own.clause == rules.unlisted.clause or own.amount == highest { return own }
    cited = candidates.first_where(limit => limit.amount == highest) else return own
    Limit { ..cited, approver: own.approver }
  })
}

fn Row.involves(self, person: Name) -> Bool {
  @payer == person or @seats.any(seat => seat.0 == person)
}

fn Row.is_under(self, threshold: Threshold) -> Bool {
  (threshold.category else @line.category) == @line.category
}

fn Row.unmet(self, rules: Rules, rows: [Row]) -> List<Threshold> {
  rules.thresholds.filter(threshold => {
    joined = rows.filter(
      row => row.receipt.date == @receipt.date
        and row.receipt.merchant == @receipt.merchant
        and row.is_under(threshold)
    )
    is_passed = (@seats.map(seat => seat.0) + [@payer]).any(person => {
      joined.filter(row => row.involves(person)).sum(row => row.line.amount) > threshold.above
    })

    @is_under(threshold) and is_passed and not @receipt.evidence.has(threshold.needs)
  })
}

// What an employee claims, on all their receipts, for the meal that the row is part of.
fn Row.claimed_by(self, employee: Name, rules: Rules, rows: [Row]) -> Amount {
  rows
    .filter(
      row => row.payer == employee
        and rules.meal_categories.has(row.line.category)
        and row.receipt.date == @receipt.date
        and row.receipt.merchant == @receipt.merchant
        and row.seats == @seats
    )
    .sum(row => row.line.amount)
}

// A meal that another employee claims is treated as if it were above a threshold.
fn Row.unmet_as_duplicate(self, rules: Rules, rows: [Row]) -> List<Threshold> {
  rule = rules.duplicates else return []
  needs = Evidence.approval(rule.approver)
  if not rules.meal_categories.has(@line.category) or @receipt.evidence.has(needs) { return [] }
  own = @claimed_by(@payer, rules, rows)
  others = rules.employees.filter(employee => employee.name != @payer)
  if own == 0 or others.all(other => @claimed_by(other.name, rules, rows) != own) { return [] }
  [Threshold { clause: rule.clause, above: 0, needs }]
}

fn Row.charge(self) -> (Date, Text, Name, Name, List<(Name, Date)>) {
  (@receipt.date, @receipt.merchant, @receipt.city, @line.category, @seats)
}

fn Row.papers(self) -> List<Text> { Set.of(@receipt.evidence).map(given => "{given}").sorted() }

fn Row.lifts(self, limit: Limit) -> Bool {
  limit.approver is some(role) and @receipt.evidence.has(Evidence.approval(role))
}

// One seat's part of a row, and the limits that it has there.
data Portion {
  at: Int,
  row: read Row,
  seat: (Name, Date),
  cents: Int,
  limits: List<Limit>,
  is_listed: Bool,
  is_waiting: Bool,
  cut_by: List<Limit> = [],
  covered: Int = 0,
}

fn Portion.limit(self, per: Period) -> Limit? { @limits.first_where(limit => limit.per == per) }

// Complete lines use a limit first, then those that wait, and last those that it can't stop.
fn Portion.group(self, per: Period) -> Int {
  limit = @limit(per) else return 3
  if @row.lifts(limit) { 3 } else if @is_waiting { 2 } else { 1 }
}

// Returns how many cents of one of the portions, which are in order, fit under a limit. `cents` has
// what each of them brings to it.
fn under(per: Period, portions: [Portion], cents: [Int], at: Int) -> Int {
  own = portions[at]
  limit = own.limit(per) else return cents[at]
  if own.row.lifts(limit) { return cents[at] }
  var used = 0
  for other_at, other in portions {
    if other.seat != own.seat or other.row.line.category != own.row.line.category { continue }
    if per is :purchase and other.row.receipt.merchant != own.row.receipt.merchant { continue }
    if not other.is_listed { continue }
    if (other.group(per), other_at) < (own.group(per), at) { used += cents[other_at] }
  }

  (limit.amount.units - used).clamp(0, cents[at])
}

// Returns an outcome for each line, in the order that they're listed.
pub fn model(rules: Rules, reports: [Report]) -> List<Outcome> {
  var rows = List<Row>()
  for report in reports {
    for receipt in report.receipts {
      for line in receipt.lines {
        seats = seats_of(rules, report.employee, receipt, line)
        rows.push(Row { payer: report.employee, receipt, line, seats })
      }
    }
  }

  now = outcomes_of(rules, rows)
  List.filled_by(rows.size, at => with_later_needs(now[at], rules, rows, at))
}

// Hands in what the line needs and judges it again, until it needs no more.
fn with_later_needs(take outcome: Outcome, rules: Rules, rows: [Row], at: Int) -> Outcome {
  while not outcome.needs.is_empty() {
    var mended = copy rows
    for edit row in mended {
      if row.payer == rows[at].payer and row.receipt.id == rows[at].receipt.id {
        row.receipt.evidence.extend(outcome.needs.keys())
      }
    }

    later = outcomes_of(rules, mended)[at]
    if later.parts.refused == 0 { break }
    outcome.clauses.add_all(later.clauses)
    outcome.needs = if later.needs.is_empty() { Set() } else { outcome.needs.union(later.needs) }
  }

  outcome
}

fn outcomes_of(rules: Rules, rows: [Row]) -> List<Outcome> {
  unmet = rows.map(row => row.unmet(rules, rows) + row.unmet_as_duplicate(rules, rows))
  order = List.filled_by(rows.size, at => at).sorted_by(at => {
    row = rows[at]
    (row.charge(), not unmet[at].is_empty(), -row.papers().size, row.papers(), row.payer)
  })

  var portions = List<Portion>()
  for at in order {
    row = rows[at]
    dealt = portions.filter(past => past.row.charge() == row.charge()).sum(past => past.cents)
    var hands = List.filled(row.seats.size, 0)
    for cent in dealt..dealt + row.line.amount.units { hands[cent % hands.size] += 1 }
    for hand, seat in row.seats {
      limits = highest_limits(rules, seat, row, rows)
      is_listed = limits[0].clause != rules.unlisted.clause
      is_waiting = not unmet[at].is_empty()
      portions.push(Portion { at, row, seat, cents: hands[hand], limits, is_listed, is_waiting })
    }
  }

  var left = portions.map(portion => portion.cents)
  for per in [Period.purchase, :day] {
    fits = List.filled_by(left.size, at => under(per, portions, left, at))
    for at, edit portion in portions {
      portion.covered = fits[at]
      if fits[at] < left[at] and portion.limit(per) is some(limit) { portion.cut_by.push(limit) }
    }

    left = fits
  }

  List.filled_by(rows.size, at => outcome_of(rules, rows[at], at, unmet[at], portions))
}

fn outcome_of(
  rules: Rules,
  row: Row,
  row_at: Int,
  unmet: [Threshold],
  portions: [Portion],
) -> Outcome {
  ban = rules.forbidden.first_where(ban => ban.category == row.line.category)
  var shares = List<JudgedShare>(), consulted = Set<Clause>()
  var broken = Set.of(unmet.map(threshold => threshold.clause))
  var needs: List<Evidence?> = unmet.map(threshold => threshold.needs)
  for portion in portions.filter(portion => portion.at == row_at) {
    consulted.extend(portion.limits.map(limit => limit.clause))
    for limit in portion.cut_by {
      broken.add(limit.clause)
      needs.push(limit.approver.map(role => Evidence.approval(role)))
    }

    covered = if ban is none { portion.covered } else { 0 }
    (person, day) = portion.seat
    amount = Amount.units(portion.cents)
    shares.push(JudgedShare { person, day, amount, covered: Amount.units(covered) })
  }

  covered = shares.sum(share => share.covered)
  refused = row.line.amount - covered
  parts = if unmet.is_empty() {
    Parts { allowed: covered, refused }
  } else {
    Parts { pending: covered, refused }
  }

  clauses = if ban is some(found) {
    Set.of([found.clause])
  } else if broken.is_empty() {
    consulted
  } else {
    broken
  }

  if ban is not none or needs.has(none) { needs = [] }
  Outcome { parts, shares, clauses, needs: Set.of(needs.filter_map(need => need)) }
}
