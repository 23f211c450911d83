// Tries the rules in NOTES.md on generated policies and reports.
import random
import time { Date }
import ../expenses { judge }
import ./generated { Scene, Setting }
import ./model { Outcome, model }
import ./money { Amount, Parts }
import ./names { Name }
import ./policy { Evidence, Period, Policy, Rules }
import ./positions { Position }
import ./report { Line, Receipt, Report }
import ./samples { bill, director, item, lines_of, manager, paid_by, people }
import ./verdicts { LineVerdict, Verdict }

fn outcomes(rules: Rules, reports: [Report]) -> List<Outcome> {
  lines_of(reports, Policy(rules)).map(line => Outcome {
    parts: line.parts,
    shares: line.shares,
    clauses: Set.of(line.clauses),
    needs: Set.of(line.cleared_by),
  })
}

test "every line agrees with the model" (scene: Scene) {
  (rules, reports) = scene.under(each(Setting.all))
  expect outcomes(rules, reports) == model(rules, reports)
}

test "a verdict matches its amounts, and cites a clause" (scene: Scene) {
  (rules, reports) = scene.under(each(Setting.all))
  for line in lines_of(reports, Policy(rules)) {
    // A line that costs nothing is still part of its purchase, and waits for the same evidence.
    is_waiting = line.amount == 0
      and line.findings.any(finding => finding is :awaiting_evidence(_) | :duplicate(_))
    expected: Verdict = if rules.forbidden.any(ban => ban.category == line.category) {
      :forbidden
    } else if line.parts.refused > 0 {
      :over_limit
    } else if line.parts.pending > 0 or is_waiting {
      :awaiting_evidence
    } else {
      :allowed
    }

    expect line.verdict == expected and not line.clauses.is_empty()
  }
}

test "what's said to clear a line does clear it" (scene: Scene) {
  (rules, reports) = scene.under(each(Setting.all))
  expect_lines_to_clear(Policy(rules), reports)
}

const policy_in_cents = """
  \{
    "employees": [\{"name": "ann", "grade": "staff"}, \{"name": "eve", "grade": "executive"}],
    "limits": [
      \{"clause": "1", "category": "meals", "amount": 0.01, "approver": "manager"},
      \{"clause": "2", "category": "meals", "grade": "executive", "amount": 0.02,
        "approver": "director"}
    ],
    "unlisted": \{"clause": "3"},
    "thresholds": [\{"clause": "4", "above": 0.02, "needs": "receipt"}]
  }
  """

// Returns a receipt for every amount up to six cents, with every choice of evidence.
fn small_dinners(id: Str) -> List<Receipt> {
  var choices: List<List<Evidence>> = [[]]
  for given in [Evidence.receipt, manager, director] {
    choices += choices.map(others => others + [given])
  }

  choices.flat_map(evidence => List.filled_by(7, cents => Receipt {
    ..bill(id, "Cafe", [item("meals", Amount.units(cents))]),
    attendees: people("ann eve"),
    evidence,
  }))
}

test "either piece of every small shared meal is cleared by what it asks for" {
  policy = Policy.from_json(policy_in_cents)
  for first in small_dinners("1") {
    for second in small_dinners("2") {
      expect_lines_to_clear(policy, [paid_by("ann", [first, second])])
    }
  }
}

fn expect_lines_to_clear(policy: Policy, reports: [Report]) {
  for report_at, report in judge(policy, reports) {
    for receipt_at, receipt in report.receipts {
      for line_at, line in receipt.lines {
        if line.cleared_by.is_empty() { continue }
        at = Position { report: report_at, receipt: receipt_at, line: line_at }
        after = handed_in(line.cleared_by, at, policy, reports)
        expect after.verdict == :allowed and after.parts == Parts { allowed: line.amount }

        // A line that's within its limits asks for more than its thresholds do only if it must.
        missing = line.findings
          .filter(finding => finding is :awaiting_evidence(_) | :duplicate(_))
          .filter_map(finding => finding.cleared_by())
        if line.parts.refused == 0 and Set.of(line.cleared_by) != Set.of(missing) {
          expect handed_in(missing, at, policy, reports).verdict == :over_limit
        }
      }
    }
  }
}

fn handed_in(evidence: [Evidence], at: Position, policy: Policy, reports: [Report]) -> LineVerdict {
  var mended = copy reports
  mended[at.report].receipts[at.receipt].evidence.extend(evidence)
  judge(policy, mended)[at.report].receipts[at.receipt].lines[at.line]
}

// Where the piece that's cut from a line goes.
type Destination = same_receipt | top_of_report | end_of_report | earlier_report | later_report

data Cut { report: u8, receipt: u8, line: u8, cents: u16, to: Destination }

fn Cut.apply(self, edit reports: List<Report>, new_id: Str) {
  if reports.is_empty() { return }
  edit report = reports[Int(@report) % reports.size]
  if report.receipts.is_empty() { return }
  edit receipt = report.receipts[Int(@receipt) % report.receipts.size]
  if receipt.lines.is_empty() { return }

  var lines = copy receipt.lines
  edit line = lines[Int(@line) % lines.size]
  piece = Line { ..line, amount: Amount.units(Int(@cents) % (line.amount.units + 1)) }
  line.amount -= piece.amount
  if @to is :same_receipt { lines.insert(0, piece) }
  receipt = Receipt { ..receipt, total: lines.sum(kept => kept.amount), lines }

  moved = Receipt {
    ..receipt,
    id: new_id,
    merchant: "{receipt.merchant.upper_ascii()}.",
    attendees: receipt.attendees.reversed(),
    total: piece.amount,
    lines: [piece],
  }

  match @to {
    :same_receipt => {}
    :top_of_report => report.receipts.insert(0, moved)
    :end_of_report => report.receipts.push(moved)
    :earlier_report | :later_report => {
      separate = Report { employee: report.employee, receipts: [moved] }
      reports.insert(if @to is :earlier_report { 0 } else { reports.size }, separate)
    }
  }
}

data Purchase { payer: Name, date: Date, merchant: Text, category: Name }

fn parts_by_purchase(policy: Policy, reports: [Report]) -> Map<Purchase, Parts> {
  var totals = Map<Purchase, Parts>()
  for report in judge(policy, reports) {
    for receipt in report.receipts {
      for line in receipt.lines {
        merchant = receipt.merchant.upper_ascii().replace(".", "")
        purchase = Purchase {
          payer: copy report.employee,
          date: receipt.date,
          merchant,
          category: line.category,
        }

        edit total = totals.get_or_insert(purchase, Parts {})
        total = total.plus(line.parts)
      }
    }
  }

  totals
}

test "splitting changes what's allowed of no purchase" (scene: Scene, cuts: List<Cut>) {
  (rules, whole) = scene.under(each(Setting.all))
  policy = Policy(rules)
  var reports = copy whole
  for at, cut in cuts { cut.apply(edit reports, "piece {at}") }
  expect parts_by_purchase(policy, reports) == parts_by_purchase(policy, whole)
}

// Each bit of `way` changes one thing.
fn respelled(city: Name, way: u8) -> Name {
  var text = copy city.key
  if (way & 1) != 0 { text = text.replace("o", "ø").replace("e", "é") }
  if (way & 2) != 0 { text = text.replace("d", " d") }
  if (way & 4) != 0 { text = "'{text.replace("l", "L-")}." }
  Name(text)
}

test "how a city is spelled changes no line, on a receipt or in a limit" (scene: Scene, seed: u64) {
  (rules, reports) = scene.under(each(Setting.all))
  var rng = random.new(seed), other_rules = copy rules, other_reports = copy reports
  for edit limit in other_rules.limits {
    if limit.city is some(city) { limit.city = respelled(city, u8(rng.below(8))) }
  }

  for edit report in other_reports {
    for edit receipt in report.receipts { receipt.city = respelled(receipt.city, u8(rng.below(8))) }
  }

  expect outcomes(other_rules, other_reports) == outcomes(rules, reports)
}

fn total_parts(policy: Policy, reports: [Report]) -> Parts {
  var total = Parts {}
  for report in judge(policy, reports) { total = total.plus(report.parts) }
  total
}

test "renaming merchants changes no total" (scene: Scene) {
  (rules, reports) = scene.under(each(Setting.all))
  policy = Policy(rules)
  var renamed = copy reports
  for edit report in renamed {
    for edit receipt in report.receipts {
      receipt.merchant = if receipt.merchant == "Cafe" { "Zeta" } else { "Alpha" }
    }
  }

  expect total_parts(policy, renamed) == total_parts(policy, reports)
}

fn leeds_as_york(city: Name) -> Name {
  if city == Name("Leeds") { Name("York") } else { city }
}

// York sorts after London, and Leeds before it. Each category has limits for just one period here,
// since otherwise it can matter which line bears a purchase's excess (see NOTES.md).
test "renaming a city changes no total" (scene: Scene) {
  var (rules, reports) = scene.under(each(Setting.all))
  per = each(Period.all)
  limited = Set.of(rules.limits.filter(limit => limit.per == per).map(limit => limit.category))
  rules.limits.retain(limit => limit.per == per or not limited.has(limit.category))
  before = total_parts(Policy(rules), reports)

  for edit limit in rules.limits { limit.city = limit.city.map(city => leeds_as_york(city)) }
  for edit report in reports {
    for edit receipt in report.receipts { receipt.city = leeds_as_york(receipt.city) }
  }

  expect total_parts(Policy(rules), reports) == before
}
