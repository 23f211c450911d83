// The library's entry: judges expense reports against a policy.
import json { Json }
import time { Date }
import ./ledger { Ledger }
import ./money { Money, Parts, Tally }
import ./names { Name }
import ./policy { Policy }
import ./report { Receipt, Report }
import ./turns { Position, turns_for }
import ./validation { validate }
import ./verdicts { Case, Excused, LineVerdict, excuse, judge_line }

pub data ReportVerdict { employee: Name, parts: Parts, receipts: List<ReceiptVerdict> }

pub data ReceiptVerdict {
  id: Text,
  date: Date,
  merchant: Text,
  total: Money,
  parts: Parts,
  lines: List<LineVerdict>,
}

pub ReportVerdict is Json

// Returns verdicts in the order of the reports, their receipts and their lines. A meal in one
// report counts against the limits in another, so pass every report that covers the same days.
pub fn judge(policy: Policy, reports: [Report]) -> List<ReportVerdict> {
  claim if succeeds {
    result.size == reports.size and every at, report in reports { result[at].accounts_for(report) }
  }

  validate(policy, reports)
  judged = judge_lines(policy, reports)
  List.filled_by(reports.size, at => report_verdict(reports, at, judged))
}

// Every receipt comes back, with each cent of it and of its lines allowed, refused or pending.
pub spec fn ReportVerdict.accounts_for(self, report: Report) -> Bool {
  @receipts.size == report.receipts.size
    and every at, receipt in report.receipts { @receipts[at].accounts_for(receipt) }
}

pub spec fn ReceiptVerdict.accounts_for(self, receipt: Receipt) -> Bool {
  @id == receipt.id
    and @parts.add_up_to(receipt.total)
    and @lines.size == receipt.lines.size
    and every at, line in receipt.lines { @lines[at].parts.add_up_to(line.amount) }
}

type Judged = Map<Position, LineVerdict>

spec fn lines_add_up(judged: Judged, reports: [Report]) -> Bool {
  every at, verdict in judged {
    amount_at(reports, at) is some(amount) and verdict.parts.add_up_to(amount)
  }
}

spec fn amount_at(reports: [Report], at: Position) -> Money? {
  report = try reports.get(at.report)
  receipt = try report.receipts.get(at.receipt)
  receipt.lines.get(at.line)?.amount
}

fn judge_lines(policy: Policy, reports: [Report]) -> Judged {
  claim lines_add_up(result, reports)

  turns = turns_for(policy, reports)
  var ledger = Ledger(), excused: Excused = Tally.new(), judged: Judged = Map()
  for index, turn in turns {
    charge = turn.rank.charge
    if index > 0 and turns[index - 1].rank.charge != charge { excused = Tally.new() }

    receipt = reports[turn.at.report].receipts[turn.at.receipt]
    evidence = receipt.evidence
    line = receipt.lines[turn.at.line]
    shares = ledger.spend(charge, line.amount)
    case = Case { description: line.description, charge, evidence, demands: turn.demands, excused }
    judged[turn.at] = judge_line(policy, case, shares)
    for share in shares { excuse(edit excused, policy, charge, evidence, share) }
  }

  judged
}

fn report_verdict(reports: [Report], report_at: Size, judged: Judged) -> ReportVerdict {
  proved require report_at < reports.size, lines_add_up(judged, reports)

  claim result.accounts_for(reports[report_at])

  report = reports[report_at]
  receipts =
    List.filled_by(report.receipts.size, at => receipt_verdict(reports, report_at, at, judged))
  var parts = Parts {}
  for receipt in receipts { parts = parts.plus(receipt.parts) }
  ReportVerdict { employee: report.employee, parts, receipts }
}

fn receipt_verdict(
  reports: [Report],
  report_at: Size,
  receipt_at: Size,
  judged: Judged,
) -> ReceiptVerdict {
  proved require report_at < reports.size, receipt_at < reports[report_at].receipts.size
  proved require lines_add_up(judged, reports)

  claim result.accounts_for(reports[report_at].receipts[receipt_at])

  receipt = reports[report_at].receipts[receipt_at]
  var lines = List<LineVerdict>(), parts = Parts {}
  for at in 0..receipt.lines.size {
    invariant parts.add_up_to(receipt.lines[..at].sum(done => done.amount))

    verdict = judged.get(Position { report: report_at, receipt: receipt_at, line: at })
      else panic("every line has had its turn")
    parts = parts.plus(verdict.parts)
    lines.push(verdict)
  }

  ReceiptVerdict {
    id: receipt.id,
    date: receipt.date,
    merchant: receipt.merchant,
    total: receipt.total,
    parts,
    lines,
  }
}
