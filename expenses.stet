// The library's entry: judges expense reports against a policy, and keeps books of what's paid.
pub module

import json { Json }
import time { Date }
import ./src/accounts
import ./src/books
import ./src/duplicates
import ./src/judging { Judged, is_due, judge_lines, lines_add_up }
import ./src/money
import ./src/names
import ./src/policy
import ./src/positions { Position }
import ./src/purchases
import ./src/refusals
import ./src/report
import ./src/turns { Turn, turns_for }
import ./src/validation { validate }
import ./src/verdicts

pub type Amount = money.Amount
pub type Money = money.Money
pub type Parts = money.Parts
pub type City = names.City
pub type Name = names.Name

// What a caller hands in.
pub type Ban = policy.Ban
pub type Clause = policy.Clause
pub type Duplicates = policy.Duplicates
pub type Employee = policy.Employee
pub type Evidence = policy.Evidence
pub type Limit = policy.Limit
pub type Period = policy.Period
pub type Policy = policy.Policy
pub type Rules = policy.Rules
pub type Threshold = policy.Threshold
pub type Unlisted = policy.Unlisted
pub type Line = report.Line
pub type Receipt = report.Receipt
pub type Report = report.Report
pub type Stay = report.Stay

// What comes back.
pub type Duplicate = duplicates.Duplicate
pub type InvalidPolicy = policy.InvalidPolicy
pub type Demand = purchases.Demand
pub type InvalidReport = refusals.InvalidReport
pub type Problem = refusals.Problem
pub type Finding = verdicts.Finding
pub type FullLimit = verdicts.FullLimit
pub type JudgedShare = verdicts.JudgedShare
pub type LineVerdict = verdicts.LineVerdict
pub type Overage = verdicts.Overage
pub type Verdict = verdicts.Verdict

// Pay runs.
pub type ListedReceipt = accounts.ListedReceipt
pub type Payslip = accounts.Payslip
pub type Books = books.Books
pub type DamagedBooks = books.DamagedBooks
pub type Payment = books.Payment
pub type RefusedRun = refusals.RefusedRun
pub type Run = books.Run
pub type RunName = books.RunName

pub data ReportVerdict { employee: Name, parts: Parts, receipts: List<ReceiptVerdict> }

pub data ReceiptVerdict {
  id: Text,
  date: Date,
  merchant: Text,
  total: Money,
  parts: Parts,
  lines: List<LineVerdict>,
}

pub ReportVerdict is Json

// Returns verdicts in the order of the reports, their receipts and their lines. A meal in one
// report counts against the limits in another, so pass every report that covers the same days.
pub fn judge(policy: Policy, reports: [Report]) -> List<ReportVerdict> fails InvalidReport {
  claim if succeeds {
    result.size == reports.size and every at, report in reports { result[at].accounts_for(report) }
  }

  // Every line is paid just what it's owed, after the lines of all the reports that go before it.
  claim if succeeds {
    follows_turns(result, policy.rules, turns_for(policy, reports))
  }

  validate(policy, reports)
  judged = judge_lines(policy, reports)
  List.filled_by(reports.size, at => report_verdict(reports, at, judged))
}

internal spec fn verdict_at(verdicts: [ReportVerdict], at: Position) -> LineVerdict? {
  report = try verdicts.get(at.report)
  receipt = try report.receipts.get(at.receipt)
  receipt.lines.get(at.line)
}

internal spec fn follows_turns(verdicts: [ReportVerdict], rules: Rules, turns: [Turn]) -> Bool {
  every index, turn in turns {
    verdict_at(verdicts, turn.at) is some(verdict)
      and is_due(verdict, rules, turns, turns[..index], turn)
  }
}

// Every receipt comes back, with each cent of it and of its lines allowed, refused or pending.
// A receipt's parts are those of its lines, and a report's are those of its receipts.
internal spec fn ReportVerdict.accounts_for(self, report: Report) -> Bool {
  @employee == report.employee
    and @parts.is_sum_of(@receipts.map(receipt => receipt.parts))
    and @receipts.size == report.receipts.size
    and every at, receipt in report.receipts { @receipts[at].accounts_for(receipt) }
}

internal spec fn ReceiptVerdict.accounts_for(self, receipt: Receipt) -> Bool {
  @id == receipt.id
    and @total == receipt.total
    and @parts.add_up_to(receipt.total)
    and @parts.is_sum_of(@lines.map(line => line.parts))
    and @lines.size == receipt.lines.size
    and every at, line in receipt.lines { @lines[at].parts.add_up_to(line.amount) }
}

fn report_verdict(reports: [Report], report_at: Size, judged: Judged) -> ReportVerdict {
  proved require report_at < reports.size, lines_add_up(judged, reports)

  claim result.accounts_for(reports[report_at])
  claim every at: Position {
    if at.report == report_at and at.is_in(reports) {
      judged.get(at) == result.receipts[at.receipt].lines[at.line]
    }
  }

  report = reports[report_at]
  receipts =
    List.filled_by(report.receipts.size, at => receipt_verdict(reports, report_at, at, judged))
  var parts = Parts {}
  for at, receipt in receipts {
    invariant parts.is_sum_of(receipts[..at].map(done => done.parts))

    parts = parts.plus(receipt.parts)
  }

  ReportVerdict { employee: report.employee, parts, receipts }
}

fn receipt_verdict(
  reports: [Report],
  report_at: Size,
  receipt_at: Size,
  judged: Judged,
) -> ReceiptVerdict {
  proved require report_at < reports.size, receipt_at < reports[report_at].receipts.size
  proved require lines_add_up(judged, reports)

  claim result.accounts_for(reports[report_at].receipts[receipt_at])
  claim every at: Position {
    if at.report == report_at and at.receipt == receipt_at and at.is_in(reports) {
      judged.get(at) == result.lines[at.line]
    }
  }

  receipt = reports[report_at].receipts[receipt_at]
  var lines = List<LineVerdict>(), parts = Parts {}
  for at in 0..receipt.lines.size {
    invariant every line in 0..at {
      judged.get(Position { report: report_at, receipt: receipt_at, line }) == lines[line]
    }

    verdict = judged.get(Position { report: report_at, receipt: receipt_at, line: at })
      else panic("every line has had its turn")
    parts = parts.plus(verdict.parts)
    lines.push(verdict)
  }

  ReceiptVerdict {
    id: receipt.id,
    date: receipt.date,
    merchant: receipt.merchant,
    total: receipt.total,
    parts,
    lines,
  }
}
