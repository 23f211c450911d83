// The library's entry: judges expense reports against a policy.
import json { Json }
import time { Date }
import ./charges { charge_for }
import ./ledger { Ledger }
import ./money { Money, Parts }
import ./names { Name, merchant_key }
import ./policy { Policy }
import ./purchases { Purchases }
import ./report { Line, Receipt, Report }
import ./validation { validate }
import ./verdicts { Case, LineVerdict, judge_line }

// The receipts are in the order that they were judged: by date, merchant and city.
pub data ReportVerdict { employee: Name, parts: Parts, receipts: List<ReceiptVerdict> }

pub data ReceiptVerdict {
  id: Text,
  date: Date,
  merchant: Text,
  total: Money,
  parts: Parts,
  lines: List<LineVerdict>,
}

pub ReportVerdict is Json

// Returns a verdict for each report. They're judged together, since a meal in one counts against
// the limits in another, so pass every report that covers the same days, oldest first.
pub fn judge(policy: Policy, reports: [Report]) -> List<ReportVerdict> {
  claim if succeeds {
    result.size == reports.size and every at, report in reports { result[at].accounts_for(report) }
  }

  validate(policy, reports)
  purchases = join_purchases(policy, reports)
  var ledger = Ledger(), verdicts = List<ReportVerdict>()
  for report in reports {
    verdicts.push(judge_report(policy, purchases, edit ledger, report))
  }

  verdicts
}

// Every receipt comes back, with each cent of it and of its lines allowed, refused or pending.
pub spec fn ReportVerdict.accounts_for(self, report: Report) -> Bool {
  @receipts.size == report.receipts.size and every receipt in report.receipts {
    any verdict in @receipts { verdict.accounts_for(receipt) }
  }
}

pub spec fn ReceiptVerdict.accounts_for(self, receipt: Receipt) -> Bool {
  @id == receipt.id
    and @parts.add_up_to(receipt.total)
    and @lines.size == receipt.lines.size
    and every at, line in receipt.lines { @lines[at].parts.add_up_to(line.amount) }
}

fn join_purchases(policy: Policy, reports: [Report]) -> Purchases {
  var purchases = Purchases()
  for report in reports {
    for receipt in report.receipts {
      for line in receipt.lines {
        charge = charge_for(policy, report.employee, receipt, line)
        purchases.add(report.employee, charge, line.amount)
      }
    }
  }

  purchases
}

fn judge_report(
  policy: Policy,
  purchases: Purchases,
  edit ledger: Ledger,
  report: Report,
) -> ReportVerdict {
  claim result.accounts_for(report)

  // This brings the pieces of a purchase together, so none can get to a limit ahead of its turn.
  in_turn = report.receipts.sorted_by(
    receipt => (receipt.date, merchant_key(receipt.merchant), receipt.city)
  )

  var receipts = List<ReceiptVerdict>(), parts = Parts {}
  for receipt in in_turn {
    verdict = judge_receipt(policy, purchases, edit ledger, report.employee, receipt)
    parts = parts.plus(verdict.parts)
    receipts.push(verdict)
  }

  ReportVerdict { employee: report.employee, parts, receipts }
}

fn judge_receipt(
  policy: Policy,
  purchases: Purchases,
  edit ledger: Ledger,
  payer: Name,
  receipt: Receipt,
) -> ReceiptVerdict {
  claim result.accounts_for(receipt)

  var lines = List<LineVerdict>(), parts = Parts {}
  for at, line in receipt.lines {
    invariant parts.add_up_to(receipt.lines[..at].sum(done => done.amount))

    charge = charge_for(policy, payer, receipt, line)
    shares = ledger.spend(charge, line.amount)
    demands = purchases.demands(policy, payer, charge)
    case = Case { description: line.description, charge, evidence: receipt.evidence, demands }
    verdict = judge_line(policy, case, shares)
    parts = parts.plus(verdict.parts)
    lines.push(verdict)
  }

  ReceiptVerdict {
    id: receipt.id,
    date: receipt.date,
    merchant: receipt.merchant,
    total: receipt.total,
    parts,
    lines,
  }
}
