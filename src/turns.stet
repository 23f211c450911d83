// Decides the order in which lines use up the limits that they share.
import ./charges { Charge, charge_for }
import ./names { Name }
import ./policy { Policy }
import ./purchases { Demand, Purchases }
import ./report { Report }

pub data Position { report: Size, receipt: Size, line: Size }

// Turns are sorted by these fields, in this order. Where a line is listed comes last, and only
// decides between lines that are alike in all but their amounts. Otherwise a piece of a purchase
// could be split off and moved to the front.
pub data Rank {
  charge: Charge,
  is_waiting: Bool,
  // This is minus the evidence's size, so that handing more in never sends a line further back.
  evidence_rank: Int,
  evidence_names: List<Text>,
  payer: Name,
}

Rank is Ordered

pub data Turn { at: Position, rank: Rank, demands: List<Demand> }

// Returns one turn for each line of the reports.
pub fn turns_for(policy: Policy, reports: [Report]) -> List<Turn> {
  var purchases = Purchases(), charges = List<(Position, Charge)>()
  for report_at, report in reports {
    for receipt_at, receipt in report.receipts {
      for line_at, line in receipt.lines {
        charge = charge_for(policy, report.employee, receipt, line)
        purchases.add(report.employee, charge, line.amount)
        charges.push((Position { report: report_at, receipt: receipt_at, line: line_at }, charge))
      }
    }
  }

  var turns = List<Turn>()
  for (at, charge) in take charges {
    payer = reports[at.report].employee
    evidence = Set.of(reports[at.report].receipts[at.receipt].evidence)
    evidence_names = evidence.map(given => "{given}").sorted()
    demands = purchases.demands(policy, payer, charge)
    is_waiting = demands.any(demand => not evidence.has(demand.threshold.needs))
    rank = Rank { charge, is_waiting, evidence_rank: -evidence.size, evidence_names, payer }
    turns.push(Turn { at, rank, demands })
  }

  turns.sort_with((a, b) => a.rank < b.rank)
  turns
}
