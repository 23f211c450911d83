// Where a line or a receipt is in a list of reports. Each count starts at 0.
import ./report { Report }

pub data Position { report: Size, receipt: Size, line: Size }

pub spec fn Position.is_in(self, reports: [Report]) -> Bool {
  @report < reports.size
    and @receipt < reports[@report].receipts.size
    and @line < reports[@report].receipts[@receipt].lines.size
}

Position is Ordered

pub data ReceiptAt { report: Size, receipt: Size }

pub fn Position.receipt_at(self) -> ReceiptAt { ReceiptAt { report: @report, receipt: @receipt } }
