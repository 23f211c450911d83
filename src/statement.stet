// Writes verdicts and payslips for a person to read.
import printf
import ../expenses { ReceiptVerdict, ReportVerdict }
import ./accounts { Payslip }
import ./money { Parts }
import ./policy { Limit }
import ./verdicts { Finding, LineVerdict }

pub fn statement(reports: [ReportVerdict]) -> Text {
  var rows = List<Text>()
  for report in reports {
    if not rows.is_empty() { rows.push("") }
    rows.push("{report.employee}: {describe_parts(report.parts)}")
    for receipt in report.receipts { add_receipt(edit rows, receipt) }
  }

  printable(rows)
}

pub fn pay_statement(payslips: [Payslip]) -> Text {
  var rows = List<Text>()
  for slip in payslips {
    if not rows.is_empty() { rows.push("") }
    rows.push("{slip.employee}: pay {slip.pay}, owes {slip.owes}")
    for listed in slip.receipts {
      add_receipt(edit rows, listed.verdict.value, ", {listed.allowed_before} allowed before")
    }
  }

  printable(rows)
}

// A line break in a description could otherwise forge a verdict.
fn printable(rows: [Text]) -> Text {
  rows.map(row => "{printf.replace_control_chars(row)}\n").join("")
}

fn add_receipt(edit rows: List<Text>, receipt: ReceiptVerdict, remark: Str = "") {
  heading = "{receipt.id} {receipt.date} {receipt.merchant} {receipt.total}"
  rows.push("  {heading}: {describe_parts(receipt.parts)}{remark}")
  for line in receipt.lines { add_line(edit rows, line) }
}

fn describe_parts(parts: Parts) -> Text {
  "{parts.allowed} allowed, {parts.refused} refused, {parts.pending} pending"
}

fn add_line(edit rows: List<Text>, line: LineVerdict) {
  subject = "{line.description} ({line.category})"
  rows.push("    {subject.trim()} {line.amount}: {line.verdict.label} [{line.clauses.join(", ")}]")
  if line.shares.size > 1 {
    for share in line.shares {
      rows.push("      {share.amount} for {share.person} on {share.day}")
    }
  }

  for finding in line.findings {
    remedy: Text = if finding.cleared_by() is some(evidence) {
      "needs {evidence}"
    } else {
      "nothing clears it"
    }

    rows.push("      [{finding.clause()}] {explain(finding)}: {remedy}")
  }
}

fn explain(finding: Finding) -> Text {
  match finding {
    :forbidden(ban) => "{ban.category} is forbidden"
    :over_limit(overage) => {
      limit = describe_limit(overage.limit)
      var text = "{overage.person} is {overage.excess} over {limit} on {overage.day}"
      if overage.already_spent > 0 { text += ", with {overage.already_spent} already spent" }
      text
    }
    :awaiting_evidence(demand) =>
      "the purchase comes to {demand.purchase_total}, which is above {demand.threshold.above}"
    :no_cent_to_spare(full) =>
      "an odd cent could take {full.person} over {describe_limit(full.limit)} on {full.day}"
    :duplicate(duplicate) =>
      "{duplicate.also_claimed_by} also claims {duplicate.amount} for this meal"
  }
}

fn describe_limit(limit: Limit) -> Text { "{limit.amount} a {limit.per.name}" }
