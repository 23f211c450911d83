// What one employee has handed in and been paid, and how a pay run settles the two.
import format { Flat }
import json { Json }
import ../expenses { ReceiptVerdict, ReportVerdict }
import ./money { Money }
import ./names { Name, merchant_key, name_key }
import ./refusals { Problem }
import ./report { Receipt, Report }

// The receipts are in the order that they first came. Among pieces of a purchase that differ only
// in their amounts, that leaves an excess on the newest.
pub data Account { employee: Name, paid: Money, owes: Money, receipts: List<Entry> }

// `allowed` is what the last recorded run allowed. `replaced` has the receipt's earlier versions.
pub data Entry { allowed: Money, receipt: Receipt, replaced: List<Receipt> = [] }

// What a run means for one employee.
pub data Payslip { employee: Name, pay: Money, owes: Money, receipts: List<ListedReceipt> }

// `allowed_before` is 0 for a receipt that's new.
pub data ListedReceipt { verdict: Flat<ReceiptVerdict>, allowed_before: Money }

pub Payslip is Json

// An employee, and the key of one of their ids.
pub type ReceiptKey = (Name, Text)

pub fn receipt_key(employee: Name, id: Str) -> ReceiptKey { (employee, name_key(id)) }

spec fn version(receipt: Receipt) -> Receipt { Receipt { ..receipt, id: "" } }

spec fn Entry.has_replaced(self, receipt: Receipt) -> Bool {
  any earlier in @replaced { version(earlier) == version(receipt) }
}

// The entry remembers every version that it had, and has undone no correction or withdrawal.
spec fn Entry.follows(self, before: Entry) -> Bool {
  is_unchanged = version(@receipt) == version(before.receipt)
  (every earlier in before.replaced { @replaced.has(earlier) })
    and (is_unchanged or @has_replaced(before.receipt))
    and (is_unchanged
      or @receipt.lines.is_empty()
      or not (before.receipt.lines.is_empty() or before.has_replaced(@receipt)))
}

pub spec fn Account.follows(self, before: Account) -> Bool {
  before.receipts.size <= @receipts.size
    and every at, entry in before.receipts { @receipts[at].follows(entry) }
}

pub spec fn Account.has_versions_of(self, other: Account) -> Bool {
  @receipts.size == other.receipts.size and every at, entry in @receipts {
    entry.receipt == other.receipts[at].receipt and entry.replaced == other.receipts[at].replaced
  }
}

// Adds a receipt or, if its id already has a place, makes it the latest version there.
pub fn Account.put(edit self, place: Size?, receipt: Receipt) fails Problem {
  claim @employee == old @employee and @paid == old @paid
  claim every before: Account {
    if (old self).follows(before) { @follows(before) }
  }

  if place is some(at) {
    @receipts[at].replace(receipt)
  } else {
    @receipts.push(Entry { allowed: 0, receipt })
  }
}

fn Entry.replace(edit self, given: Receipt) fails Problem {
  claim if succeeds { @receipt == given }
  claim every before: Entry {
    if (old self).follows(before) { @follows(before) }
  }

  kept = @receipt
  if not given.is_withdrawal() {
    if kept.is_withdrawal() { fail Problem.withdrawn_id }
    if @replaced.any(earlier => is_same_version(earlier, given)) { fail Problem.replaced_version }
  }

  // If an id was reused, replacing its receipt would take back what was rightly paid for another.
  if kept.date != given.date or merchant_key(kept.merchant) != merchant_key(given.merchant) {
    fail Problem.reused_id(kept.date, kept.merchant)
  }

  if not is_same_version(kept, given) { @replaced.push(kept) }
  @receipt = given
}

// Their ids are known to match, and it doesn't matter how those are spelled.
fn is_same_version(a: Receipt, b: Receipt) -> Bool { Receipt { ..a, id: b.id } == b }

pub fn Account.report(self) -> Report {
  Report { employee: @employee, receipts: @receipts.map(entry => entry.receipt) }
}

// Whether it could have been left by `settle`.
pub fn Account.is_sound(self) -> Bool {
  var left = @paid - @owes, ids = Set<Text>()
  for entry in @receipts {
    left = left.checked_sub(entry.allowed) else return false
    if not ids.add(name_key(entry.receipt.id)) { return false }
  }

  left == 0
}

pub spec fn Account.agrees_with(self, verdict: ReportVerdict) -> Bool {
  every at, entry in @receipts { verdict.receipts.get(at)?.parts.allowed == entry.allowed }
}

pub spec fn Account.is_settled(self, verdict: ReportVerdict, paid_before: Money) -> Bool {
  allowed = verdict.parts.allowed

  // What's been paid, less what's owed, is what's allowed. No payment is forgotten, and a new one
  // never takes the total past what's allowed, so no cent is paid twice.
  @paid - @owes == allowed and @paid == max(paid_before, allowed) and @agrees_with(verdict)
}

// Pays what's due by the verdict on this account's report.
pub fn Account.settle(edit self, verdict: ReportVerdict, handed_in: Set<ReceiptKey>) -> Payslip {
  claim @is_settled(verdict, old @paid) and @report() == (old self).report()
  claim result.employee == @employee and result.pay == @paid - old @paid and result.owes == @owes
  claim @has_versions_of(old self)

  var listed = List<ListedReceipt>()
  for at, edit entry in @receipts {
    judged = verdict.receipts[at]
    if judged.parts.allowed != entry.allowed or handed_in.has(receipt_key(@employee, judged.id)) {
      listed.push(ListedReceipt { verdict: Flat(judged), allowed_before: entry.allowed })
    }

    entry.allowed = judged.parts.allowed
  }

  listed.sort_by(receipt => (receipt.verdict.value.date, name_key(receipt.verdict.value.id)))
  pay = max(verdict.parts.allowed - @paid, 0)
  @paid += pay
  @owes = @paid - verdict.parts.allowed
  Payslip { employee: @employee, pay, owes: @owes, receipts: listed }
}

pub fn Payslip.is_blank(self) -> Bool { @pay == 0 and @owes == 0 and @receipts.is_empty() }
