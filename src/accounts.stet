// What one employee has handed in and been paid, and how a pay run settles the two.
import format { Flat }
import json { Json }
import ../expenses { ReceiptVerdict, ReportVerdict }
import ./money { Money }
import ./names { Name, name_key }
import ./report { Receipt, ReceiptKey, Report, receipt_key }

// The receipts are in the order that they first came. Among pieces of a purchase that differ only
// in their amounts, that leaves an excess on the newest.
pub data Account { employee: Name, paid: Money, owes: Money, receipts: List<Entry> }

// `allowed` is what the last recorded run allowed. `replaced` has the receipt's earlier versions.
pub data Entry { allowed: Money, receipt: Receipt, replaced: List<Receipt> = [] }

// What a run means for one employee.
pub data Payslip { employee: Name, pay: Money, owes: Money, receipts: List<ListedReceipt> }

// `allowed_before` is 0 for a receipt that's new.
pub data ListedReceipt { verdict: Flat<ReceiptVerdict>, allowed_before: Money }

pub Payslip is Json

pub fn Account.report(self) -> Report {
  Report { employee: @employee, receipts: @receipts.map(entry => entry.receipt) }
}

pub fn reports_of(accounts: [Account]) -> List<Report> { accounts.map(account => account.report()) }

// Pays what's due by the verdict on this account's report.
pub fn Account.settle(edit self, verdict: ReportVerdict, handed_in: Set<ReceiptKey>) -> Payslip {
  claim @is_settled(verdict, old @paid) and @report() == (old self).report()
  claim result.employee == @employee and result.pay == @paid - old @paid and result.owes == @owes
  claim @has_versions_of(old self)

  var listed = List<ListedReceipt>()
  for at, edit entry in @receipts {
    judged = verdict.receipts[at]
    if judged.parts.allowed != entry.allowed or handed_in.has(receipt_key(@employee, judged.id)) {
      listed.push(ListedReceipt { verdict: Flat(judged), allowed_before: entry.allowed })
    }

    entry.allowed = judged.parts.allowed
  }

  listed.sort_by(receipt => (receipt.verdict.value.date, name_key(receipt.verdict.value.id)))
  pay = max(verdict.parts.allowed - @paid, 0)
  @paid += pay
  @owes = @paid - verdict.parts.allowed
  Payslip { employee: @employee, pay, owes: @owes, receipts: listed }
}

pub fn Payslip.is_blank(self) -> Bool { @pay == 0 and @owes == 0 and @receipts.is_empty() }

pub spec fn Account.agrees_with(self, verdict: ReportVerdict) -> Bool {
  every at, entry in @receipts { verdict.receipts.get(at)?.parts.allowed == entry.allowed }
}

pub spec fn Account.is_settled(self, verdict: ReportVerdict, paid_before: Money) -> Bool {
  allowed = verdict.parts.allowed

  // What's been paid, less what's owed, is what's allowed. No payment is forgotten, and a new one
  // never takes the total past what's allowed, so no cent is paid twice.
  @paid - @owes == allowed and @paid == max(paid_before, allowed) and @agrees_with(verdict)
}

pub spec fn Account.has_versions_of(self, other: Account) -> Bool {
  @receipts.size == other.receipts.size and every at, entry in @receipts {
    entry.receipt == other.receipts[at].receipt and entry.replaced == other.receipts[at].replaced
  }
}

pub spec fn paid_at(accounts: [Account], at: Int) -> Money { accounts.get(at)?.paid else 0 }

pub spec fn paid_to(employee: Name, accounts: [Account]) -> Int {
  accounts.sum(account => if account.employee == employee { account.paid.units } else { 0 })
}

pub spec fn keep_places(accounts: [Account], before: [Account]) -> Bool {
  before.size <= accounts.size
    and every at, account in before { accounts[at].employee == account.employee }
}
