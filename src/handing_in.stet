// Puts a run's receipts in the accounts, where one that's handed in again replaces the old one.
import ./accounts { Account, Entry, keep_places, paid_at, paid_to }
import ./names { Name, merchant_key }
import ./refusals { InvalidReport, Problem }
import ./report { Receipt, ReceiptKey, Report, receipt_key }

// Puts each receipt in its employee's account, in place of any that has its id. Returns their keys.
pub fn hand_in(edit accounts: List<Account>, reports: [Report]) -> Set<ReceiptKey> {
  claim carry_on(accounts, old accounts)
  claim if succeeds { undo_nothing(accounts, old accounts) }
  claim every employee: Name {
    paid_to(employee, accounts) == paid_to(employee, old accounts)
  }

  var account_at = Map<Name, Size>(), entry_at = Map<ReceiptKey, Size>()
  for at, account in accounts {
    account_at[account.employee] = at
    for place, entry in account.receipts {
      entry_at[receipt_key(account.employee, entry.receipt.id)] = place
    }
  }

  var handed_in = Set<ReceiptKey>()
  for report_at, report in reports {
    if report.receipts.is_empty() { continue }
    if not account_at.has(report.employee) {
      account_at[report.employee] = accounts.size
      accounts.push(Account { employee: report.employee, paid: 0, owes: 0, receipts: [] })
    }

    for receipt in report.receipts {
      key = receipt_key(report.employee, receipt.id)
      put(edit accounts[account_at[report.employee]], entry_at.get(key), receipt) catch problem {
        fail InvalidReport { report: report_at, receipt: receipt.id, problem }
      }

      handed_in.add(key)
    }
  }

  handed_in
}

// Adds a receipt or, if its id already has a place, makes it the latest version there.
fn put(edit account: Account, place: Size?, receipt: Receipt) fails Problem {
  claim account.employee == old account.employee and account.paid == old account.paid
  claim every before: Account {
    if account_follows(old account, before) { account_follows(account, before) }
  }

  if place is some(at) {
    replace_receipt(edit account.receipts[at], receipt)
  } else {
    account.receipts.push(Entry { allowed: 0, receipt })
  }
}

fn replace_receipt(edit entry: Entry, given: Receipt) fails Problem {
  claim if succeeds { entry.receipt == given }
  claim every before: Entry {
    if entry_follows(old entry, before) { entry_follows(entry, before) }
  }

  kept = entry.receipt
  if not given.is_withdrawal() {
    if kept.is_withdrawal() { fail Problem.withdrawn_id }
    if entry.replaced.any(earlier => is_same_version(earlier, given)) {
      fail Problem.replaced_version
    }
  }

  // If an id was reused, replacing its receipt would take back what was rightly paid for another.
  if kept.date != given.date or merchant_key(kept.merchant) != merchant_key(given.merchant) {
    fail Problem.reused_id(kept.date, kept.merchant)
  }

  if not is_same_version(kept, given) { entry.replaced.push(kept) }
  entry.receipt = given
}

// Their ids are known to match, and it doesn't matter how those are spelled.
fn is_same_version(a: Receipt, b: Receipt) -> Bool { Receipt { ..a, id: b.id } == b }

// Each account keeps its place, its employee and what it was paid. Any new one has been paid
// nothing.
spec fn carry_on(accounts: [Account], before: [Account]) -> Bool {
  keep_places(accounts, before)
    and every at, account in accounts { account.paid == paid_at(before, at) }
}

// No receipt has gone back to a version that was replaced, or come back from being withdrawn.
pub spec fn undo_nothing(accounts: [Account], before: [Account]) -> Bool {
  before.size <= accounts.size
    and every at, account in before { account_follows(accounts[at], account) }
}

spec fn account_follows(account: Account, before: Account) -> Bool {
  before.receipts.size <= account.receipts.size
    and every at, entry in before.receipts { entry_follows(account.receipts[at], entry) }
}

// The entry remembers every version that it had, and has undone no correction or withdrawal.
spec fn entry_follows(entry: Entry, before: Entry) -> Bool {
  is_unchanged = version(entry.receipt) == version(before.receipt)
  (every earlier in before.replaced { entry.replaced.has(earlier) })
    and (is_unchanged or has_replaced(entry, before.receipt))
    and (is_unchanged
      or entry.receipt.lines.is_empty()
      or not (before.receipt.lines.is_empty() or has_replaced(before, entry.receipt)))
}

spec fn has_replaced(entry: Entry, receipt: Receipt) -> Bool {
  any earlier in entry.replaced { version(earlier) == version(receipt) }
}

spec fn version(receipt: Receipt) -> Receipt { Receipt { ..receipt, id: "" } }
