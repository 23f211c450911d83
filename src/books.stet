// Remembers what was handed in and what was paid, so that each run pays only what's still due.
part books/damage, books/saving

import crc
import json { Json, RawJson }
import ../expenses { ReportVerdict, judge }
import ./accounts { Account, Payslip, keep_places, paid_at, paid_to }
import ./handing_in { hand_in, undo_nothing }
import ./money { Amount, Money }
import ./names { Name, name_key }
import ./policy { Policy }
import ./refusals { InvalidReport, RefusedRun }
import ./report { ReceiptKey, Report }
import ./validation { validate }

pub type RunName = Text where not name_key(it).is_empty(), "can't be blank"

pub data Run { name: RunName, payments: List<Payment> }
pub data Payment { employee: Name, amount: Money }

pub type Books { pub readonly runs: List<Run>, accounts: List<Account> }

pub fn Books.new() -> Books { Books { runs: [], accounts: [] } }

// Everyone's latest receipts, with one report for each employee.
pub fn Books.reports(self) -> List<Report> { reports_of(@accounts) }

fn reports_of(accounts: [Account]) -> List<Report> { accounts.map(account => account.report()) }

// Returns what `pay` would, and records nothing.
pub fn Books.preview(
  self,
  policy: Policy,
  reports: [Report],
  rejudge: Bool = false,
) -> List<Payslip> fails InvalidReport | RefusedRun {
  @settled(policy, reports, rejudge).payslips
}

// Records the reports' receipts, and the payments that are now due. If it fails, it records
// nothing. `rejudge` accepts a policy that changes what's allowed of a receipt in the books, or
// that makes one invalid which the reports replace or withdraw.
pub fn Books.pay(
  edit self,
  name: RunName,
  policy: Policy,
  reports: [Report],
  rejudge: Bool = false,
) -> List<Payslip> fails InvalidReport | RefusedRun {
  claim if fails { identical(self, old self) }
  claim if succeeds {
    @runs.size == (old @runs).size + 1 and @runs[@runs.size - 1].name == old name
  }

  // Every account is settled by one check of all the receipts that are now in the books.
  claim if succeeds {
    judge(policy, @reports()) returns verdicts and are_settled(@accounts, verdicts, old @accounts)
  }

  claim if succeeds { tell_of(result, old @accounts, @accounts) }
  claim if succeeds { undo_nothing(@accounts, old @accounts) }

  // Without `rejudge`, the policy takes every receipt that was there, and allows the same of each.
  claim if succeeds and not rejudge {
    judge(policy, (old self).reports()) returns verdicts and agree(old @accounts, verdicts)
  }

  if @runs.first_where(run => name_key(run.name) == name_key(name)) is some(used) {
    fail RefusedRun.name_is_used(used.name)
  }

  Settlement { accounts, payslips } = @settled(policy, reports, rejudge)
  payments = payslips
    .filter(slip => slip.pay > 0)
    .map(slip => Payment { employee: slip.employee, amount: slip.pay })
  @accounts = accounts
  @runs.push(Run { name, payments })
  payslips
}

spec fn are_settled(accounts: [Account], verdicts: [ReportVerdict], before: [Account]) -> Bool {
  keep_places(accounts, before)
    and verdicts.size == accounts.size
    and every at, account in accounts { account.is_settled(verdicts[at], paid_at(before, at)) }
}

spec fn agree(accounts: [Account], verdicts: [ReportVerdict]) -> Bool {
  verdicts.size == accounts.size
    and every at, account in accounts { account.agrees_with(verdicts[at]) }
}

// The payslips show each employee just what their account gained, and what it now owes.
spec fn tell_of(payslips: [Payslip], before: [Account], after: [Account]) -> Bool {
  every employee: Name {
    payslips.sum(slip => if slip.employee == employee { slip.pay.units } else { 0 })
        == paid_to(employee, after) - paid_to(employee, before)
      and payslips.sum(slip => if slip.employee == employee { slip.owes.units } else { 0 })
        == after.sum(account => if account.employee == employee { account.owes.units } else { 0 })
  }
}

data Settlement { accounts: List<Account>, payslips: List<Payslip> }

fn Books.settled(self, policy: Policy, reports: [Report], rejudge: Bool) -> Settlement {
  claim if succeeds {
    judge(policy, reports_of(result.accounts)) returns verdicts
      and are_settled(result.accounts, verdicts, @accounts)
  }

  claim if succeeds { tell_of(result.payslips, @accounts, result.accounts) }
  claim if succeeds { undo_nothing(result.accounts, @accounts) }
  claim if succeeds and not rejudge {
    judge(policy, @reports()) returns verdicts and agree(@accounts, verdicts)
  }

  if not rejudge { @check_policy(policy) }
  validate(policy, reports)
  var accounts = copy @accounts
  handed_in = hand_in(edit accounts, reports)
  verdicts = judge_accounts(policy, accounts)
  payslips = settle_all(edit accounts, verdicts, handed_in)
  Settlement { accounts, payslips }
}

fn settle_all(
  edit accounts: [Account],
  verdicts: [ReportVerdict],
  handed_in: Set<ReceiptKey>,
) -> List<Payslip> {
  require verdicts.size == accounts.size

  claim are_settled(accounts, verdicts, old accounts) and tell_of(result, old accounts, accounts)
  claim reports_of(accounts) == reports_of(old accounts)
  claim every at, account in accounts { account.has_versions_of((old accounts)[at]) }

  var payslips = List<Payslip>()
  for at, edit account in accounts { payslips.push(account.settle(verdicts[at], handed_in)) }
  payslips.retain(slip => not slip.is_blank())
  payslips.sort_by(slip => slip.employee)
  payslips
}

// The books are judged by themselves, so that a new report is never taken for a change of policy,
// and can't hide one.
fn Books.check_policy(self, policy: Policy) {
  claim if succeeds {
    judge(policy, @reports()) returns verdicts and agree(@accounts, verdicts)
  }

  verdicts = judge_accounts(policy, @accounts)
  for at, account in @accounts {
    for place, entry in account.receipts {
      now = verdicts[at].receipts[place].parts.allowed
      if now != entry.allowed {
        fail RefusedRun.changed_by_policy(account.employee, entry.receipt.id, entry.allowed, now)
      }
    }
  }
}

fn judge_accounts(policy: Policy, accounts: [Account]) -> List<ReportVerdict> {
  judge(policy, reports_of(accounts)) catch e {
    account = accounts[e.report]
    receipt = e.receipt else account.receipts.first()?.receipt.id
    fail RefusedRun.invalid_books(account.employee, receipt, e.problem)
  }
}
