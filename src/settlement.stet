// Works out a pay run: judges everyone's latest receipts together, and pays what's still due.
import ../expenses { ReportVerdict, judge }
import ./accounts { Account, Payslip, keep_places, paid_at, paid_to, reports_of }
import ./handing_in { hand_in, undo_nothing }
import ./names { Name }
import ./policy { Policy }
import ./refusals { RefusedRun }
import ./report { ReceiptKey, Report }
import ./validation { validate }

// The accounts after a run, and what it means for each employee.
pub data Settlement { accounts: List<Account>, payslips: List<Payslip> }

pub fn settle_run(
  before: [Account],
  policy: Policy,
  reports: [Report],
  rejudge: Bool,
) -> Settlement {
  claim if succeeds {
    judge(policy, reports_of(result.accounts)) returns verdicts
      and are_settled(result.accounts, verdicts, before)
  }

  claim if succeeds { tell_of(result.payslips, before, result.accounts) }
  claim if succeeds { undo_nothing(result.accounts, before) }
  claim if succeeds and not rejudge {
    judge(policy, reports_of(before)) returns verdicts and agree(before, verdicts)
  }

  if not rejudge { check_policy(before, policy) }
  validate(policy, reports)
  var accounts = copy before
  handed_in = hand_in(edit accounts, reports)
  verdicts = judge_accounts(policy, accounts)
  payslips = settle_all(edit accounts, verdicts, handed_in)
  Settlement { accounts, payslips }
}

fn settle_all(
  edit accounts: [Account],
  verdicts: [ReportVerdict],
  handed_in: Set<ReceiptKey>,
) -> List<Payslip> {
  require verdicts.size == accounts.size

  claim are_settled(accounts, verdicts, old accounts) and tell_of(result, old accounts, accounts)
  claim reports_of(accounts) == reports_of(old accounts)
  claim every at, account in accounts { account.has_versions_of((old accounts)[at]) }

  var payslips = List<Payslip>()
  for at, edit account in accounts { payslips.push(account.settle(verdicts[at], handed_in)) }
  payslips.retain(slip => not slip.is_blank())
  payslips.sort_by(slip => slip.employee)
  payslips
}

// The books are judged by themselves, so that a new report is never taken for a change of policy,
// and can't hide one.
fn check_policy(accounts: [Account], policy: Policy) {
  claim if succeeds {
    judge(policy, reports_of(accounts)) returns verdicts and agree(accounts, verdicts)
  }

  verdicts = judge_accounts(policy, accounts)
  for at, account in accounts {
    for place, entry in account.receipts {
      now = verdicts[at].receipts[place].parts.allowed
      if now != entry.allowed {
        fail RefusedRun.changed_by_policy(account.employee, entry.receipt.id, entry.allowed, now)
      }
    }
  }
}

fn judge_accounts(policy: Policy, accounts: [Account]) -> List<ReportVerdict> {
  judge(policy, reports_of(accounts)) catch e {
    account = accounts[e.report]
    receipt = e.receipt else account.receipts.first()?.receipt.id
    fail RefusedRun.invalid_books(account.employee, receipt, e.problem)
  }
}

pub spec fn are_settled(accounts: [Account], verdicts: [ReportVerdict], before: [Account]) -> Bool {
  keep_places(accounts, before)
    and verdicts.size == accounts.size
    and every at, account in accounts { account.is_settled(verdicts[at], paid_at(before, at)) }
}

pub spec fn agree(accounts: [Account], verdicts: [ReportVerdict]) -> Bool {
  verdicts.size == accounts.size
    and every at, account in accounts { account.agrees_with(verdicts[at]) }
}

// The payslips show each employee just what their account gained, and what it now owes.
pub spec fn tell_of(payslips: [Payslip], before: [Account], after: [Account]) -> Bool {
  every employee: Name {
    payslips.sum(slip => if slip.employee == employee { slip.pay.units } else { 0 })
        == paid_to(employee, after) - paid_to(employee, before)
      and payslips.sum(slip => if slip.employee == employee { slip.owes.units } else { 0 })
        == after.sum(account => if account.employee == employee { account.owes.units } else { 0 })
  }
}
