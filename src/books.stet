// Remembers what was handed in and what was paid, so that each run pays only what's still due.
part books/damage, books/saving

import crc
import json { Json, RawJson }
import ../expenses { judge }
import ./accounts { Account, Payslip, reports_of }
import ./handing_in { undo_nothing }
import ./money { Amount, Money }
import ./names { Name, name_key }
import ./policy { Policy }
import ./refusals { InvalidReport, RefusedRun }
import ./report { Report }
import ./settlement { Settlement, agree, are_settled, settle_run, tell_of }

pub type RunName = Text where not name_key(it).is_empty(), "can't be blank"

pub data Run { name: RunName, payments: List<Payment> }
pub data Payment { employee: Name, amount: Money }

pub type Books { pub readonly runs: List<Run>, accounts: List<Account> }

pub fn Books.new() -> Books { Books { runs: [], accounts: [] } }

// Everyone's latest receipts, with one report for each employee.
pub fn Books.reports(self) -> List<Report> { reports_of(@accounts) }

// Returns what `pay` would, and records nothing.
pub fn Books.preview(
  self,
  policy: Policy,
  reports: [Report],
  rejudge: Bool = false,
) -> List<Payslip> fails InvalidReport | RefusedRun {
  settle_run(@accounts, policy, reports, rejudge).payslips
}

// Records the reports' receipts, and the payments that are now due. If it fails, it records
// nothing. `rejudge` accepts a policy that changes what's allowed of a receipt in the books, or
// that makes one invalid which the reports replace or withdraw.
pub fn Books.pay(
  edit self,
  name: RunName,
  policy: Policy,
  reports: [Report],
  rejudge: Bool = false,
) -> List<Payslip> fails InvalidReport | RefusedRun {
  claim if fails { identical(self, old self) }
  claim if succeeds {
    @runs.size == (old @runs).size + 1 and @runs[@runs.size - 1].name == old name
  }

  // Every account is settled by one check of all the receipts that are now in the books.
  claim if succeeds {
    judge(policy, @reports()) returns verdicts and are_settled(@accounts, verdicts, old @accounts)
  }

  claim if succeeds { tell_of(result, old @accounts, @accounts) }
  claim if succeeds { undo_nothing(@accounts, old @accounts) }

  // Without `rejudge`, the policy takes every receipt that was there, and allows the same of each.
  claim if succeeds and not rejudge {
    judge(policy, (old self).reports()) returns verdicts and agree(old @accounts, verdicts)
  }

  if @runs.first_where(run => name_key(run.name) == name_key(name)) is some(used) {
    fail RefusedRun.name_is_used(used.name)
  }

  Settlement { accounts, payslips } = settle_run(@accounts, policy, reports, rejudge)
  payments = payslips
    .filter(slip => slip.pay > 0)
    .map(slip => Payment { employee: slip.employee, amount: slip.pay })
  @accounts = accounts
  @runs.push(Run { name, payments })
  payslips
}
