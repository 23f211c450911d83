// How saved books show that they've been damaged, apart from their checksum.
part of books

// An employee whose figures in the saved books don't agree, or who is there twice. It's none if
// only the checksum shows the damage.
pub data DamagedBooks { employee: Name? }

DamagedBooks is Shown {
  fn text(self) -> Text {
    employee = @employee else return "what they say doesn't match their checksum"
    "the entries for {employee} don't agree"
  }
}

// Each sum is saved beside its parts, so a lost or altered figure shows even with no checksum.
fn Books.check_figures(self) {
  var unexplained = Map<Name, Amount>()
  for account in @accounts {
    if unexplained.has(account.employee) or not is_sound(account) {
      fail DamagedBooks { employee: account.employee }
    }

    unexplained[account.employee] = account.paid
  }

  for run in @runs {
    for payment in run.payments {
      damage = DamagedBooks { employee: payment.employee }
      edit left = unexplained.get(payment.employee) else fail damage
      left = left.checked_sub(payment.amount) else fail damage
    }
  }

  for employee, left in unexplained {
    if left != 0 { fail DamagedBooks { employee } }
  }
}

// Whether the account could have been left by a run.
fn is_sound(account: Account) -> Bool {
  var left = account.paid - account.owes, ids = Set<Text>()
  for entry in account.receipts {
    left = left.checked_sub(entry.allowed) else return false
    if not ids.add(name_key(entry.receipt.id)) { return false }
  }

  left == 0
}
