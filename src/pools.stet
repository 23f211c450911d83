// Tells which spending shares a limit.
import ./charges { Charge, Seat }
import ./names { Name }
import ./policy { Period }

// The spending that has one limit, in whichever cities it was: a seat's purchase from a merchant
// or, with no merchant, its whole day.
pub data Pool { seat: Seat, category: Name, merchant: Text? }

// The pool that a seat's share of the charge is in, for one period.
pub fn Pool.new(charge: Charge, seat: Seat, per: Period) -> Pool {
  match per {
    :day => Pool { seat, category: charge.category, merchant: none }
    :purchase => Pool { seat, category: charge.category, merchant: charge.merchant }
  }
}
