// Proves that splitting a line gains nothing, by making the calls that `judge` makes for each line.
import ./ledger { Ledger, Share }
import ./money { Money, splitting_moves_no_cent }
import ./policy { Policy }
import ./verdicts { Case, JudgedShare, covered_part, judge_line }

// This holds whatever was spent before, so it holds again if the second piece is split in turn.
pub fn splitting_gains_nothing(
  policy: Policy,
  before: Ledger,
  case: Case,
  a: Money,
  b: Money,
) -> Bool {
  claim result

  var unsplit = copy before, split = copy before
  whole_shares = unsplit.spend(case.charge, a + b)
  first_shares = split.spend(case.charge, a)
  second_shares = split.spend(case.charge, b)

  spec seats = case.charge.seats.size
  prove every at in 0..seats {
    is_split(whole_shares[at], first_shares[at], second_shares[at])
  } by {
    splitting_moves_no_cent(a, b, before.dealt(case.charge), at, seats)
  }

  whole = judge_line(policy, case, whole_shares)
  first = judge_line(policy, case, first_shares)
  second = judge_line(policy, case, second_shares)

  prove every at in 0..seats {
    first.shares[at].covered + second.shares[at].covered <= whole.shares[at].covered
  } by {
    no_seat_gains(policy, case, whole_shares[at], first_shares[at], second_shares[at])
  }

  proof no_total_gains(whole.shares, first.shares, second.shares)

  first.parts.allowed + second.parts.allowed <= whole.parts.allowed
}

spec fn is_split(whole: Share, first: Share, second: Share) -> Bool {
  first.seat == whole.seat
    and second.seat == whole.seat
    and first.amount + second.amount == whole.amount
    and first.earlier_that_day == whole.earlier_that_day
    and first.earlier_in_purchase == whole.earlier_in_purchase
    and second.earlier_that_day >= first.earlier_that_day + first.amount
    and second.earlier_in_purchase >= first.earlier_in_purchase + first.amount
}

proof fn no_seat_gains(policy: Policy, case: Case, whole: Share, first: Share, second: Share) {
  require is_split(whole, first, second)

  claim covered_part(policy, case, first) + covered_part(policy, case, second)
    <= covered_part(policy, case, whole)
}

proof fn no_total_gains(whole: [JudgedShare], first: [JudgedShare], second: [JudgedShare]) {
  require first.size == whole.size, second.size == whole.size
  require every at in 0..whole.size { first[at].covered + second[at].covered <= whole[at].covered }

  claim first.sum(share => share.covered) + second.sum(share => share.covered)
    <= whole.sum(share => share.covered)

  if not whole.is_empty() { no_total_gains(whole[1..], first[1..], second[1..]) }
}
