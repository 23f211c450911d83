// The lemmas behind judging.stet.
part of judging

proof fn positions_differ(turns: [Turn], reports: [Report]) {
  require has_each_line_once(turns, reports)

  claim turns.all_distinct(turn => turn.at)
}

spec fn are_shares_of(
  shares: [Share],
  rules: Rules,
  all: [Turn],
  earlier: [Turn],
  turn: Turn,
) -> Bool {
  charge = turn.rank.charge
  shares.size == charge.seats.size and every at, share in shares {
    share.seat == charge.seats[at]
      and share.amount.units == share_of(earlier, turn, share.seat)
      and share.earlier_that_day.units
        == spent_that_day(rules, all, earlier, share.seat, charge.category)
      and share.earlier_in_purchase.units == spent_in_purchase(rules, earlier, share.seat, charge)
  }
}

// The shares that the ledger hands out are paid, and use up, just what entitlement.stet says.
proof fn shares_meet_entitlement(
  shares: [Share],
  rules: Rules,
  highest: HighestLimits,
  all: [Turn],
  earlier: [Turn],
  turn: Turn,
  evidence: [Evidence],
) {
  charge = turn.rank.charge

  require are_shares_of(shares, rules, all, earlier, turn), charge.has_ordered_seats()
  require every pool: Pool { highest.amount(pool) == highest_limit(rules, all, pool) }
  require every given: Evidence { turn.rank.has(given) == evidence.has(given) }
  require every share in shares {
    share.terms.are_for(rules, highest, charge, evidence, share.seat)
  }

  claim every share in shares {
    payable_part(rules, charge, share) == owed(rules, all, earlier, turn, share.seat)
  }

  claim every seat: Seat {
    is_counted = is_bound(rules, turn.rank, seat, :purchase)
    used_at(seat, shares, :purchase) == if is_counted { share_of(earlier, turn, seat) } else { 0 }
  }

  claim every seat: Seat {
    is_counted = draws_on_day(rules, turn.rank, seat, charge.category)
    used_at(seat, shares, :day)
      == if is_counted { within_purchase(rules, all, earlier, turn, seat) } else { 0 }
  }

  prove every at, seat in charge.seats { charge.seats.find(seat) == at }
  prove every share in shares {
    is_counted = is_bound(rules, turn.rank, share.seat, :purchase)
    share.use_of(:purchase).units == if is_counted { share.amount.units } else { 0 }
  }

  prove every share in shares {
    used_at(share.seat, shares, :purchase) == share.use_of(:purchase).units
  }

  prove every share in shares {
    share.meeting(:day).units == within_purchase(rules, all, earlier, turn, share.seat)
  }

  prove every share in shares {
    is_counted = draws_on_day(rules, turn.rank, share.seat, charge.category)
    share.use_of(:day).units
      == if is_counted { within_purchase(rules, all, earlier, turn, share.seat) } else { 0 }
  }

  prove every share in shares {
    used_at(share.seat, shares, :day) == share.use_of(:day).units
  }
}
