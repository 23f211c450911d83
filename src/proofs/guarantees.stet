// The lemmas behind guarantees.stet.
part of guarantees

spec fn is_judged(verdicts: [ReportVerdict], rules: Rules, turns: [Turn]) -> Bool {
  follows_turns(verdicts, rules, turns)
    and every turn in turns { turn.rank.charge.has_ordered_seats() }
}

spec fn spent(
  rules: Rules,
  all: [Turn],
  turns: [Turn],
  seat: Seat,
  like: Charge,
  per: Period,
) -> Int {
  match per {
    :day => spent_that_day(rules, all, turns, seat, like.category)
    :purchase => spent_in_purchase(rules, turns, seat, like)
  }
}

proof fn seat_totals(
  verdicts: [ReportVerdict],
  rules: Rules,
  turns: [Turn],
  index: Int,
  seat: Seat,
) {
  require is_judged(verdicts, rules, turns), 0 <= index < turns.size

  claim charged_to(seat, verdicts, turns[index]) == share_of(turns[..index], turns[index], seat)
  claim covered_for(seat, verdicts, turns[index])
    == owed(rules, turns, turns[..index], turns[index], seat)

  // Without these steps, the second claim is only proved by a long search.
  turn = turns[index]
  seats = turn.rank.charge.seats
  prove seats.has(seat) or owed(rules, turns, turns[..index], turn, seat) == 0
  prove every at, other in seats { (other == seat) == (seats.find(seat) == at) }
}

proof fn capped_total(
  verdicts: [ReportVerdict],
  rules: Rules,
  turns: [Turn],
  count: Int,
  seat: Seat,
  like: Charge,
  per: Period,
  cap: Money,
) {
  require is_judged(verdicts, rules, turns), 0 <= count <= turns.size

  covered = turns[..count]
    .filter(turn => is_capped(rules, turns, turn, seat, like, per, cap))
    .sum(turn => covered_for(seat, verdicts, turn))
  claim covered <= cap.units and covered <= spent(rules, turns, turns[..count], seat, like, per)

  if count > 0 {
    capped_total(verdicts, rules, turns, count - 1, seat, like, per, cap)
    seat_totals(verdicts, rules, turns, count - 1, seat)
  }
}

proof fn day_is_filled(
  verdicts: [ReportVerdict],
  rules: Rules,
  turns: [Turn],
  count: Int,
  seat: Seat,
  category: Name,
) {
  require is_judged(verdicts, rules, turns), 0 <= count <= turns.size, not rules.forbids(category)

  limit = (highest_limit(rules, turns, Pool { seat, category, merchant: none }) else 0).units
  claim covered_that_day(verdicts, rules, turns[..count], seat, category)
    == min(spent_that_day(rules, turns, turns[..count], seat, category), limit)

  if count > 0 {
    day_is_filled(verdicts, rules, turns, count - 1, seat, category)
    seat_totals(verdicts, rules, turns, count - 1, seat)
  }
}

proof fn spent_is_charged(
  verdicts: [ReportVerdict],
  rules: Rules,
  turns: [Turn],
  count: Int,
  seat: Seat,
  like: Charge,
  per: Period,
) {
  require is_judged(verdicts, rules, turns), 0 <= count <= turns.size

  claim spent(rules, turns, turns[..count], seat, like, per)
    <= total_charged(verdicts, rules, turns[..count], seat, like, per)

  if count > 0 {
    spent_is_charged(verdicts, rules, turns, count - 1, seat, like, per)
    seat_totals(verdicts, rules, turns, count - 1, seat)
  }
}

proof fn refusal_has_cause(
  verdicts: [ReportVerdict],
  rules: Rules,
  turns: [Turn],
  index: Int,
  seat: Seat,
) {
  require is_judged(verdicts, rules, turns), 0 <= index < turns.size

  claim has_cause(verdicts, rules, turns, turns[index], seat)

  charge = turns[index].rank.charge
  seat_totals(verdicts, rules, turns, index, seat)
  prove every per: Period {
    if is_bound(rules, turns[index].rank, seat, per) {
      spent(rules, turns, turns[..index], seat, charge, per)
          + share_of(turns[..index], turns[index], seat)
        <= total_charged(verdicts, rules, turns, seat, charge, per)
    }
  } by {
    spent_is_charged(verdicts, rules, turns, index, seat, charge, per)
  }
}

proof fn due_shares_are_even(
  verdict: LineVerdict,
  rules: Rules,
  all: [Turn],
  earlier: [Turn],
  turn: Turn,
  seat: Seat,
) {
  require is_due(verdict, rules, all, earlier, turn), turn.rank.charge.has_ordered_seats()

  claim is_spread_evenly(verdict, turn.amount)
  claim verdict.shares.count(share => is_at(share, seat))
    == if turn.rank.charge.seats.has(seat) { 1 } else { 0 }

  seats = turn.rank.charge.seats
  prove every other in seats {
    turn.amount.units / seats.size
      <= share_of(earlier, turn, other)
      <= turn.amount.units / seats.size + 1
  }

  prove verdict.shares.count(share => is_at(share, seat)) == seats.count(other => other == seat)
}
