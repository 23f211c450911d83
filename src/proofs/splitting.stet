// The lemmas behind splitting.stet. Lines with the same facts have the same rank, so they take
// their turns together, and two such turns leave everything just as one turn for their sum would.
part of splitting

proof fn same_seats(a: Charge, b: Charge) {
  require a.has_ordered_seats(), b.has_ordered_seats()
  require every seat: Seat { a.seats.has(seat) == b.seats.has(seat) }

  claim a.seats == b.seats

  same_members_sorted(a.seats, b.seats, (x, y) => x < y)
}

proof fn same_evidence(
  a: [RankedEvidence],
  b: [RankedEvidence],
  a_evidence: [Evidence],
  b_evidence: [Evidence],
) {
  require is_ranking_of(a, a_evidence), is_ranking_of(b, b_evidence)
  require every given: Evidence { a_evidence.has(given) == b_evidence.has(given) }

  claim a == b
}

spec fn are_ranked(rules: Rules, turns: [Turn]) -> Bool {
  every turn in turns { is_ranked(rules, turns, turn.rank) }
}

spec fn is_ranked(rules: Rules, turns: [Turn], rank: Rank) -> Bool {
  rank.evidence_rank == -rank.evidence.size
    and rank.is_waiting == lacks_evidence(rules, turns, rank)
}

spec fn rank_total(turns: [Turn], rank: Rank) -> Int {
  turns.sum(turn => if turn.rank == rank { turn.amount.units } else { 0 })
}

// The cents that are owed, and needn't wait, for lines with these facts.
spec fn paid(rules: Rules, all: [Turn], turns: [Turn], facts: Facts) -> Int {
  last = turns.last() else return 0
  earlier = turns[..turns.size - 1]
  counts = facts_of(last.rank) == facts and not last.rank.is_waiting
  paid(rules, all, earlier, facts)
    + if counts { owed_for_line(rules, all, earlier, last) } else { 0 }
}

// `all` stands in for the turns wherever they decide a limit for several cities.
proof fn allowed_is_paid(
  verdicts: [ReportVerdict],
  rules: Rules,
  all: [Turn],
  turns: [Turn],
  count: Int,
  facts: Facts,
) {
  require follows_turns(verdicts, rules, turns),
    have_same_limits(rules, all, turns),
    0 <= count <= turns.size

  claim allowed(verdicts, turns[..count], facts) == paid(rules, all, turns[..count], facts)

  if count > 0 {
    allowed_is_paid(verdicts, rules, all, turns, count - 1, facts)
    earlier = turns[..count - 1]
    last = turns[count - 1]
    prove every seat: Seat {
      owed(rules, all, earlier, last, seat) == owed(rules, turns, earlier, last, seat)
    }
  }
}

spec fn have_same_limits(rules: Rules, a: [Turn], b: [Turn]) -> Bool {
  every pool: Pool {
    highest_limit(rules, a, pool) == highest_limit(rules, b, pool)
  }
}

proof fn same_facts_give_same_limits(rules: Rules, a: [Turn], b: [Turn]) {
  require every facts: Facts { asked(a, facts) == asked(b, facts) }

  claim have_same_limits(rules, a, b)

  prove every pool: Pool {
    highest_limit(rules, a, pool) == highest_limit(rules, b, pool)
  } by {
    highest_is_met(rules, a, b, pool)
    highest_is_met(rules, b, a, pool)
  }
}

// Money that's asked for in one list is in the other too, in the same city.
proof fn highest_is_met(rules: Rules, a: [Turn], b: [Turn], pool: Pool) {
  require every facts: Facts { asked(a, facts) == asked(b, facts) }

  top = highest_limit(rules, a, pool)
  claim if top is some(limit) {
    highest_limit(rules, b, pool) is some(other) and limit <= other
  }

  if top is not none
      and a.first_where(turn => limit_brought(rules, turn, pool) == top) is some(dearest) {
    facts = facts_of(dearest.rank)
    prove any turn in b { facts_of(turn.rank) == facts and turn.amount > 0 }
  }
}

proof fn purchases_have_same_totals(a: [Turn], b: [Turn], purchase: Purchase) {
  require every facts: Facts { asked(a, facts) == asked(b, facts) }

  decreases a.size + b.size
  claim purchase_total(a, purchase) == purchase_total(b, purchase)

  if (a.first() else b.first()) is some(first) {
    facts = facts_of(first.rank)
    set_aside(a, facts, purchase)
    set_aside(b, facts, purchase)
    purchases_have_same_totals(all_but(a, facts), all_but(b, facts), purchase)
  }
}

spec fn all_but(turns: [Turn], facts: Facts) -> [Turn] {
  claim every other: Facts {
    asked(result, other) == if other == facts { 0 } else { asked(turns, other) }
  }

  turns.filter(turn => facts_of(turn.rank) != facts)
}

proof fn set_aside(turns: [Turn], facts: Facts, purchase: Purchase) {
  claim purchase_total(turns, purchase)
    == purchase_total(all_but(turns, facts), purchase)
      + if purchase.includes(facts.payer, facts.charge) { asked(turns, facts) } else { 0 }
}

proof fn tabs_have_same_totals(rules: Rules, a: [Turn], b: [Turn], tab: Tab) {
  require every facts: Facts { asked(a, facts) == asked(b, facts) }

  decreases a.size + b.size
  claim tab_total(rules, a, tab) == tab_total(rules, b, tab)

  if (a.first() else b.first()) is some(first) {
    facts = facts_of(first.rank)
    take_off_tab(rules, a, facts, tab)
    take_off_tab(rules, b, facts, tab)
    tabs_have_same_totals(rules, all_but(a, facts), all_but(b, facts), tab)
  }
}

proof fn take_off_tab(rules: Rules, turns: [Turn], facts: Facts, tab: Tab) {
  claim tab_total(rules, turns, tab)
    == tab_total(rules, all_but(turns, facts), tab)
      + if tab.includes(rules, facts.payer, facts.charge) { asked(turns, facts) } else { 0 }
}

proof fn ranks_have_same_totals(rules: Rules, a: [Turn], b: [Turn]) {
  require are_ranked(rules, a), are_ranked(rules, b)
  require every facts: Facts { asked(a, facts) == asked(b, facts) }

  claim every rank: Rank { rank_total(a, rank) == rank_total(b, rank) }

  prove every purchase: Purchase { purchase_total(a, purchase) == purchase_total(b, purchase) } by {
    purchases_have_same_totals(a, b, purchase)
  }

  prove every tab: Tab { tab_total(rules, a, tab) == tab_total(rules, b, tab) } by {
    tabs_have_same_totals(rules, a, b, tab)
  }

  prove every rank: Rank { rank_total(a, rank) == rank_total(b, rank) } by {
    facts_give_rank(rules, a, rank)
    facts_give_rank(rules, b, rank)  // The same goes for both lists.
  }
}

proof fn facts_give_rank(rules: Rules, turns: [Turn], rank: Rank) {
  require are_ranked(rules, turns)

  claim rank_total(turns, rank)
    == if is_ranked(rules, turns, rank) { asked(turns, facts_of(rank)) } else { 0 }
}

// The two lists pay the same, and would leave the same for any line that came after them.
spec fn are_alike(rules: Rules, all: [Turn], a: [Turn], b: [Turn]) -> Bool {
  (every facts: Facts { paid(rules, all, a, facts) == paid(rules, all, b, facts) })
    and (every charge: Charge { dealt(a, charge) == dealt(b, charge) })
    and every seat: Seat, charge: Charge {
      spent_in_purchase(rules, a, seat, charge) == spent_in_purchase(rules, b, seat, charge)
        and spent_that_day(rules, all, a, seat, charge.category)
          == spent_that_day(rules, all, b, seat, charge.category)
    }
}

proof fn free_turn_changes_nothing(rules: Rules, all: [Turn], earlier: [Turn], turn: Turn) {
  require turn.amount == 0

  claim are_alike(rules, all, earlier + [turn], earlier)
}

proof fn same_turn_keeps_alike(rules: Rules, all: [Turn], a: [Turn], b: [Turn], x: Turn, y: Turn) {
  require are_alike(rules, all, a, b), x.rank == y.rank, x.amount == y.amount

  claim are_alike(rules, all, a + [x], b + [y])

  prove every seat: Seat { owed(rules, all, a, x, seat) == owed(rules, all, b, y, seat) }
}

proof fn pieces_are_like_the_whole(
  rules: Rules,
  all: [Turn],
  earlier: [Turn],
  first: Turn,
  second: Turn,
  whole: Turn,
) {
  require first.rank == whole.rank,
    second.rank == whole.rank,
    first.amount + second.amount == whole.amount

  claim are_alike(rules, all, earlier + [first] + [second], earlier + [whole])

  between = earlier + [first]

  prove every seat: Seat {
    owed(rules, all, earlier, first, seat) + owed(rules, all, between, second, seat)
      == owed(rules, all, earlier, whole, seat)
  }

  prove owed_for_line(rules, all, earlier, first) + owed_for_line(rules, all, between, second)
    == owed_for_line(rules, all, earlier, whole)
}

// This works back from the end, and cuts whichever last turn is larger to match the other.
proof fn same_totals_are_alike(rules: Rules, all: [Turn], a: [Turn], b: [Turn]) {
  require are_in_order(a), are_in_order(b)
  require every rank: Rank { rank_total(a, rank) == rank_total(b, rank) }

  decreases a.size + b.size
  claim are_alike(rules, all, a, b)

  if a.last() is some(x) and x.amount == 0 {
    same_totals_are_alike(rules, all, a[..a.size - 1], b)
    free_turn_changes_nothing(rules, all, a[..a.size - 1], x)
  } else if b.last() is some(y) and y.amount == 0 {
    same_totals_are_alike(rules, all, a, b[..b.size - 1])
    free_turn_changes_nothing(rules, all, b[..b.size - 1], y)
  } else if not a.is_empty() or not b.is_empty() {
    last_ranks_match(a, b)
    x = a[a.size - 1]
    y = b[b.size - 1]

    // Take the smaller turn off both lists, compare what's left, and put it back.
    if x.amount >= y.amount {
      shorten_both(a, b)
      same_totals_are_alike(rules, all, shortened(a, y), b[..b.size - 1])
      restore_both(rules, all, a, b)  // This is where a turn is cut in two.
    } else {
      shorten_both(b, a)  // The lists swap roles.
      same_totals_are_alike(rules, all, shortened(b, x), a[..a.size - 1])
      restore_both(rules, all, b, a)
    }
  }
}

proof fn last_ranks_match(a: [Turn], b: [Turn]) {
  require are_in_order(a), are_in_order(b), not a.is_empty() or not b.is_empty()
  require every rank: Rank { rank_total(a, rank) == rank_total(b, rank) }
  require a.is_empty() or a[a.size - 1].amount > 0, b.is_empty() or b[b.size - 1].amount > 0

  claim not a.is_empty() and not b.is_empty() and a[a.size - 1].rank == b[b.size - 1].rank

  // Each list has money at the other's last rank, so neither can end before the other.
  if a.last() is some(x) {
    prove rank_total(a, x.rank) > 0  // The last turn isn't free.
    is_at_most_last(b, x.rank)
  }

  if b.last() is some(y) {
    is_at_most_last(a, y.rank)  // This gives the other direction.
  }
}

proof fn is_at_most_last(turns: [Turn], rank: Rank) {
  require are_in_order(turns), rank_total(turns, rank) > 0

  claim not turns.is_empty() and rank <= turns[turns.size - 1].rank

  prove any turn in turns { turn.rank == rank }
}

spec fn ends_with_more(a: [Turn], b: [Turn]) -> Bool {
  a.last() is some(x) and b.last() is some(y) and x.rank == y.rank and x.amount >= y.amount
}

spec fn less(turn: Turn, piece: Turn) -> Turn {
  Turn { ..turn, amount: max(turn.amount - piece.amount, 0) }
}

// The turns, with a piece's amount taken off the last one.
spec fn shortened(turns: [Turn], piece: Turn) -> [Turn] {
  last = turns.last() else return []
  turns[..turns.size - 1] + [less(last, piece)]
}

proof fn shorten_both(a: [Turn], b: [Turn]) {
  require are_in_order(a), are_in_order(b), ends_with_more(a, b)
  require every rank: Rank { rank_total(a, rank) == rank_total(b, rank) }

  short = shortened(a, b[b.size - 1])
  claim are_in_order(short) and are_in_order(b[..b.size - 1])
  claim every rank: Rank { rank_total(short, rank) == rank_total(b[..b.size - 1], rank) }
}

proof fn restore_both(rules: Rules, all: [Turn], a: [Turn], b: [Turn]) {
  require ends_with_more(a, b), are_alike(rules, all, shortened(a, b[b.size - 1]), b[..b.size - 1])

  claim are_alike(rules, all, a, b)

  x = a[a.size - 1]
  y = b[b.size - 1]
  same_turn_keeps_alike(rules, all, shortened(a, y), b[..b.size - 1], y, y)
  pieces_are_like_the_whole(rules, all, a[..a.size - 1], less(x, y), y, x)
}
