// What a line is owed, given the policy's rules, the cities of all the lines, and the lines whose
// turns came before it. `judge` is proved to pay exactly this. It has no ledger, and its Ints are
// cents.
import ./charges { Charge, Seat }
import ./money { Money }
import ./names { Name }
import ./policy { Limit, Period, Rules }
import ./pools { Pool }
import ./turns { Rank, Turn }

// What one seat holds once so many of a charge's cents have been dealt.
pub spec fn hand(charge: Charge, seat: Seat, cents: Int) -> Int {
  opaque

  at = charge.seats.find(seat) else return 0
  cents / charge.seats.size + if at < cents % charge.seats.size { 1 } else { 0 }
}

pub spec fn dealt(turns: [Turn], charge: Charge) -> Int {
  claim result >= 0

  turns.sum(turn => if turn.rank.charge == charge { turn.amount.units } else { 0 })
}

// A seat's part of a line.
pub spec fn share_of(earlier: [Turn], turn: Turn, seat: Seat) -> Int {
  claim result >= 0

  charge = turn.rank.charge
  before = dealt(earlier, charge)
  hand(charge, seat, before + turn.amount.units) - hand(charge, seat, before)
}

// Whether two charges draw on the same limit, at a seat that they share. Who paid has no bearing.
pub spec fn share_a_limit(a: Charge, b: Charge, per: Period) -> Bool {
  a.category == b.category and (per is :day or a.merchant == b.merchant)
}

pub spec fn limit_at(rules: Rules, charge: Charge, seat: Seat, per: Period) -> Limit? {
  rules.limit_for(seat.person, seat.day, charge.category, charge.city, per)
}

pub spec fn is_lifted(rules: Rules, rank: Rank, seat: Seat, per: Period) -> Bool {
  limit_at(rules, rank.charge, seat, per) is some(limit)
    and limit.approver is some(role)
    and rank.has(:approval(role))
}

// Whether the line has a limit for the period, and lacks the approval that would lift it.
pub spec fn is_bound(rules: Rules, rank: Rank, seat: Seat, per: Period) -> Bool {
  limit_at(rules, rank.charge, seat, per) is not none and not is_lifted(rules, rank, seat, per)
}

// How much of an amount fits under a limit, of which some has been used.
spec fn fitting(amount: Int, limit: Int, used: Int) -> Int { min(amount, max(limit - used, 0)) }

// What these lines have used of the limit for the purchase that the charge is part of.
pub spec fn spent_in_purchase(rules: Rules, turns: [Turn], seat: Seat, charge: Charge) -> Int {
  claim result >= 0

  last = turns.last() else return 0
  earlier = turns[..turns.size - 1]
  counts = share_a_limit(last.rank.charge, charge, :purchase)
    and is_bound(rules, last.rank, seat, :purchase)
  spent_in_purchase(rules, earlier, seat, charge)
    + if counts { share_of(earlier, last, seat) } else { 0 }
}

// How much of a seat's share gets past the limit for its purchase, and so meets the daily limit.
pub spec fn within_purchase(
  rules: Rules,
  all: [Turn],
  earlier: [Turn],
  turn: Turn,
  seat: Seat,
) -> Int {
  claim 0 <= result <= share_of(earlier, turn, seat)

  charge = turn.rank.charge
  share = share_of(earlier, turn, seat)
  limit = ceiling(rules, all, charge, seat, :purchase) else return share
  if is_lifted(rules, turn.rank, seat, :purchase) { return share }
  fitting(share, limit.units, spent_in_purchase(rules, earlier, seat, charge))
}

// Whether the line uses up the seat's daily limit for the category. Unlisted spending doesn't.
pub spec fn draws_on_day(rules: Rules, rank: Rank, seat: Seat, category: Name) -> Bool {
  rank.charge.category == category
    and rules.lists(seat.person, seat.day, category, rank.charge.city)
    and is_bound(rules, rank, seat, :day)
}

pub spec fn spent_that_day(
  rules: Rules,
  all: [Turn],
  turns: [Turn],
  seat: Seat,
  category: Name,
) -> Int {
  claim result >= 0

  last = turns.last() else return 0
  earlier = turns[..turns.size - 1]
  counts = draws_on_day(rules, last.rank, seat, category)
  spent_that_day(rules, all, earlier, seat, category)
    + if counts { within_purchase(rules, all, earlier, last, seat) } else { 0 }
}

pub spec fn pool_of(charge: Charge, seat: Seat, per: Period) -> Pool {
  merchant: Text? = if per is :purchase { charge.merchant } else { none }
  Pool { seat, category: charge.category, merchant }
}

// The limit that the policy lists for the pool in the charge's city, if the charge is of its kind.
pub spec fn limit_towards(rules: Rules, charge: Charge, pool: Pool) -> Money? {
  seat = pool.seat
  per: Period = if pool.merchant is none { :day } else { :purchase }
  if pool != pool_of(charge, seat, per) { return none }
  if not rules.lists(seat.person, seat.day, charge.category, charge.city) { return none }
  limit_at(rules, charge, seat, per)?.amount
}

// The same, if the line is for the pool's seat, and isn't free.
pub spec fn limit_brought(rules: Rules, turn: Turn, pool: Pool) -> Money? {
  is_there = turn.amount > 0 and turn.rank.charge.seats.has(pool.seat)
  if is_there { limit_towards(rules, turn.rank.charge, pool) } else { none }
}

pub spec fn higher(a: Money?, b: Money?) -> Money? {
  if a is some(first) and b is some(second) { max(first, second) } else { a else b }
}

pub spec fn highest_limit(rules: Rules, turns: [Turn], pool: Pool) -> Money? {
  claim every turn in turns {
    if limit_brought(rules, turn, pool) is some(limit) { result is some(top) and limit <= top }
  }

  claim result is none or any turn in turns { limit_brought(rules, turn, pool) == result }

  last = turns.last() else return none
  higher(highest_limit(rules, turns[..turns.size - 1], pool), limit_brought(rules, last, pool))
}

// The amount of the limit that a line meets, if its own city has one. `all` is every line's turn.
pub spec fn ceiling(rules: Rules, all: [Turn], charge: Charge, seat: Seat, per: Period) -> Money? {
  own = try limit_at(rules, charge, seat, per)
  if not rules.lists(seat.person, seat.day, charge.category, charge.city) { return own.amount }
  highest_limit(rules, all, pool_of(charge, seat, per)) else own.amount
}

// How much of a seat's share is payable, once the line's evidence is in.
pub spec fn owed(rules: Rules, all: [Turn], earlier: [Turn], turn: Turn, seat: Seat) -> Int {
  charge = turn.rank.charge
  if rules.forbids(charge.category) { return 0 }
  passed = within_purchase(rules, all, earlier, turn, seat)
  limit = ceiling(rules, all, charge, seat, :day) else return passed
  if is_lifted(rules, turn.rank, seat, :day) { return passed }
  fitting(passed, limit.units, spent_that_day(rules, all, earlier, seat, charge.category))
}

pub spec fn owed_for_line(rules: Rules, all: [Turn], earlier: [Turn], turn: Turn) -> Int {
  turn.rank.charge.seats.sum(seat => owed(rules, all, earlier, turn, seat))
}
