// What a line is owed, given the policy's rules and the lines whose turns came before it. `judge`
// is proved to pay exactly this. It has no ledger, and all of its amounts are in cents.
import ./charges { Charge, Seat }
import ./policy { Limit, Period, Rules }
import ./turns { Rank, Turn }

// What one seat holds once so many of a charge's cents have been dealt.
pub spec fn hand(charge: Charge, seat: Seat, cents: Int) -> Int {
  opaque

  at = charge.seats.find(seat) else return 0
  cents / charge.seats.size + if at < cents % charge.seats.size { 1 } else { 0 }
}

pub spec fn dealt(turns: [Turn], charge: Charge) -> Int {
  claim result >= 0

  turns.sum(turn => if turn.rank.charge == charge { turn.amount.units } else { 0 })
}

// A seat's part of a line.
pub spec fn share_of(earlier: [Turn], turn: Turn, seat: Seat) -> Int {
  claim result >= 0

  charge = turn.rank.charge
  before = dealt(earlier, charge)
  hand(charge, seat, before + turn.amount.units) - hand(charge, seat, before)
}

// Whether two charges draw on the same limit, at a seat that they share. Who paid has no bearing.
pub spec fn share_a_limit(a: Charge, b: Charge, per: Period) -> Bool {
  a.category == b.category and (per is :day or a.merchant == b.merchant)
}

pub spec fn limit_at(rules: Rules, charge: Charge, seat: Seat, per: Period) -> Limit? {
  rules.limit_for(seat.person, charge.category, charge.city, per)
}

pub spec fn is_lifted(rules: Rules, rank: Rank, seat: Seat, per: Period) -> Bool {
  limit_at(rules, rank.charge, seat, per) is some(limit)
    and limit.approver is some(role)
    and rank.has(:approval(role))
}

// Whether the line has a limit for the period, and lacks the approval that would lift it.
pub spec fn is_bound(rules: Rules, rank: Rank, seat: Seat, per: Period) -> Bool {
  limit_at(rules, rank.charge, seat, per) is not none and not is_lifted(rules, rank, seat, per)
}

// What these lines have used of the limit that the charge draws on.
pub spec fn spent(rules: Rules, turns: [Turn], seat: Seat, charge: Charge, per: Period) -> Int {
  last = turns.last() else return 0
  earlier = turns[..turns.size - 1]
  counts = share_a_limit(last.rank.charge, charge, per) and is_bound(rules, last.rank, seat, per)
  spent(rules, earlier, seat, charge, per) + if counts { share_of(earlier, last, seat) } else { 0 }
}

// How much of a seat's share fits under its limit for one period.
pub spec fn fitting(rules: Rules, earlier: [Turn], turn: Turn, seat: Seat, per: Period) -> Int {
  charge = turn.rank.charge
  share = share_of(earlier, turn, seat)
  limit = limit_at(rules, charge, seat, per) else return share
  if is_lifted(rules, turn.rank, seat, per) { return share }
  min(share, max(limit.amount.units - spent(rules, earlier, seat, charge, per), 0))
}

// How much of a seat's share is payable, once the line's evidence is in.
pub spec fn owed(rules: Rules, earlier: [Turn], turn: Turn, seat: Seat) -> Int {
  if rules.forbids(turn.rank.charge.category) { return 0 }
  min(fitting(rules, earlier, turn, seat, :day), fitting(rules, earlier, turn, seat, :purchase))
}

pub spec fn owed_for_line(rules: Rules, earlier: [Turn], turn: Turn) -> Int {
  turn.rank.charge.seats.sum(seat => owed(rules, earlier, turn, seat))
}
