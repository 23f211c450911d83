// Finds the limits that a line would only meet once what it asks for is handed in. New evidence is
// for a whole receipt. It moves that receipt's lines up the order, which deals their odd cents
// afresh, and it may let more of each through to a daily limit. So this plays their turns again as
// they would then be.
import ./charges { Charge }
import ./highest_limits { HighestLimits }
import ./judging { Judged }
import ./ledger { Ledger, Share }
import ./policy { Evidence, Policy }
import ./positions { Position, ReceiptAt }
import ./report { Report }
import ./terms { terms_for }
import ./turns { Turn }
import ./verdicts { Finding, FullLimit, LineVerdict, overages }

// One receipt's lines in one category, with the evidence that some of them ask for.
data Rehearsal {
  askers: Set<Position>,
  evidence: List<Evidence>,
  moved: List<Turn>,  // in their new order, without any that would still wait, and so come later
  start: Size,        // how many of the real turns come before them
}

// Returns the receipts that are worth playing again. On any other, new evidence only takes lines
// out of the way of one another.
pub fn unsettled_receipts(turns: [Turn], judged: Judged) -> Set<ReceiptAt> {
  var unsettled = Set<ReceiptAt>()
  var complete = Set<ReceiptAt>()
  var dealt_first = Map<Charge, ReceiptAt>()
  for turn in turns {
    receipt = turn.at.receipt_at()
    charge = turn.rank.charge
    if not turn.rank.is_waiting { complete.add(receipt) }
    follows_a_piece =
      charge.seats.size > 1 and dealt_first.get_or_insert(charge, receipt) != receipt
    may_move_cents = follows_a_piece and turn.has_odd_cents()
    may_pass_its_neighbor = turn.rank.is_waiting and complete.has(receipt)
    may_use_more_of_the_day = judged[turn.at].findings.any(
      finding => finding is :over_limit(over) and over.limit.per is :purchase
    )
    if may_move_cents or may_pass_its_neighbor or may_use_more_of_the_day { unsettled.add(receipt) }
  }

  unsettled
}

// Returns the new findings on those lines of the receipts that `cleared_by` wouldn't clear.
pub fn findings_ahead(
  policy: Policy,
  highest: HighestLimits,
  reports: [Report],
  turns: [Turn],
  judged: Judged,
  receipts: Set<ReceiptAt>,
) -> Map<Position, List<Finding>> {
  var found = Map<Position, List<Finding>>(), ledger = Ledger(), played = 0
  for rehearsal in rehearsals(reports, turns, judged, receipts) {
    for turn in turns[played..rehearsal.start] {
      _ = play(edit ledger, policy, highest, turn, evidence_for(reports, turn.at))
    }

    played = rehearsal.start
    cast = rehearsal.cast(turns)
    has_odd_cents = cast.any(turn => turn.has_odd_cents())
    var trial = ledger.excerpt(cast.map(turn => turn.rank.charge))
    for turn in cast {
      is_moved = turn.at.receipt_at() == rehearsal.moved[0].at.receipt_at()
      evidence = if is_moved { rehearsal.evidence[..] } else { evidence_for(reports, turn.at) }
      shares = play(edit trial, policy, highest, turn, evidence)
      if not rehearsal.askers.has(turn.at) { continue }
      findings = new_findings(shares, judged[turn.at], has_odd_cents)
      if not findings.is_empty() { found[turn.at] = findings }
    }
  }

  found
}

fn play(
  edit ledger: Ledger,
  policy: Policy,
  highest: HighestLimits,
  turn: Turn,
  evidence: [Evidence],
) -> List<Share> {
  ledger.spend(
    turn.rank.charge,
    turn.amount,
    terms_for(policy, highest, turn.rank.charge, evidence),
  )
}

fn evidence_for(reports: [Report], at: Position) -> [Evidence] {
  reports[at.report].receipts[at.receipt].evidence
}

// These are in order of their starts. Lines that ask for the same things share one.
fn rehearsals(
  reports: [Report],
  turns: [Turn],
  judged: Judged,
  receipts: Set<ReceiptAt>,
) -> List<Rehearsal> {
  groups = List
    .filled_by(turns.size, at => at)
    .filter(at => receipts.has(turns[at].at.receipt_at()))
    .group_by(at => (turns[at].at.receipt_at(), copy turns[at].rank.charge.category))

  var planned = List<Rehearsal>()
  for _, group in groups {
    lines = group.map(at => turns[at].at)
    for needs, askers in lines.group_by(at => copy judged[at].cleared_by) {
      if needs.is_empty() { continue }
      evidence = needs + evidence_for(reports, askers[0])
      var moved =
        group.map(at => turns[at].given(evidence)).filter(turn => not turn.rank.is_waiting)
      moved.sort_with((a, b) => a.goes_before(b))
      start = turns.partition_point(turn => turn.goes_before(moved[0]))
      planned.push(Rehearsal { askers: Set.of(askers), evidence, moved, start })
    }
  }

  planned.sort_by_int(rehearsal => rehearsal.start)
  planned
}

// The moved turns, and those of other receipts that come between them and share a seat with one.
fn Rehearsal.cast(self, turns: [Turn]) -> List<Turn> {
  last = @moved[@moved.size - 1]
  end = turns.partition_point(turn => turn.goes_before(last))
  seats = Set.of(@moved.flat_map(turn => turn.rank.charge.seats))
  var cast = turns[@start..end].filter(
    turn => turn.at.receipt_at() != last.at.receipt_at()
      and turn.rank.charge.seats.any(seat => seats.has(seat))
  )
  cast.extend(@moved)
  cast.sort_with((a, b) => a.goes_before(b))
  cast
}

fn new_findings(shares: [Share], now: LineVerdict, has_odd_cents: Bool) -> List<Finding> {
  var findings = List<Finding>()
  for at, share in shares {
    fits_now = now.shares[at].covered == now.shares[at].amount
    for over in overages(share) {
      findings.push(
        if fits_now and has_odd_cents {
          :no_cent_to_spare(FullLimit { limit: over.limit, person: over.person, day: over.day })
        } else {
          :over_limit(over)
        }
      )
    }
  }

  findings
}
