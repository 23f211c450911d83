// Finds the limits that a line would only meet once what it asks for is handed in. New evidence is
// for a whole receipt. It moves that receipt's lines up the order, which deals their odd cents
// afresh, and it may let more of each through to a daily limit. So this plays their turns again as
// they would then be.
import ./judging { Judged }
import ./ledger { Ledger, Share }
import ./policy { Evidence, Policy }
import ./report { Report }
import ./terms { terms_for }
import ./travel { Travel }
import ./turns { Position, Turn }
import ./verdicts { Finding, FullLimit, LineVerdict, overages }

// One receipt's lines in one category, with the evidence that some of them ask for.
data Rehearsal {
  askers: Set<Position>,
  evidence: List<Evidence>,
  moved: List<Turn>,  // in their new order, without any that would still wait, and so come later
  start: Size,        // how many of the real turns come before them
}

// Returns the new findings on those of the `asking` lines that `cleared_by` wouldn't clear.
pub fn findings_ahead(
  policy: Policy,
  travel: Travel,
  reports: [Report],
  turns: [Turn],
  judged: Judged,
  asking: Set<Position>,
) -> Map<Position, List<Finding>> {
  var found = Map<Position, List<Finding>>(), ledger = Ledger(), played = 0
  for rehearsal in rehearsals(reports, turns, judged, asking) {
    for turn in turns[played..rehearsal.start] {
      _ = play(edit ledger, policy, travel, turn, evidence_for(reports, turn.at))
    }

    played = rehearsal.start
    cast = rehearsal.cast(turns)
    has_odd_cents = cast.any(turn => turn.amount.units % turn.rank.charge.seats.size != 0)
    var trial = ledger.excerpt(cast.map(turn => turn.rank.charge))
    for turn in cast {
      is_moved = turn.at.is_beside(rehearsal.moved[0].at)
      evidence = if is_moved { rehearsal.evidence[..] } else { evidence_for(reports, turn.at) }
      shares = play(edit trial, policy, travel, turn, evidence)
      if not rehearsal.askers.has(turn.at) { continue }
      findings = new_findings(shares, judged[turn.at], has_odd_cents)
      if not findings.is_empty() { found[turn.at] = findings }
    }
  }

  found
}

fn play(
  edit ledger: Ledger,
  policy: Policy,
  travel: Travel,
  turn: Turn,
  evidence: [Evidence],
) -> List<Share> {
  ledger.spend(turn.rank.charge, turn.amount, terms_for(policy, travel, turn.rank.charge, evidence))
}

fn evidence_for(reports: [Report], at: Position) -> [Evidence] {
  reports[at.report].receipts[at.receipt].evidence
}

// These are in order of their starts. Lines that ask for the same things share one.
fn rehearsals(
  reports: [Report],
  turns: [Turn],
  judged: Judged,
  asking: Set<Position>,
) -> List<Rehearsal> {
  groups = List.filled_by(turns.size, at => at).group_by(at => {
    turn = turns[at]
    (turn.at.report, turn.at.receipt, copy turn.rank.charge.category)
  })

  var planned = List<Rehearsal>()
  for _, group in groups {
    lines = group.map(at => turns[at].at).filter(at => asking.has(at))
    for needs, askers in lines.group_by(at => copy judged[at].cleared_by) {
      if needs.is_empty() { continue }
      evidence = needs + evidence_for(reports, askers[0])
      var moved =
        group.map(at => turns[at].given(evidence)).filter(turn => not turn.rank.is_waiting)
      moved.sort_with((a, b) => a.goes_before(b))
      start = turns.partition_point(turn => turn.goes_before(moved[0]))
      planned.push(Rehearsal { askers: Set.of(askers), evidence, moved, start })
    }
  }

  planned.sort_by_int(rehearsal => rehearsal.start)
  planned
}

// The moved turns, and those of other receipts that come between them and share a seat with one.
fn Rehearsal.cast(self, turns: [Turn]) -> List<Turn> {
  last = @moved[@moved.size - 1]
  end = turns.partition_point(turn => turn.goes_before(last))
  seats = Set.of(@moved.flat_map(turn => turn.rank.charge.seats))
  var cast = turns[@start..end].filter(
    turn => not turn.at.is_beside(last.at) and turn.rank.charge.seats.any(seat => seats.has(seat))
  )
  cast.extend(@moved)
  cast.sort_with((a, b) => a.goes_before(b))
  cast
}

fn new_findings(shares: [Share], now: LineVerdict, has_odd_cents: Bool) -> List<Finding> {
  var findings = List<Finding>()
  for at, share in shares {
    fits_now = now.shares[at].covered == now.shares[at].amount
    for over in overages(share) {
      findings.push(
        if fits_now and has_odd_cents {
          :no_cent_to_spare(FullLimit { limit: over.limit, person: over.person, day: over.day })
        } else {
          :over_limit(over)
        }
      )
    }
  }

  findings
}
