import ./charges { Seat }
import ./highest_limits { HighestLimits }
import ./holds { unmet_holds }
import ./names { City }
import ./policy { Threshold }
import ./samples { director, manager, march, sample_policy }
import ./terms { terms_for }

// Judges a line of Ann's in Leeds that needs a receipt, after she spent `earlier` somewhere else.
fn judged(category: Str, amount: Money, evidence: [Evidence], earlier: Money = 0) -> LineVerdict {
  seat = Seat { person: Name("ann"), day: march(1) }
  charge = Charge {
    category: Name(category),
    merchant: "shop",
    city: City(Name("Leeds")),
    billed: march(1),
    seats: [seat],
  }

  threshold = Threshold { clause: "2.1", above: 0, needs: :receipt }
  holds: List<Hold> = [:above_threshold(Demand { threshold, purchase_total: amount })]
  terms = terms_for(sample_policy(), HighestLimits(sample_policy(), []), charge, evidence)[0]
  share = Share { seat, amount, terms, earlier_that_day: earlier, earlier_in_purchase: 0 }
  unmet = unmet_holds(holds, evidence)
  judge_line(sample_policy(), Case { description: "", charge, unmet }, [share])
}

test "a line at its limit is allowed, and cites that limit" {
  line = judged("meals", 50, [:receipt])
  expect line.verdict == :allowed and line.parts == Parts { allowed: 50 }
  expect line.clauses == ["3.1"] and line.cleared_by == []
}

test "only the excess is refused, and only the right approval clears it" {
  line = judged("meals", 50.01, [:receipt, director])
  expect line.verdict == :over_limit and line.parts == Parts { allowed: 50, refused: 0.01 }
  expect line.clauses == ["3.1"] and line.cleared_by == [manager]
  expect judged("meals", 50.01, [:receipt, manager]).parts == Parts { allowed: 50.01 }
}

test "a line waits for its receipt, even if it's approved" {
  line = judged("meals", 30, [manager])
  expect line.verdict == :awaiting_evidence and line.parts == Parts { pending: 30 }
  expect line.clauses == ["2.1"] and line.cleared_by == [:receipt]
}

test "a line that's over its limit and has no receipt asks for both at once" {
  line = judged("meals", 30, [], earlier: 40)
  expect line.verdict == :over_limit and line.parts == Parts { refused: 20, pending: 10 }
  expect line.clauses == ["3.1", "2.1"] and line.cleared_by == [manager, :receipt]
  expect judged("meals", 30, [], earlier: 90).cleared_by == [manager, :receipt]
}

test "an approval lifts one limit and leaves the other" {
  line = judged("taxi", 70, [:receipt])
  expect line.parts == Parts { allowed: 40, refused: 30 }
  expect judged("taxi", 70, [:receipt], earlier: 30).clauses == ["5.1", "5.2"]
  expect judged("taxi", 70, [:receipt, manager]).parts == Parts { allowed: 60, refused: 10 }
}

test "nothing clears a forbidden line" {
  line = judged("alcohol", 9, [manager, director])
  expect line.verdict == :forbidden and line.parts == Parts { refused: 9 }
  expect line.clauses == ["7.1"] and line.cleared_by == []
}

test "what the policy doesn't list needs an approval" {
  line = judged("flowers", 9, [:receipt])
  expect line.verdict == :over_limit and line.parts == Parts { refused: 9 }
  expect line.clauses == ["1.2"] and line.cleared_by == [director]
}
