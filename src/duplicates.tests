import ./money { Parts }
import ./policy { Evidence, Rules }
import ./report { Line, Receipt, Report }
import ./samples {
  bill, bought, duplicates_field, hotel_bill, item, lines_of, manager, march, on, paid_by, parts_of,
  people, sample_policy, spreading,
}

fn wary_policy() -> Policy { sample_policy(fields: duplicates_field) }

fn shared_bill(take lines: List<Line>) -> Receipt {
  Receipt { ..bill("1", "Cafe", lines), attendees: people("ann bob"), evidence: [:receipt] }
}

const dinner = bought("meals", 48, attendees: "ann bob")

fn approved(receipt: Receipt) -> Receipt { Receipt { ..receipt, evidence: [:receipt, manager] } }

// Returns Ann's parts, and Bob's.
fn both_parts(
  take anns: List<Receipt>,
  take bobs: List<Receipt>,
  policy: Policy = wary_policy(),
) -> List<Parts> {
  parts_of([paid_by("ann", anns), paid_by("bob", bobs)], policy)
}

fn also_claimed(other: Str, amount: Money) -> Duplicate {
  Duplicate { clause: "8.1", approver: Name("manager"), also_claimed_by: Name(other), amount }
}

test "both copies of a meal wait, and each names the other's employee" {
  bobs = each(
    dinner,
    Receipt { ..dinner, merchant: "CAFÉ", attendees: people("bob ann") },
    Receipt { ..dinner, id: "other id", city: Name("London") },
    shared_bill([Line { ..item("meals", 48), description: "Supper" }]),
  )
  lines = lines_of([paid_by("ann", [dinner]), paid_by("bob", [bobs])], wary_policy())
  for at, other in ["bob", "ann"] {
    expect lines[at].verdict == :awaiting_evidence and lines[at].parts == Parts { pending: 48 }
    expect lines[at].clauses == ["8.1"] and lines[at].cleared_by == [manager]
    expect lines[at].findings == [:duplicate(also_claimed(other, 48))]
  }
}

test "a policy without duplicates pays both copies" {
  expect both_parts([dinner], [dinner], sample_policy())
    == [Parts { allowed: 48 }, Parts { allowed: 48 }]
}

test "an approval clears only the copy that it's on" {
  cleared = approved(dinner)
  expect both_parts([cleared], [dinner]) == [Parts { allowed: 48 }, Parts { pending: 48 }]
  expect both_parts([cleared], [cleared]) == [Parts { allowed: 48 }, Parts { allowed: 48 }]
}

test "another amount, date, merchant or party is another meal" {
  alone = Receipt { ..dinner, attendees: [] }
  (anns, bobs) = each(
    (dinner, bought("meals", 47, attendees: "ann bob")),
    (dinner, Receipt { ..dinner, date: on("2026-11-03") }),
    (dinner, Receipt { ..dinner, merchant: "Inn" }),
    (dinner, Receipt { ..dinner, guests: people("kim") }),
    (alone, alone),
  )
  expect both_parts([anns], [bobs]) == [Parts { allowed: 48 }, Parts { allowed: bobs.total }]
}

test "a free meal isn't a duplicate, and nor is an employee's own second receipt" {
  nothing = bought("meals", 0, attendees: "ann bob")
  again = Receipt { ..dinner, id: "2" }
  free = lines_of([paid_by("ann", [nothing]), paid_by("bob", [nothing])], wary_policy())
  own = lines_of([paid_by("ann", [dinner]), paid_by("ann", [again])], wary_policy())
  expect (free + own).all(line => line.verdict == :allowed)
}

test "other lines are neither compared nor held" {
  anns = shared_bill([item("meals", 48), item("alcohol", 18)])
  bobs = shared_bill([item("meals", 48), item("taxi", 10)])
  expect both_parts([anns], [bobs])
    == [Parts { refused: 18, pending: 48 }, Parts { allowed: 10, pending: 48 }]
}

test "a copy that's over the limit too asks for the manager once" {
  feast = bought("meals", 80, attendees: "ann bob")
  lines = lines_of([paid_by("ann", [feast]), paid_by("bob", [feast])], wary_policy())
  expect lines[0].parts == Parts { pending: 80 }
  expect lines[1].verdict == :over_limit and lines[1].parts == Parts { refused: 60, pending: 20 }
  expect lines[1].clauses == ["3.1", "8.1"] and lines[1].cleared_by == [manager]
}

test "a copy without its receipt asks for that too" {
  bare = Receipt { ..dinner, evidence: [] }
  line = lines_of([paid_by("ann", [bare]), paid_by("bob", [dinner])], wary_policy())[0]
  expect line.clauses == ["2.1", "8.1"] and line.cleared_by == [:receipt, manager]
}

test "of several others, a finding names the one who sorts first" {
  payers = each(["ann", "bob", "eve"], ["eve", "bob", "ann"])
  reports = payers.map(payer => paid_by(payer, [bought("meals", 30, attendees: "ann bob")]))
  for at, line in lines_of(reports, wary_policy()) {
    other = if payers[at] == "ann" { "bob" } else { "ann" }
    expect line.parts == Parts { pending: 30 }
    expect line.findings == [:duplicate(also_claimed(other, 30))]
  }
}

test "lines in all the meal categories are added up" {
  policy = Policy(Rules {
    ..spreading("meals tips", "lodging").rules,
    duplicates: wary_policy().rules.duplicates,
  })

  itemized = shared_bill([item("meals", 30), item("meals", 16), item("tips", 2)])
  expect both_parts([dinner], [itemized], policy) == [Parts { pending: 48 }, Parts { pending: 48 }]
}

test "on a hotel bill, only the meal with the same day and diners is held" {
  supper = Line { ..item("meals", 20), date: march(2), attendees: people("ann bob") }
  anns = hotel_bill("1", [supper, Line { ..supper, date: march(1) }, item("lodging", 300)])
  bobs =
    hotel_bill("1", [supper, Line { ..supper, attendees: people("bob") }, item("lodging", 300)])
  expect both_parts(
    [Receipt { ..anns, evidence: [:receipt] }],
    [Receipt { ..bobs, evidence: [:receipt] }],
  ) == [Parts { allowed: 320, pending: 20 }, Parts { allowed: 320, pending: 20 }]
}

test "a copy that's cut into two receipts is still held, and each needs its approval" {
  first = bought("meals", 30, attendees: "ann bob")
  second = bought("meals", 18, id: "2", attendees: "ann bob")
  expect both_parts([dinner], [first, second]) == [Parts { pending: 48 }, Parts { pending: 48 }]
  expect both_parts([dinner], [approved(first), second])
    == [Parts { pending: 48 }, Parts { allowed: 30, pending: 18 }]
}

// If the two receipts for 100.00 were held, Bob's 10.00 would go ahead of them and be allowed.
test "cutting off a piece that matches another's meal gains nothing" {
  hundred = bought("meals", 100, attendees: "ann bob")
  rest = bought("meals", 10, id: "2", attendees: "ann bob")
  whole = both_parts([hundred], [bought("meals", 110, attendees: "ann bob")])
  expect whole == [Parts { allowed: 100 }, Parts { refused: 110 }]
  expect both_parts([hundred], [hundred, rest]) == whole
}
