// Examples of what `judge` returns, by rule. src/rules.tests tries the rules on generated reports.
import ./src/policy { Evidence }
import ./src/report { Line, Stay }
import ./src/samples {
  bill, bought, director, hotel_bill, it_desk, item, kim_for_two_days, lines_of, london_equipment,
  manager, march, on, paid_by, parts_of, people, sample_policy,
}
import ./src/statement { statement }

// All the evidence that the thresholds on equipment ask for.
const for_equipment: List<Evidence> = [:receipt, it_desk]

fn with_receipt(receipt: Receipt) -> Receipt { Receipt { ..receipt, evidence: [:receipt] } }

// For each line: allowed/refused/pending, its clauses, and what clears it.
fn line_summaries(reports: [Report], policy: Policy = sample_policy()) -> List<Text> {
  lines_of(reports, policy).map(line => {
    parts = "{line.parts.allowed}/{line.parts.refused}/{line.parts.pending}"
    "{parts} [{line.clauses.join(", ")}] {line.cleared_by}"
  })
}

// Judges two receipts of one line each, with either from Alpha and the other from Zeta.
fn under_either_name(first: Receipt, second: Receipt) -> List<Text> {
  (one, other) = each(("Alpha", "Zeta"), ("Zeta", "Alpha"))
  receipts = [
    Receipt { ..first, id: "1", merchant: one },
    Receipt { ..second, id: "2", merchant: other },
  ]
  line_summaries([paid_by("ann", receipts)])
}

// --- Amounts add up ---

test "empty reports and receipts are judged" {
  expect parts_of([]) == []
  expect parts_of([paid_by("ann", []), paid_by("bob", [bill("1", "Cafe", [])])])
    == [Parts {}, Parts {}]
}

test "the largest amount is judged to the cent" {
  feast = bought("meals", 92233720368547758.07, merchant: "Bistro", attendees: "ann bob")
  expect parts_of([paid_by("ann", [feast])])
    == [Parts { pending: 100, refused: 92233720368547658.07 }]
}

// --- A meal counts against each diner ---

test "a dinner that Ann paid for uses up Bob's limit" {
  dinner = paid_by("ann", [bought("meals", 80, merchant: "Bistro", attendees: "ann bob")])
  lunch = paid_by("bob", [bought("meals", 25)])
  expect parts_of([dinner, lunch]) == [Parts { allowed: 80 }, Parts { allowed: 10, refused: 15 }]
  expect parts_of([lunch, dinner]) == [Parts { allowed: 10, refused: 15 }, Parts { allowed: 80 }]
}

test "each diner has the limit of their own grade, and can't lend it" {
  dinner = bought("meals", 180, merchant: "Bistro", attendees: "ann eve", guests: "kim")
  line =
    judge(sample_policy(), [paid_by(each("ann", "bob", "eve"), [dinner])])[0].receipts[0].lines[0]
  expect line.shares.map(share => share.covered) == [50, 60, 30]
  expect line.parts == Parts { allowed: 140, refused: 40 } and line.clauses == ["3.1", "3.5"]
}

test "guests with one name are one person, in all the reports" {
  anns = bought("meals", 80, merchant: "Alpha", guests: "client")
  bobs = bought("meals", 80, merchant: "Zeta", guests: "Client")
  expect line_summaries([paid_by("ann", [anns]), paid_by("bob", [bobs])])
    == ["70.00/10.00/0.00 [3.5] []", "40.00/40.00/0.00 [3.5] []"]
}

// --- Hotel bills ---

test "a hotel bill is judged by its nights and its extras" {
  breakfast = Line { ..item("meals", 20), date: march(2) }
  hotel = with_receipt(hotel_bill("H", [item("lodging", 480), item("minibar", 12), breakfast]))
  verdicts = judge(sample_policy(), [
    paid_by("ann", [hotel, bought("meals", 45, id: "D", merchant: "Bistro", date: march(2))]),
  ])
  expect verdicts[0].receipts.map(receipt => receipt.id) == ["H", "D"]
  expect verdicts[0].receipts[0].lines.map(line => line.parts) == [
    Parts { allowed: 450, refused: 30 },
    Parts { refused: 12 },
    Parts { allowed: 5, refused: 15 },
  ]
}

type Nights = Int where 1 <= it <= 1000

test "a room is spread over as many nights as the policy takes, and never more" (
  max_nights: Nights,
  drawn: Nights,
) {
  nights = each(drawn, max_nights, max_nights + 1)
  stay = Stay { check_in: march(1), check_out: march(1).plus_days(nights) else panic("too late") }
  reports = [paid_by("ann", [Receipt { ..hotel_bill("H", [item("lodging", 900)]), stay }])]
  policy = sample_policy(fields: "\"max_nights\": {max_nights}")
  if nights <= max_nights {
    expect judge(policy, reports)[0].receipts[0].lines[0].shares.size == nights
  } else {
    expect judge(policy, reports) fails InvalidReport { receipt: "H", .. }
  }
}

test "a cheap night doesn't pay for a dear one" {
  cheap = Line { ..item("lodging", 100), date: march(1) }
  dear = Line { ..item("lodging", 190), date: march(2) }
  expect parts_of([paid_by("ann", [with_receipt(hotel_bill("H", [cheap, dear]))])])
    == [Parts { allowed: 250, refused: 40 }]
}

test "a deposit and a balance share the nightly limits, but each meets a threshold by itself" {
  stay = Stay { check_in: on("2026-11-02"), check_out: on("2026-11-08") }
  bills = ["2026-10-01", "2026-11-08"].map(date => Receipt {
    ..bought("lodging", 600, id: date, date: on(date)),
    stay,
  })

  expect line_summaries([paid_by("ann", bills)])
    == ["600.00/0.00/0.00 [4.1] []", "300.00/300.00/0.00 [4.1] [approval by director]"]
}

// --- Splitting gains nothing ---

test "a purchase in two receipts meets the limit and the thresholds of the whole" {
  first = bought("equipment", 140, merchant: "Gadget Barn", evidence: [])
  second = bought("equipment", 140, id: "2", merchant: "GADGET-BARN", evidence: [])
  verdicts = judge(sample_policy(), [paid_by("ann", [first]), paid_by("ann", [second])])
  expect verdicts.map(report => report.parts)
    == [Parts { pending: 140 }, Parts { pending: 60, refused: 80 }]
  expect verdicts[0].receipts[0].lines[0].cleared_by == [:receipt, it_desk]
}

test "a piece that's moved to the top of a report doesn't jump the queue" {
  lunch = bought("meals", 40, id: "L", merchant: "Bistro")
  verdicts = judge(sample_policy(), [
    paid_by("ann", [bought("meals", 30), lunch, bought("meals", 5, id: "2")]),
  ])
  expect verdicts[0].receipts.map(receipt => "{receipt.id}={receipt.parts.allowed}")
    == ["1=10.00", "L=40.00", "2=0.00"]
}

test "holding a cent back for a later report frees no room" {
  london = bought("lodging", 40.01, id: "L", merchant: "Inn", city: "London")
  whole = parts_of([
    paid_by("ann", [bought("lodging", 180.01, merchant: "Inn", evidence: [])]),
    paid_by("ann", [london]),
  ])
  split = parts_of([
    paid_by("ann", [bought("lodging", 180, merchant: "Inn", evidence: [])]),
    paid_by("ann", [london]),
    paid_by("ann", [bought("lodging", 0.01, id: "2", merchant: "Inn", evidence: [])]),
  ])
  expect split.sum(parts => parts.allowed) == whole.sum(parts => parts.allowed)
}

// --- The order in which lines use a limit ---

test "the piece that has its receipt goes first, wherever it's listed" {
  bare = paid_by("ann", [bought("meals", 40, evidence: [])])
  shown = paid_by("ann", [bought("meals", 40, id: "2")])
  expect parts_of([bare, shown]) == [Parts { pending: 10, refused: 30 }, Parts { allowed: 40 }]
  expect parts_of([shown, bare]) == parts_of([bare, shown]).reversed()
}

test "the meal that has its receipt goes first, at any merchant" {
  bare = bought("meals", 40, evidence: [])
  expect under_either_name(bare, bought("meals", 40)) == [
    "0.00/30.00/10.00 [3.1, 2.1] [approval by manager, the receipt]",
    "40.00/0.00/0.00 [3.1] []",
  ]
}

test "an approved piece spares the rest of its purchase, and of the day" {
  approved = bought("meals", 30, id: "2", merchant: "Bistro", evidence: [:receipt, manager])
  report =
    paid_by("ann", [bought("meals", 40, merchant: "Bistro"), approved, bought("meals", 5, id: "3")])
  expect judge(sample_policy(), [report])[0].receipts.map(receipt => receipt.parts.allowed)
    == [40, 30, 5]
}

test "an approved dinner's excess doesn't fall on lunch" {
  dinner = bought("meals", 100, evidence: [:receipt, manager])
  expect under_either_name(dinner, bought("meals", 20))
    == ["100.00/0.00/0.00 [3.1] []", "20.00/0.00/0.00 [3.1] []"]
}

test "what a limit for a purchase refuses uses none of the day" {
  expect under_either_name(bought("taxi", 100), bought("taxi", 20))
    == ["40.00/60.00/0.00 [5.1, 5.2] []", "20.00/0.00/0.00 [5.1, 5.2] []"]
}

test "cities' names decide which line bears a purchase's excess, even if that changes the total" {
  limit = `{"clause": "6.4", "category": "equipment", "city": "London", "amount": 100}`
  (city, allowed) = each(("Leeds", "0.00 200.00"), ("York", "100.00 0.00"))
  london = bought("equipment", 200, city: "London", evidence: for_equipment)
  other = bought("equipment", 200, id: "2", city: city, evidence: for_equipment)
  lines = lines_of([paid_by("ann", [london, other])], sample_policy(limits: limit))
  expect lines.map(line => "{line.parts.allowed}").join(" ") == allowed
}

// --- What clears a line ---

test "a line isn't promised that one approval clears it, if it would then pass the other limit" {
  expect line_summaries([paid_by("ann", [bought("taxi", 70)])])
    == ["40.00/30.00/0.00 [5.1, 5.2] []"]
}

test "a line allows for the daily limit that its whole receipt would meet once approved" {
  rides = with_receipt(bill("1", "Cabs", [item("taxi", 50), item("taxi", 15)]))
  expect line_summaries([paid_by("ann", [rides])])
    == ["40.00/10.00/0.00 [5.2] [approval by manager]", "0.00/15.00/0.00 [5.1, 5.2] []"]
}

test "a line allows for another on its bill that the same approval would move ahead of it" {
  var rules = copy sample_policy().rules
  rules.thresholds = [Threshold { clause: "2.3", above: 400, needs: manager }]

  // Only the lunch waits, because Bob's own bill takes his purchase over the threshold.
  lunch = Line { ..item("meals", 60), attendees: people("ann bob eve") }
  dinner = Line { ..item("meals", 120), attendees: people("ann eve") }
  reports = [
    paid_by("ann", [hotel_bill("H", [lunch, dinner])]),
    paid_by("bob", [hotel_bill("H", [item("lodging", 450)])]),
  ]
  line = judge(Policy(rules), reports)[0].receipts[0].lines[1]
  expect line.parts == Parts { allowed: 110, refused: 10 }
  expect line.cleared_by == [manager, director]
}

// The second of two pieces of a dinner for Ann and Eve. The first has only a manager's approval.
fn after_approved_piece(amount: Money, evidence: [Evidence]) -> ReportVerdict {
  approved = bought("meals", 10.01, attendees: "ann eve", evidence: [manager])
  rest = bought("meals", amount, id: "2", attendees: "ann eve", evidence: evidence)
  judge(sample_policy(), [paid_by("ann", [approved, rest])])[0]
}

test "a line is told of the approval that its odd cent will need once its receipt is in" {
  before = after_approved_piece(100.01, [])
  line = before.receipts[1].lines[0]
  expect line.verdict == :awaiting_evidence and line.parts == Parts { pending: 100.01 }
  expect statement([before]).contains(
    "[3.1] an odd cent could take ann over 50.00 a day on 2026-11-02: needs approval by manager"
  )
  expect after_approved_piece(100.01, [:receipt]).receipts[1].parts.refused == 0.01
  expect after_approved_piece(100.01, line.cleared_by).receipts[1].parts
    == Parts { allowed: 100.01 }
}

test "a line with a cent to spare needs only its receipt" {
  expect after_approved_piece(99.99, []).receipts[1].lines[0].cleared_by == [:receipt]
  expect after_approved_piece(99.99, [:receipt]).receipts[1].parts == Parts { allowed: 99.99 }
}

test "a purchase that divides evenly needs no approval for an odd cent" {
  approved = bought("meals", 20, attendees: "ann bob", evidence: [:receipt, manager])
  bare = bought("meals", 100, id: "2", attendees: "ann bob", evidence: [])
  [first, second] = lines_of([paid_by("ann", [approved, bare])]) else panic("there are two lines")
  expect first.verdict == :allowed and second.parts == Parts { pending: 100 }
  expect second.clauses == ["2.1"] and second.cleared_by == [:receipt]
}

// --- A day in several cities ---

test "a day in two cities has the higher limit" {
  expect under_either_name(bought("meals", 55, city: "London"), bought("meals", 15))
    == ["55.00/0.00/0.00 [3.3] []", "15.00/0.00/0.00 [3.3] []"]
}

test "a line of nothing doesn't make a travel day" {
  expect under_either_name(bought("meals", 0, city: "London"), bought("meals", 70))
    == ["0.00/0.00/0.00 [3.1] []", "50.00/20.00/0.00 [3.1] [approval by manager]"]
}

test "a diner's travel raises their own limit, from any report" {
  (one, other) = each(("Alpha", "Zeta"), ("Zeta", "Alpha"))
  dinner = paid_by("ann", [bought("meals", 140, merchant: one, attendees: "ann bob")])
  snack = paid_by("bob", [bought("meals", 5, merchant: other, city: "London")])
  expect line_summaries([dinner, snack])
    == ["120.00/20.00/0.00 [3.1] [approval by manager]", "5.00/0.00/0.00 [3.3] []"]
}

test "a travel day's line cites the higher limit, and keeps its own city's approver" {
  snack = bought("meals", 5, merchant: "Alpha", city: "London")
  expect line_summaries([paid_by("eve", [snack, bought("meals", 150, id: "2", merchant: "Zeta")])])
    == ["5.00/0.00/0.00 [3.4] []", "105.00/45.00/0.00 [3.4] [approval by director]"]
}

test "on a tie, a line cites its own city's limit, or else that of the city that sorts first" {
  policy =
    sample_policy(limits: `{"clause": "3.8", "category": "meals", "city": "Ávila", "amount": 75}`)
  (one, other) = each(("Alpha", "Zeta"), ("Zeta", "Alpha"))
  receipts = [
    bought("meals", 5, merchant: one, city: "London"),
    bought("meals", 5, id: "2", merchant: other, city: "Ávila"),
    bought("meals", 5, id: "3"),
  ]
  expect judge(policy, [paid_by("ann", receipts)])[0].receipts.map(paid => paid.lines[0].clauses)
    == [["3.3"], ["3.8"], ["3.8"]]
}

test "spending with no daily limit in its own city gets none by travel, and uses none" {
  policy = sample_policy(
    limits: `{"clause": "6.3", "category": "equipment", "city": "York", "amount": 10}`
  )
  leeds = bought("equipment", 100, merchant: each("Alpha", "Zeta"))
  york = bought("equipment", 10, id: "2", merchant: "Mill", city: "York")
  expect judge(policy, [paid_by("ann", [leeds, york])])[0].parts == Parts { allowed: 110 }
}

// --- A purchase in several cities ---

fn anns_lines(take receipts: List<Receipt>, limits: Str = london_equipment) -> List<Text> {
  line_summaries([paid_by("ann", receipts)], sample_policy(limits: limits))
}

test "a purchase in two cities has the higher limit, however their names sort" {
  london = bought("equipment", 200, city: "London", evidence: for_equipment)
  other = bought("equipment", 200, id: "2", city: each("Leeds", "York"), evidence: for_equipment)
  expect anns_lines([london, other]) == ["200.00/0.00/0.00 [6.3] []", "200.00/0.00/0.00 [6.3] []"]
}

test "a purchase's line cites the higher limit, and keeps its own city's approver" {
  london = bought("equipment", 250, city: "London", evidence: for_equipment)
  var york = bought("equipment", 200, id: "2", city: "York", evidence: for_equipment)
  expect anns_lines([london, york])
    == ["250.00/0.00/0.00 [6.3] []", "150.00/50.00/0.00 [6.3] [approval by manager]"]
  york.evidence.push(manager)
  expect anns_lines([london, york])[1] == "200.00/0.00/0.00 [6.3] []"
}

test "a line of nothing, or from another merchant, doesn't raise a purchase's limit" {
  london = each(
    bought("equipment", 0, city: "London", evidence: for_equipment),
    bought("equipment", 200, merchant: "Inn", city: "London", evidence: for_equipment),
  )
  york = bought("equipment", 300, id: "2", city: "York", evidence: for_equipment)
  expect anns_lines([london, york])[1] == "200.00/100.00/0.00 [6.1] [approval by manager]"
}

test "on a tie, a purchase's line cites its own city's limit, or else the first city's" {
  avila = london_equipment.replace("6.3", "6.4").replace("London", "Ávila")
  receipts: List<Receipt> = [
    bought("equipment", 5, city: "London", evidence: for_equipment),
    bought("equipment", 5, id: "2", city: "Ávila", evidence: for_equipment),
    bought("equipment", 5, id: "3", city: "York", evidence: for_equipment),
  ]
  expect anns_lines(receipts, "{london_equipment}, {avila}")
    == ["5.00/0.00/0.00 [6.3] []", "5.00/0.00/0.00 [6.4] []", "5.00/0.00/0.00 [6.4] []"]
}

test "spending with no limit for a purchase in its own city gets none, and uses none" {
  limit =
    `{"clause": "3.9", "category": "meals", "city": "London", "amount": 10, "per": "purchase"}`
  elsewhere = bought("meals", 40, id: "2", city: each("Leeds", "York"))
  expect anns_lines([bought("meals", 10, city: "London"), elsewhere], limit)
    == ["10.00/0.00/0.00 [3.3, 3.9] []", "40.00/0.00/0.00 [3.3] []"]
}

// --- Forbidden and unlisted spending ---

test "a forbidden category stays forbidden with a limit, and with that limit's approval" {
  policy = sample_policy(
    limits: `{"clause": "7.3", "category": "alcohol", "amount": 100, "approver": "director"}`
  )
  wine = bought("alcohol", 18, evidence: [:receipt, director])
  line = lines_of([paid_by("ann", [wine])], policy)[0]
  expect line.verdict == :forbidden and line.parts == Parts { refused: 18 }
  expect line.clauses == ["7.1"]
}

test "unlisted spending uses none of the day" {
  policy =
    sample_policy(limits: `{"clause": "8.1", "category": "parking", "city": "York", "amount": 10}`)
  unlisted = bought("parking", 30, merchant: each("Alpha", "Zeta"))
  listed = bought("parking", 10, id: "2", merchant: "Mill", city: "York")
  expect judge(policy, [paid_by("ann", [unlisted, listed])])[0].receipts.map(paid => paid.parts)
    == [Parts { refused: 30 }, Parts { allowed: 10 }]
}

test "a category whose limit has ended is unlisted, but can still have a threshold" {
  limit = `{"clause": "5.3", "category": "parking", "amount": 20, "until": "2020-12-31"}`
  threshold =
    `{"clause": "5.4", "category": "parking", "above": 5, "needs": {"approval": "manager"}}`
  policy = sample_policy(limits: limit, thresholds: threshold)
  expect line_summaries([paid_by("ann", [bought("parking", 10)])], policy)
    == ["0.00/10.00/0.00 [1.2, 5.4] [approval by director, approval by manager]"]
}

// --- Dates and grades ---

test "each night of a stay has the rate of its own date" {
  ending = [(`"4.1",`, `"4.1", "until": "2026-12-31",`)]
  new_rate = """
    \{"clause": "4.4", "category": "lodging", "amount": 180, "approver": "director",
      "from": "2027-01-01"}
    """
  policy = sample_policy(limits: new_rate, replacing: ending)
  stay = Stay { check_in: on("2026-12-31"), check_out: on("2027-01-02") }
  hotel = Receipt { ..bought("lodging", 400, date: on("2027-01-02")), stay }
  line = judge(policy, [paid_by("ann", [hotel])])[0].receipts[0].lines[0]
  expect line.parts == Parts { allowed: 330, refused: 70 } and line.clauses == ["4.1", "4.4"]

  too_early = new_rate.replace("2027-01-01", "2026-12-31")
  expect sample_policy(limits: too_early, replacing: ending) fails InvalidPolicy.clashing_limits(
    "4.1",
    "4.4",
  )
}

test "outside their dates, an employee has a guest's limit, as a payer or an attendee" {
  (payer, attendees) = each(("kim", ""), ("ann", "kim"))
  meals = [1, 2, 3, 4].map(
    day => bought("meals", 80, id: "{day}", date: march(day), attendees: attendees)
  )
  verdicts = judge(sample_policy(employees: kim_for_two_days), [paid_by(payer, meals)])
  expect verdicts[0].receipts.map(receipt => receipt.parts.allowed) == [30, 50, 50, 30]
}

test "a leaver who pays, and is named as a guest too, has one share" {
  dinner = bought("meals", 80, date: march(1), guests: "kim")
  expect judge(sample_policy(employees: kim_for_two_days), [paid_by("kim", [dinner])])[0].parts
    == Parts { allowed: 30, refused: 50 }
}

test "a limit's grade may be in capitals, or one that only a leaver had" {
  limit = `{"clause": "3.9", "category": "meals", "grade": "GRADE", "amount": 20}`
  reports = [paid_by("ann", [bought("meals", 50)])]
  line = lines_of(reports, sample_policy(limits: limit.replace("GRADE", "STAFF")))[0]
  expect line.parts == Parts { allowed: 20, refused: 30 } and line.clauses == ["3.9"]

  var rules = copy sample_policy().rules
  intern = Name("intern")
  rules.limits.push(Limit { clause: "3.9", category: Name("meals"), grade: intern, amount: 20 })
  rules.employees.push(Employee { name: Name("joe"), grade: intern, until: on("2020-12-31") })
  expect judge(Policy(rules), reports)[0].parts == Parts { allowed: 50 }
}

// --- Which spellings are one name ---

// Ann buys equipment for 140.00 from each, on one day. One purchase may only come to 200.00.
fn two_shops(first: Str, second: Str) -> Parts {
  receipts = [
    bought("equipment", 140, merchant: first),
    bought("equipment", 140, id: "2", merchant: second),
  ]
  parts_of([paid_by("ann", receipts)])[0]
}

test "a till that prints plain capitals doesn't split a purchase" {
  (typed, printed) = each(
    ("Føtex", "FOTEX"),
    ("Łódź Tech", "LODZ TECH"),
    ("Điện Máy Xanh", "DIEN MAY XANH"),
    ("Kırtasiye", "KIRTASIYE"),
    ("Hawaiʻi Audio", "HAWAI'I AUDIO"),
  )
  expect two_shops(typed, printed) == Parts { pending: 200, refused: 80 }
}

test "merchants whose names differ by a vowel or a consonant aren't joined" {
  (first, second) = each(("काका", "कोको"), ("ร้านปู", "ร้านปี"), ("パンダ", "バンダ"))
  expect two_shops(first, second) == Parts { allowed: 280 }
}

test "merchants whose names are blank, or only symbols, are one" {
  blank = bought("equipment", 140, id: "A", merchant: "")
  expect line_summaries([paid_by("ann", [blank, Receipt { ..blank, id: "B", merchant: "***" }])])
    == [
      "0.00/0.00/140.00 [6.2] [approval by it desk]",
      "0.00/80.00/60.00 [6.1, 6.2] [approval by manager, approval by it desk]",
    ]
}

test "a character that can't be seen doesn't get around a ban" {
  wine = bought("alco\u{ad}hol", 60, merchant: "Bar", evidence: [:receipt, director])
  expect parts_of([paid_by("ann", [wine])]) == [Parts { refused: 60 }]
}

test "a character that can't be seen doesn't make an employee a guest" {
  dinner = bought("meals", 60, merchant: "Bistro", guests: "bob\u{200b}")
  expect parts_of([paid_by("ann", [dinner])]) fails InvalidReport {
    problem: :guest_is_employee(_),
    ..,
  }
}

test "a Turkish city has its limit in capitals too" {
  (listed, printed) = each(("İzmir", "İZMİR"), ("İzmir", "izmir"), ("Diyarbakır", "DİYARBAKIR"))
  policy = sample_policy(replacing: [("London", listed)])
  dinner = bought("meals", 75, merchant: "Bistro", city: printed)
  expect judge(policy, [paid_by("ann", [dinner])])[0].parts == Parts { allowed: 75 }
}

const zurich_limit = `{"clause": "3.9", "category": "meals", "city": "Zürich", "amount": 90}`

test "a city has its limit without its accent too" {
  dinner = bought("meals", 80, merchant: "Bistro", city: "Zurich")
  line = lines_of([paid_by("ann", [dinner])], sample_policy(limits: zurich_limit))[0]
  expect line.parts == Parts { allowed: 80 } and line.clauses == ["3.9"]
}

test "limits for two spellings of one city clash" {
  repeated = zurich_limit.replace("3.9", "3.10").replace("Zürich", "ZURICH")
  expect sample_policy(limits: "{zurich_limit}, {repeated}") fails InvalidPolicy.clashing_limits(
    "3.9",
    "3.10",
  )
}
