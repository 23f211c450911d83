// Examples of pay runs, by rule. runs.tests tries the rules on generated runs.
import ./policy { Evidence }
import ./report { Line, Receipt }
import ./samples {
  ann_json, bob_json, bought, hotel_bill, it_desk, item, london_equipment, manager, on, paid_by,
  people, sample_policy, withdrawal,
}

// Ann was paid for A, and then withdrew it for A2. These books keep no replaced versions.
const withdrawn_books: [u8] = embed "golden/withdrawn.json"

fn anns(take receipts: List<Receipt>) -> List<Report> { [paid_by("ann", receipts)] }

fn bobs(take receipts: List<Receipt>) -> List<Report> { [paid_by("bob", receipts)] }

// Each payslip, with what each of its receipts was allowed before and is allowed now.
fn slip_summaries(payslips: [Payslip]) -> List<Text> {
  payslips.map(slip => {
    receipts = slip.receipts.map(listed => {
      "{listed.verdict.value.id} {listed.allowed_before}>{listed.verdict.value.parts.allowed}"
    })

    "{slip.employee}: pay {slip.pay}, owes {slip.owes} [{receipts.join(", ")}]"
  })
}

fn Books.record(edit self, reports: [Report], policy: Policy = sample_policy()) -> List<Text> {
  slip_summaries(@pay("week {@runs.size + 1}", policy, reports))
}

// --- What a run pays and lists ---

test "a late report takes back what was overpaid, out of later pay" {
  (ann, bob) = (Report.from_json(ann_json), Report.from_json(bob_json))
  var books = Books()
  expect books.record([bob])
    == ["bob: pay 164.00, owes 0.00 [B1 0.00>24.00, B2 0.00>140.00, B3 0.00>0.00]"]
  late: List<Text> = [
    "ann: pay 120.00, owes 0.00 [A1 0.00>120.00, A2 0.00>0.00]",
    "bob: pay 0.00, owes 9.00 [B1 24.00>15.00]",
  ]
  expect slip_summaries(books.preview(sample_policy(), [ann])) == late
  expect books.record([ann]) == late
  expect books.record([bob, ann]) == [
    "ann: pay 0.00, owes 0.00 [A1 120.00>120.00, A2 0.00>0.00]",
    "bob: pay 0.00, owes 9.00 [B1 15.00>15.00, B2 140.00>140.00, B3 0.00>0.00]",
  ]
  expect books.record([]) == ["bob: pay 0.00, owes 9.00 []"]

  expect books.record(bobs([bought("taxi", 5, id: "T1", date: on("2026-11-09"))]))
    == ["bob: pay 0.00, owes 4.00 [T1 0.00>5.00]"]
  expect books.record(bobs([bought("taxi", 20, id: "T2", date: on("2026-11-10"))]))
    == ["bob: pay 16.00, owes 0.00 [T2 0.00>20.00]"]
  expect books.record(bobs([Receipt { ..bob.receipts[0], evidence: [manager] }]))
    == ["bob: pay 9.00, owes 0.00 [B1 15.00>24.00]"]
  expect books.record([]) == []
  expect books.runs.map(run => run.payments.map(paid => "{paid.employee} {paid.amount}").join(" "))
    == ["bob 164.00", "ann 120.00", "", "", "", "bob 16.00", "bob 9.00", ""]
}

test "a purchase that's split across runs meets the threshold and the limit of the whole" {
  (first, second) = (bought("equipment", 140, id: "E1"), bought("equipment", 140, id: "E2"))
  var books = Books()
  expect books.record(anns([first])) == ["ann: pay 140.00, owes 0.00 [E1 0.00>140.00]"]
  expect books.record(anns([second]))
    == ["ann: pay 0.00, owes 140.00 [E1 140.00>0.00, E2 0.00>0.00]"]
  evidence: List<Evidence> = [:receipt, it_desk]
  expect books.record(anns([Receipt { ..second, evidence }, Receipt { ..first, evidence }]))
    == ["ann: pay 60.00, owes 0.00 [E1 0.00>140.00, E2 0.00>60.00]"]
}

test "receipts are listed by date and id, and a like piece leaves an older one alone" {
  var books = Books()
  _ = books.record(anns([bought("meals", 40, id: "Z")]))
  later = anns([
    bought("meals", 1, id: "C"),
    bought("meals", 40, id: "b"),
    bought("taxi", 1, id: "D", date: on("2026-11-01")),
  ])
  expect books.record(later + [paid_by("eve", [])])
    == ["ann: pay 11.00, owes 0.00 [D 0.00>1.00, b 0.00>9.00, C 0.00>1.00]"]
}

// --- Replacing and withdrawing a receipt ---

test "a receipt is corrected or withdrawn by its id, which can't be reused" {
  first = bought("meals", 40, id: "X")
  var books = Books()
  expect books.record(anns([first])) == ["ann: pay 40.00, owes 0.00 [X 0.00>40.00]"]
  corrected = bought("meals", 30, id: "x", merchant: "CAFÉ")
  expect books.record(anns([corrected])) == ["ann: pay 0.00, owes 10.00 [x 40.00>30.00]"]

  before = copy books
  reused = each(
    bought("meals", 30, id: "X", date: on("2026-12-02")),
    bought("meals", 30, id: "X", merchant: "Inn"),
  )
  expect books.record(bobs([reused]) + anns([reused])) fails InvalidReport {
    report: 1,
    receipt: "X",
    problem: :reused_id(_, "CAFÉ"),
  }

  expect books.record(anns([bought("meals", 1, id: "X"), corrected])) fails InvalidReport {
    problem: :repeated_receipt,
    ..,
  }

  expect books == before

  expect books.record(anns([withdrawal(first)])) == ["ann: pay 0.00, owes 40.00 [X 30.00>0.00]"]
  expect books.record(anns([reused])) fails InvalidReport { problem: :withdrawn_id, .. }
  expect books.record(anns([withdrawal(reused)])) fails InvalidReport {
    problem: :reused_id(_, _),
    ..,
  }
}

test "an old report doesn't bring back a receipt that was withdrawn" {
  first = anns([bought("meals", 48, id: "A")])
  second =
    anns([withdrawal(first[0].receipts[0]), bought("meals", 48, id: "A2", date: on("2026-11-03"))])
  var books = Books()
  expect books.record(first) == ["ann: pay 48.00, owes 0.00 [A 0.00>48.00]"]
  expect books.record(second) == ["ann: pay 0.00, owes 0.00 [A 48.00>0.00, A2 0.00>48.00]"]

  books = Books.from_json(each(books.to_json().into_bytes(), copy withdrawn_books))
  before = copy books
  stale = each(first, anns([bought("meals", 20, id: "A")]))
  rejudge = each(false, true)
  expect books.preview(sample_policy(), stale, rejudge) fails InvalidReport { receipt: "A", .. }
  expect books.pay("3", sample_policy(), stale, rejudge) fails InvalidReport { receipt: "A", .. }
  expect books == before
  expect books.record(second) == ["ann: pay 0.00, owes 0.00 [A 0.00>0.00, A2 48.00>48.00]"]
}

test "an old report doesn't take back evidence, unless a description is changed" {
  shown = bought("meals", 48, id: "B")
  bare = Receipt { ..shown, evidence: [] }
  var books = Books()
  expect books.record(anns([bare])) == ["ann: pay 0.00, owes 0.00 [B 0.00>0.00]"]
  expect books.record(anns([bare])) == ["ann: pay 0.00, owes 0.00 [B 0.00>0.00]"]
  expect books.record(anns([shown])) == ["ann: pay 48.00, owes 0.00 [B 0.00>48.00]"]

  books = Books.from_json(books.to_json())
  reordered = Report.from_json(
    `{"receipts": [{"lines": [{"amount": 48, "category": "meals"}], "total": 48.0,`
      + `"city": "Leeds", "merchant": "Cafe", "date": "2026-11-02", "id": "B"}], "employee": "ann"}`
  )
  expect books.record(each(anns([bare]), [reordered])) fails InvalidReport { receipt: "B", .. }
  expect books.record(anns([shown])) == ["ann: pay 0.00, owes 0.00 [B 48.00>48.00]"]
  lunch = Receipt { ..bare, lines: [Line { ..bare.lines[0], description: "Lunch" }] }
  expect books.record(anns([lunch])) == ["ann: pay 0.00, owes 48.00 [B 48.00>0.00]"]
}

test "how an id is spelled makes no new version, and any withdrawal can be repeated" {
  var books = Books()
  for (id, amount) in [("X", 40), ("x", 40), ("X", 40), ("X", 30)] {
    _ = books.record(anns([bought("meals", Amount.units(amount * 100), id)]))
  }

  expect books.record(anns([bought("meals", 40, id: " x")])) fails InvalidReport {
    problem: :replaced_version,
    ..,
  }

  withdrawn = withdrawal(bought("meals", 30, id: "X"))
  _ = books.record(anns([withdrawn]))
  _ = books.record(anns([Receipt { ..withdrawn, evidence: [] }]))
  expect books.record(anns([withdrawn])) == ["ann: pay 0.00, owes 40.00 [X 0.00>0.00]"]
}

// --- A change of policy ---

test "a policy that changes what was allowed has to be accepted" {
  meal = bought("meals", 80, id: "M1")
  var books = Books()
  expect books.record(anns([meal])) == ["ann: pay 50.00, owes 0.00 [M1 0.00>50.00]"]
  promoted = sample_policy(replacing: [(`"ann", "grade": "staff"`, `"ann", "grade": "executive"`)])
  reports = each(List<Report>(), anns([meal]), anns([bought("meals", 50, id: "M1")]))
  expect books.record(reports, promoted) fails RefusedRun.changed_by_policy(_, "M1", _, _)

  raised: List<Text> = ["ann: pay 20.00, owes 0.00 [M1 50.00>70.00]"]
  expect slip_summaries(books.preview(promoted, [], rejudge: true)) == raised
  expect slip_summaries(books.pay("raise", promoted, [], rejudge: true)) == raised
  expect books.record([], promoted) == []
  expect books.record([]) fails RefusedRun.changed_by_policy(_, "M1", _, _)
  expect slip_summaries(books.pay("cut", sample_policy(), [], rejudge: true))
    == ["ann: pay 0.00, owes 20.00 [M1 70.00>50.00]"]
}

test "a policy that only moves money between receipts has to be accepted too" {
  var books = Books()
  _ = books.record(anns([bought("meals", 80, id: "M"), bought("laundry", 80, id: "L")]))
  swapped = sample_policy(replacing: [
    (`"amount": 50,`, `"amount": 40,`),
    (`"amount": 15}`, `"amount": 25}`),
  ])
  expect books.record([], swapped) fails RefusedRun.changed_by_policy(_, "M", _, _)
}

test "a promotion with a date leaves earlier receipts alone" {
  var books = Books()
  _ = books.record(anns([bought("meals", 80, id: "M1")]))
  promoted = sample_policy(
    employees: `{"name": "ann", "grade": "executive", "from": "2026-12-01"}`,
    replacing: [(`"ann",`, `"ann", "until": "2026-11-30",`)],
  )
  meals = anns([
    bought("meals", 80, id: "M2", date: on("2026-11-30")),
    bought("meals", 80, id: "M3", date: on("2026-12-01")),
  ])
  expect books.record(meals, promoted)
    == ["ann: pay 120.00, owes 0.00 [M2 0.00>50.00, M3 0.00>70.00]"]
}

// Ann bought 200.00 in London and 200.00 in York, and was paid by York's lower limit.
const two_cities_books: [u8] = embed "golden/two_cities.json"

test "a purchase in two cities that was paid too little is settled by rejudging" {
  var books = Books.from_json(two_cities_books)
  policy = sample_policy(limits: london_equipment)
  expect books.record([], policy) fails RefusedRun.changed_by_policy(_, "Y", _, _)
  expect slip_summaries(books.pay("two", policy, [], rejudge: true))
    == ["ann: pay 200.00, owes 0.00 [Y 0.00>200.00]"]
}

test "a guest can be hired from a date, but no receipt in the books may be left invalid" {
  var books = Books()
  dinner = bought("meals", 80, id: "M", guests: "kim")
  expect books.record(anns([dinner])) == ["ann: pay 70.00, owes 0.00 [M 0.00>70.00]"]
  kim = `{"name": "kim", "grade": "staff", "from": "2026-12-01"}`
  expect books.record([], sample_policy(employees: kim)) == []

  rejudge = each(false, true)
  mended = anns([Receipt { ..dinner, guests: [], attendees: people("ann kim") }])
  hired = sample_policy(employees: `{"name": "kim", "grade": "staff"}`)
  expect books.preview(hired, [], rejudge) fails RefusedRun.invalid_books(
    _,
    "M",
    :guest_is_employee(_),
  )
  expect books.preview(hired, mended) fails RefusedRun.invalid_books(_, "M", :guest_is_employee(_))
  expect slip_summaries(books.preview(hired, mended, rejudge: true))
    == ["ann: pay 10.00, owes 0.00 [M 70.00>80.00]"]
  dropped = sample_policy(replacing: [(`{"name": "ann", "grade": "staff"},`, "")])
  expect books.preview(dropped, [], rejudge) fails RefusedRun.invalid_books(
    _,
    "M",
    :unknown_employee(_),
  )
}

// --- Other runs that are refused ---

test "a run's name is used once, even if it paid nobody" {
  var books = Books()
  _ = books.record([])
  expect books.pay(each("week 1", " Week  1"), sample_policy(), []) fails RefusedRun.name_is_used(
    "week 1"
  )
}

test "books whose total would overflow are refused" {
  var books = Books()
  _ = books.record(anns([bought("meals", 92233720368547758.07, id: "M")]))
  expect books.record(bobs([bought("meals", 0.01, id: "L")])) fails RefusedRun.invalid_books(
    _,
    "L",
    :too_much_money,
  )
}

// --- Books that an older program saved ---

test "books with no checksum gain one at their next run" {
  var books = Books.from_json(withdrawn_books)
  _ = books.pay("three", sample_policy(), [])
  saved = books.to_json()
  (from, to) = each(("A2", "A3"), (`"format": 2`, `"format": 1`))
  expect Books.from_json(saved.replace(from, to)) fails DamagedBooks { employee: none }
}

const checked_books: [u8] = embed "golden/with_checksum.json"

// If this fails, the checksum has changed, and so everyone's books would count as damaged.
test "books that were saved with a checksum still open" {
  books = Books.from_json(checked_books)
  expect books.runs.map(run => run.name) == ["one", "two", "three"]
}

// --- Damaged books ---

// Bob has been paid 164.00 and owes 9.00, and Ann has been paid 120.00.
fn two_weeks() -> Books {
  var books = Books()
  _ = books.record([Report.from_json(bob_json)])
  _ = books.record([Report.from_json(ann_json)])
  books
}

test "books that have lost or gained a figure are damaged" {
  var books = two_weeks()
  match each(0..9) {
    0 => books.accounts[0].paid += 0.01
    1 => books.accounts[0].owes -= 0.01
    2 => books.accounts[0].receipts[0].allowed += 0.01
    3 => books.runs[0].payments[0].amount -= 0.01
    4 => _ = books.runs.remove(0)
    5 => _ = books.accounts.remove(0)
    6 => _ = books.accounts[0].receipts.remove(0)
    7 => books.accounts.push(books.accounts[0])
    else => books.accounts[0].receipts[2].receipt.id = "b1"
  }

  expect Books.from_json(books.to_json()) fails DamagedBooks { employee: some(_) }
}

test "books that are cut short, or aren't books, are refused" {
  saved = two_weeks().to_json().trim()
  for size in 0..saved.size {
    expect Books.from_json(saved[..size]) fails json.Error { .. }
  }

  expect Books.from_json(each("\{}", "[]", "null", `{"runs": []}`)) fails json.Error { .. }
  expect Books.from_json(ann_json) fails json.Error { .. }
}

test "no damaged byte in the books gets anyone paid" (position: u16, byte: u8) {
  saved = two_weeks().to_json()
  without_checksum = "\{" + saved.lines()[3..].join("\n")
  expect Books.from_json(without_checksum) == two_weeks()
  var damaged = each(saved, without_checksum).into_bytes()
  damaged[Int(position) % damaged.size] = each(byte, '0' + byte % 10)
  payslips = Books.from_json(damaged).preview(sample_policy(), []) catch _ { return }
  expect slip_summaries(payslips) == ["bob: pay 0.00, owes 9.00 []"]
}

// These have every part of the format, including a stay, a guest and a replaced version.
fn saved_books() -> Text {
  var books = Books()
  dinner = bought("meals", 80, id: "M", guests: "kim")
  hotel = Receipt { ..hotel_bill("H", [item("lodging", 90)]), evidence: [manager] }
  _ = books.record(anns([dinner]))
  _ = books.record(anns([Receipt { ..dinner, merchant: "Café" }, hotel]))
  books.to_json()
}

fn is_refused_or_intact(damaged: [u8], saved: Str) -> Bool {
  _ = Books.from_json(damaged) catch _ { return true }
  json.normalize(damaged) == json.normalize(saved)
}

test "whichever bit of the books changes, they only open if they still say the same" {
  saved = saved_books()
  expect Books.from_json(saved).to_json() == saved
  for at in 0..saved.size {
    if saved[at] == ' ' and saved[at - 1] == ' ' { continue }  // One space of an indent will do.
    for bit in 0..8 {
      var damaged = copy saved.bytes
      damaged[at] ^= u8(1) << bit
      expect is_refused_or_intact(damaged, saved)
    }
  }
}

test "the same goes for whichever line is lost or repeated" {
  saved = saved_books()
  lines = saved.lines()
  for at in 0..lines.size {
    expect is_refused_or_intact((lines[..at] + lines[at + 1..]).join("\n"), saved)
    expect is_refused_or_intact((lines[..at + 1] + lines[at..]).join("\n"), saved)
  }
}
