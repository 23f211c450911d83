// Tries the rules in NOTES.md on generated reports. There are few people, merchants and days, so
// that receipts often meet.
import time { Date }
import ./expenses { ReceiptVerdict, judge }
import ./money { Amount, Money, Parts }
import ./names { Name }
import ./policy { Evidence }
import ./report { Line, Receipt, Report, Stay }
import ./samples { item, march, paid_by, sample_policy }
import ./verdicts { Verdict }

type Person = ann | bob | eve
type Category = meals | lodging | taxi | equipment | minibar | flowers
type Role = manager | director
type Cents = Int where 1 <= it <= 7
type Tens = Int where 0 <= it <= 40

data Item { category: Category, tens: Tens, cents: Cents }

data Draft {
  is_second_day: Bool,
  is_at_inn: Bool,
  is_in_london: Bool,
  is_stay: Bool,
  attendees: List<Person>,
  has_guest: Bool,
  has_receipt: Bool,
  approvals: List<Role>,
  items: List<Item>,
} where items.size <= 3

data Filing { payer: Person, drafts: List<Draft> } where drafts.size <= 4

type Filings = List<Filing> where it.size <= 3

fn Item.price(self) -> Int { @tens * 1000 + @cents }

fn Draft.day(self) -> Int {
  if @is_second_day { 2 } else { 1 }
}

fn Draft.place(self) -> (Bool, Bool, Bool) { (@is_second_day, @is_at_inn, @is_in_london) }

fn Draft.receipt(self, id: Str) -> Receipt {
  lines = @items.map(each_item => item(each_item.category.name, Amount.units(each_item.price())))
  var evidence = @approvals.map(role => Evidence.approval(Name(role.name)))
  if @has_receipt { evidence.push(:receipt) }
  Receipt {
    id,
    date: march(@day()),
    merchant: if @is_at_inn { "Inn" } else { "Cafe" },
    city: Name(if @is_in_london { "London" } else { "Leeds" }),
    total: lines.sum(line => line.amount),
    lines,
    evidence,
    attendees: @attendees.map(person => Name(person.name)),
    guests: if @has_guest { [Name("kim")] } else { [] },
    stay: if @is_stay { Stay { check_in: march(1), check_out: march(4) } } else { none },
  }
}

fn reports_of(filings: [Filing]) -> List<Report> {
  List.filled_by(filings.size, at => {
    drafts = filings[at].drafts
    paid_by(filings[at].payer.name, List.filled_by(drafts.size, n => drafts[n].receipt("{at}.{n}")))
  })
}

fn judged(reports: [Report]) -> List<ReceiptVerdict> {
  judge(sample_policy(), reports).flat_map(report => report.receipts)
}

// The model follows each cent by itself, and has the sample policy written into it.

data Cap { dollars: Int, is_daily: Bool = true, approver: Role? = none }

fn model_caps(category: Category, person: Str, is_in_london: Bool) -> List<Cap> {
  match (category, person, is_in_london) {
    (:meals, "eve", true) => [Cap { dollars: 110 }]
    (:meals, _, true) => [Cap { dollars: 75, approver: :manager }]
    (:meals, "eve", false) => [Cap { dollars: 70, approver: :director }]
    (:meals, "kim", false) => [Cap { dollars: 30 }]
    (:meals, _, false) => [Cap { dollars: 50, approver: :manager }]
    (:lodging, _, true) => [Cap { dollars: 220, approver: :director }]
    (:lodging, _, false) => [Cap { dollars: 150, approver: :director }]
    (:taxi, _, _) => [Cap { dollars: 60 }, Cap { dollars: 40, is_daily: false, approver: :manager }]
    (:equipment, _, _) => [Cap { dollars: 200, is_daily: false, approver: :manager }]
    (:minibar, _, _) => [Cap { dollars: 0 }]
    (:flowers, _, _) => [Cap { dollars: 0, approver: :director }]
  }
}

data Row { payer: Person, draft: Draft, item: Item }

fn Row.seats(self) -> List<(Text, Int)> {
  if @item.category is :lodging and @draft.is_stay {
    return [(@payer.name, 1), (@payer.name, 2), (@payer.name, 3)]
  }

  if @item.category is not :meals { return [(@payer.name, @draft.day())] }
  var seats = List<(Text, Int)>()
  for person in Person.all {
    if @draft.attendees.has(person) or (@draft.attendees.is_empty() and person == @payer) {
      seats.push((person.name, @draft.day()))
    }
  }

  if @draft.has_guest { seats.push(("kim", @draft.day())) }
  seats
}

fn Row.involves(self, person: Str) -> Bool {
  @payer.name == person or @seats().any(seat => seat.0 == person)
}

fn Row.lacks_evidence(self, rows: [Row]) -> Bool {
  ["ann", "bob", "eve", "kim"].any(person => {
    joined = rows.filter(
      row => row.involves(person)
        and row.draft.day() == @draft.day()
        and row.draft.is_at_inn == @draft.is_at_inn
    )
    total = joined.sum(row => row.item.price())
    equipment = joined.filter(row => row.item.category is :equipment).sum(row => row.item.price())
    @involves(person)
      and ((total > 25_00 and not @draft.has_receipt)
        or (total > 1000_00 and not @draft.approvals.has(:director))
        or (equipment > 150_00 and @item.category is :equipment))
  })
}

fn Row.charge(self) -> ((Bool, Bool, Bool), Text, List<(Text, Int)>) {
  (@draft.place(), @item.category.name, @seats())
}

fn Row.papers(self) -> List<Text> {
  var papers = Set.of(@draft.approvals).map(role => "{role.name}")
  if @draft.has_receipt { papers.push("receipt") }
  papers.sorted()
}

fn Row.lifts(self, cap: Cap) -> Bool { cap.approver is some(role) and @draft.approvals.has(role) }

data Spent { row: Row, seat: (Text, Int), cents: Int }

fn Spent.payable(self, history: [Spent]) -> Int {
  earlier =
    history.filter(past => past.seat == @seat and past.row.item.category == @row.item.category)
  var fits = @cents
  for cap in model_caps(@row.item.category, @seat.0, @row.draft.is_in_london) {
    if @row.lifts(cap) { continue }
    used = earlier
      .filter(past => cap.is_daily or past.row.draft.is_at_inn == @row.draft.is_at_inn)
      .filter(past => not (past.row.lifts(cap) and past.row.charge() == @row.charge()))
      .sum(past => past.cents)
    while fits > 0 and used + fits > cap.dollars * 100 { fits -= 1 }
  }

  fits
}

fn model(filings: [Filing]) -> List<Parts> {
  var rows = List<Row>()
  for filing in filings {
    for draft in filing.drafts {
      for bought in draft.items {
        rows.push(Row { payer: filing.payer, draft: copy draft, item: bought })
      }
    }
  }

  order = List.filled_by(rows.size, at => at).sorted_by(at => {
    row = rows[at]
    (row.charge(), row.lacks_evidence(rows), -row.papers().size, row.papers(), Int(row.payer))
  })

  var results = List.filled(rows.size, Parts {}), history = List<Spent>()
  for at in order {
    row = rows[at]
    seats = row.seats()
    dealt = history.filter(past => past.row.charge() == row.charge()).sum(past => past.cents)
    var hands = List.filled(seats.size, 0), covered = 0
    for cent in dealt..dealt + row.item.price() { hands[cent % seats.size] += 1 }
    for n, seat in seats {
      spent = Spent { row: copy row, seat, cents: hands[n] }
      covered += spent.payable(history)
      history.push(spent)
    }

    refused = Amount.units(row.item.price() - covered)
    results[at] = if row.lacks_evidence(rows) {
      Parts { pending: Amount.units(covered), refused }
    } else {
      Parts { allowed: Amount.units(covered), refused }
    }
  }

  results
}

test "every line agrees with the model" (filings: Filings) {
  lines = judged(reports_of(filings)).flat_map(receipt => receipt.lines)
  expect lines.map(line => line.parts) == model(filings)
}

test "a verdict matches its amounts, and cites a clause" (filings: Filings) {
  for line in judged(reports_of(filings)).flat_map(receipt => receipt.lines) {
    expected: Verdict = if line.category == Name("minibar") {
      :forbidden
    } else if line.parts.refused > 0 {
      :over_limit
    } else if line.parts.pending > 0 {
      :awaiting_evidence
    } else {
      :allowed
    }

    expect line.verdict == expected and not line.clauses.is_empty()
  }
}

test "what's said to clear a line does clear it" (filings: Filings) {
  policy = sample_policy()
  reports = reports_of(filings)
  for report_at, report in judge(policy, reports) {
    for receipt_at, receipt in report.receipts {
      for line_at, line in receipt.lines {
        if line.cleared_by.is_empty() { continue }
        var mended = copy reports
        mended[report_at].receipts[receipt_at].evidence.extend(line.cleared_by)
        after = judge(policy, mended)[report_at].receipts[receipt_at].lines[line_at]

        // This is the exception in NOTES.md: an odd cent may move to a seat that had no share.
        moved = List
          .filled_by(line.shares.size, at => at)
          .count(
            at => line.shares[at].amount == 0 and after.shares[at].covered < after.shares[at].amount
          )
        expect after.parts
          == Parts { allowed: line.amount - Amount.units(moved), refused: Amount.units(moved) }
      }
    }
  }
}

// Where the piece that's cut from a line goes.
type Destination = same_receipt | top_of_report | end_of_report | earlier_report | later_report

data Cut { report: u8, receipt: u8, line: u8, cents: u16, to: Destination }

fn Cut.apply(self, edit reports: List<Report>, new_id: Str) {
  if reports.is_empty() { return }
  edit report = reports[Int(@report) % reports.size]
  if report.receipts.is_empty() { return }
  edit receipt = report.receipts[Int(@receipt) % report.receipts.size]
  if receipt.lines.is_empty() { return }

  var lines = copy receipt.lines
  edit line = lines[Int(@line) % lines.size]
  piece = Line { ..line, amount: Amount.units(Int(@cents) % (line.amount.units + 1)) }
  line.amount -= piece.amount
  if @to is :same_receipt { lines.insert(0, piece) }
  receipt = Receipt { ..receipt, total: lines.sum(kept => kept.amount), lines }

  moved = Receipt {
    ..receipt,
    id: new_id,
    merchant: "{receipt.merchant.upper_ascii()}.",
    attendees: receipt.attendees.reversed(),
    total: piece.amount,
    lines: [piece],
  }

  match @to {
    :same_receipt => {}
    :top_of_report => report.receipts.insert(0, moved)
    :end_of_report => report.receipts.push(moved)
    :earlier_report | :later_report => {
      separate = Report { employee: report.employee, receipts: [moved] }
      reports.insert(if @to is :earlier_report { 0 } else { reports.size }, separate)
    }
  }
}

data Purchase { payer: Name, date: Date, merchant: Text, category: Name }

fn parts_by_purchase(reports: [Report]) -> Map<Purchase, Parts> {
  var totals = Map<Purchase, Parts>()
  for report in judge(sample_policy(), reports) {
    for receipt in report.receipts {
      for line in receipt.lines {
        merchant = receipt.merchant.upper_ascii().replace(".", "")
        purchase = Purchase {
          payer: copy report.employee,
          date: receipt.date,
          merchant,
          category: line.category,
        }

        edit total = totals.get_or_insert(purchase, Parts {})
        total = total.plus(line.parts)
      }
    }
  }

  totals
}

test "splitting changes what's allowed of no purchase" (filings: Filings, cuts: List<Cut>) {
  var reports = reports_of(filings)
  before = parts_by_purchase(reports)
  for at, cut in cuts { cut.apply(edit reports, "piece {at}") }
  expect parts_by_purchase(reports) == before
}
