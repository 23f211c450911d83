// Hands in generated receipts over several runs, and compares each run with one plain check.
import ../expenses { ReceiptVerdict, judge }
import ./accounts { Payslip }
import ./books { Books }
import ./generated { Scene, Setting }
import ./money { Amount }
import ./names { Name }
import ./policy { Employee, Policy, Rules }
import ./refusals { InvalidReport, RefusedRun }
import ./report { Receipt, Report }
import ./samples { bill, item, manager, sample_policy }

type Version = as_drawn | bare | approved | shortened | withdrawn

data Pick { receipt: u8, version: Version, has_padded_id: Bool }
data Week { picks: List<Pick>, has_sample_policy: Bool } where picks.size <= 8
type Weeks = List<Week> where it.size <= 6

fn Pick.apply(self, drawn: Receipt) -> Receipt {
  lines = match @version {
    :shortened => copy drawn.lines.first_items(1)
    :withdrawn => []
    :as_drawn | :bare | :approved => copy drawn.lines
  }

  var receipt = Receipt { ..drawn, total: lines.sum(line => line.amount), lines }
  if @version is :bare { receipt.evidence = [] }
  if @version is :approved { receipt.evidence.extend([:receipt, manager]) }

  if @has_padded_id { receipt.id += " " }
  receipt
}

// Receipts by their employee and id, in the order that they first came.
type Pile = Map<(Name, Text), Receipt>

fn Week.pile(self, drawn: [Report]) -> Pile {
  all = drawn.flat_map(report => report.receipts.map(receipt => (report.employee, receipt)))
  var pile: Pile = Map()
  if all.is_empty() { return pile }
  for pick in @picks {
    (employee, receipt) = all[Int(pick.receipt) % all.size]
    pile[(employee, receipt.id)] = pick.apply(receipt)
  }

  pile
}

fn reports_in(pile: Pile) -> List<Report> {
  pile.map((key, receipt) => Report { employee: key.0, receipts: [receipt] })
}

type Check = Map<(Name, Text), ReceiptVerdict>

fn plain_check(policy: Policy, pile: Pile) -> Check {
  var check: Check = Map()
  for report in judge(policy, reports_in(pile)) {
    check[(report.employee, copy report.receipts[0].id.trim())] = report.receipts[0]
  }

  check
}

data Slip { employee: Name, pay: Amount, owes: Amount, receipts: List<(ReceiptVerdict, Amount)> }

fn slips_of(payslips: [Payslip]) -> List<Slip> {
  payslips.map(slip => Slip {
    employee: slip.employee,
    pay: slip.pay,
    owes: slip.owes,
    receipts: slip.receipts.map(listed => (listed.verdict.value, listed.allowed_before)),
  })
}

// What a clerk would keep, by the words of README.md and NOTES.md.
data Clerk {
  latest: Pile = Map(),
  seen: List<(Name, Receipt)> = [],
  last_check: Check = Map(),
  paid: Map<Name, Amount> = Map(),
}

fn Clerk.turns_away(self, key: (Name, Text), receipt: Receipt) -> Bool {
  latest = @latest.get(key) else return false
  if receipt.lines.is_empty() or unpadded(receipt) == unpadded(latest) { return false }
  latest.lines.is_empty() or @seen.has((key.0, unpadded(receipt)))
}

fn unpadded(receipt: Receipt) -> Receipt { Receipt { ..receipt, id: receipt.id.trim() } }

fn Clerk.objects_to(self, policy: Policy) -> Bool {
  plain_check(policy, @latest)
    .any((key, now) => now.parts.allowed != @last_check[key].parts.allowed)
}

fn Clerk.run(edit self, policy: Policy, handed_in: Pile) -> List<Slip> {
  for key, receipt in handed_in {
    @latest[key] = receipt
    @seen.push((key.0, unpadded(receipt)))
  }

  check = plain_check(policy, @latest)

  // The totals come from a check in another order, since they mustn't depend on it.
  totals = judge(policy, reports_in(@latest).reversed())
  var slips = List<Slip>()
  for employee in Set.of(@latest.keys().map(key => key.0)).keys().sorted() {
    allowed =
      totals.filter(report => report.employee == employee).sum(report => report.parts.allowed)
    due: Amount = allowed - (@paid.get(employee) else 0)
    var receipts = List<(ReceiptVerdict, Amount)>()
    for key, now in check {
      before: Amount = @last_check.get(key)?.parts.allowed else 0
      if key.0 == employee and (handed_in.has(key) or before != now.parts.allowed) {
        receipts.push((now, before))
      }
    }

    receipts.sort_by(((now, _)) => (now.date, now.id.trim()))
    if due > 0 { @paid.get_or_insert(employee, 0) += due }
    if due < 0 or not receipts.is_empty() {
      slips.push(Slip { employee, pay: max(due, 0), owes: max(-due, 0), receipts })
    }
  }

  @last_check = check
  slips
}

test "every run pays what one check of the latest receipts leaves due" (
  scene: Scene,
  weeks: Weeks,
) {
  (rules, drawn) = scene.under(each(Setting.all))
  policies = [Policy(rules), sample_policy()]
  var books = Books(), clerk = Clerk {}
  for at, week in weeks {
    policy = policies[if week.has_sample_policy { 1 } else { 0 }]
    rejudge = clerk.objects_to(policy)
    var pile = week.pile(drawn)
    for key, receipt in pile {
      if not clerk.turns_away(key, receipt) { continue }
      stale = Report { employee: key.0, receipts: [receipt] }
      expect books.pay("{at}", policy, [stale], rejudge) fails InvalidReport { .. }
    }

    pile.retain((key, receipt) => not clerk.turns_away(key, receipt))
    reports = reports_in(pile)
    if rejudge {
      expect books.pay("{at}", policy, reports) fails RefusedRun.changed_by_policy(_, _, _, _)
    }

    expected = clerk.run(policy, pile)
    expect slips_of(books.preview(policy, reports, rejudge)) == expected
    expect slips_of(books.pay("{at}", policy, reports, rejudge)) == expected
    expect Books.from_json(books.to_json()) == books
    expect books.preview(policy, reports).all(slip => slip.pay == 0)
  }
}

// What's being claimed, which leaves out withdrawn receipts.
fn claims_in(books: Books) -> List<Receipt> {
  books.reports()
    .flat_map(report => report.receipts)
    .filter(receipt => not receipt.lines.is_empty())
    .map(receipt => unpadded(receipt))
}

test "no report that was recorded before pays anyone or changes a claim" (
  scene: Scene,
  weeks: Weeks,
) {
  (rules, drawn) = scene.under(each(Setting.all))
  policy = Policy(rules)
  var books = Books(), recorded = List<Report>()
  for report in weeks.flat_map(week => reports_in(week.pile(drawn))) {
    _ = books.pay("{recorded.size}", policy, [report]) catch InvalidReport(_) { continue }
    recorded.push(report)
  }

  saved = Books.from_json(books.to_json())
  for report in recorded {
    var later = copy saved
    payslips = later.pay("again", policy, [report], rejudge: true) catch InvalidReport(_) {
      continue
    }

    expect payslips.all(slip => slip.pay == 0) and claims_in(later) == claims_in(books)
  }
}

// Each of these can make receipts invalid.
type Change = kim_is_hired | eve_is_dropped | stays_are_shorter

fn Change.apply(self, take rules: Rules) -> Rules {
  match self {
    :kim_is_hired => rules.employees.push(Employee { name: Name("kim"), grade: Name("staff") })
    :eve_is_dropped => for edit employee in rules.employees {
      if employee.name == Name("eve") { employee.name = Name("eva") }
    }
    :stays_are_shorter => rules.max_nights = 2
  }

  rules
}

fn accepts(policy: Policy, pile: Pile) -> Bool {
  _ = judge(policy, reports_in(pile)) catch _ { return false }
  true
}

test "a run that rejudges succeeds just when one check of the latest receipts does" (
  scene: Scene,
  is_mended: [Bool; 3],
  is_withdrawn: Bool,
) {
  (rules, drawn) = scene.under(each(Setting.all))
  var books = Books(), clerk = Clerk {}, first: Pile = Map()
  for report in drawn {
    for receipt in report.receipts { first[(report.employee, receipt.id)] = receipt }
  }

  _ = books.pay("one", Policy(rules), reports_in(first))
  _ = clerk.run(Policy(rules), first)

  policy = Policy(each(Change.all).apply(rules))
  mends_all = each(true, false)
  var mended: Pile = Map(), latest = copy first
  for at, key in first.keys() {
    if not mends_all and not is_mended[at % 3] { continue }
    mended[key] = without_extras(first[key], is_withdrawn)
    latest[key] = mended[key]
  }

  reports = reports_in(mended)
  if not accepts(policy, first) {
    expect books.preview(policy, reports) fails RefusedRun.invalid_books(_, _, _)
  }

  if accepts(policy, latest) {
    expect slips_of(books.pay("two", policy, reports, rejudge: true)) == clerk.run(policy, mended)
  } else {
    expect books.pay("two", policy, reports, rejudge: true) fails
  }
}

// The receipt with no stay, and no diner but its payer.
fn without_extras(receipt: Receipt, is_withdrawn: Bool) -> Receipt {
  var lines = receipt.lines.map(line => item(line.category.key, line.amount))
  if is_withdrawn { lines.clear() }
  Receipt { ..bill(receipt.id, receipt.merchant, lines), date: receipt.date }
}
