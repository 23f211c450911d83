// Generates policies and reports. There are few people, merchants and days, so that receipts often
// meet.
import json
import random
import ./money { Amount, Money }
import ./names { Name }
import ./policy { Ban, Duplicates, Employee, Evidence, Limit, Period, Rules, Threshold, Unlisted }
import ./report { Line, Receipt, Report, Stay }
import ./samples { item, march, paid_by, people, policy_text }
import ./spans { Span }

type Person = ann | bob | eve
type Category = meals | lodging | taxi | equipment | minibar | flowers

table Role | title: Str {
  manager  | "manager"
  director | "director"
  it_desk  | "it desk"
}

type Cents = Int where 0 <= it <= 7
type Tens = Int where 0 <= it <= 40
type Multiple = Int where 1 <= it <= 3
type Nudge = Int where -1 <= it <= 1
type Night = Int where 1 <= it <= 3

// A mark is one of the policy's limits or thresholds. A multiple of it fills each diner or night.
type Price = loose(Tens, Cents) | on_mark(u8, Multiple) | by_mark(u8, Multiple, Nudge)

data Diners { attendees: List<Person>, has_guest: Bool }
data Papers { has_receipt: Bool, approvals: List<Role> }

// Only a hotel bill uses an item's own night and diners.
data Item { category: Category, price: Price, night: Night?, diners: Diners? }

// Another receipt for the same things.
data Repeat { price: Price, papers: Papers }

data Draft {
  is_second_day: Bool,
  is_at_inn: Bool,
  is_in_london: Bool,
  is_stay: Bool,
  diners: Diners,
  papers: Papers,
  items: List<Item>,
  repeats: List<Repeat>,
} where items.size <= 3, repeats.size <= 2

data Filing { payer: Person, drafts: List<Draft> } where drafts.size <= 4

// One of the filings' receipts, which is handed in again for the same diners.
data Reprint { receipt: u8, payer: Person, papers: Papers, is_in_london: Bool, is_partial: Bool }

pub type Scene { policy_seed: u64, filings: List<Filing>, reprints: List<Reprint> }
  where filings.size <= 3, reprints.size <= 3

// The sample policy, or one that's drawn from the scene's seed. In a crowded scene, every line is a
// meal, so that many meet at one limit. A doubled scene is a crowded one with `duplicates`, in
// which a colleague also hands in each filing's receipts.
pub type Setting = sample | drawn | crowded | doubled

pub fn Scene.under(self, setting: Setting) -> (Rules, List<Report>) {
  var (rules, step) = match setting {
    :sample => (json.decode<Rules>(policy_text()), 10_00)
    :drawn => (drawn_rules(@policy_seed), 1)
    :crowded | :doubled =>
      (Rules { ..drawn_rules(@policy_seed), meal_categories: [Name("meals")] }, 0)
  }

  var filings = copy @filings
  if setting is :crowded | :doubled {
    for edit filing in filings {
      for edit draft in filing.drafts {
        for edit bought in draft.items { bought.category = :meals }
      }
    }
  }

  prices = Prices { rules, step }
  var reports = List.filled_by(filings.size, at => filings[at].report("{at}", prices))
  filed = reports.flat_map(report => report.receipts.map(receipt => (report.employee, receipt)))
  for at, reprint in @reprints {
    if filed.is_empty() { break }
    (payer, receipt) = filed[Int(reprint.receipt) % filed.size]
    reports.push(reprint.report("reprint {at}", payer, receipt))
  }

  if setting is :doubled {
    rules.duplicates = Duplicates { clause: "twice", approver: Name("manager") }
    for (payer, receipt) in filed {
      colleague = if payer == Name("bob") { "ann" } else { "bob" }
      reports.push(paid_by(colleague, [for_same_diners("{receipt.id} again", payer, receipt)]))
    }
  }

  (rules, reports)
}

// Its amounts are a few cents, so that ties and odd cents are common.
fn drawn_rules(seed: u64) -> Rules {
  var rng = random.new(seed)
  categories = Category.all.map(category => Name(category.name))
  roles = Role.all.map(role => Name(role.title))
  meal_categories = some_of(categories, 0.5, edit rng)
  room_categories = some_of(categories, 0.4, edit rng)

  var limits = List<Limit>()
  for scope in some_of(every_scope(categories), 0.3, edit rng) {
    if scope.per is :purchase and room_categories.has(scope.category) { continue }
    for span in drawn_spans(edit rng) {
      limits.push(Limit {
        ..scope,
        clause: "limit {limits.size}",
        amount: Amount.units(rng.below(20)),
        approver: maybe(roles, edit rng),
        from: span.from,
        until: span.until,
      })
    }
  }

  limited = limits.map(limit => limit.category)
  thresholds = List.filled_by(rng.below(4), at => Threshold {
    clause: "threshold {at}",
    category: maybe(limited, edit rng),
    above: Amount.units(rng.below(40)),
    needs: maybe(roles, edit rng).map(role => Evidence.approval(role)) else :receipt,
  })

  // These let a limit be for a grade that none of the others has.
  leavers = ["staff", "executive"].map(grade => Employee {
    name: Name("former {grade}"),
    grade: Name(grade),
    until: march(1).plus_days(-1),
  })

  Rules {
    employees: Person.all.flat_map(person => drawn_career(person, edit rng)) + leavers,
    limits,
    unlisted: Unlisted { clause: "unlisted", approver: maybe(roles, edit rng) },
    forbidden: some_of(categories, 0.1, edit rng)
      .map(category => Ban { clause: "no {category}", category }),
    thresholds,
    meal_categories: meal_categories.filter(category => limited.has(category)),
    room_categories: room_categories.filter(category => limited.has(category)),
    duplicates: maybe(roles, edit rng).map(approver => Duplicates { clause: "twice", approver }),
  }
}

// Everyone is in the policy, if only as someone who has left.
fn drawn_career(person: Person, edit rng: random.Rng) -> List<Employee> {
  var spans = drawn_spans(edit rng)
  if spans.is_empty() {
    spans.push(Span { from: none, until: march(1).plus_days(-1) })
  }

  spans.map(span => Employee {
    name: Name(person.name),
    grade: Name(if rng.chance(0.5) { "staff" } else { "executive" }),
    from: span.from,
    until: span.until,
  })
}

// Half the time that's every day. Otherwise the spans change, or leave a gap, during a stay.
fn drawn_spans(edit rng: random.Rng) -> List<Span> {
  if rng.chance(0.5) { return [Span { from: none, until: none }] }
  spans = [
    Span { from: none, until: march(1) },
    Span { from: march(2), until: march(2) },
    Span { from: march(3), until: none },
  ]
  some_of(spans, 0.7, edit rng)
}

fn every_scope(categories: [Name]) -> List<Limit> {
  cities: List<Name?> = [none, Name("London"), Name("Leeds")]
  grades: List<Name?> = [none, Name("staff"), Name("executive"), Name("guest")]
  var scopes = List<Limit>()
  for category in categories {
    for city in cities {
      for grade in grades {
        for per in Period.all {
          scopes.push(Limit { clause: "limit", category, city, grade, amount: 0, per })
        }
      }
    }
  }

  scopes
}

// The items come in any order.
fn some_of<T: Copy + Owned>(items: [T], chance: F64, edit rng: random.Rng) -> List<T> {
  var chosen = items.filter(_ => rng.chance(chance))
  rng.shuffle(edit chosen)
  chosen
}

fn maybe(names: [Name], edit rng: random.Rng) -> Name? {
  if rng.chance(0.3) { none } else { rng.choice(names) }
}

// `step` is the cents in each of a loose price's tens.
data Prices { rules: read Rules, step: Int }

fn Prices.of(self, price: Price, category: Category) -> Money {
  cents = match price {
    :loose(tens, odd) => tens * @step + odd
    :on_mark(mark, times) => @mark(mark, category) * times
    :by_mark(mark, times, nudge) => max(@mark(mark, category) * times + nudge, 0)
  }

  Amount.units(cents)
}

fn Prices.mark(self, mark: u8, category: Category) -> Int {
  limits = @rules.limits.filter(limit => limit.category == Name(category.name))
  marks = limits.map(limit => limit.amount) + @rules.thresholds.map(threshold => threshold.above)
  if marks.is_empty() { 0 } else { marks[Int(mark) % marks.size].units }
}

fn Filing.report(self, id: Str, prices: Prices) -> Report {
  drafts = @drafts.flat_map(draft => draft.with_repeats())
  paid_by(@payer.name, List.filled_by(drafts.size, at => drafts[at].receipt("{id}.{at}", prices)))
}

fn Draft.with_repeats(self) -> List<Draft> {
  var drafts: List<Draft> = [self]
  for repeat in @repeats {
    items = @items.map(bought => Item { ..bought, price: repeat.price })
    drafts.push(Draft { ..self, items, papers: repeat.papers })
  }

  drafts
}

fn Draft.receipt(self, id: Str, prices: Prices) -> Receipt {
  lines = @items.map(bought => bought.line(@is_stay, prices))
  Receipt {
    id,
    date: march(if @is_second_day { 2 } else { 1 }),
    merchant: if @is_at_inn { "Inn" } else { "Cafe" },
    city: Name(if @is_in_london { "London" } else { "Leeds" }),
    total: lines.sum(line => line.amount),
    lines,
    evidence: @papers.evidence(),
    attendees: @diners.employees(),
    guests: @diners.guests(),
    stay: if @is_stay { Stay { check_in: march(1), check_out: march(4) } } else { none },
  }
}

fn Reprint.report(self, id: Str, first_payer: Name, original: Receipt) -> Report {
  lines = copy original.lines.first_items(if @is_partial { 1 } else { original.lines.size })
  receipt = Receipt {
    ..for_same_diners(id, first_payer, original),
    city: Name(if @is_in_london { "London" } else { "Leeds" }),
    total: lines.sum(line => line.amount),
    lines,
    evidence: @papers.evidence(),
  }

  paid_by(@payer.name, [receipt])
}

fn for_same_diners(id: Str, first_payer: Name, original: Receipt) -> Receipt {
  attendees: List<Name> = if original.attendees.is_empty() {
    [first_payer]
  } else {
    original.attendees
  }

  Receipt { ..original, id, attendees }
}

fn Papers.evidence(self) -> List<Evidence> {
  var evidence = @approvals.map(role => Evidence.approval(Name(role.title)))
  if @has_receipt { evidence.push(:receipt) }
  evidence
}

fn Item.line(self, is_stay: Bool, prices: Prices) -> Line {
  plain = item(@category.name, prices.of(@price, @category))
  if not is_stay { return plain }
  Line {
    ..plain,
    date: @night.map(night => march(night)),
    attendees: @diners?.employees() else [],
    guests: @diners?.guests() else [],
  }
}

fn Diners.employees(self) -> List<Name> { @attendees.map(person => Name(person.name)) }

fn Diners.guests(self) -> List<Name> {
  people(if @has_guest { "kim" } else { "" })
}
