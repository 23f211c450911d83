// What the tests share.
import time { Date }
import ../expenses { judge }
import ./money { Money, Parts }
import ./names { Name }
import ./policy { Evidence, Limit, Policy }
import ./report { Line, Receipt, Report, Stay }
import ./verdicts { LineVerdict }

const policy_json: [u8] = embed "../examples/policy.json"
pub const ann_json: [u8] = embed "../examples/ann.json"
pub const bob_json: [u8] = embed "../examples/bob.json"

pub const manager = Evidence.approval(Name("manager"))
pub const director = Evidence.approval(Name("director"))
pub const it_desk = Evidence.approval(Name("it desk"))

// The sample policy's text, with more entries in its lists, and more fields. `replacing` has texts
// that are in the sample, each with what takes its place everywhere.
pub fn policy_text(
  employees: Str = "",
  limits: Str = "",
  thresholds: Str = "",
  fields: Str = "",
  replacing: [(Str, Str)] = [],
) -> Text {
  var text = policy_json.utf8_lossy()
  for (from, to) in replacing {
    if not text.contains(from) { panic("the text to replace isn't in the sample policy") }
    text = text.replace(from, to)
  }

  add_entries(edit text, "employees", employees)
  add_entries(edit text, "limits", limits)
  add_entries(edit text, "thresholds", thresholds)
  if not fields.is_empty() { text.insert(1, "{fields},") }
  text
}

// They go at the first `]`, since none of the sample's lists has another inside it.
fn add_entries(edit text: Text, list: Str, entries: Str) {
  if entries.is_empty() { return }
  start = text.find_bytes("\"{list}\"") else panic("the sample policy has no such list")
  text.insert(start + text[start..].find_or_end(']'), ", {entries}")
}

pub fn sample_policy(
  employees: Str = "",
  limits: Str = "",
  thresholds: Str = "",
  fields: Str = "",
  replacing: [(Str, Str)] = [],
) -> Policy {
  Policy.from_json(policy_text(employees, limits, thresholds, fields, replacing))
}

pub const london_equipment = """
  \{"clause": "6.3", "category": "equipment", "city": "London", "amount": 400, "per": "purchase",
    "approver": "director"}
  """

pub const kim_for_two_days =
  `{"name": "kim", "grade": "staff", "from": "2026-03-02", "until": "2026-03-03"}`

pub const duplicates_field = `"duplicates": {"clause": "8.1", "approver": "manager"}`

// The sample policy with these categories for meals and rooms, and a limit on each.
pub fn spreading(meals: Str, rooms: Str) -> Policy {
  var rules = copy sample_policy().rules
  rules.meal_categories = meals.words().map(word => Name(word))
  rules.room_categories = rooms.words().map(word => Name(word))
  for category in Set.of(rules.meal_categories + rules.room_categories) {
    if rules.limits.any(limit => limit.category == category) { continue }
    rules.limits.push(Limit { clause: "9", category, amount: 1 })
  }

  Policy(rules)
}

pub fn march(day: Int) -> Date { Date.of(2026, 3, day) else panic("not a day in March") }

pub fn on(date: Str) -> Date { Date.parse(date) else panic("not a date") }

pub fn people(names: Str) -> List<Name> { names.words().map(name => Name(name)) }

pub fn item(category: Str, amount: Money) -> Line { Line { category: Name(category), amount } }

const usual_day = on("2026-11-02")

// A receipt of one line.
pub fn bought(
  category: Str,
  amount: Money,
  id: Str = "1",
  merchant: Str = "Cafe",
  city: Str = "Leeds",
  date: Date = usual_day,
  attendees: Str = "",
  guests: Str = "",
  evidence: [Evidence] = [:receipt],
) -> Receipt {
  Receipt {
    ..bill(id, merchant, [item(category, amount)]),
    city: Name(city),
    date,
    attendees: people(attendees),
    guests: people(guests),
    evidence,
  }
}

// A receipt from Leeds on the usual day, with no evidence.
pub fn bill(id: Str, merchant: Str, take lines: List<Line>) -> Receipt {
  total = lines.sum(line => line.amount)
  Receipt { id, date: usual_day, merchant, city: Name("Leeds"), total, lines }
}

pub fn withdrawal(receipt: Receipt) -> Receipt { Receipt { ..receipt, total: 0, lines: [] } }

// A bill for three nights from March 1.
pub fn hotel_bill(id: Str, take lines: List<Line>) -> Receipt {
  stay = Stay { check_in: march(1), check_out: march(4) }
  total = lines.sum(line => line.amount)
  Receipt { id, date: march(4), merchant: "Hotel", city: Name("Leeds"), total, lines, stay }
}

pub fn paid_by(employee: Str, take receipts: List<Receipt>) -> Report {
  Report { employee: Name(employee), receipts }
}

// Each report's parts.
pub fn parts_of(reports: [Report], policy: Policy = sample_policy()) -> List<Parts> {
  judge(policy, reports).map(report => report.parts)
}

pub fn lines_of(reports: [Report], policy: Policy = sample_policy()) -> List<LineVerdict> {
  judge(policy, reports).flat_map(report => report.receipts).flat_map(receipt => receipt.lines)
}
