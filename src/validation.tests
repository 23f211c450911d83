import time { Date }
import ./report { Line, Stay }
import ./samples {
  bill, bought, hotel_bill, item, kim_for_two_days, march, paid_by, people, sample_policy,
  spreading,
}

fn refusal(reports: [Report]) -> Text {
  policy = sample_policy()
  validate(policy, reports) catch e { return "{e.report}: {e}" }
  "accepted"
}

fn refusal_of(receipt: Receipt) -> Text { refusal([paid_by("ann", [receipt])]) }

const lunch = bought("meals", 10, id: "L")

fn on_check_out(category: Str) -> List<Report> {
  [paid_by("ann", [hotel_bill("H", [Line { ..item(category, 1), date: march(4) }])])]
}

test "payers and attendees are employees, and guests aren't" {
  expect refusal([paid_by("kim", [])]) == "0: kim isn't one of the policy's employees"
  expect refusal_of(Receipt { ..lunch, attendees: people("ann bobb") })
    == "0: receipt L: bobb isn't one of the policy's employees"
  expect refusal_of(hotel_bill("H", [Line { ..item("meals", 10), guests: people("BOB") }]))
    == "0: receipt H: bob is an employee, and belongs among the attendees"
}

test "an employee may be a guest only outside their dates, by the day of the meal" {
  (day, billed) = (each(1..=4), march(each(1..=4)))
  kim = people("kim")
  dinner = Line { ..item("meals", 10), date: march(day) }
  room = item("lodging", 90)
  receipt = each(
    Receipt { ..lunch, date: march(day), guests: kim },
    Receipt { ..bill("T", "Cabs", [item("taxi", 9)]), date: march(day), guests: kim },
    Receipt { ..hotel_bill("H", [room, dinner]), date: billed, guests: kim },
    Receipt { ..hotel_bill("H", [room, Line { ..dinner, guests: kim }]), date: billed },
  )
  reports = [paid_by("ann", [receipt])]
  if day is 2 | 3 {
    expect validate(sample_policy(employees: kim_for_two_days), reports) fails InvalidReport {
      problem: :guest_is_employee(_),
      ..,
    }
  } else {
    expect validate(sample_policy(employees: kim_for_two_days), reports) succeeds
  }
}

test "a receipt can't be handed in twice" {
  expect refusal([paid_by("ann", [lunch]), paid_by("bob", [lunch])]) == "accepted"
  expect refusal([paid_by("ann", [lunch]), paid_by("ann", [lunch])])
    == "1: receipt L: this employee has already used that id"
}

test "ids match as employees' names do" {
  first = Receipt { ..lunch, id: "É 1" }
  id = each("é 1", " É  1 ", "E\u{301} 1", "É\u{200b} 1")
  expect refusal([paid_by("ann", [first, Receipt { ..first, id }])])
    == "0: receipt {id}: this employee has already used that id"
  expect refusal([paid_by("ann", [first, Receipt { ..first, id: each("E 1", "É1", "É-1", "") }])])
    == "accepted"
}

test "a hotel's lines fall within the stay" {
  outside = "0: receipt H: line 1 is dated outside the stay"
  eve_of_stay = march(1).plus_days(-1)
  expect refusal_of(hotel_bill("H", [Line { ..item("meals", 1), date: eve_of_stay }])) == outside
  expect refusal_of(hotel_bill("H", [Line { ..item("meals", 1), date: march(4) }])) == "accepted"
  expect refusal_of(hotel_bill("H", [Line { ..item("meals", 1), date: march(5) }])) == outside
  expect refusal_of(hotel_bill("H", [Line { ..item("lodging", 1), date: march(1) }])) == "accepted"
  expect refusal_of(hotel_bill("H", [Line { ..item("lodging", 1), date: march(4) }])) == outside
}

test "a stay with a mistyped or open-ended year is refused" {
  check_out = Date.parse(each("2062-03-04", "9999-12-31")) else panic("not a date")
  stay = Stay { check_in: march(1), check_out }
  expect refusal_of(Receipt { ..hotel_bill("H", [item("lodging", 900)]), stay })
    == "0: receipt H: the stay is longer than the policy's max_nights, which is 366"
}

test "the day of check-out has no night in any of the policy's room categories" {
  policy = spreading("meals", "suite cabin")
  expect validate(policy, on_check_out(each("suite", "cabin"))) fails InvalidReport {
    problem: :outside_stay(1),
    ..,
  }

  expect validate(policy, on_check_out("lodging")) succeeds
}

test "a total that would overflow is refused" {
  most = bill("M", "Cafe", [item("meals", Amount.units(Int.max_value()))])
  expect refusal_of(most) == "accepted"
  expect refusal([paid_by("ann", [most]), paid_by("bob", [lunch])])
    == "1: receipt L: the receipts add up to more than can be counted"
}
