import ./samples { march, sample_policy }

fn clauses(person: Str, category: Str, city: Str) -> Text {
  limits = sample_policy().limits_on(Name(person), march(1), Name(category), City(Name(city)))
  limits.map(limit => "{limit.clause}={limit.amount}").join(" ")
}

test "city and grade together come first, then the city, then the grade" {
  expect clauses("Eve", "Meals", "LONDON") == "3.4=110.00"
  expect clauses("a client", "meals", "London") == "3.3=75.00"
  expect clauses("a client", "meals", "Leeds") == "3.5=30.00"
  expect clauses("eve", "meals", "Leeds") == "3.2=70.00"
  expect clauses("ann", "meals", "Leeds") == "3.1=50.00"
}

test "a daily limit and a limit for each purchase both apply" {
  expect clauses("ann", "taxi", "Leeds") == "5.1=60.00 5.2=40.00"
}

test "what no limit covers has a limit of zero" {
  expect clauses("ann", "flowers", "Leeds") == "1.2=0.00"
}

test "a ban is found by its category" {
  expect sample_policy().ban_on(Name("MiniBar"))?.clause == "7.2"
  expect sample_policy().ban_on(Name("meals")) is none
}

test "a policy with two answers to one question is refused" {
  expect sample_policy(replacing: [(`"bob"`, `"Ann"`)]) fails InvalidPolicy.repeated_employee(_)
  expect sample_policy(replacing: [(`"purchase"`, `"day"`)]) fails InvalidPolicy.clashing_limits(
    "5.1",
    "5.2",
  )
}

test "a slip in a policy is refused" {
  expect sample_policy(replacing: [(`"city"`, `"town"`)]) fails json.Error { .. }
  expect sample_policy(replacing: [(`"amount": 50`, `"amount": -50`)]) fails json.Error {
    path: "limits[0].amount",
    ..,
  }

  expect sample_policy(replacing: [(`"amount": 50`, `"amount": 50.001`)]) fails json.Error { .. }
  expect sample_policy(replacing: [(`"London"`, `" "`)]) fails json.Error {
    path: "limits[2].city",
    ..,
  }
}

test "duplicates needs both its clause and its approver" {
  expect sample_policy(fields: `"duplicates": {"clause": "8.1"}`) fails json.Error {
    path: "duplicates.approver",
    ..,
  }

  expect sample_policy(fields: `"duplicates": {"approver": "manager"}`) fails json.Error {
    path: "duplicates.clause",
    ..,
  }
}

test "a room is limited by the night" {
  slip = (`"equipment"`, `"lodging"`)
  expect sample_policy(replacing: [slip]) fails InvalidPolicy.room_limit_per_purchase("6.1")
  expect sample_policy(
    fields: `"room_categories": ["suite", "taxi"]`
  ) fails InvalidPolicy.room_limit_per_purchase("5.2")
}

test "a threshold for a misspelled category is refused" {
  slip = (`"equipment", "above"`, `"equipmnet", "above"`)
  expect sample_policy(replacing: [slip]) fails InvalidPolicy.unknown_category("6.2")
}

type Word = meals | lodging | meal | hotel

fn named(words: [Word]) -> List<Name> { words.map(word => Name(word.name)) }

test "a policy spreads only categories that it limits, or else the usual ones" (
  limited: Set<Word>,
  drawn: List<Word>,
) {
  limits = named(limited.keys()).map(category => Limit { clause: "1", category, amount: 1 })
  usual = Rules { employees: [], limits, unlisted: Unlisted { clause: "2" } }
  words = each(drawn, drawn.filter(word => limited.has(word)), [:meals], [:lodging])
  rules = each(
    Rules { ..usual, meal_categories: named(words) },
    Rules { ..usual, room_categories: named(words) },
  )
  if rules == usual or words.all(word => limited.has(word)) {
    expect Policy(rules).rules == rules
  } else {
    expect Policy(rules) fails
  }
}

// Each end is open, or one of three days.
fn any_span() -> Span {
  ends: List<Date?> = [none, march(1), march(2), march(3)]
  Span { from: each(ends), until: each(ends) }
}

fn days_of(span: Span) -> Set<Int> {
  Set.of([1, 2, 3].filter(day => (span.from?.day else 1) <= day <= (span.until?.day else 3)))
}

fn meal_limit(clause: Str, span: Span) -> Limit {
  Limit { clause, category: Name("meals"), amount: 1, from: span.from, until: span.until }
}

test "two limits clash just when they share a day, and neither may end before it begins" {
  (first, second) = (any_span(), any_span())
  limits: List<Limit> = [meal_limit("1", first), meal_limit("2", second)]
  rules = Rules { employees: [], limits, unlisted: Unlisted { clause: "3" } }
  if days_of(first).is_empty() {
    expect Policy(rules) fails InvalidPolicy.backward_limit("1")
  } else if days_of(second).is_empty() {
    expect Policy(rules) fails InvalidPolicy.backward_limit("2")
  } else if days_of(first).has_any(days_of(second)) {
    expect Policy(rules) fails InvalidPolicy.clashing_limits("1", "2")
  } else {
    expect Policy(rules) succeeds
  }
}

fn staff(name: Str, span: Span) -> Employee {
  Employee { name: Name(name), grade: Name("staff"), from: span.from, until: span.until }
}

test "the same goes for two entries for one employee" {
  (first, second) = (any_span(), any_span())
  employees: List<Employee> = [staff("ann", first), staff("Ann", second)]
  rules = Rules { employees, limits: [], unlisted: Unlisted { clause: "3" } }
  if days_of(first).is_empty() or days_of(second).is_empty() {
    expect Policy(rules) fails InvalidPolicy.backward_employee(_)
  } else if days_of(first).has_any(days_of(second)) {
    expect Policy(rules) fails InvalidPolicy.repeated_employee(_)
  } else {
    expect Policy(rules) succeeds
  }
}

test "outside its dates, a limit gives way to the next closest, or to none" {
  policy = sample_policy(replacing: [
    (`"London"`, `"London", "from": "2026-03-02", "until": "2026-03-03"`),
  ])
  london = City(Name("London"))
  expect [1, 2, 3, 4].map(
    day => policy.limits_on(Name("ann"), march(day), Name("meals"), london)[0].clause
  ) == ["3.1", "3.3", "3.3", "3.1"]
  ended = sample_policy(replacing: [(`"laundry"`, `"laundry", "until": "2026-03-01"`)])
  expect [1, 2].map(
    day => ended.limits_on(Name("ann"), march(day), Name("laundry"), london)[0].clause
  ) == ["4.3", "1.2"]
}
