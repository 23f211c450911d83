import ./samples { policy_json, sample_policy, sample_policy_with }

fn clauses(person: Str, category: Str, city: Str) -> Text {
  limits = sample_policy().limits_on(Name(person), Name(category), City(Name(city)))
  limits.map(limit => "{limit.clause}={limit.amount}").join(" ")
}

fn edited(from: Str, to: Str) -> Policy { Policy.from_json(policy_json.replace(from, to)) }

test "city and grade together come first, then the city, then the grade" {
  expect clauses("Eve", "Meals", "LONDON") == "3.4=110.00"
  expect clauses("a client", "meals", "London") == "3.3=75.00"
  expect clauses("a client", "meals", "Leeds") == "3.5=30.00"
  expect clauses("eve", "meals", "Leeds") == "3.2=70.00"
  expect clauses("ann", "meals", "Leeds") == "3.1=50.00"
}

test "a daily limit and a limit for each purchase both apply" {
  expect clauses("ann", "taxi", "Leeds") == "5.1=60.00 5.2=40.00"
}

test "what no limit covers has a limit of zero" {
  expect clauses("ann", "flowers", "Leeds") == "1.2=0.00"
}

test "a ban is found by its category" {
  expect sample_policy().ban_on(Name("MiniBar"))?.clause == "7.2"
  expect sample_policy().ban_on(Name("meals")) is none
}

test "a policy with two answers to one question is refused" {
  expect edited(`"bob"`, `"Ann"`) fails InvalidPolicy.repeated_employee(_)
  expect edited(`"purchase"`, `"day"`) fails InvalidPolicy.clashing_limits("5.1", "5.2")
}

test "a slip in a policy is refused" {
  expect edited(`"city"`, `"town"`) fails json.Error { .. }
  expect edited(`"amount": 50`, `"amount": -50`) fails json.Error { path: "limits[0].amount", .. }
  expect edited(`"amount": 50`, `"amount": 50.001`) fails json.Error { .. }
  expect edited(`"London"`, `" "`) fails json.Error { path: "limits[2].city", .. }
}

test "a room is limited by the night" {
  expect edited(`"equipment"`, `"lodging"`) fails InvalidPolicy.room_limit_per_purchase("6.1")
  expect sample_policy_with(
    `"room_categories": ["suite", "taxi"]`
  ) fails InvalidPolicy.room_limit_per_purchase("5.2")
}

test "a threshold for a misspelled category is refused" {
  expect edited(
    `"equipment", "above"`,
    `"equipmnet", "above"`,
  ) fails InvalidPolicy.unknown_category("6.2")
}

type Word = meals | lodging | meal | hotel

fn named(words: [Word]) -> List<Name> { words.map(word => Name(word.name)) }

test "a policy spreads only categories that it limits, or else the usual ones" (
  limited: Set<Word>,
  drawn: List<Word>,
) {
  limits = named(limited.keys()).map(category => Limit { clause: "1", category, amount: 1 })
  usual = Rules { employees: [], limits, unlisted: Unlisted { clause: "2" } }
  words = each(drawn, drawn.filter(word => limited.has(word)), [:meals], [:lodging])
  rules = each(
    Rules { ..usual, meal_categories: named(words) },
    Rules { ..usual, room_categories: named(words) },
  )
  if rules == usual or words.all(word => limited.has(word)) {
    expect Policy(rules).rules == rules
  } else {
    expect Policy(rules) fails
  }
}
