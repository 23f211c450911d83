// A company's policy, and which of its clauses apply to an expense.
import json { Json }
import time { Date }
import ./money { Money }
import ./names { City, Name }
import ./spans { Span, is_within }

pub type Clause = Text where not it.is_blank(), "can't be blank"

// A night counts as the day on which it begins. A purchase is one day's spending at one merchant.
pub type Period = day | purchase

// The most that one person may spend on a category. With no city or grade, it's for all of them.
pub data Limit {
  clause: Clause,
  category: Name,
  city: Name? = none,
  grade: Name? = none,
  amount: Money,
  per: Period = :day,
  approver: Name? = none,  // who may approve spending more, if anyone
  from: Date? = none,      // the first and last days on which the limit exists
  until: Date? = none,
}

fn Limit.span(self) -> Span { Span { from: @from, until: @until } }

fn Limit.place(self) -> City? { City(try @city) }

pub data Ban { clause: Clause, category: Name }

// The receipt itself, or an approval by a role such as "manager".
pub type Evidence = receipt | approval(Name)

pub Evidence is Json

Evidence is Shown {
  fn text(self) -> Text {
    match self {
      :receipt => "the receipt"
      :approval(role) => "approval by {role}"
    }
  }
}

// A purchase of more than `above` needs evidence. With a category, only that part of the purchase
// counts, and only that part waits.
pub data Threshold { clause: Clause, category: Name? = none, above: Money, needs: Evidence }

// The clause for spending that no limit covers.
pub data Unlisted { clause: Clause, approver: Name? = none }

// The clause by which a meal that two employees both claim needs an approval.
pub data Duplicates { clause: Clause, approver: Name }

// Someone has an entry for each grade that they've had. Outside those dates, they're a guest.
pub data Employee { name: Name, grade: Name, from: Date? = none, until: Date? = none }

fn Employee.span(self) -> Span { Span { from: @from, until: @until } }

const usual_meals: List<Name> = [Name("meals")]
const usual_rooms: List<Name> = [Name("lodging")]

// A policy as the finance team writes it.
pub data Rules {
  employees: List<Employee>,
  limits: List<Limit>,
  unlisted: Unlisted,
  forbidden: List<Ban> = [],
  thresholds: List<Threshold> = [],
  duplicates: Duplicates? = none,
  meal_categories: List<Name> = usual_meals,  // shared among those who ate
  room_categories: List<Name> = usual_rooms,  // spread over a stay's nights
  max_nights: Size = 366,                     // the longest stay on one bill
}

pub Rules is Json

pub spec fn Rules.grade_of(self, person: Name, day: Date) -> Name {
  @entry_for(person, day)?.grade else guest_grade
}

spec fn Rules.entry_for(self, person: Name, day: Date) -> Employee? {
  @employees.first_where(entry => entry.name == person and is_within(day, entry.from, entry.until))
}

pub spec fn Rules.forbids(self, category: Name) -> Bool {
  any ban in @forbidden { ban.category == category }
}

// Whether any limit covers this spending.
pub spec fn Rules.lists(self, person: Name, day: Date, category: Name, city: City) -> Bool {
  opaque

  any limit in @limits { limit.fits(day, category, city, @grade_of(person, day)) }
}

// The limit that a person has for one period: the closest that fits, or zero a day if none does.
pub spec fn Rules.limit_for(
  self,
  person: Name,
  day: Date,
  category: Name,
  city: City,
  per: Period,
) -> Limit? {
  opaque

  grade = @grade_of(person, day)
  if per is :day and not @lists(person, day, category, city) {
    return Limit { clause: @unlisted.clause, category, amount: 0, approver: @unlisted.approver }
  }

  @limits.first_where(limit => limit.per == per and @is_closest(limit, day, category, city, grade))
}

spec fn Rules.is_closest(
  self,
  limit: Limit,
  day: Date,
  category: Name,
  city: City,
  grade: Name,
) -> Bool {
  limit.fits(day, category, city, grade) and every other in @limits {
    if other.per == limit.per and other.fits(day, category, city, grade) {
      other.closeness() <= limit.closeness()
    }
  }
}

spec fn Limit.fits(self, day: Date, category: Name, city: City, grade: Name) -> Bool {
  @category == category
    and (@place() else city) == city
    and (@grade else grade) == grade
    and is_within(day, @from, @until)
}

// Naming the city counts for more than naming the grade.
spec fn Limit.closeness(self) -> Int {
  (if @place() is none { 0 } else { 2 }) + (if @grade is none { 0 } else { 1 })
}

pub spec fn Threshold.covers(self, category: Name) -> Bool { (@category else category) == category }

pub type InvalidPolicy =
  | repeated_employee(Name)
  | backward_employee(Name)
  | clashing_limits(Clause, Clause)
  | backward_limit(Clause)
  | room_limit_per_purchase(Clause)
  | unknown_grade(clause: Clause, grade: Name)
  | unknown_category(Clause)
  | unknown_spread_category(field: Text, category: Name)

InvalidPolicy is Shown {
  fn text(self) -> Text {
    match self {
      :repeated_employee(name) => "employee {name} is listed twice"
      :backward_employee(name) => "employee {name} has an until before its from"
      :clashing_limits(first, second) => "clauses {first} and {second} limit the same spending"
      :backward_limit(clause) => "clause {clause} has its until before its from"
      :room_limit_per_purchase(clause) => "clause {clause} limits rooms, so it must be per day"
      :unknown_grade(clause, grade) =>
        "clause {clause} is for the grade {grade}, which no employee has"
      :unknown_category(clause) => "clause {clause} names a category that has no limit"
      :unknown_spread_category(field, category) => "{field} has {category}, which no limit names"
    }
  }
}

data Scope { category: Name, city: City?, grade: Name?, per: Period }

spec fn Limit.scope(self) -> Scope {
  Scope { category: @category, city: @place(), grade: @grade, per: @per }
}

// Rules that have been checked, so that each question about them has one answer.
pub type Policy {
  pub readonly rules: Rules,
  entries: Map<Name, List<Employee>>,
  limits: Map<Scope, List<Limit>>,
}
  // The maps hold what the rules say, and nothing else.
  claim every person: Name {
    (@entries.get(person) else []) == @rules.employees.filter(employee => employee.name == person)
  }
  claim is_index_of(@limits, @rules.limits)
  // No limit is for a grade that nobody ever has.
  claim every limit in @rules.limits { @rules.has_someone_for(limit) }

spec fn Rules.has_someone_for(self, limit: Limit) -> Bool {
  grade = limit.grade else return true
  grade == guest_grade or any employee in @employees { employee.grade == grade }
}

spec fn is_index_of(index: Map<Scope, List<Limit>>, limits: [Limit]) -> Bool {
  every scope: Scope, day: Date, limit: Limit {
    (limit_in(index, scope, day) == limit)
      == (limits.has(limit) and limit.scope() == scope and is_within(day, limit.from, limit.until))
  }
}

fn limit_in(index: Map<Scope, List<Limit>>, scope: Scope, day: Date) -> Limit? {
  (try index.get(scope)).first_where(limit => limit.span().has(day))
}

pub fn Policy.new(take rules: Rules) -> Policy fails InvalidPolicy {
  claim if succeeds { result.rules == old rules }

  var entries = Map<Name, List<Employee>>(), limits = Map<Scope, List<Limit>>()
  for employee in rules.employees {
    if employee.span().is_backward() { fail InvalidPolicy.backward_employee(employee.name) }
    edit others = entries.get_or_insert(employee.name, [])
    if others.any(other => other.span().overlaps(employee.span())) {
      fail InvalidPolicy.repeated_employee(employee.name)
    }

    others.push(employee)
  }

  for limit in rules.limits {
    if limit.span().is_backward() { fail InvalidPolicy.backward_limit(limit.clause) }

    // Each night is judged by itself, so a limit that was meant for a stay would be given nightly.
    if limit.per is :purchase and rules.room_categories.has(limit.category) {
      fail InvalidPolicy.room_limit_per_purchase(limit.clause)
    }

    scope = Scope {
      category: limit.category,
      city: limit.place(),
      grade: limit.grade,
      per: limit.per,
    }

    edit rivals = limits.get_or_insert(scope, [])
    if rivals.first_where(rival => rival.span().overlaps(limit.span())) is some(first) {
      fail InvalidPolicy.clashing_limits(first.clause, limit.clause)
    }

    rivals.push(limit)
  }

  // A threshold with a misspelled category would never ask for its evidence.
  for threshold in rules.thresholds {
    category = threshold.category else continue
    if not rules.has_limit_on(category) { fail InvalidPolicy.unknown_category(threshold.clause) }
  }

  rules.check_spread("meal_categories", rules.meal_categories, usual_meals)
  rules.check_spread("room_categories", rules.room_categories, usual_rooms)
  rules.check_grades()
  Policy { rules, entries, limits }
}

// A limit for a misspelled grade would apply to nobody, and leave a looser one in its place.
fn Rules.check_grades(self) {
  claim succeeds == every limit in @limits { @has_someone_for(limit) }

  grades = Set.of(@employees.map(employee => employee.grade))
  for limit in @limits {
    if limit.grade is some(grade) and grade != guest_grade and not grades.has(grade) {
      fail InvalidPolicy.unknown_grade(limit.clause, grade)
    }
  }
}

fn Rules.has_limit_on(self, category: Name) -> Bool {
  @limits.any(limit => limit.category == category)
}

// A misspelled category would leave a whole meal on its payer, or a whole stay on one night.
fn Rules.check_spread(self, field: Str, categories: [Name], usual: [Name]) {
  if categories == usual { return }
  if categories.first_where(category => not @has_limit_on(category)) is some(unknown) {
    fail InvalidPolicy.unknown_spread_category(field, unknown)
  }
}

// An unknown field is refused, since a misspelled "grade" would give a limit to everyone.
pub fn Policy.from_json(source: [u8]) -> Policy fails InvalidPolicy | json.Error {
  Policy(json.decode_strict<Rules>(source))
}

// Whether the policy names this person, for any dates.
pub fn Policy.is_employee(self, person: Name) -> Bool { @entries.has(person) }

// Returns none if the person isn't an employee on that day.
internal fn Policy.grade_on(self, person: Name, day: Date) -> Name? {
  claim result == @rules.entry_for(person, day)?.grade

  (try @entries.get(person)).first_where(entry => entry.span().has(day))?.grade
}

pub fn Policy.is_meal(self, category: Name) -> Bool { @rules.meal_categories.has(category) }

pub fn Policy.is_room(self, category: Name) -> Bool { @rules.room_categories.has(category) }

pub fn Policy.ban_on(self, category: Name) -> Ban? {
  claim (result is not none) == @rules.forbids(category)
  claim if result is some(ban) { ban.category == category and @rules.forbidden.has(ban) }

  @rules.forbidden.first_where(ban => ban.category == category)
}

pub fn Policy.thresholds_on(self, category: Name) -> List<Threshold> {
  claim result == @rules.thresholds.filter(threshold => threshold.covers(category))

  @rules.thresholds.filter(
    threshold => threshold.category is none or threshold.category == category
  )
}

const guest_grade = Name("guest")

// Returns the closest limit for each period that has one, or else a limit of zero. This is for
// the library's callers.
pub fn Policy.limits_on(self, person: Name, day: Date, category: Name, city: City) -> List<Limit> {
  claim not result.is_empty()
  claim every limit in result {
    @rules.limit_for(person, day, category, city, limit.per) == limit
  }

  claim every per: Period {
    if @rules.limit_for(person, day, category, city, per) is some(limit) {
      limit.per == per and result.has(limit)
    }
  }

  claim result.all_distinct(limit => limit.per)

  Limits { day: daily, purchase, .. } = @limits_by_period(person, day, category, city)
  [daily, purchase].filter_map(limit => limit)
}

// Spending that no limit covers isn't listed, and has a daily limit of zero.
pub data Limits { day: Limit?, purchase: Limit?, is_listed: Bool }

internal fn Policy.limits_by_period(
  self,
  person: Name,
  day: Date,
  category: Name,
  city: City,
) -> Limits {
  claim result.is_listed == @rules.lists(person, day, category, city)
  claim result.day == @rules.limit_for(person, day, category, city, :day)
  claim result.purchase == @rules.limit_for(person, day, category, city, :purchase)
  claim if result.day is some(limit) { limit.per == :day }
  claim if result.purchase is some(limit) { limit.per == :purchase }

  // No spending goes unlimited because the policy forgot it.
  claim result.day is not none or result.purchase is not none

  daily = @listed_limit(person, day, category, city, :day)
  purchase = @listed_limit(person, day, category, city, :purchase)
  if daily is not none or purchase is not none {
    return Limits { day: daily, purchase, is_listed: true }
  }

  Unlisted { clause, approver } = @rules.unlisted
  Limits { day: Limit { clause, category, amount: 0, approver }, purchase: none, is_listed: false }
}

// Returns none if there's no limit for the period, even if that's because the spending is unlisted.
internal fn Policy.listed_limit(
  self,
  person: Name,
  day: Date,
  category: Name,
  city: City,
  per: Period,
) -> Limit? {
  claim result
    == if @rules.lists(person, day, category, city) {
      @rules.limit_for(person, day, category, city, per)
    } else {
      none
    }

  claim if result is some(limit) { limit.per == per }
  claim every limit in @rules.limits {
    if limit.per == per and limit.fits(day, category, city, @rules.grade_of(person, day)) {
      result is not none
    }
  }

  grade = @grade_on(person, day) else guest_grade
  prove grade == @rules.grade_of(person, day)
  closest = @closest_limit(Scope { category, city, grade, per }, day)
  prove closest == @rules.limits.first_where(
    limit => limit.per == per and @rules.is_closest(limit, day, category, city, grade)
  )
  prove if closest is not none { @rules.lists(person, day, category, city) }
  closest
}

fn Policy.closest_limit(self, scope: Scope, day: Date) -> Limit? {
  claim if scope.city is some(city) and scope.grade is some(grade) {
    every limit in @rules.limits {
      (result == limit)
        == (limit.per == scope.per and @rules.is_closest(limit, day, scope.category, city, grade))
    }
  }

  claim if scope.city is some(city) and scope.grade is some(grade) {
    every limit in @rules.limits {
      if limit.per == scope.per and limit.fits(day, scope.category, city, grade) {
        result is not none
      }
    }
  }

  claim if result is some(limit) { @rules.limits.has(limit) }

  limit_in(@limits, scope, day)
    else limit_in(@limits, Scope { ..scope, grade: none }, day)
    else limit_in(@limits, Scope { ..scope, city: none }, day)
    else limit_in(@limits, Scope { ..scope, city: none, grade: none }, day)
}
