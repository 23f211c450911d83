// All that makes a policy invalid, once its JSON has been read. The checks are made in this order:
// each employee, each limit, and then the names.
part of policy

pub type InvalidPolicy =
  | repeated_employee(Name)
  | backward_employee(Name)
  | clashing_limits(Clause, Clause)
  | backward_limit(Clause)
  | room_limit_per_purchase(Clause)
  | unknown_grade(clause: Clause, grade: Name)
  | unknown_category(Clause)
  | unknown_spread_category(field: Text, category: Name)

InvalidPolicy is Shown {
  fn text(self) -> Text {
    match self {
      :repeated_employee(name) => "employee {name} is listed twice"
      :backward_employee(name) => "employee {name} has an until before its from"
      :clashing_limits(first, second) => "clauses {first} and {second} limit the same spending"
      :backward_limit(clause) => "clause {clause} has its until before its from"
      :room_limit_per_purchase(clause) => "clause {clause} limits rooms, so it must be per day"
      :unknown_grade(clause, grade) =>
        "clause {clause} is for the grade {grade}, which no employee has"
      :unknown_category(clause) => "clause {clause} names a category that has no limit"
      :unknown_spread_category(field, category) => "{field} has {category}, which no limit names"
    }
  }
}

// `earlier` has the entries before this one that have its name.
fn Employee.check(self, earlier: [Employee]) {
  if @span().is_backward() { fail InvalidPolicy.backward_employee(@name) }
  if earlier.any(other => other.span().overlaps(@span())) {
    fail InvalidPolicy.repeated_employee(@name)
  }
}

// `earlier` has the limits before this one that have its scope.
fn Rules.check_limit(self, limit: Limit, earlier: [Limit]) {
  if limit.span().is_backward() { fail InvalidPolicy.backward_limit(limit.clause) }

  // Each night is judged by itself, so a limit that was meant for a stay would be given nightly.
  if limit.per is :purchase and @room_categories.has(limit.category) {
    fail InvalidPolicy.room_limit_per_purchase(limit.clause)
  }

  if earlier.first_where(rival => rival.span().overlaps(limit.span())) is some(first) {
    fail InvalidPolicy.clashing_limits(first.clause, limit.clause)
  }
}

// Refuses a category or a grade that the rest of the policy doesn't know.
fn Rules.check_names(self) {
  @check_thresholds()
  @check_spread("meal_categories", @meal_categories, usual_meals)
  @check_spread("room_categories", @room_categories, usual_rooms)
  @check_grades()
}

// A threshold with a misspelled category would never ask for its evidence.
fn Rules.check_thresholds(self) {
  for threshold in @thresholds {
    category = threshold.category else continue
    if not @has_limit_on(category) { fail InvalidPolicy.unknown_category(threshold.clause) }
  }
}

// A misspelled category would leave a whole meal on its payer, or a whole stay on one night.
fn Rules.check_spread(self, field: Str, categories: [Name], usual: [Name]) {
  if categories == usual { return }
  if categories.first_where(category => not @has_limit_on(category)) is some(unknown) {
    fail InvalidPolicy.unknown_spread_category(field, unknown)
  }
}

// A limit for a misspelled grade would apply to nobody, and leave a looser one in its place.
fn Rules.check_grades(self) {
  claim succeeds == every limit in @limits { @has_someone_for(limit) }

  grades = Set.of(@employees.map(employee => employee.grade))
  for limit in @limits {
    if limit.grade is some(grade) and grade != guest_grade and not grades.has(grade) {
      fail InvalidPolicy.unknown_grade(limit.clause, grade)
    }
  }
}

fn Rules.has_limit_on(self, category: Name) -> Bool {
  @limits.any(limit => limit.category == category)
}
