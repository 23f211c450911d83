// The specification of what the rules mean. The lookups in policy.stet are proved to agree with it.
part of policy

pub spec fn Rules.grade_of(self, person: Name, day: Date) -> Name {
  @entry_for(person, day)?.grade else guest_grade
}

spec fn Rules.entry_for(self, person: Name, day: Date) -> Employee? {
  @employees.first_where(entry => entry.name == person and is_within(day, entry.from, entry.until))
}

pub spec fn Rules.forbids(self, category: Name) -> Bool {
  any ban in @forbidden { ban.category == category }
}

// Whether any limit covers this spending.
pub spec fn Rules.lists(self, person: Name, day: Date, category: Name, city: City) -> Bool {
  opaque

  any limit in @limits { limit.fits(day, category, city, @grade_of(person, day)) }
}

// The limit that a person has for one period: the closest that fits, or zero a day if none does.
pub spec fn Rules.limit_for(
  self,
  person: Name,
  day: Date,
  category: Name,
  city: City,
  per: Period,
) -> Limit? {
  opaque

  grade = @grade_of(person, day)
  if per is :day and not @lists(person, day, category, city) {
    return Limit { clause: @unlisted.clause, category, amount: 0, approver: @unlisted.approver }
  }

  @limits.first_where(limit => limit.per == per and @is_closest(limit, day, category, city, grade))
}

spec fn Rules.is_closest(
  self,
  limit: Limit,
  day: Date,
  category: Name,
  city: City,
  grade: Name,
) -> Bool {
  limit.fits(day, category, city, grade) and every other in @limits {
    if other.per == limit.per and other.fits(day, category, city, grade) {
      other.closeness() <= limit.closeness()
    }
  }
}

spec fn Limit.fits(self, day: Date, category: Name, city: City, grade: Name) -> Bool {
  @category == category
    and (@place() else city) == city
    and (@grade else grade) == grade
    and is_within(day, @from, @until)
}

// Naming the city counts for more than naming the grade.
spec fn Limit.closeness(self) -> Int {
  (if @place() is none { 0 } else { 2 }) + (if @grade is none { 0 } else { 1 })
}

pub spec fn Threshold.covers(self, category: Name) -> Bool { (@category else category) == category }

spec fn Rules.has_someone_for(self, limit: Limit) -> Bool {
  grade = limit.grade else return true
  grade == guest_grade or any employee in @employees { employee.grade == grade }
}

spec fn is_index_of(index: Map<Scope, List<Limit>>, limits: [Limit]) -> Bool {
  every scope: Scope, day: Date, limit: Limit {
    (limit_in(index, scope, day) == limit)
      == (limits.has(limit) and limit.scope() == scope and is_within(day, limit.from, limit.until))
  }
}

spec fn Limit.scope(self) -> Scope {
  Scope { category: @category, city: @place(), grade: @grade, per: @per }
}
