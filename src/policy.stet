// A company's policy, and which of its clauses apply to an expense.
part policy/checks, policy/meaning, policy/rules

import json { Json }
import time { Date }
import ./money { Money }
import ./names { City, Name }
import ./spans { Span, is_within }

// What a limit is for. Limits with the same scope have to be for different days.
data Scope { category: Name, city: City?, grade: Name?, per: Period }

// The limits on some spending. If none covers it, it isn't listed, and its daily limit is zero.
pub data Limits { day: Limit?, purchase: Limit?, is_listed: Bool }

// Rules that have been checked, so that each question about them has one answer.
pub type Policy {
  pub readonly rules: Rules,
  entries: Map<Name, List<Employee>>,
  limits: Map<Scope, List<Limit>>,
}
  // The maps hold what the rules say, and nothing else.
  claim every person: Name {
    (@entries.get(person) else []) == @rules.employees.filter(employee => employee.name == person)
  }
  claim is_index_of(@limits, @rules.limits)
  // No limit is for a grade that nobody ever has.
  claim every limit in @rules.limits { @rules.has_someone_for(limit) }

// This builds the maps. policy/checks.stet has all that makes it fail.
pub fn Policy.new(take rules: Rules) -> Policy fails InvalidPolicy {
  claim if succeeds { result.rules == old rules }

  var entries = Map<Name, List<Employee>>()
  for employee in rules.employees {
    edit earlier = entries.get_or_insert(employee.name, [])
    employee.check(earlier)
    earlier.push(employee)
  }

  var limits = Map<Scope, List<Limit>>()
  for at, limit in rules.limits {
    invariant is_index_of(limits, rules.limits[..at])

    scope = Scope {
      category: limit.category,
      city: limit.place(),
      grade: limit.grade,
      per: limit.per,
    }

    edit earlier = limits.get_or_insert(scope, [])
    rules.check_limit(limit, earlier)
    earlier.push(limit)
  }

  rules.check_names()
  Policy { rules, entries, limits }
}

// An unknown field is refused, since a misspelled "grade" would give a limit to everyone.
pub fn Policy.from_json(source: [u8]) -> Policy fails InvalidPolicy | json.Error {
  Policy(json.decode_strict<Rules>(source))
}

// Whether the policy names this person, for any dates.
pub fn Policy.is_employee(self, person: Name) -> Bool { @entries.has(person) }

// Returns none if the person isn't an employee on that day.
internal fn Policy.grade_on(self, person: Name, day: Date) -> Name? {
  claim result == @rules.entry_for(person, day)?.grade

  (try @entries.get(person)).first_where(entry => entry.span().has(day))?.grade
}

pub fn Policy.is_meal(self, category: Name) -> Bool { @rules.meal_categories.has(category) }

pub fn Policy.is_room(self, category: Name) -> Bool { @rules.room_categories.has(category) }

pub fn Policy.ban_on(self, category: Name) -> Ban? {
  claim (result is not none) == @rules.forbids(category)
  claim if result is some(ban) { ban.category == category and @rules.forbidden.has(ban) }

  @rules.forbidden.first_where(ban => ban.category == category)
}

pub fn Policy.thresholds_on(self, category: Name) -> List<Threshold> {
  claim result == @rules.thresholds.filter(threshold => threshold.covers(category))

  @rules.thresholds.filter(
    threshold => threshold.category is none or threshold.category == category
  )
}

// Returns the closest limit for each period that has one, or else a limit of zero. This is for
// the library's callers.
pub fn Policy.limits_on(self, person: Name, day: Date, category: Name, city: City) -> List<Limit> {
  claim not result.is_empty()
  claim every limit in result {
    @rules.limit_for(person, day, category, city, limit.per) == limit
  }

  claim every per: Period {
    if @rules.limit_for(person, day, category, city, per) is some(limit) {
      limit.per == per and result.has(limit)
    }
  }

  claim result.all_distinct(limit => limit.per)

  Limits { day: daily, purchase, .. } = @limits_by_period(person, day, category, city)
  [daily, purchase].filter_map(limit => limit)
}

internal fn Policy.limits_by_period(
  self,
  person: Name,
  day: Date,
  category: Name,
  city: City,
) -> Limits {
  claim result.is_listed == @rules.lists(person, day, category, city)
  claim result.day == @rules.limit_for(person, day, category, city, :day)
  claim result.purchase == @rules.limit_for(person, day, category, city, :purchase)
  claim if result.day is some(limit) { limit.per == :day }
  claim if result.purchase is some(limit) { limit.per == :purchase }

  // No spending goes unlimited because the policy forgot it.
  claim result.day is not none or result.purchase is not none

  daily = @listed_limit(person, day, category, city, :day)
  purchase = @listed_limit(person, day, category, city, :purchase)
  if daily is not none or purchase is not none {
    return Limits { day: daily, purchase, is_listed: true }
  }

  Unlisted { clause, approver } = @rules.unlisted
  Limits { day: Limit { clause, category, amount: 0, approver }, purchase: none, is_listed: false }
}

// Returns none if there's no limit for the period, even if that's because the spending is unlisted.
internal fn Policy.listed_limit(
  self,
  person: Name,
  day: Date,
  category: Name,
  city: City,
  per: Period,
) -> Limit? {
  claim result
    == if @rules.lists(person, day, category, city) {
      @rules.limit_for(person, day, category, city, per)
    } else {
      none
    }

  claim if result is some(limit) { limit.per == per }
  claim every limit in @rules.limits {
    if limit.per == per and limit.fits(day, category, city, @rules.grade_of(person, day)) {
      result is not none
    }
  }

  grade = @grade_on(person, day) else guest_grade
  prove grade == @rules.grade_of(person, day)
  closest = @closest_limit(Scope { category, city, grade, per }, day)
  prove closest == @rules.limits.first_where(
    limit => limit.per == per and @rules.is_closest(limit, day, category, city, grade)
  )
  prove if closest is not none { @rules.lists(person, day, category, city) }
  closest
}

fn Policy.closest_limit(self, scope: Scope, day: Date) -> Limit? {
  claim if scope.city is some(city) and scope.grade is some(grade) {
    every limit in @rules.limits {
      (result == limit)
        == (limit.per == scope.per and @rules.is_closest(limit, day, scope.category, city, grade))
    }
  }

  claim if scope.city is some(city) and scope.grade is some(grade) {
    every limit in @rules.limits {
      if limit.per == scope.per and limit.fits(day, scope.category, city, grade) {
        result is not none
      }
    }
  }

  claim if result is some(limit) { @rules.limits.has(limit) }

  limit_in(@limits, scope, day)
    else limit_in(@limits, Scope { ..scope, grade: none }, day)
    else limit_in(@limits, Scope { ..scope, city: none }, day)
    else limit_in(@limits, Scope { ..scope, city: none, grade: none }, day)
}

fn limit_in(index: Map<Scope, List<Limit>>, scope: Scope, day: Date) -> Limit? {
  (try index.get(scope)).first_where(limit => limit.span().has(day))
}
