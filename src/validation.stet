// Refuses reports that don't fit the policy or one another.
import time { Date }
import ./money { Amount }
import ./names { Name }
import ./policy { Policy }
import ./refusals { InvalidReport, Problem }
import ./report { Receipt, ReceiptKey, Report, receipt_key }

pub fn validate(policy: Policy, reports: [Report]) {
  var seen = Set<ReceiptKey>(), total: Amount = 0
  for at, report in reports {
    if not policy.is_employee(report.employee) {
      fail InvalidReport { report: at, receipt: none, problem: :unknown_employee(report.employee) }
    }

    for receipt in report.receipts {
      {
        if not seen.add(receipt_key(report.employee, receipt.id)) { fail Problem.repeated_receipt }

        // Every sum that's made while judging is part of this one, so none of them can overflow.
        total = total.checked_add(receipt.total) else fail Problem.too_much_money
        validate_receipt(policy, receipt)
      } catch problem {
        fail InvalidReport { report: at, receipt: receipt.id, problem }
      }
    }
  }
}

fn validate_receipt(policy: Policy, receipt: Receipt) {
  // Each night takes time and memory, and a mistyped year would thin a room out to nothing.
  if receipt.stay is some(stay) and stay.night_count() > policy.rules.max_nights {
    fail Problem.stay_too_long(policy.rules.max_nights)
  }

  validate_diners(policy, receipt.attendees, receipt.guests, dining_days(policy, receipt))
  for at, line in receipt.lines {
    validate_diners(policy, line.attendees, line.guests, [line.date else receipt.date])
    if receipt.stay is some(stay) and line.date is some(day) {
      // The day of check-out has a breakfast, but no night.
      is_extra_night = day == stay.check_out and policy.is_room(line.category)
      if day < stay.check_in or day > stay.check_out or is_extra_night {
        fail Problem.outside_stay(at + 1)
      }
    }
  }
}

// The days of the meals that the receipt's own diners share, or else its date.
fn dining_days(policy: Policy, receipt: Receipt) -> List<Date> {
  days = receipt.lines.filter_map(line => {
    if policy.is_meal(line.category) and not line.names_diners() {
      line.date else receipt.date
    } else {
      none
    }
  })

  if days.is_empty() { [receipt.date] } else { days }
}

// Taking a misspelled attendee for a guest would keep the meal off the real one's limit.
fn validate_diners(policy: Policy, attendees: [Name], guests: [Name], days: [Date]) {
  for name in attendees {
    if not policy.is_employee(name) { fail Problem.unknown_employee(name) }
  }

  for name in guests {
    if days.any(day => policy.grade_on(name, day) is not none) {
      fail Problem.guest_is_employee(name)
    }
  }
}
