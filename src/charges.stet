// Sees through a line to the people and days that it was really for.
import time { Date }
import ./names { Name, merchant_key }
import ./policy { Policy }
import ./report { Line, Receipt, Stay }

// One person on one day.
pub data Seat { person: Name, day: Date }

// All that a line's limits depend on, apart from its amount. It has no receipt id or description,
// so the pieces of a split purchase have equal Charges.
pub data Charge { billed: Date, merchant: Text, city: Name, category: Name, seats: List<Seat> }
  where not seats.is_empty()

pub Seat is Ordered
pub Charge is Ordered

pub fn charge_for(policy: Policy, payer: Name, receipt: Receipt, line: Line) -> Charge {
  claim result.category == line.category and result.city == receipt.city

  // Everyone at a meal has a seat on the day of that meal, whoever paid.
  claim if policy.is_meal(line.category) {
    every person: Name {
      if attended(person, receipt, line) {
        any seat in result.seats {
          seat.person == person and seat.day == (line.date else receipt.date)
        }
      }
    }
  }

  day = line.date else receipt.date
  seats: List<Seat> = if policy.is_meal(line.category) {
    diners(payer, receipt, line).map(person => Seat { person, day })
  } else if policy.is_room(line.category) and line.date is none and receipt.stay is some(stay) {
    nights(stay).map(night => Seat { person: payer, day: night })
  } else {
    [Seat { person: payer, day }]
  }

  Charge {
    category: line.category,
    merchant: merchant_key(receipt.merchant),
    city: receipt.city,
    billed: receipt.date,
    seats,
  }
}

pub spec fn attended(person: Name, receipt: Receipt, line: Line) -> Bool {
  if line.attendees.size + line.guests.size > 0 {
    line.attendees.has(person) or line.guests.has(person)
  } else {
    receipt.attendees.has(person) or receipt.guests.has(person)
  }
}

fn diners(payer: Name, receipt: Receipt, line: Line) -> List<Name> {
  if line.names_diners() {
    party(payer, line.attendees, line.guests)
  } else {
    party(payer, receipt.attendees, receipt.guests)
  }
}

// The names are sorted, so that the order in which they're listed can't steer the odd cents.
fn party(payer: Name, attendees: [Name], guests: [Name]) -> List<Name> {
  claim every person: Name {
    result.has(person)
      == (attendees.has(person) or guests.has(person) or (attendees.is_empty() and person == payer))
  }

  var people = Set.of(attendees)
  if attendees.is_empty() { people.add(payer) }
  people.extend(guests)
  people.keys().sorted()
}

fn nights(stay: Stay) -> List<Date> {
  stay.check_in.through(stay.check_out).filter(day => day != stay.check_out)
}
