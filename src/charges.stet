// Sees through a line to the people and days that it was really for.
import time { Date }
import ./names { City, Name, merchant_key }
import ./policy { Policy, Rules }
import ./report { Line, Receipt, Stay }

// One person on one day.
pub data Seat { person: Name, day: Date }

// All that a line's limits depend on, apart from its amount. It has no receipt id or description,
// so the pieces of a split purchase have equal Charges.
pub data Charge { billed: Date, merchant: Text, city: City, category: Name, seats: List<Seat> }
  where not seats.is_empty()

pub Seat is Ordered
pub Charge is Ordered

pub fn charge_for(policy: Policy, payer: Name, receipt: Receipt, line: Line) -> Charge {
  claim result.is_for(policy.rules, payer, receipt, line)

  day = line.date else receipt.date
  seats: List<Seat> = if policy.is_meal(line.category) {
    diners(payer, receipt, line).map(person => Seat { person, day })
  } else if policy.is_room(line.category) and line.date is none and receipt.stay is some(stay) {
    nights(stay).map(night => Seat { person: payer, day: night })
  } else {
    [Seat { person: payer, day }]
  }

  Charge {
    category: line.category,
    merchant: merchant_key(receipt.merchant),
    city: City(receipt.city),
    billed: receipt.date,
    seats,
  }
}

pub spec fn Charge.is_for(self, rules: Rules, payer: Name, receipt: Receipt, line: Line) -> Bool {
  @billed == receipt.date
    and @merchant == merchant_key(receipt.merchant)
    and @city == City(receipt.city)
    and @category == line.category
    and @has_ordered_seats()
    and every seat: Seat {
      @seats.has(seat) == was_for(seat, rules, payer, receipt, line)
    }
}

// No seat is there twice, and their order doesn't depend on how a receipt lists them.
pub spec fn Charge.has_ordered_seats(self) -> Bool {
  every later in 0..@seats.size {
    every at in 0..later { @seats[at] < @seats[later] }
  }
}

// A meal is for everyone who ate it, whoever paid. A room is for each night of the stay.
pub spec fn was_for(seat: Seat, rules: Rules, payer: Name, receipt: Receipt, line: Line) -> Bool {
  day = line.date else receipt.date
  if rules.meal_categories.has(line.category) {
    seat.day == day and attended(seat.person, payer, receipt, line)
  } else if rules.room_categories.has(line.category)
      and line.date is none
      and receipt.stay is some(stay) {
    seat.person == payer and stay.check_in <= seat.day < stay.check_out
  } else {
    seat.person == payer and seat.day == day
  }
}

pub spec fn attended(person: Name, payer: Name, receipt: Receipt, line: Line) -> Bool {
  (attendees, guests) = if line.attendees.size + line.guests.size > 0 {
    (line.attendees, line.guests)
  } else {
    (receipt.attendees, receipt.guests)
  }

  attendees.has(person) or guests.has(person) or (attendees.is_empty() and person == payer)
}

fn diners(payer: Name, receipt: Receipt, line: Line) -> List<Name> {
  if line.names_diners() {
    party(payer, line.attendees, line.guests)
  } else {
    party(payer, receipt.attendees, receipt.guests)
  }
}

// The names are sorted, so that the order in which they're listed can't steer the odd cents.
fn party(payer: Name, attendees: [Name], guests: [Name]) -> List<Name> {
  claim every person: Name {
    result.has(person)
      == (attendees.has(person) or guests.has(person) or (attendees.is_empty() and person == payer))
  }

  claim every later in 0..result.size {
    every at in 0..later { result[at] < result[later] }
  }

  var people = Set.of(attendees)
  if attendees.is_empty() { people.add(payer) }
  people.extend(guests)
  people.keys().sorted()
}

fn nights(stay: Stay) -> List<Date> {
  claim every day: Date { result.has(day) == (stay.check_in <= day < stay.check_out) }
  claim every later in 0..result.size {
    every at in 0..later { result[at] < result[later] }
  }

  stay.check_in.through(stay.check_out).filter(day => day != stay.check_out)
}
