// An expense report, as it's handed in.
import json { Json }
import time { Date }
import ./money { Amount, Money }
import ./names { Name, name_key }
import ./policy { Evidence }

// The employee is the one who paid.
pub data Report { employee: Name, receipts: List<Receipt> }

pub data Receipt {
  id: Text,
  date: Date,
  merchant: Text,
  city: Name,
  total: Money,
  lines: List<Line>,
  evidence: List<Evidence> = [],
  attendees: List<Name> = [],  // every employee who ate. If it's empty, that's the one who paid
  guests: List<Name> = [],     // those who ate and aren't employees
  stay: Stay? = none,          // makes this a hotel bill
}
  where total_of(lines) == total, "has lines that don't add up to its total",
    stay is not none or lines.all(is_plain),
    "isn't a hotel bill, so a line can't have its own date, attendees or guests"

// A hotel bill covers several days and meals, so its lines may say when they were and who ate.
pub data Line {
  description: Text = "",
  category: Name,
  amount: Money,
  date: Date? = none,
  attendees: List<Name> = [],
  guests: List<Name> = [],
}

// An employee, and the key of one of their ids.
pub type ReceiptKey = (Name, Text)

pub fn receipt_key(employee: Name, id: Str) -> ReceiptKey { (employee, name_key(id)) }

pub data Stay { check_in: Date, check_out: Date }
  where check_in < check_out, "must end after it begins"

pub fn Stay.night_count(self) -> Int { @check_out.day_number() - @check_in.day_number() }

pub Report is Json

// An unknown field is refused, since a misspelled "attendees" would hide who ate.
pub fn Report.from_json(source: [u8]) -> Report fails json.Error {
  json.decode_strict<Report>(source)
}

pub fn Receipt.is_withdrawal(self) -> Bool { @lines.is_empty() }

pub fn Line.names_diners(self) -> Bool { not @attendees.is_empty() or not @guests.is_empty() }

fn is_plain(line: Line) -> Bool { line.date is none and not line.names_diners() }

// Returns none if the total is too large to hold.
fn total_of(lines: [Line]) -> Amount? {
  claim if result is some(total) { total == lines.sum(line => line.amount) }

  var total: Amount = 0
  for line in lines { total = try total.checked_add(line.amount) }
  total
}
