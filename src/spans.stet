// The days on which an entry in a policy applies.
import time { Date }

// Both ends are included, and one that's none is open.
pub data Span { from: Date?, until: Date? }

pub spec fn is_within(day: Date, from: Date?, until: Date?) -> Bool {
  (from else day) <= day <= (until else day)
}

pub fn Span.has(self, day: Date) -> Bool {
  claim result == is_within(day, @from, @until)

  is_in_order(@from, day) and is_in_order(day, @until)
}

pub fn Span.is_backward(self) -> Bool { not is_in_order(@from, @until) }

// Neither may be backward.
pub fn Span.overlaps(self, other: Span) -> Bool {
  is_in_order(@from, other.until) and is_in_order(other.from, @until)
}

fn is_in_order(start: Date?, end: Date?) -> Bool {
  if start is some(first) and end is some(last) { first <= last } else { true }
}
