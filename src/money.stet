// Exact amounts, and the ways that they're divided.

pub type Amount = Decimal(2)
pub type Money = Amount where it >= 0, "can't be negative"

// What became of an amount.
pub data Parts { allowed: Money = 0, refused: Money = 0, pending: Money = 0 }

pub spec fn Parts.add_up_to(self, total: Money) -> Bool { @allowed + @refused + @pending == total }

pub spec fn Parts.is_sum_of(self, all: [Parts]) -> Bool {
  @allowed == all.sum(parts => parts.allowed)
    and @refused == all.sum(parts => parts.refused)
    and @pending == all.sum(parts => parts.pending)
}

pub fn Parts.plus(self, other: Parts) -> Parts {
  Parts {
    allowed: @allowed + other.allowed,
    refused: @refused + other.refused,
    pending: @pending + other.pending,
  }
}

// Cents are dealt around `seats` like cards. This is what one seat gets of `amount`, when `dealt`
// has gone around before it. If each line began again at the first seat, a bill that was split into
// single cents would all land on that seat.
pub fn portion(amount: Money, dealt: Money, seat: Int, seats: Int) -> Money {
  require 0 <= seat < seats

  // No seat is more than a cent away from an even share.
  claim amount.units / seats <= result.units <= amount.units / seats + 1

  Amount.units(cents_at(dealt + amount, seat, seats) - cents_at(dealt, seat, seats))
}

fn cents_at(total: Money, seat: Int, seats: Int) -> Int {
  require 0 <= seat < seats

  total.units / seats + if seat < total.units % seats { 1 } else { 0 }
}

// Returns every seat's portion.
pub fn deal(amount: Money, dealt: Money, seats: Int) -> List<Money> {
  require seats >= 1

  claim result.size == seats and result.sum() == amount
  claim every seat in 0..seats { result[seat] == portion(amount, dealt, seat, seats) }

  var portions = List<Money>()
  for seat in 0..seats {
    invariant portions.sum().units
      == cents_before((dealt + amount).units, seat, seats) - cents_before(dealt.units, seat, seats)

    portions.push(portion(amount, dealt, seat, seats))
  }

  portions
}

// What all the seats before this one get of `cents`.
spec fn cents_before(cents: Int, seat: Int, seats: Int) -> Int {
  cents / seats * seat + min(seat, cents % seats)
}

expect deal(100, 0, 3) == [33.34, 33.33, 33.33]
expect deal(0.02, 0.02, 3) == [0.01, 0, 0.01]
expect deal(0, 5, 2) == [0, 0]

// A running total for each key.
pub type Tally<K: Key + Owned + Copy> { totals: Map<K, Money> }

pub fn Tally.new() -> Tally<K> { Tally { totals: Map() } }

pub fn Tally.get(self, key: K) -> Money { @totals.get(key) else 0 }

pub fn Tally.keys(self) -> List<K> { @totals.keys() }

pub fn Tally.add(edit self, key: K, amount: Money) {
  claim every other: K {
    @get(other) == (old self).get(other) + if other == key { amount } else { 0 }
  }

  @totals[key] = @get(key) + amount
}

pub fn Tally.copy_total(edit self, key: K, source: Tally<K>) { @totals[key] = source.get(key) }
