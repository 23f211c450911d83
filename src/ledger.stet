// Keeps track of how much of their limits each person has used. It's never told who paid.
import ./charges { Charge, Seat }
import ./money { Money, Tally, deal, portion }
import ./names { Name }
import ./policy { Period }
import ./terms { Terms }

// One seat's part of a line, and what that seat had already used of its limits in the category.
pub data Share {
  seat: Seat,
  amount: Money,
  terms: Terms,
  earlier_that_day: Money,
  earlier_in_purchase: Money,
}

pub fn Share.earlier(self, per: Period) -> Money {
  match per {
    :day => @earlier_that_day
    :purchase => @earlier_in_purchase
  }
}

// Returns none if no limit for that period can stop the share.
pub fn Share.room(self, per: Period) -> Money? {
  limit = try @terms.limit(per)
  max(limit.amount - @earlier(per), 0)
}

// The part of the share that meets a limit. The limit for a purchase applies first.
pub fn Share.meeting(self, per: Period) -> Money {
  match per {
    :day => min(@amount, @room(:purchase) else @amount)
    :purchase => @amount
  }
}

// How much less this leaves for the shares that come after it.
pub fn Share.use_of(self, per: Period) -> Money {
  if @terms.is_listed and @terms.limit(per) is not none { @meeting(per) } else { 0 }
}

pub type Ledger {
  by_day: Tally<(Seat, Name)>,
  by_purchase: Tally<(Seat, Name, Text)>,
  by_charge: Tally<Charge>,
}

pub fn Ledger.new() -> Ledger {
  Ledger { by_day: Tally.new(), by_purchase: Tally.new(), by_charge: Tally.new() }
}

pub fn Ledger.spent(self, seat: Seat, category: Name) -> Money { @by_day.get((seat, category)) }

pub fn Ledger.spent_in_purchase(self, seat: Seat, charge: Charge) -> Money {
  @by_purchase.get((seat, charge.category, charge.merchant))
}

pub fn Ledger.dealt(self, charge: Charge) -> Money { @by_charge.get(charge) }

// A copy of just what these charges draw on.
pub fn Ledger.excerpt(self, charges: [Charge]) -> Ledger {
  var part = Ledger()
  for charge in charges {
    part.by_charge.copy_total(charge, @by_charge)
    for seat in charge.seats {
      part.by_day.copy_total((seat, charge.category), @by_day)
      part.by_purchase.copy_total((seat, charge.category, charge.merchant), @by_purchase)
    }
  }

  part
}

pub spec fn used_at(seat: Seat, shares: [Share], per: Period) -> Int {
  shares.sum(share => if share.seat == seat { share.use_of(per).units } else { 0 })
}

// Spreads an amount evenly over a charge's seats, and adds it to what each has spent.
pub fn Ledger.spend(edit self, charge: Charge, amount: Money, terms: [Terms]) -> List<Share> {
  require terms.size == charge.seats.size

  claim result.size == charge.seats.size and result.sum(share => share.amount) == amount
  claim every at, share in result {
    share.seat == charge.seats[at]
      and share.amount == portion(amount, (old self).dealt(charge), at, charge.seats.size)
      and share.terms == terms[at]
      and share.earlier_that_day == (old self).spent(share.seat, charge.category)
      and share.earlier_in_purchase == (old self).spent_in_purchase(share.seat, charge)
  }

  // Each person's day grows by what their share uses, and nothing else does.
  claim every seat: Seat, category: Name {
    @spent(seat, category).units
      == (old self).spent(seat, category).units
        + if category == charge.category { used_at(seat, result, :day) } else { 0 }
  }

  claim every seat: Seat, other: Charge {
    is_joined = other.category == charge.category and other.merchant == charge.merchant
    @spent_in_purchase(seat, other).units
      == (old self).spent_in_purchase(seat, other).units
        + if is_joined { used_at(seat, result, :purchase) } else { 0 }
  }

  // The next piece of the same purchase starts where this one ended.
  claim every other: Charge {
    @dealt(other) == (old self).dealt(other) + if other == charge { amount } else { 0 }
  }

  shares = @shares_of(charge, amount, terms)
  @by_charge.add(charge, amount)
  for at, share in shares {
    invariant every seat: Seat, other: Charge {
      is_joined = other.category == charge.category and other.merchant == charge.merchant
      @spent_in_purchase(seat, other).units
        == (old self).spent_in_purchase(seat, other).units
          + if is_joined { used_at(seat, shares[..at], :purchase) } else { 0 }
    }

    @by_day.add((share.seat, charge.category), share.use_of(:day))
    @by_purchase.add((share.seat, charge.category, charge.merchant), share.use_of(:purchase))
  }

  shares
}

fn Ledger.shares_of(self, charge: Charge, amount: Money, terms: [Terms]) -> List<Share> {
  portions = deal(amount, @dealt(charge), charge.seats.size)
  var shares = List<Share>()
  for at, seat in charge.seats {
    invariant shares.sum(share => share.amount) == portions[..at].sum()

    shares.push(Share {
      seat,
      amount: portions[at],
      terms: terms[at],
      earlier_that_day: @spent(seat, charge.category),
      earlier_in_purchase: @spent_in_purchase(seat, charge),
    })
  }

  shares
}
