// Keeps track of how much of their limits each person has used. It's never told who paid.
import ./charges { Charge, Seat }
import ./entitlement { pool_of }
import ./money { Money, Tally, deal, portion }
import ./policy { Period }
import ./pools { Pool }
import ./terms { Terms }

// One seat's part of a line, and what that seat had already used of its limits in the category.
pub data Share {
  seat: Seat,
  amount: Money,
  terms: Terms,
  earlier_that_day: Money,
  earlier_in_purchase: Money,
}

pub fn Share.earlier(self, per: Period) -> Money {
  match per {
    :day => @earlier_that_day
    :purchase => @earlier_in_purchase
  }
}

// Returns none if no limit for that period can stop the share.
pub fn Share.room(self, per: Period) -> Money? {
  limit = try @terms.limit(per)
  max(limit.amount - @earlier(per), 0)
}

// The part of the share that meets a limit. The limit for a purchase applies first.
pub fn Share.meeting(self, per: Period) -> Money {
  match per {
    :day => min(@amount, @room(:purchase) else @amount)
    :purchase => @amount
  }
}

// How much less this leaves for the shares that come after it.
pub fn Share.use_of(self, per: Period) -> Money {
  if @terms.is_listed and @terms.limit(per) is not none { @meeting(per) } else { 0 }
}

pub type Ledger { by_pool: Tally<Pool>, by_charge: Tally<Charge> }

pub fn Ledger.new() -> Ledger { Ledger { by_pool: Tally.new(), by_charge: Tally.new() } }

pub fn Ledger.spent(self, pool: Pool) -> Money { @by_pool.get(pool) }

pub fn Ledger.dealt(self, charge: Charge) -> Money { @by_charge.get(charge) }

// A copy of just what these charges draw on.
pub fn Ledger.excerpt(self, charges: [Charge]) -> Ledger {
  var part = Ledger()
  for charge in charges {
    part.by_charge.copy_total(charge, @by_charge)
    for seat in charge.seats {
      for per in Period.all { part.by_pool.copy_total(Pool(charge, seat, per), @by_pool) }
    }
  }

  part
}

pub spec fn used_at(seat: Seat, shares: [Share], per: Period) -> Int {
  shares.sum(share => if share.seat == seat { share.use_of(per).units } else { 0 })
}

spec fn used_in(pool: Pool, charge: Charge, shares: [Share]) -> Int {
  per: Period = if pool.merchant is none { :day } else { :purchase }
  if pool == pool_of(charge, pool.seat, per) { used_at(pool.seat, shares, per) } else { 0 }
}

// Spreads an amount evenly over a charge's seats, and adds it to what each has spent.
pub fn Ledger.spend(edit self, charge: Charge, amount: Money, terms: [Terms]) -> List<Share> {
  require terms.size == charge.seats.size

  claim result.size == charge.seats.size and result.sum(share => share.amount) == amount
  claim every at, share in result {
    share.seat == charge.seats[at]
      and share.amount == portion(amount, (old self).dealt(charge), at, charge.seats.size)
      and share.terms == terms[at]
      and share.earlier_that_day == (old self).spent(pool_of(charge, share.seat, :day))
      and share.earlier_in_purchase == (old self).spent(pool_of(charge, share.seat, :purchase))
  }

  // Each pool grows by what its seat's share uses, and nothing else does.
  claim every pool: Pool {
    @spent(pool).units == (old self).spent(pool).units + used_in(pool, charge, result)
  }

  // The next piece of the same purchase starts where this one ended.
  claim every other: Charge {
    @dealt(other) == (old self).dealt(other) + if other == charge { amount } else { 0 }
  }

  shares = @shares_of(charge, amount, terms)
  @by_charge.add(charge, amount)
  for at, share in shares {
    invariant every pool: Pool {
      @spent(pool).units == (old self).spent(pool).units + used_in(pool, charge, shares[..at])
    }

    @by_pool.add(Pool(charge, share.seat, :day), share.use_of(:day))
    @by_pool.add(Pool(charge, share.seat, :purchase), share.use_of(:purchase))
  }

  shares
}

fn Ledger.shares_of(self, charge: Charge, amount: Money, terms: [Terms]) -> List<Share> {
  portions = deal(amount, @dealt(charge), charge.seats.size)
  var shares = List<Share>()
  for at, seat in charge.seats {
    shares.push(Share {
      seat,
      amount: portions[at],
      terms: terms[at],
      earlier_that_day: @spent(Pool(charge, seat, :day)),
      earlier_in_purchase: @spent(Pool(charge, seat, :purchase)),
    })
  }

  shares
}
