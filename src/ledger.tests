import ./names { City, Name }
import ./policy { Limit }
import ./samples { march, people }

fn meal_charge(merchant: Str, diners: Str, day: Int = 1) -> Charge {
  seats = people(diners).map(person => Seat { person, day: march(day) })
  Charge { category: Name("meals"), merchant, city: City(Name("Leeds")), billed: march(day), seats }
}

// Spends under a limit for each period.
fn Ledger.spend_limited(edit self, charge: Charge, amount: Money) -> List<Share> {
  day = Limit { clause: "1", category: charge.category, amount: 100 }
  terms = Terms { day, purchase: Limit { ..day, per: :purchase }, is_listed: true }
  @spend(charge, amount, charge.seats.map(_ => terms))
}

test "a share remembers the day's spending, and the purchase's" {
  var ledger = Ledger()
  _ = ledger.spend_limited(meal_charge("cafe", "ann bob"), 30)
  _ = ledger.spend_limited(meal_charge("diner", "bob"), 7)
  _ = ledger.spend_limited(meal_charge("cafe", "bob", day: 2), 100)
  _ = ledger.spend_limited(Charge { ..meal_charge("cafe", "bob"), category: Name("taxi") }, 100)
  shares = ledger.spend_limited(meal_charge("cafe", "bob eve"), 10)
  expect shares.map(share => share.amount) == [5, 5]
  expect shares.map(share => share.earlier_that_day) == [22, 0]
  expect shares.map(share => share.earlier_in_purchase) == [15, 0]
}

test "a meal that's split into single cents is still spread evenly" {
  var ledger = Ledger()
  dinner = meal_charge("cafe", "ann bob eve")
  for _ in 0..100 { _ = ledger.spend_limited(dinner, 0.01) }
  expect dinner.seats.map(seat => ledger.spent(Pool(dinner, seat, :day))) == [0.34, 0.33, 0.33]
}
