import ./charges { charge_for }
import ./report { Receipt }
import ./samples { bill, hotel_bill, item, march, people, sample_policy }

// Lists what's demanded of the first line of the first receipt. Each receipt comes with its payer.
fn demanded(paid: [(Str, Receipt)]) -> Text {
  policy = sample_policy()
  var purchases = Purchases()
  for (payer, receipt) in paid {
    for line in receipt.lines {
      purchases.add(Name(payer), charge_for(policy, Name(payer), receipt, line), line.amount)
    }
  }

  (payer, first) = paid[0]
  charge = charge_for(policy, Name(payer), first, first.lines[0])
  demands = purchases.demands(policy, Name(payer), charge)
  demands.map(demand => "{demand.threshold.clause}={demand.purchase_total}").join(" ")
}

test "a threshold is passed by one cent" {
  expect demanded([("ann", bill("1", "Cafe", [item("meals", 25)]))]) == ""
  expect demanded([("ann", bill("1", "Cafe", [item("meals", 25.01)]))]) == "2.1=25.01"
}

test "only one person's receipts from one merchant on one day are joined" {
  half = bill("1", "Joe's Café", [item("meals", 20)])
  expect demanded([("ann", half), ("ann", Receipt { ..half, merchant: "JOES CAFE" })])
    == "2.1=40.00"
  expect demanded([("ann", half), ("ann", Receipt { ..half, merchant: "Diner" })]) == ""
  expect demanded([("ann", half), ("ann", Receipt { ..half, date: march(2) })]) == ""
  expect demanded([("ann", half), ("bob", half)]) == ""
}

test "a meal that two diners paid for is one purchase" {
  half = Receipt { ..bill("1", "Cafe", [item("meals", 20)]), attendees: people("ann bob") }
  expect demanded([("ann", half), ("bob", half)]) == "2.1=40.00"
}

test "a category's threshold counts and holds only that category" {
  cable = item("equipment", 100)
  snack = item("meals", 60)
  expect demanded([("ann", bill("1", "Shop", [cable, snack]))]) == "2.1=160.00"
  expect demanded([("ann", bill("1", "Shop", [cable, cable, snack]))]) == "2.1=260.00 6.2=200.00"
  expect demanded([("ann", bill("1", "Shop", [snack, cable, cable]))]) == "2.1=260.00"
}

test "a hotel bill counts once, however many nights it has" {
  expect demanded([("ann", hotel_bill("1", [item("lodging", 400)]))]) == "2.1=400.00"
}
