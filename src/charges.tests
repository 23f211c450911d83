import ./samples { bill, bought, hotel_bill, item, march, people, sample_policy, spreading }

// Lists the seats of the receipt's first line, if Ann paid.
fn seats(receipt: Receipt) -> Text { seats_under(sample_policy(), receipt) }

fn seats_under(policy: Policy, receipt: Receipt) -> Text {
  charge = charge_for(policy, Name("ann"), receipt, receipt.lines[0])
  charge.seats.map(seat => "{seat.person}/{seat.day.day}").join(" ")
}

test "a meal is for those who ate" {
  lunch = bought("meals", 30, date: march(1))
  expect seats(lunch) == "ann/1"
  expect seats(Receipt { ..lunch, attendees: people("eve Bob bob") }) == "bob/1 eve/1"
  expect seats(Receipt { ..lunch, guests: people("kim") }) == "ann/1 kim/1"
}

test "naming attendees doesn't thin out anything but a meal" {
  receipt = bought(each("equipment", "lodging"), 300, date: march(1), attendees: "ann bob")
  expect seats(receipt) == "ann/1"
}

test "a room is for each night of the stay, or for the one that it names" {
  room = item("lodging", 300)
  expect seats(hotel_bill("1", [room])) == "ann/1 ann/2 ann/3"
  expect seats(hotel_bill("1", [Line { ..room, date: march(2) }])) == "ann/2"
}

test "a hotel's extra is for one day, and may have its own diners" {
  dinner = item("meals", 120)
  expect seats(hotel_bill("1", [dinner])) == "ann/4"
  expect seats(hotel_bill("1", [Line { ..dinner, date: march(2), attendees: people("ann bob") }]))
    == "ann/2 bob/2"
}

// Ann's bill for three nights, on which she and Bob are the diners.
fn shared_stay(category: Str) -> Receipt {
  Receipt { ..hotel_bill("1", [item(category, 300)]), attendees: people("ann bob") }
}

test "the policy's own categories replace the usual ones for meals and rooms" {
  policy = spreading("Lunch snacks tea", "suite Cabin tent")
  expect seats_under(policy, shared_stay(each("lunch", "snacks", "tea"))) == "ann/4 bob/4"
  expect seats_under(policy, shared_stay(each("suite", "cabin", "tent"))) == "ann/1 ann/2 ann/3"
  expect seats_under(policy, shared_stay(each("meals", "lodging"))) == "ann/4"
}

test "a policy may spread nothing" {
  policy = sample_policy(fields: `"meal_categories": [], "room_categories": []`)
  expect seats_under(policy, shared_stay(each("meals", "lodging"))) == "ann/4"
}

test "a category that's both a meal and a room is spread over its diners" {
  policy = spreading("board", "board")
  expect seats_under(policy, shared_stay("board")) == "ann/4 bob/4"
}
