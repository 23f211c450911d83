import ./samples { ann_json }

// Returns why the sample report is refused after one edit.
fn refusal_after(from: Str, to: Str) -> Text {
  _ = Report.from_json(ann_json.replace(from, to)) catch e { return "{e}" }
  "accepted"
}

test "a report is read" {
  report = Report.from_json(ann_json)
  expect report.employee == Name("ann")
  expect report.receipts.map(receipt => receipt.total) == [138, 482]
}

test "the lines must add up to the total" {
  expect refusal_after("120.00", each("119.99", "120.01", "92233720368547758.07"))
    == `"receipts[0]": has lines that don't add up to its total`
}

test "a negative line can't offset an inflated one" {
  expect refusal_after("18.00", "-18.00") == `"receipts[0].lines[1].amount": can't be negative`
}

test "a stay has at least one night" {
  expect refusal_after(`"check_in": "2026-11-02"`, `"check_in": "2026-11-04"`)
    == `"receipts[1].stay": must end after it begins`
}

test "a restaurant's lines can't be moved to other days or people" {
  field = each(`"date": "2026-11-01"`, `"attendees": ["eve"]`, `"guests": ["kim"]`)
  expect refusal_after(`"description": "Wine"`, field).contains("isn't a hotel bill")
}

test "a misspelled field is refused" {
  expect refusal_after("attendees", "atendees").contains("atendees")
}
