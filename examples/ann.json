{
  "employee": "ann",
  "receipts": [
    {
      "id": "A1", "date": "2026-11-02", "merchant": "Luigi's", "city": "London", "total": 138.00,
      "attendees": ["ann", "bob"],
      "evidence": ["receipt"],
      "lines": [
        {"description": "Dinner for two", "category": "meals", "amount": 120.00},
        {"description": "Wine", "category": "alcohol", "amount": 18.00}
      ]
    },
    {
      "id": "A2", "date": "2026-11-04", "merchant": "Park Hotel", "city": "London", "total": 482.00,
      "stay": {"check_in": "2026-11-02", "check_out": "2026-11-04"},
      "lines": [
        {"description": "Room", "category": "lodging", "amount": 460.00},
        {"description": "Breakfast", "category": "meals", "amount": 22.00, "date": "2026-11-03"}
      ]
    }
  ]
}
