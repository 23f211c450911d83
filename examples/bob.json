{
  "employee": "bob",
  "receipts": [
    {
      "id": "B1", "date": "2026-11-02", "merchant": "Noodle Bar", "city": "London", "total": 24.00,
      "lines": [{"description": "Lunch", "category": "meals", "amount": 24.00}]
    },
    {
      "id": "B2", "date": "2026-11-03", "merchant": "Gadget Barn", "city": "Leeds", "total": 140.00,
      "evidence": ["receipt", {"approval": "it desk"}],
      "lines": [{"description": "Monitor, part 1", "category": "equipment", "amount": 140.00}]
    },
    {
      "id": "B3", "date": "2026-11-03", "merchant": "GADGET-BARN", "city": "Leeds", "total": 140.00,
      "evidence": ["receipt"],
      "lines": [{"description": "Monitor, part 2", "category": "equipment", "amount": 140.00}]
    }
  ]
}
