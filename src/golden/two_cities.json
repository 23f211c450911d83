{
  "runs": [
    {
      "name": "one",
      "payments": [
        {
          "employee": "ann",
          "amount": 200.00
        }
      ]
    }
  ],
  "accounts": [
    {
      "employee": "ann",
      "paid": 200.00,
      "owes": 0.00,
      "receipts": [
        {
          "allowed": 200.00,
          "receipt": {
            "id": "L",
            "date": "2026-11-02",
            "merchant": "Cafe",
            "city": "london",
            "total": 200.00,
            "lines": [
              {
                "description": "",
                "category": "equipment",
                "amount": 200.00,
                "attendees": [],
                "guests": []
              }
            ],
            "evidence": [
              "receipt",
              {
                "approval": "it desk"
              }
            ],
            "attendees": [],
            "guests": []
          }
        },
        {
          "allowed": 0.00,
          "receipt": {
            "id": "Y",
            "date": "2026-11-02",
            "merchant": "Cafe",
            "city": "york",
            "total": 200.00,
            "lines": [
              {
                "description": "",
                "category": "equipment",
                "amount": 200.00,
                "attendees": [],
                "guests": []
              }
            ],
            "evidence": [
              "receipt",
              {
                "approval": "it desk"
              }
            ],
            "attendees": [],
            "guests": []
          }
        }
      ]
    }
  ]
}
