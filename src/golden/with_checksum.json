{
  "format": 2,
  "checksum": "a06855784b2a10eb",
  "runs": [
    {
      "name": "one",
      "payments": [
        {
          "employee": "ann",
          "amount": 48.00
        }
      ]
    },
    {
      "name": "two",
      "payments": []
    },
    {
      "name": "three",
      "payments": []
    }
  ],
  "accounts": [
    {
      "employee": "ann",
      "paid": 48.00,
      "owes": 0.00,
      "receipts": [
        {
          "allowed": 0.00,
          "receipt": {
            "id": "A",
            "date": "2026-11-02",
            "merchant": "Cafe",
            "city": "leeds",
            "total": 0.00,
            "lines": [],
            "evidence": [
              "receipt"
            ],
            "attendees": [],
            "guests": []
          },
          "replaced": []
        },
        {
          "allowed": 48.00,
          "receipt": {
            "id": "A2",
            "date": "2026-11-03",
            "merchant": "Cafe",
            "city": "leeds",
            "total": 48.00,
            "lines": [
              {
                "description": "",
                "category": "meals",
                "amount": 48.00,
                "attendees": [],
                "guests": []
              }
            ],
            "evidence": [
              "receipt"
            ],
            "attendees": [],
            "guests": []
          },
          "replaced": []
        }
      ]
    }
  ]
}
