{
  "employees": [
    {"name": "ann", "grade": "staff"},
    {"name": "bob", "grade": "staff"},
    {"name": "eve", "grade": "executive"}
  ],
  "limits": [
    {"clause": "3.1", "category": "meals", "amount": 50, "approver": "manager"},
    {"clause": "3.2", "category": "meals", "grade": "executive", "amount": 70, "approver": "director"},
    {"clause": "3.3", "category": "meals", "city": "London", "amount": 75, "approver": "manager"},
    {"clause": "3.4", "category": "meals", "city": "London", "grade": "executive", "amount": 110},
    {"clause": "3.5", "category": "meals", "grade": "guest", "amount": 30},
    {"clause": "4.1", "category": "lodging", "amount": 150, "approver": "director"},
    {"clause": "4.2", "category": "lodging", "city": "London", "amount": 220, "approver": "director"},
    {"clause": "4.3", "category": "laundry", "amount": 15},
    {"clause": "5.1", "category": "taxi", "amount": 60},
    {"clause": "5.2", "category": "taxi", "amount": 40, "per": "purchase", "approver": "manager"},
    {"clause": "6.1", "category": "equipment", "amount": 200, "per": "purchase", "approver": "manager"}
  ],
  "unlisted": {"clause": "1.2", "approver": "director"},
  "forbidden": [
    {"clause": "7.1", "category": "alcohol"},
    {"clause": "7.2", "category": "minibar"}
  ],
  "thresholds": [
    {"clause": "2.1", "above": 25, "needs": "receipt"},
    {"clause": "2.2", "above": 1000, "needs": {"approval": "director"}},
    {"clause": "6.2", "category": "equipment", "above": 150, "needs": {"approval": "it desk"}}
  ]
}
