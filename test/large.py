#!/usr/bin/env python3
"""Runs the built program on 40,000 receipts from 200 employees, and checks every total."""
import json
import os
import subprocess
from datetime import date, timedelta
from decimal import Decimal

PEOPLE = [f"employee {number}" for number in range(200)]
DAYS = [str(date(2026, 1, 1) + timedelta(days=number)) for number in range(100)]


def save(name, value):
    with open(name, "w") as file:
        json.dump(value, file)
    return name


def meal(day, merchant, amounts, attendees):
    return {
        "id": f"{merchant} {day}", "date": day, "merchant": merchant, "city": "Leeds",
        "total": sum(amounts), "attendees": attendees,
        "lines": [{"category": "meals", "amount": amount} for amount in amounts],
    }


policy = {
    "employees": [{"name": name, "grade": "staff"} for name in PEOPLE],
    "limits": [{"clause": "3.1", "category": "meals", "amount": 50}],
    "unlisted": {"clause": "1.2"},
}
files = [save("policy.json", policy)]

# Each day, everyone buys their own lunch, and a dinner for themselves and the next two people.
for at, name in enumerate(PEOPLE):
    table = [PEOPLE[(at + step) % len(PEOPLE)] for step in range(3)]
    receipts = [meal(day, "Cafe", [20], []) for day in DAYS]
    receipts += [meal(day, "Diner", [30.25, 14.75], table) for day in DAYS]
    files.append(save(f"{at}.json", {"employee": name, "receipts": receipts}))

output = subprocess.check_output([os.environ["PROGRAM"], "--json", *files])
reports = json.loads(output, parse_float=Decimal)
receipts = [receipt for report in reports for receipt in report["receipts"]]
person_days = len(PEOPLE) * len(DAYS)

assert len(receipts) == 2 * person_days
assert all(sum(receipt["parts"].values()) == receipt["total"] for receipt in receipts)
assert sum(report["parts"]["allowed"] for report in reports) == 50 * person_days
assert sum(report["parts"]["refused"] for report in reports) == 15 * person_days

# Now each pair of people both hand in their lunch, and everyone hands in the first pair's dinner.
save("policy.json", {**policy, "duplicates": {"clause": "8.1", "approver": "manager"}})
for at, name in enumerate(PEOPLE):
    receipts = [meal(day, "Cafe", [20], [name, PEOPLE[at ^ 1]]) for day in DAYS]
    receipts += [meal(day, "Diner", [30.25, 14.75], PEOPLE[:2]) for day in DAYS]
    save(f"{at}.json", {"employee": name, "receipts": receipts})

output = subprocess.check_output([os.environ["PROGRAM"], "--json", *files])
reports = json.loads(output, parse_float=Decimal)

assert [report["parts"]["allowed"] for report in reports] == [0] * len(PEOPLE)
for at, report in enumerate(reports):
    others = {"Cafe": PEOPLE[at ^ 1], "Diner": PEOPLE[1 if at == 0 else 0]}
    for receipt in report["receipts"]:
        for line in receipt["lines"]:
            assert line["findings"][-1]["also_claimed_by"] == others[receipt["merchant"]]
