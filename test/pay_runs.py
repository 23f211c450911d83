#!/usr/bin/env python3
"""Runs the built program on books of 100,000 receipts, with real locks and a full output."""
import json
import os
import subprocess
from datetime import date, timedelta
from decimal import Decimal
from pathlib import Path

PEOPLE = [f"employee {number}" for number in range(200)]
DAYS = [str(date(2026, 1, 1) + timedelta(days=number)) for number in range(250)]
PERSON_DAYS = len(PEOPLE) * len(DAYS)


def save(name, value):
    Path(name).write_text(json.dumps(value))
    return name


def report(at, merchant, amount, diners):
    attendees = [PEOPLE[(at + step) % len(PEOPLE)] for step in range(diners)]
    receipts = [{
        "id": f"{merchant} {day}", "date": day, "merchant": merchant, "city": "Leeds",
        "total": amount, "attendees": attendees,
        "lines": [{"category": "meals", "amount": amount}],
    } for day in DAYS]
    return save(f"{merchant} {amount} {at}.json", {"employee": PEOPLE[at], "receipts": receipts})


def start(books, *arguments, output):
    with open(output, "w") as file:
        command = [os.environ["PROGRAM"], "--json", "--books", books, "policy.json", *arguments]
        return subprocess.Popen(command, stdout=file)


def totals(output):
    slips = json.loads(Path(output).read_text(), parse_float=Decimal)
    return (
        sum(slip["pay"] for slip in slips),
        sum(slip["owes"] for slip in slips),
        sum(len(slip["receipts"]) for slip in slips),
    )


save("policy.json", {
    "employees": [{"name": name, "grade": "staff"} for name in PEOPLE],
    "limits": [{"clause": "3.1", "category": "meals", "amount": 50}],
    "unlisted": {"clause": "1.2"},
})
lunches = [report(at, "Noodle Bar", 20, 1) for at in range(len(PEOPLE))]
dinners = [report(at, "Diner", 45, 3) for at in range(len(PEOPLE))]

# The dinners come late, and leave room for 5.00 of each lunch.
assert start("books", "--new", "--pay", "lunches", *lunches, output="out").wait() == 0
assert totals("out") == (20 * PERSON_DAYS, 0, PERSON_DAYS)
assert start("books", "--pay", "dinners", *dinners, output="out").wait() == 0
assert totals("out") == (30 * PERSON_DAYS, 0, 2 * PERSON_DAYS)
assert start("books", "--pay", "again", *dinners, *lunches, output="out").wait() == 0
assert totals("out") == (0, 0, 2 * PERSON_DAYS)

# Every receipt is corrected, so that the books keep two versions of each, and know an old report.
corrected = [report(at, "Noodle Bar", 2, 1) for at in range(len(PEOPLE))]
corrected += [report(at, "Diner", 48, 3) for at in range(len(PEOPLE))]
assert start("books", "--pay", "corrected", *corrected, output="out").wait() == 0
assert totals("out") == (0, 0, 2 * PERSON_DAYS)
assert start("books", "--pay", "old", lunches[-1], output="out").wait() == 1

# Eight runs hand in the same report at once, half of them through a link in another folder.
assert start("small", "--new", "--pay", "empty", output="out").wait() == 0
os.mkdir("elsewhere")
os.symlink("../small", "elsewhere/link")
runs = [
    start(["small", "elsewhere/link"][at % 2], "--pay", f"run {at}", lunches[0], output=f"out {at}")
    for at in range(8)
]
assert [run.wait() for run in runs] == [0] * 8
assert sorted(totals(f"out {at}")[0] for at in range(8)) == [0] * 7 + [20 * len(DAYS)]
before = Path("small").read_bytes()
assert len(json.loads(before)["runs"]) == 9

if os.path.exists("/dev/full"):
    assert start("small", "--pay", "lost", lunches[1], output="/dev/full").wait() == 3
    assert Path("small").read_bytes() == before
