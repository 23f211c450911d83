# Expense Report Policy Check

A library, and a small command, that judges each line of an expense report against company policy.
It breaks hotel bills into nights and extras, spreads meals across those who ate, and joins same-day
purchases from one merchant. Each line comes back as allowed, over the limit, forbidden or awaiting
evidence, with its clause and the receipt or approval that would clear it.

    stet build
    tmp/main examples/policy.json examples/ann.json examples/bob.json

That prints [this statement](examples/statement.txt). Here, Bob's lunch meets a dinner that Ann paid for:

    Lunch (meals) 24.00: over the limit [3.3]
      [3.3] bob is 9.00 over 75.00 a day on 2026-11-02, with 60.00 already spent: needs approval by manager

Pass every report that covers the same days, since nothing is remembered between runs. Add `--json`
for JSON. The exit code is 0 whatever the verdicts, 1 for an invalid policy or report, 2 for a wrong
command line or an unreadable file, and 3 if output was lost.

## The policy
See [examples/policy.json](examples/policy.json). The first three fields are required.

| Field | Meaning |
|-|-|
| `employees` | Each one's `name` and `grade`. Other diners have the grade `guest`. |
| `limits` | A `clause`, a `category` and an `amount` for one person, `per` `day` (the default, and for a room a night) or `purchase`. It may name a `city`, a `grade`, and an `approver` who can lift it. For each period the closest limit applies: city and grade, then city, then grade, then neither. |
| `unlisted` | The `clause`, and any `approver`, for spending that no limit covers. Its limit is zero. |
| `forbidden` | A `clause` and a `category` that's never paid. |
| `thresholds` | A `clause` by which a purchase `above` an amount `needs` `"receipt"` or `{"approval": ROLE}`. It may be for one `category`. |
| `meal_categories`, `room_categories` | What's spread over diners, and over nights. By default, `["meals"]` and `["lodging"]`. |

## A report
See [examples/ann.json](examples/ann.json). It has the `employee` who paid, and their `receipts`.
Each has an `id`, `date`, `merchant`, `city` and `total`, and `lines` that add up to it. A line has
a `category`, an `amount` and perhaps a `description`. A receipt may also have:

| Field | Meaning |
|-|-|
| `evidence` | What's on file for this receipt: `"receipt"`, and any `{"approval": ROLE}`. |
| `attendees` | Every employee who ate, including the payer if they did. By default, just the payer. |
| `guests` | The names of the other diners. |
| `stay` | A hotel's `check_in` and `check_out`. Its lines may have their own `date`, `attendees` and `guests`. With no date, a room is spread over all the nights, and an extra counts on the bill's date. |

Names ignore case and extra spaces. A merchant's name also ignores accents, spaces and punctuation.

## The library
```stet
import ./expenses { judge }
import ./policy { Policy }
import ./report { Report }

pub fn print_verdicts(policy_json: Str, report_json: Str) {
  verdicts = judge(Policy.from_json(policy_json), [Report.from_json(report_json)])
  for receipt in verdicts[0].receipts {
    for line in receipt.lines {
      Console.print("{line.verdict.label}: pay {line.parts.allowed}, ask for {line.cleared_by}")
    }
  }
}
```
A line's `parts` say how much is allowed, refused (forbidden or over a limit) and pending (within
the limits, but awaiting evidence). Its `verdict` is the worst that applies to any part, and its
`findings` give every reason. `cleared_by` lists what would get all of it allowed, and is empty if
nothing would. src/verdicts.stet has the types.

## What's proved, and what's tested
| Proved | Only tested |
|-|-|
| Every receipt comes back from `judge`, and its three parts add up to its total. So do each line's. | Reading, refusing and printing reports, and each report's grand total. |
| Two pieces of a line, judged one after the other with the same facts and evidence, never get more allowed than the whole, whatever was spent before. | That pieces on other receipts or reports, or with the merchant spelled differently, are brought together. |
| Everyone who's named at a meal gets a share, within a cent of an even one. A share adds to that person's spending for the day, and to nobody else's. | That the payer is the diner if none is named, and that all the reports use one ledger. |
| A share is paid up to the room that's left under its limits, and past one only with that limit's approval. | Finding the limits, the order in which lines use them, and leaving a purchase's approved pieces out of what its other pieces have spent. |
| A line whose ban was found is refused in full. None of a line is allowed while evidence that was demanded is missing. | Finding the bans and demands, the verdict and clauses that are shown, and that the listed evidence clears a line. |

That no line is skipped is checked on every call. The tests include a plain model that's compared
on generated reports, and a run of 40,000 receipts, which the program judges in about a second.
NOTES.md has the choices that were made where the specification is silent.
