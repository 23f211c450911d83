# Expense Report Policy Check

This is a library, and a small command, for a finance team that pays expenses. It judges each line
of an expense report against company policy. It breaks hotel bills into nights and extras, spreads
meals across those who ate, and joins same-day purchases from one merchant. Each line comes back as
allowed, over the limit, forbidden or awaiting evidence, with its clause and the receipt or approval
that would clear it. It can also keep books of what was paid, and say what's still due.

## A first check
Build the command, and give it a policy and some reports:

    stet build
    tmp/main examples/policy.json examples/ann.json examples/bob.json

That prints [this statement](examples/statement.txt). Here, Bob's lunch is over his limit because of
a dinner that Ann paid for:

    Lunch (meals) 24.00: over the limit [3.3]
      [3.3] bob is 9.00 over 75.00 a day on 2026-11-02, with 60.00 already spent: needs approval by manager

Every amount is divided into what's *allowed*, what's *refused* (forbidden or over a limit) and
what's *pending* (within the limits, but awaiting evidence). A plain check like this remembers
nothing, so give it every report that covers the same days. Add `--json` to get JSON.

### Writing a policy
Start from [examples/policy.json](examples/policy.json). The first three fields are required.

| Field | Meaning |
|-|-|
| `employees` | Each has a `name` and a `grade`. Other diners have the grade `guest`. |
| `limits` | Each has a `clause`, a `category` and an `amount` for one person, `per` `day` (the default, and for a room a night) or `purchase`. It may name a `city`, a `grade`, and an `approver` who can lift it. |
| `unlisted` | This is the `clause`, and any `approver`, for spending that no limit covers. Its limit is zero. |
| `forbidden` | Each has a `clause` and a `category` that's never paid. |
| `thresholds` | Each has a `clause` by which a purchase `above` an amount `needs` `"receipt"` or `{"approval": ROLE}`. It may be for one `category`. |
| `duplicates` | This is the `clause` and the `approver` for a meal that two employees both claim. |
| `meal_categories`, `room_categories` | These are spread over diners, and over nights. The defaults are `["meals"]` and `["lodging"]`. |
| `max_nights` | This is the longest stay that one bill may have. The default is 366. |

For each period, the closest limit applies: one for the city and the grade, then the city, then the
grade, then neither. A limit or an employee may have `from` and `until` dates, both inclusive.

**A misspelled ban, city or guest isn't caught.** A ban on "taxis" doesn't forbid "taxi", a limit
for "Londn" doesn't apply in London, and the guest "Bob." has a limit apart from Bob's.

### Writing a report
Start from [examples/ann.json](examples/ann.json). A report has the `employee` who paid, and their
`receipts`. Each has an `id`, `date`, `merchant`, `city` and `total`, and `lines` that add up to it.
A line has a `category`, an `amount` and perhaps a `description`. A receipt may also have these:

| Field | Meaning |
|-|-|
| `evidence` | This lists what's on file: `"receipt"`, and any `{"approval": ROLE}`. |
| `attendees` | These are the employees who ate, including the payer if they did. The default is just the payer. |
| `guests` | These are the other diners. Give their real names, since guests with one name share one limit in all the reports. |
| `stay` | This is a hotel's `check_in` and `check_out`. Its lines may have their own `date`, `attendees` and `guests`. With no date, a room is spread over all the nights, and an extra counts on the bill's date. |

## A first pay run
A pay run judges new reports together with the receipts that are already in the books. `--new`
starts the books, and `--pay` records a run under a name that hasn't been used. Without `--pay`, a
run is only a preview.

    tmp/main --books books.json --new --pay "week 45" examples/policy.json examples/bob.json
    tmp/main --books books.json --pay "week 46" examples/policy.json examples/ann.json

The first run pays Bob 164.00. Ann's dinner then uses up his limit, so the second prints
[this](examples/pay_run.txt), which includes:

    bob: pay 0.00, owes 9.00
      B1 2026-11-02 Noodle Bar 24.00: 15.00 allowed, 9.00 refused, 0.00 pending, 24.00 allowed before

An employee's pay is all that they're now allowed, less all that they've been paid. If that's
negative, they owe it, and it comes out of later pay.

| Exit code | Meaning |
|-|-|
| 0 | The reports were judged, whatever the verdicts. |
| 1 | The policy or a report is invalid, the books are damaged, or the run is refused. |
| 2 | The command line is wrong, a file can't be read, or `--new` books already exist. |
| 3 | The output or the books can't be written. |

## How not to pay twice
- **Pay only from a run that has `--pay` and exits with 0.** The output is written just before the
  books are saved, so a run that fails can have printed it, as when two runs both start `--new`
  books. If a failing disk may have recorded the run anyway, the message says to look in the books.
- **Keep one file of books.** New books, a copy or a hard link are separate books, so a run on each
  pays the same report twice. A symbolic link is safe, and recorded runs take turns. Nothing else
  may replace the books during a run, as a tool that syncs folders might, or recorded runs can be
  lost and paid again.
- **Don't edit the books.** Their checksum shows damage, but doesn't stop deliberate forgery. In
  older books that have none, only the figures are checked, until a recorded run adds it.
- **A bill with a new id is a new receipt.** If an employee hands it in again that way, it can be
  paid again, even with `duplicates`.
- **Two employees who hand in the same bill are both paid,** unless it's a meal and the policy has
  `duplicates`. Even then, a copy isn't caught if it has other diners or another amount, or if just
  one of the two also has another meal receipt with the same date, merchant and diners.
- **Older books can be fooled by an old report.** They don't know the versions of a receipt that
  were replaced before they began to keep those, so such a version can come back and be paid.

## Later runs
**To add evidence or correct an amount,** hand the whole receipt in again, with the same id, date
and merchant. It replaces the old one. With no lines and a total of 0.00, it withdraws it. To
correct a date or a merchant, withdraw the receipt and hand it in under a new id.

**An old report is refused** if it would bring back a withdrawn receipt, or a version that has been
replaced. To go back to a replaced version on purpose, change a description.

**To change the policy,** give a new rate or a promotion its dates, so that older receipts stay as
they were. Thresholds, bans and `duplicates` have no dates, so they apply to everything in the
books. A policy that changes what a receipt there is allowed is refused, unless you add `--rejudge`,
which settles the differences. That also lets a run replace or withdraw a receipt that the policy
makes invalid, as when its guest has become an employee. Keep leavers in the policy, with an
`until`, since nobody else can withdraw their receipts.

**With `duplicates`,** a meal that two employees both claim waits until each has the approval on
their own receipt. So a late copy makes the first employee owe what they were paid for the meal,
until their receipt is approved or the copy is withdrawn.

[NOTES.md](NOTES.md) has the finer rules, such as which line bears the excess when several share a
limit.

## The library
Add it to your project with `stet add DIR finance/expenses`, where DIR is this folder.
expenses.stet lists its types.
```stet
import finance/expenses { Books, Policy, Report, RunName, judge }

pub fn print_verdicts(policy_json: Str, report_json: Str) {
  verdicts = judge(Policy.from_json(policy_json), [Report.from_json(report_json)])
  for receipt in verdicts[0].receipts {
    for line in receipt.lines {
      Console.print("{line.verdict.label}: pay {line.parts.allowed}, ask for {line.cleared_by}")
    }
  }
}
```
A line's `findings` give every reason for its verdict, and `cleared_by` lists the evidence that
would get all of it allowed.

Pay runs need no files. Start with `Books()`, and keep the JSON wherever you like. `preview` is like
`pay`, but takes no name and records nothing. Both take `rejudge: true`.
```stet
pub fn pay_week(saved: Str, name: RunName, policy: Policy, reports: [Report]) -> Text {
  var books = Books.from_json(saved)
  for slip in books.pay(name, policy, reports) {
    Console.print("{slip.employee}: pay {slip.pay}, owes {slip.owes}")
  }

  books.to_json()
}
```

## What's proved
`stet prove` proves these of `judge`, for every policy and any reports (see expenses.stet,
src/guarantees.stet and src/splitting.stet). What's *covered* is allowed or pending.

- **Everything adds up.** Every receipt and line comes back, and its allowed, refused and pending
  parts add up to its total.
- **Splitting gains nothing.** The same amount is allowed however a line is cut into lines, receipts
  and reports, if the pieces keep its payer, date, merchant, city, evidence, category, and diners or
  nights. Pieces that differ in those can be allowed more.
- **A meal counts against each diner, whoever paid.** A line is divided evenly, to within a cent,
  among its diners or nights. Unless it's forbidden or approved, each share is covered up to what
  that person has left of their limits, across all the reports.
- **No limit is passed without its approval.** On the lines that have a limit and lack its approval,
  no more is covered for one person than their limit for the day or the purchase. In several cities,
  that's the highest of their limits.
- **Nothing is refused without cause.** A share is only cut if it's forbidden, or if that person's
  unapproved shares together pass one of its limits. None of a daily limit is wasted.
- **Bans and thresholds hold.** A forbidden line is refused in full. None of a line is allowed while
  its purchase is above a threshold whose evidence its receipt lacks.
- **A meal that's claimed twice waits.** With `duplicates`, if two employees' totals for a meal are
  equal, none of it is allowed on a receipt of theirs that lacks the approval. Nothing is pending
  except for this or a threshold.
- **The verdict fits.** It's forbidden if the category is, or else over the limit if any is refused,
  or else awaiting evidence if some is missing, or else allowed.

No policy is accepted with a limit for a grade that's neither `guest` nor an employee's
(src/policy.stet). These are proved of `Books.pay` (src/books.stet):

- **A run settles every account.** What it has been paid, less what it owes, is what one check of
  all the receipts in the books allows it.
- **No cent is paid twice for one receipt in the books.** No account loses a payment, and a new one
  only brings its total up to what's allowed. The payslips show just what was added, and what's
  owed.
- **No correction is undone.** A withdrawn receipt never gets lines back. Every replaced version is
  kept, and none comes back unless it's a withdrawal.
- **A policy can't slip a change in by itself.** Without `rejudge`, a run succeeds only if the
  policy allows each receipt in the books what it was allowed before. Together with the run's
  reports, a new policy can still change them.
- **A run that fails changes nothing** in the `Books`.

## What's only tested
The proofs are about calls that return, and start from a policy and reports that have been read. A
receipt's total is checked against its lines whenever one is read or built. The rest is only tested:

- Files are read, verdicts are printed, the right input is refused, and nothing panics.
- The right spellings count as one name, merchant or city.
- Lines use a limit in the order that NOTES.md gives, and renaming merchants changes no total.
- The right clauses and findings are shown. The evidence in `cleared_by` clears its line.
- A report's receipt replaces the one in the books that has its id, and each employee has one
  account.
- The right runs are refused, payslips and runs list the right receipts and payments, and a preview
  agrees with its run.
- The books' file reads back, shows damage, and survives runs at once, crashes and failing disks.

`stet test --scripts` runs the tests. Many of them generate policies, reports and runs, and compare
the answers with a slow, plain model. The scripts run this page's examples, and the largest inputs.

## How long it takes
A check of 40,000 receipts takes about a second. A run on books of 100,000 takes about 5 s, or 17 s
and 1.6 GB if each has three lines with several findings. Replacing all of those adds about 1 s to
later runs, and 60 MB to the file. Time can grow with the square of the number of bills that one
person has from one hotel on one day, and 2,000 take about 4 s to check.
