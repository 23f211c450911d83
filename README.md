# Expense Report Policy Check

A library, and a small command, that judges each line of an expense report against company policy.
It breaks hotel bills into nights and extras, spreads meals across those who ate, and joins same-day
purchases from one merchant. Each line comes back as allowed, over the limit, forbidden or awaiting
evidence, with its clause and the receipt or approval that would clear it. With books, it also
remembers what was handed in and paid, and says what's still due.

    stet build
    tmp/main examples/policy.json examples/ann.json examples/bob.json

That prints [this statement](examples/statement.txt). Here, Bob's lunch meets a dinner that Ann paid for:

    Lunch (meals) 24.00: over the limit [3.3]
      [3.3] bob is 9.00 over 75.00 a day on 2026-11-02, with 60.00 already spent: needs approval by manager

That's a plain check, which remembers nothing, so pass every report that covers the same days. Add
`--json` for JSON. The exit code is 0 whatever the verdicts, 1 for an invalid policy or report, 2 for
a wrong command line or an unreadable file, and 3 if output was lost.

## Pay runs
    tmp/main --books books.json --new --pay "week 45" examples/policy.json examples/bob.json
    tmp/main --books books.json --pay "week 46" examples/policy.json examples/ann.json

The first run pays Bob 164.00. Ann's dinner then uses up his limit, so the second prints
[this](examples/pay_run.txt), which includes:

    bob: pay 0.00, owes 9.00
      B1 2026-11-02 Noodle Bar 24.00: 15.00 allowed, 9.00 refused, 0.00 pending, 24.00 allowed before

| Option | Meaning |
|-|-|
| `--books FILE` | Judge the receipts in the books together with those in the reports, if any. By itself it's a preview. |
| `--pay NAME` | Record the receipts, and the payments under a name that hasn't been used. |
| `--new` | Start empty books. |
| `--rejudge` | Accept a policy that changes what a receipt in the books is allowed, and settle the differences. It also lets a run replace or withdraw one that the policy makes invalid. |

An employee's `pay` is all that they're now allowed, less all that they've been paid. If that's
negative, they owe it, and it comes out of later pay. A run lists the receipts that were just handed
in, the older ones whose allowed amount changed, and anyone who owes. With `--json` it's a list of
objects with `employee`, `pay`, `owes` and `receipts`, and each receipt also has `allowed_before`.

**To add evidence or correct an amount,** hand the whole receipt in again, with the same id, date and
merchant. It replaces the old one. With no lines and a total of 0.00, it withdraws it. With another
date or merchant the report is invalid, since the id was probably reused. So to correct one of those,
withdraw the receipt and hand it in under a new id.

**An old report can't undo that.** A report is invalid if it gives lines to an id that's in the books
with none, or repeats, field for field, a version of a receipt that has since been replaced. Use a
new id for a new claim or, to go back to a replaced version on purpose, change a description. The
current version, or a withdrawal, can always be handed in again. Versions that were replaced before
the books began to keep them (under `replaced`) aren't known, so an old report can still bring one of
those back.

**To change the policy,** give a new rate or a promotion its dates, so that older receipts stay as
they were. Thresholds, bans and `duplicates` have no dates, so a change to one applies to everything
in the books. Any change to what a receipt there is allowed is refused without `--rejudge`. A policy
that makes one invalid is refused, unless a run with `--rejudge` replaces or withdraws that receipt.
That's the way on if a new employee was listed as a guest after their `from` date. Keep leavers in
the policy, with an `until`, since nobody else can withdraw their receipts.

**Pay only from a run that has `--pay` and exits with 0.** The output is written just before the
books are saved, so a run that fails can have printed it, as when two runs both try to start `--new`
books. On books that exist, recorded runs take turns.

| Exit code | Also means |
|-|-|
| 1 | The run is refused, the books are damaged, or NAME has been used. |
| 2 | The books are missing without `--new` or exist with it, or an option lacks `--books`. |
| 3 | The output or the books can't be written. |

Any exit but 0 leaves the books as they were, unless the disk fails in the last step of a save and
again as that's undone. The message then says to look whether they have the run. A crash leaves them
whole, with the run or without it. They're JSON, with each run's payments under `runs` and everyone's
receipts under `accounts`. Don't edit them, since they have a `checksum`, and count as damaged if
anything that they say has been altered. Their indentation and line endings don't matter. The
checksum doesn't stop deliberate forgery. Older books, which have none, gain it at their next
recorded run, and until then only their figures are checked. Once they have it, a program from
before the checksum can't open them.

**Keep one file of books.** A copy or a hard link is separate books, so a run on each pays the same
report twice. A symbolic link is safe. Nothing else may replace the books during a run, as a tool
that syncs folders might, or recorded runs can be lost and paid again.

## The policy
See [examples/policy.json](examples/policy.json). The first three fields are required.

| Field | Meaning |
|-|-|
| `employees` | Each one's `name` and `grade`. Other diners have the grade `guest`. |
| `limits` | A `clause`, a `category` and an `amount` for one person, `per` `day` (the default, and for a room a night) or `purchase`. It may name a `city`, a `grade`, and an `approver` who can lift it. For each period the closest limit applies: city and grade, then city, then grade, then neither. |
| `unlisted` | The `clause`, and any `approver`, for spending that no limit covers. Its limit is zero. |
| `forbidden` | A `clause` and a `category` that's never paid. |
| `thresholds` | A `clause` by which a purchase `above` an amount `needs` `"receipt"` or `{"approval": ROLE}`. It may be for one `category`. |
| `duplicates` | The `clause` and the `approver`, both required, for a meal that two employees both claim (see below). |
| `meal_categories`, `room_categories` | What's spread over diners, and over nights. By default, `["meals"]` and `["lodging"]`. Any other list may only have categories that a limit names. |
| `max_nights` | The longest stay on one bill. A report with a longer one is invalid. By default, 366. |

A limit or an employee may have `from` and `until` dates, both inclusive, which go by each share's
day or night. Two entries for the same thing clash only if their dates overlap. Outside its dates a
limit doesn't exist. Outside theirs, an employee has the grade `guest`, and may be a payer, an
attendee or a guest.

A policy is invalid if a limit's grade is neither `guest` nor that of any employee, whatever their
dates. But **a misspelled ban, city or guest isn't caught.** A ban on "taxis" doesn't forbid "taxi",
a limit for "Londn" doesn't apply in London, and the guest "Bob." has a limit apart from Bob's.

## A report
See [examples/ann.json](examples/ann.json). It has the `employee` who paid, and their `receipts`.
Each has an `id`, `date`, `merchant`, `city` and `total`, and `lines` that add up to it. A line has
a `category`, an `amount` and perhaps a `description`. A receipt may also have:

| Field | Meaning |
|-|-|
| `evidence` | What's on file for this receipt: `"receipt"`, and any `{"approval": ROLE}`. |
| `attendees` | Every employee who ate, including the payer if they did. By default, just the payer. |
| `guests` | The names of the other diners. Give their real names, since guests with one name are one person in all the reports, with one daily limit. |
| `stay` | A hotel's `check_in` and `check_out`. Its lines may have their own `date`, `attendees` and `guests`. With no date, a room is spread over all the nights, and an extra counts on the bill's date. |

Names and ids ignore case, extra spaces and invisible characters. A merchant's or a city's name also
ignores accents, spaces and punctuation.

## A meal that's claimed twice
With `"duplicates": {"clause": "8.1", "approver": "manager"}`, a meal that two employees both claim
waits as if it were above a threshold:

    [8.1] bob also claims 48.00 for this meal: needs approval by manager

They claim the same meal if their receipts' dates and merchants match, and their lines in the
`meal_categories`, for the same diners on the same day, come to the same amount above 0.00. Diners
include guests. Both employees' meal lines wait, and an approval clears only the receipt that it's
on. So in a pay run, a late copy makes the first employee owe what they were paid for the meal, until
their receipt is approved or the copy is withdrawn. In `--json` and the library, the finding's kind is
`duplicate`, with a `clause`, `approver`, `amount` and `also_claimed_by`, the other employee who
sorts first.

It has these limits:
- Two people who each paid exactly half will need the approval too.
- Copies that name different diners aren't caught. A receipt that names none is for its payer alone.
- An employee's receipts for one meal are added up first, so that splitting a copy gains nothing. So
  48.00 matches 24.00 and 24.00, but **a copy isn't caught if just one of the two also has another
  meal receipt** with the same date, merchant and diners. NOTES.md says why.

## The library
Add it to your project with `stet add DIR finance/expenses`, where DIR is this folder.
```stet
import finance/expenses { Books, Policy, Report, RunName, judge }

pub fn print_verdicts(policy_json: Str, report_json: Str) {
  verdicts = judge(Policy.from_json(policy_json), [Report.from_json(report_json)])
  for receipt in verdicts[0].receipts {
    for line in receipt.lines {
      Console.print("{line.verdict.label}: pay {line.parts.allowed}, ask for {line.cleared_by}")
    }
  }
}
```
A line's `parts` say how much is allowed, refused (forbidden or over a limit) and pending (within
the limits, but awaiting evidence). Its `verdict` is the worst that applies to any part, and its
`findings` give every reason. `cleared_by` lists what would get all of it allowed. It's empty if
the line is allowed, forbidden, or over a limit that has no approver, either now or once its other
needs are met. expenses.stet lists the types.

Pay runs need no files. Start with `Books()`, and keep the JSON wherever you like. `preview` is like
`pay`, but takes no name and records nothing. Both take `rejudge: true`.
```stet
pub fn pay_week(saved: Str, name: RunName, policy: Policy, reports: [Report]) -> Text {
  var books = Books.from_json(saved)
  for slip in books.pay(name, policy, reports) {
    Console.print("{slip.employee}: pay {slip.pay}, owes {slip.owes}")
  }

  books.to_json()
}
```

## What's proved, and what's tested
These are proved of what `judge` returns, for every policy and any reports. A *share* is one diner's
or one night's part of a line. What's *covered* is allowed, or pending until its evidence comes.

- **Everything adds up.** Every receipt and line comes back, and its allowed, refused and pending
  parts add up to its total. A receipt's parts are the sums of its lines', and a report's of its
  receipts' (expenses.stet).
- **Splitting gains nothing.** The same amount is allowed however a line is cut into lines, receipts
  and reports. The pieces must keep its payer, date, merchant, city, evidence, category, and diners
  or nights. Pieces that differ in those, as when two employees each pay half or one piece is in a
  dearer city, can be allowed more (src/splitting.stet).
- **A meal counts against each diner, whoever paid.** A line is divided evenly, to within a cent,
  among its diners or nights. Each share is covered up to what that person has left of their limits,
  across all the reports. A line uses none of a limit if it has that limit's approval, or its own
  city has no such limit. So an approved dinner leaves the whole daily limit for other meals. What a
  limit for a purchase refuses uses none of the daily limit (src/entitlement.stet).
- **No limit is passed without its approval.** On lines that have a limit and lack its approval,
  what's covered for one person never comes to more than their limit for a day or a purchase. That's
  the closest limit that the policy has on that day, for their grade on that day, or zero a day if no
  limit of either kind applies. A day or a purchase in several cities has the highest of their
  limits, among those where that person's lines of that category are above 0.00. On a hotel bill,
  each date has its own limit for a purchase (src/guarantees.stet, as are the next four).
- **None of a daily limit is wasted.** The shares that use one person's daily limit are together
  covered up to that limit, apart from what a ban or a limit for a purchase refuses.
- **Nothing is refused without cause.** A share is only cut if it's forbidden, or if that person's
  shares under one of its limits together pass that limit. Those with its approval aren't counted.
- **Bans and thresholds hold.** A forbidden line is refused in full. None of a line is allowed while
  its purchase is above a threshold whose evidence its receipt lacks. A purchase is all the lines,
  in any report, that one person paid for or shared in, on receipts with one date and merchant.
- **A meal that's claimed twice waits.** With `duplicates`, if two employees' totals for a meal are
  equal, none of it is allowed on a receipt of theirs that lacks the approval. Copies aren't held if
  the totals differ (see the limits above). Nothing is pending except for this or a threshold.
- **The verdict fits.** It's forbidden if the category is, or else over the limit if any is refused,
  or else awaiting evidence if some is missing, or else allowed (src/judging.stet).

It's also proved that no policy is accepted with a limit for a grade that's neither `guest` nor an
employee's (src/policy.stet).

These are proved of `Books.pay` (src/books.stet):

- **A run settles every account.** What it has been paid, less what it owes, is what one call of
  `judge` allows it, on all the receipts that are now in the books. So if a later report shows that
  a payment broke a rule above, it's owed back.
- **No cent is paid twice for one receipt in the books.** No account loses a payment, and a new
  payment only brings its total up to what's allowed. The payslips show each employee just what was
  added, and what they owe. But a bill that an employee hands in again under a new id is another
  receipt, and can be paid again, even with `duplicates`.
- **No correction is undone.** A run never gives lines back to a receipt in the books that has none,
  or takes one back to a version that the books have as replaced, unless that's a withdrawal. Every
  version that it replaces is kept. That a report's receipt is matched with the one in the books that
  has its id is only tested.
- **A policy can't slip a change in by itself.** Without `rejudge`, a run first judges the books
  without its reports. It succeeds only if the policy accepts those receipts, and allows each just
  what it was allowed before. Together with the run's reports, a new policy can still change them.
- **A run that fails changes nothing** in the Books.

The proofs are about calls that return, and start from a policy and reports that have been read.
So these are only tested:

- Reading and printing, which other policies and reports are accepted or refused, and that nothing
  panics.
- Which spellings are the same name, merchant or city.
- That renaming merchants changes no total allowed, refused or pending. Nor does renaming a city,
  unless a category has limits for both a day and a purchase (see NOTES.md).
- That the evidence in `cleared_by` clears its line, and has no needless approval for an odd cent.
- The clauses and findings that are shown, including whom a duplicate names, and its amount.
- That the order in which lines use a limit is the one in NOTES.md.
- That the books have one account for each employee, with just the latest of each of their receipts.
- Which runs are refused, which receipts a payslip lists and what it shows for them, that a preview
  agrees with its run, and the list of payments under a run's name.
- All that concerns the file: that it reads back, damage, runs at once, crashes and failing disks.

That a receipt's lines add up to its total is checked at run time, as it's read or built.

The tests generate reports and policies, with amounts on and beside each limit and threshold, and
receipts that several employees hand in. They compare `judge` with a plain model, split the lines,
rename the merchants and cities, and hand in the evidence that's asked for. They also divide the
receipts among runs, replace and withdraw them, hand old reports in again, change the policy, and
compare each run with a plain check. They damage saved books a bit or a line at a time. A script
runs 40,000 receipts, which the program judges in about a second. Another keeps books of 100,000,
where a run takes about 5 s, or 17 s and 1.6 GB if each has three lines with several findings. Each
time that all of those are replaced adds about 1 s, and 60 MB to the file. A third runs the examples
above from a new project. Time can grow with the square of the number of hotel bills that one person
has from one hotel on one day, if their lines differ in diners or nights: 2,000 take about 4 s to
judge, and a pay run without `--rejudge` judges the books twice.
NOTES.md has what was decided where the specification is silent.
