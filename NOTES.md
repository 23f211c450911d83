# Notes

## Rules that must always hold
1. The allowed, refused and pending parts of a receipt add up to its total, to the cent.
2. Splitting a purchase into several lines, receipts or pay runs never gets more of it allowed.
3. A meal counts against each attendee's daily limit, whoever paid, and in whichever run it comes.
4. Nobody is paid beyond a limit without the approval that the limit names.
5. Nothing forbidden is paid, and nothing is paid while evidence for it is missing.
6. If I hand in what a line is said to need, that line is allowed.
7. Renaming merchants, so long as the same ones match, never changes the total allowed, refused or
   pending over all the reports.
8. However receipts are divided among runs, and whoever hands theirs in first, what an employee has
   been paid, less what they owe, is what one check of everyone's latest receipts allows them. So if
   a later run finds that a payment went against another rule, it's owed back.
9. No cent is paid twice, even if reports are handed in again or two runs start at once. An old
   report undoes no correction.
10. A preview, or any exit but 0, leaves the books as they were, unless the disk fails in the last
    step of a save and again as that's undone. That run exits with 3, since a power cut could lose
    it. A crash leaves the books whole, with the run or without it.
11. A policy never changes what a receipt in the books is allowed without `--rejudge`. One that
    makes such a receipt invalid is refused, unless a run with `--rejudge` replaces or withdraws it.
12. With `duplicates`, a meal that two employees claim for the same amount is allowed on no receipt
    that lacks the approval. Without `duplicates`, no meal is held for that.

## Other rules
These are the ones that neither SPEC.md nor README.md gives.

### Limits
- An amount that equals a limit is within it, and one that equals a threshold needs no evidence.
- An approval covers any amount, on every line of its receipt. It doesn't lift a ban, even if the
  category has a limit too.
- Dates go by each share's day or night. Outside its dates a limit doesn't exist. Outside theirs, an
  employee has the grade `guest`, and may still be a payer or an attendee.
- In several cities, a person has one limit for a category's day or purchase. It's the highest among
  the cities of their lines above 0.00 in that day or purchase, in any report. A line, even one of
  0.00, cites that limit, or on a tie its own city's, or else that of the city that sorts first. It
  keeps its own city's approver. Spending that has no such limit in its own city gets none.
- Money that's refused or pending uses up a limit, since it was spent. But a limit for a purchase
  applies first, and what it refuses uses none of the daily limit. A line uses none of a limit if it
  has that limit's approval, or its own city has no such limit, or it's unlisted.
- Lines whose evidence is complete use a limit first, and then those that wait. Within each group
  they go by date, merchant and city, across all the reports. Among pieces of one purchase with the
  same city, and diners or nights, those with more evidence go first. If they differ only in their
  amounts, the one that's listed last, or is newest in the books, bears the excess. A receipt that's
  replaced keeps its place.
- Cities' names may decide which line bears a purchase's excess, even where that changes a total.
  That only happens in a category that has limits for both a day and a purchase.
- Odd cents go to the earliest nights, and to the diners whose names sort first. The next line of
  the same purchase carries on where the last one stopped.

### Purchases, meals and stays
- For a threshold, a purchase is all the lines, in any report, that one person paid for or shared
  in, on receipts with one date and merchant. So two employees who each pay half only make one
  purchase if it's a meal with a diner in common.
- A hotel's deposit and its balance, paid on different days, share the nightly limits, but each
  meets a threshold by itself. A hotel bill gets a limit for a purchase once for each date that its
  lines name.
- Only a meal is shared. Anything else, even a room, counts against the payer, whoever is named. A
  category that's listed for both meals and rooms is a meal.
- A diner who is named twice counts once. A hotel line that names attendees or guests takes neither
  from its receipt.
- Tax and tips are lines in the category that they were charged on. No amount may be negative, so a
  line is given net of its discount. Everything is in one currency.

### What clears a line
- `cleared_by` is empty if the line is allowed, forbidden, or over a limit that has no approver.
- A line that's over a limit asks for its approval, even if other evidence would move the line to
  where it fits.
- A line also cites, and asks for the approval of, any limit that it would meet once its receipt had
  all that it asks for. So a taxi that's over its limit for a purchase may have nothing to clear it.
  If only its odd cents would then pass the limit, the finding is `no_cent_to_spare`.

### A meal that's claimed twice
- Two employees claim the same meal if their receipts' dates and merchants match, and their meal
  lines, for the same diners and guests on the same day, come to the same amount above 0.00. So two
  who each paid exactly half need the approval too.
- Each employee's receipts for the meal are added up first, since rule 2 wins: 48.00 matches 24.00
  and 24.00, but not 48.00 and 10.00. What's over a limit or forbidden counts too.
- All of those meal lines wait, even one of 0.00. The finding's kind is `duplicate`, with a
  `clause`, `approver`, `amount` and `also_claimed_by`, the other employee who sorts first. A line
  lists it after its thresholds, and not at all if it's forbidden.

### Names
- Names, ids and runs' names ignore case, extra spaces and invisible characters. The Turkish İ and ı
  both count as i, and are printed so in a name. An id is shown as it was last written, and sorted
  as it's matched.
- A merchant's or a city's name also ignores accents, spaces and punctuation. No other spellings
  match, so "Zuerich" isn't "Zürich", and "Acme Ltd" isn't "Acme".
- Blank ids all count as one. So do merchants whose names are blank or only symbols, and cities
  whose names are only symbols.

### What's invalid
- Two limits for the same spending, or two entries for one employee, clash if their dates overlap.
- A limit's grade has to be `guest` or an employee's, and a threshold's category has to be one that
  a limit names, whatever their dates. So does each category in `meal_categories` or
  `room_categories`, unless that list is the default.
- A payer or an attendee has to be in the policy. A guest mustn't be an employee on the day of any
  meal that they share. One who shares none goes by the date of the line or receipt that names them.
- An employee can't repeat an id in one check or run. In a later run, the id can't have another
  date or merchant.
- A withdrawal has to be valid itself, even with `--rejudge`. So it can't still name a new employee
  as a guest.

### Pay runs
- A run lists the receipts that were just handed in, the older ones whose allowed amount changed,
  and anyone who owes. With `--json` it's a list of objects with `employee`, `pay`, `owes` and
  `receipts`, and each receipt also has `allowed_before`.
- A run needs no reports. A recorded one uses up its name even if it pays nobody.
- A blank name is a wrong command line, and so is `--pay`, `--new` or `--rejudge` without `--books`.
  `--new` without `--pay` makes no file.
- A receipt's current version, or a withdrawal, can always be handed in again.
- Two versions of a receipt are the same if every field reads the same, apart from how the id is
  spelled. The JSON's layout, a default that's written out and the case of a name don't count. The
  order of a list does, and so does a merchant's spelling. So putting back evidence that an earlier
  version had can look like an old report, and then takes a new description too.
- Without `--rejudge`, a policy is tried on the books before the run's reports go in. So a change is
  refused even if the same run replaces or withdraws the receipt that it affects.
- The books are JSON, with each run's payments under `runs` and everyone's receipts under
  `accounts`. They're damaged if their payments, debts and allowed amounts don't agree, or if they
  don't match their checksum. That goes by the JSON's value, so its layout, the order of its fields
  and writing 20.00 as 20.0 don't matter. A program from before the checksum can't open books that
  have one.
