# Notes

## Rules that must always hold
1. The allowed, refused and pending parts of a receipt add up to its total, to the cent.
2. Splitting a purchase into several lines, receipts or pay runs never gets more of it allowed.
3. A meal counts against each attendee's daily limit, whoever paid, and in whichever run it comes.
4. Nobody is paid beyond a limit without the approval that the limit names.
5. Nothing forbidden is paid, and nothing is paid while evidence for it is missing.
6. If I hand in what a line is said to need, that line is allowed.
7. Renaming merchants, so long as the same ones match, never changes the total allowed, refused or
   pending over all the reports.
8. However receipts are divided among runs, and in whatever order, what an employee has been paid,
   less what they owe, is what one check of everyone's latest receipts allows them. So if a later
   run finds that a payment went against rules 2 to 5, it's owed back.
9. No cent is paid twice, even if reports are handed in again or two runs start at once. An old
   report undoes no correction.
10. A preview, or any exit but 0, leaves the books as they were, unless a failed save can't be
    undone (see below). A crash leaves them whole.
11. A policy never changes what a receipt in the books is allowed without `--rejudge`. One that
    makes such a receipt invalid is refused, unless a run with `--rejudge` replaces or withdraws it.
12. With `duplicates`, a meal that two employees claim for the same amount is allowed on no receipt
    that lacks the approval. Without `duplicates`, no meal is held for that.
13. Which employee hands a meal in first makes no difference to what each is allowed in the end.

## Decided
- **Who loses when several receipts share one limit?** First to use it are the lines whose evidence
  is complete, then those awaiting evidence. Last come those that it can't stop, because they have
  its approval or their own city has no such limit. So an approved meal counts in each attendee's
  day, but the excess falls on it. Within each group, lines go by date, merchant and city, across
  all the reports, and not as they're listed. So names may still settle which line bears an excess,
  even between two payers. New evidence or a new report can change the verdict on a line that was
  already paid, and a pay run settles the difference.
- **Can cities' names change a total?** Yes. They may decide which line bears a purchase's excess,
  and that changes the total if the category has a daily limit too, which only some of the
  purchase's lines meet.
- **Does `--rejudge` take a withdrawal that's invalid itself?** No. So a withdrawal can't still name
  a new employee as a guest, and someone who was dropped from the policy can't withdraw anything
  until they're put back, with an `until`.
- **Is it "splitting" if the pieces name other diners, days, cities, categories or evidence?** No.
  Those are different facts, and they're believed. So a hotel's deposit and its balance, paid on
  different days, share the nightly limits, but each meets a threshold by itself. A limit for a
  purchase goes by each line's own date, so one hotel bill gets it once for each date that it names.
- **Is it one purchase if two employees each pay half?** Only if it's a meal with a diner in common.
- **Can one receipt be claimed twice?** An employee's own repeat of an id is refused in one check
  or run, and in a later run it replaces the first. Ids match as employees' names do. If two
  diners both hand in the bill, both are paid, as far as their limits go. With `duplicates`, each
  first needs its approval for the meal lines.
- **What if an employee has several receipts for one meal?** The owner has settled that rule 2 wins,
  so `duplicates` compares each employee's total for the meal. Otherwise Bob could free his copy of
  Ann's 48.00 by handing it in as 24.00 and 24.00. The price is that her 48.00 isn't matched with his
  48.00 and 10.00.
- **What if a line needs evidence that an earlier version of its receipt had?** Putting it back can
  repeat that version, which looks just like an old report. So it takes a new description too.
- **When are two versions of a receipt the same?** When every field reads the same, apart from how
  the id is spelled. So the layout of the JSON doesn't count, nor does a default that's written out,
  or the case of a name. The order of a list does, and so does a merchant's spelling.
- **Which piece of a purchase bears its excess, if they differ only in their amounts?** The newest in
  the books. A receipt that's replaced keeps its place. No employee's pay depends
  on this, but which receipts a run lists does.
- **What if the disk fails in the last step of a save, and again as that's undone?** The run exits
  with 3, and says that the books may have it. That keeps rule 9, since after an exit with 0 a power
  cut could lose a run that was paid.
- **May a run that fails have printed its output?** Yes.
- **When are two runs' names the same?** When they match as employees' names do.
- **What if a name is misspelled?** An unknown payer or attendee is refused, as is a limit's
  unknown grade, or an unknown category in a threshold, `meal_categories` or `room_categories`.
  Nothing else is checked. "Zuerich" doesn't get the limit for "Zürich", "wine" isn't the forbidden
  "alcohol", and "Acme Ltd" isn't "Acme". If `meal_categories` leaves out the policy's word for
  meals, attendees are ignored and the payer bears the whole meal.
- **How much does an approval cover?** Any amount, on every line of its receipt.
- **Can a room be shared, or booked for a colleague?** No. It counts against the payer, and its
  attendees are ignored.
- **How long can a stay be?** 366 nights, unless the policy sets `max_nights`.
- **What about spending that no limit covers?** Its limit is zero, under the policy's `unlisted`
  clause.
- **What limit does a client at a meal have?** A daily limit of their own, at the grade `guest`.
  Guests with one name are one person in all the reports, even if that name is just "client".
- **Does money that's refused or pending use up a limit?** Yes, since it was spent. But a limit for
  a purchase applies first, and what it refuses uses none of the daily limit. Nor does unlisted
  spending.
- **Tax, tips, discounts, refunds and currencies?** Tax and tips are lines in the category that they
  were charged on. No amount may be negative, so a line is given net of its discount. Everything
  is in one currency.

## Other rules
- An amount that equals a limit is within it, and one that equals a threshold needs no evidence.
- Odd cents go to the earliest nights, and to the diners whose names sort first. The next line of
  the same purchase carries on where the last one stopped.
- Among pieces of one purchase with the same city, and diners or nights, those with more evidence
  go first in their group.
- A line that's over a limit asks for its approval, even if other evidence would move the line to
  where it fits.
- A line also cites, and asks for the approval of, any limit that it would meet once its receipt had
  all that it asks for. So a taxi that's over its limit for a purchase may have nothing to clear it.
- New evidence can move a line ahead of other pieces of its purchase, and so move its odd cents. If
  they would then pass a limit, the line asks for that limit's approval along with whatever else it
  needs (`no_cent_to_spare`).
- A person has one daily limit for a category: the highest of those in the cities where, that day,
  they're a diner or spender on a line of that category above 0.00, in any report. A line cites that
  limit, or on a tie its own city's, or else that of the city that sorts first. It keeps its own
  city's approver. Spending that's unlisted, or has no daily limit, in its own city stays so.
- A line of 0.00 cites that one limit too, or its own city's if the amounts are equal or the person
  has no other.
- A person has one limit for a purchase in a category in just the same way, going by the cities of
  that purchase's lines.
- A category that's forbidden stays forbidden even if it has a limit too.
- The default `meal_categories` or `room_categories` is valid even if it's written out. In a longer
  list, "meals" or "lodging" needs a limit like any other category.
- A category that's listed for both meals and rooms is spread over its diners.
- A diner who is named twice counts once.
- A hotel line that names attendees or guests takes neither from its receipt.
- Merchants whose names are blank, or only symbols, all count as one. So do cities whose names are
  only symbols.
- The Turkish İ and ı both count as i in a name, and are printed as i.
- An id is shown as it was last written, and sorted as it's matched. Blank ids all count as one.
- A guest mustn't be an employee on the day of any meal that they share. One who shares none goes by
  the date of the line or receipt that names them.
- A limit that's outside its dates still makes its category a known one, for a threshold,
  `meal_categories` or `room_categories`.
- Without `--rejudge`, a policy is tried on the books before the run's reports go in. So a change is
  refused even if the same run replaces or withdraws the receipt that it affects.
- `--new` without `--pay` is a preview, and makes no file.
- A recorded run uses up its name even if it pays nobody. A blank name is a wrong command line.
- Books whose payments, debts and allowed amounts don't agree are damaged, even with no checksum.
- The checksum goes by the value of the books' JSON, so the order of fields doesn't matter either,
  and nor does writing 20.00 as 20.0.
- A meal is compared by what's claimed for it, even if some of that is over a limit or forbidden.
- A meal line of 0.00 waits with the rest of its employee's lines for a meal that's claimed twice.
- A line lists a meal that's claimed twice after its thresholds, and not at all if it's forbidden.
