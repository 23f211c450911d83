# Notes

## Open questions
SPEC.md is silent on these. Each has the answer that the program gives today.

- **Who loses when several receipts share one limit?** The later one. Reports are taken in the
  order given, so that a new report can't take the room of one that was already paid. Within a
  report, receipts go by date, merchant and city, so that moving part of a purchase to the top
  gains nothing.
- **Is it "splitting" if the pieces name other diners, days, cities or categories?** No. Those are
  different facts, and they're believed, as is the evidence that a report lists. So a hotel's
  deposit and its balance, paid on different days, share the nightly limits but are two purchases.
- **What about spending that no limit covers?** Its limit is zero, under the policy's `unlisted`
  clause.
- **What limit does a client at a meal have?** A daily limit of their own, at the grade `guest`.
- **Does money that's refused or pending use up a limit?** Yes, since it was spent. So evidence for
  one receipt never changes the verdict on another.
- **Tax, tips, discounts, refunds and currencies?** Tax and tips are lines in the category that they
  were charged on. No amount may be negative, so a line is given net of its discount. Everything
  is in one currency.

## Rules that must always hold
1. The allowed, refused and pending parts of a receipt add up to its total, to the cent.
2. Splitting a purchase into several lines, or several receipts, never gets more of it allowed.
3. A meal counts against each attendee's daily limit, whoever paid.
4. Nobody is paid beyond a limit without the approval that the limit names.
5. Nothing forbidden is paid, and nothing is paid while evidence for it is missing.
6. If I hand in what a line is said to need, I'm not asked for anything more.

## Other rules
- An amount that equals a limit is within it, and one that equals a threshold needs no evidence.
- Odd cents go to the earliest nights, and to the diners whose names sort first. The next line of
  the same purchase carries on where the last one stopped.
- Someone who eats in two cities on one day has one running total for that day. Each receipt
  compares it with the limit of its own city.
- A category that's forbidden stays forbidden even if it has a limit too.
- A diner who is named twice counts once.
