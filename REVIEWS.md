# Reviews

## 2027-01-06, at fa2505e (after `duplicates`)
**No bug found.** But some gaps can get a bill paid twice without a word, and the first goes against
the ticket.

### For the owner to decide, worst first
Each was seen with examples/policy.json and the ticket's `duplicates`. Unless it says otherwise, a
receipt is for meals at Cafe in Leeds on 2026-11-02, with the evidence "receipt".

1. **One more receipt frees both copies of a meal.** Ann and Bob each hand in 48.00, with the
   attendees ann and bob, and both are held. In the next run Bob adds a receipt of 0.01 for the same
   diners. Ann is paid 48.00 and Bob 48.01, with no finding. It takes no cheating: a coffee of 4.00
   does it too. And if Ann hands in a bill of 30.00 once and Bob twice, all 90.00 is allowed. The
   ticket would hold every one of those copies. This is the open question in NOTES.md. Should the
   rule on splitting give way?
2. **An old report undoes a correction.** Ann is paid 48.00 for receipt A. She corrects its date as
   NOTES.md says, by withdrawing A and handing it in as A2 on 2026-11-03. A third run is given her
   first report again, and pays her another 48.00. That follows from "the latest receipt wins", but
   rule 9 says that no cent is paid twice "even if reports are handed in again". Should a withdrawn
   receipt come back without a warning?
3. **An employee's own copy isn't held.** Ann hands in the 48.00 for ann and bob as A, and in the
   next run as A2. She's paid 48.00 both times. Should `duplicates` cover that?
4. **Copies that differ a little aren't held,** as the ticket asks. Ann's 48.00 and Bob's 48.00 with
   a tip of 2.00 are allowed 98.00. With no attendees, two copies are allowed 96.00. A room of 700.00
   for ten nights that both hand in is allowed twice, since it isn't a meal.
5. **The books can miss a recorded run if they're linked or replaced.** README.md warns of neither.
   Should such a run be refused?
   - After `ln b.json h.json`, `--pay w2` with examples/ann.json on each name pays Ann 120.00 both
     times. The first save parts the two names. A symbolic link is safe.
   - While a run was printing, I moved a newer copy of the books onto their path, as a tool that
     syncs folders might. That copy had a run that paid Eve 20.00. The first run exited with 0, and
     Eve's was gone from the books.
6. **A new policy can take money back without `--rejudge`,** if it comes with a report. Ann is paid
   48.00 without `duplicates`. A run that adds both `duplicates` and Bob's copy succeeds, and she owes
   48.00. The ticket for pay runs only refuses what a policy changes "by itself". Rule 11 lacks
   those words.

NOTES.md has already decided these. Here is what they cost:
- An approved meal leaves its diners' whole daily limits for other meals. Ann's half of 48.00 and her
  lunch of 50.00 at Inn lose 24.00, but lose nothing once the manager approves the 48.00. The sample's
  approver for `duplicates` is the manager too, so clearing a duplicate now has that effect.
- Equipment of 280.00 has 80.00 refused and the rest held. If Ann and Bob each pay half, it's all
  allowed. On a hotel bill with the it desk's approval, two dates get 400.00 past the limit of 200.00.
- A stay of 1,400.00 needs the director. As a deposit and a balance on different days, it doesn't.
- A meal of 0.01 in London raises a day in Leeds from 50.00 to 75.00.
- "wine" is paid with the director's approval, though "alcohol" is forbidden.
- Two different guests who are both called "client" share a limit, which cost Bob 30.00.
- An employee who left in 2020 is still allowed a room and equipment in 2026.

### What I tried
- About 19,500 generated policies and sets of reports, with copied receipts, hotel bills, dated limits
  and odd cents, through the built program. Duplicate findings matched a separate model of README.md's
  rule. Each `cleared_by` cleared its line, and renaming merchants changed no total. Splitting every
  line and shuffling the pieces over three runs settled as one check does, and a repeat paid nothing.
- Merchants in several scripts, ids that differ in punctuation, and 200,000 odd Unicode names saved
  in the books and read back. The largest amounts, exponents, the years 1 and 9999, repeated JSON
  keys, two reports in one file, and the output piped back in.
- Books that were empty, cut short, another kind of file or behind a link. Closed and full output, a
  kill during a save, and 20 runs at once, on both old and new books.
- Books of 100,000 receipts, all duplicates, were rejudged in 6.4 s. A conference with 8,000 hotel
  bills took 2.3 s. A receipt of 50,000 lines, 300 meals of 1,000 diners, and 1,000 stays of a year
  took about 1 s each.

I reached the library only through the command, and didn't try a failing disk.

## 2027-01-06, at 23e5410 (a second look)
**No bug found.** These gaps are new. Each follows from README.md or NOTES.md, but could hurt a user.

### For the owner to decide, worst first
Each was seen with examples/policy.json, and receipts as in the review above.

1. **The alphabet decides what a purchase in two cities is allowed.** Add a limit of 400.00 a
   purchase for equipment in London. Ann buys 200.00 there and 200.00 in Leeds, from one merchant on
   one day, with the it desk's approval. She's allowed 400.00. With York for Leeds she's allowed
   200.00, though both have the same limit. Should a purchase get the higher limit, as a day does?
2. **"Nothing clears it" can be untrue.** Ann has two meals with the guest kim: 60.00 at Alpha with no
   evidence, and 20.00 at Zeta. The first is 10.00 over 3.5, and "nothing clears it". Yet with its
   receipt it's allowed in full, and the 10.00 moves to the second. SPEC.md promises the receipt that
   would clear a line, but README.md makes an exception for a limit with no approver.
3. **A slip in a name loosens the policy without a word.** With a ban on "taxis", a taxi of 30.00 is
   allowed. With a limit of 20.00 for the grade "staf", Ann is allowed meals of 50.00. And when her
   meal of 60.00 names the guest "Bob.", Bob is still allowed another 50.00 that day.
4. **Damage to an id in the books isn't noticed.** Ann is paid 20.00 for A1. I changed one bit of the
   books, so that it read A3. They opened, and the same report paid her 20.00 again.
5. **A new employee who was listed as a guest stops everyone's runs.** Ann is paid 70.00 for a meal
   of 80.00 with the guest kim. Then kim is added to the policy, from 2026-11-01. The run is refused,
   even with `--rejudge` and the corrected receipt, and the old policy refuses that receipt too. The
   way out is to withdraw it under the old policy, so that Ann owes 70.00, and hand it in under the
   new one. Neither the message nor README.md says so.
6. **A blank id replaces another receipt.** Ann is paid 20.00 for a receipt with the id "". In the
   next run, a coffee of 5.00 with that id, date and merchant makes her owe 15.00.
7. **A date far in the future is paid at once,** such as 2062-11-02 for 2026-11-02.
8. **A hotel's extras aren't spread over the stay.** Five nights' breakfasts, as one line of 100.00
   with no date, have 50.00 refused.
9. **In the sample policy, a guest in London gets 75.00,** and not the guests' 30.00, since a city
   counts for more than a grade.

### What I tried
- A failing disk: 96 runs under strace, with eight kinds of error at each sync of a save, once or
  from then on, on old and new books. The exit code and the message always agreed with the books.
- Books that were a pipe, a folder, in a missing folder, under a name of 250 letters, or JSON without
  `runs` or `accounts`. Private books stayed private. Output appended to the books, all three standard
  streams closed, repeated options, and a run's name that was missing or wasn't UTF-8.
- An id with a line separator, a direction mark and a terminal escape, and the year 0, printed, saved
  and read back.
- A policy of 100,000 employees and 100,000 dated limits judged 20,000 receipts in 0.5 s. 50,000
  taxis, each over its limit for a purchase, took 0.9 s.

I ran out of time before calling the library directly, so neither review has done that. The only disk
faults that I tried were in syncs, and not in writes or renames.
