# Reviews

## 2027-01-09, second review, at 289c736

**One bug was found.** This review looked where the first, below, didn't. Its cases add their rows
to that review's sheet, in which the books are closed and the roof is 300 short.

### Bug: a new pledge after closing makes a top-up's refund depend on when the donor replied
Add `pledge,Bo,300,card`, which is released, since the kitchen is canceled. After closing, Bo offers
it to the roof instead. NOTES.md says that he "makes a new pledge", which is `pledge,Bo,300,slate`.
Ann's reply is `reply,Ann,G1,topup,roof`.

**The right answer** is the same refund for Ann whether her letter or Bo's comes first. SPEC.md says
so, and so does NOTES.md's rule 3: "Once the books are closed, my first refund is the same whenever
I reply". On the books as they were closed, she gets 200 back and moves 300.

**What the program did:**
- If Ann is first, she gets 200 back and moves 300, and `refunded,G1,200` and
  `transferred,G1,300,roof` are accepted. Entering Bo's new pledge then has the whole sheet refused,
  with "this gift now has no transfer", on the transfer's line.
- If Bo is first, she gets all 500 back, with no warning, and `refunded,G1,500` is accepted.

The ticket does count pledges first, but doesn't speak of one that's made after closing. Nothing in
README.md or NOTES.md forbids one. Nothing was backdated or edited, so "Closing has a limit" doesn't
cover it. With `reply,Ann,G1,split,roof,300`, the new pledge is accepted, and she still gets 200.

### What was tried
- 45,000 shuffled sheets with no top-up, open, closed and finished, against a build from before the
  ticket (83b7928). The output and the exit code were always the same.
- 15,000 appeals from closing to finishing, in which donors reply one at a time and are paid at
  once. Every record stood, and no pledge rose by more than a cent. With no other donor's reply, a
  lone top-up moved just what the ticket says, to the cent, in each account.
- Comments with cells of several lines, mistyped years, a folder, a link, a pipe, empty input and
  UTF-16, and adding the library to another project.
- Up to 5,000 gifts, each with a top-up, with up to 600 bills or 30 purposes, in several orders and
  with the money nearly all spent. None took three seconds.

### For the owner to decide
1. **An old reply can move a later gift whose wording promised it back.** Add
   `reply,Ann,,transfer,roof`, written about her kitchen gift, and then
   `wording,promise,roof,refund`, `gift,G4,Ann,2000,promise,2026-09-01`,
   `bill,roof,1000,2026-10-01` and `finished,2026-12-31`. The 1,259.26 that's left of G4 is moved to
   the finished roof as surplus, because "the donor allows it". Naming G1 in the reply avoids that.
2. **A split can be accepted and then ignored.** Add `wording,promise,kitchen,refund`,
   `gift,G4,Di,400,promise,2026-09-01`, `reply,Di,,split,roof,300`, and case 1's bill and last day.
   G4 is Di's only gift, but it's a later one, so the split covers nothing. She's refunded all 400,
   with no warning, and 300 falls on the parish.
3. **A mistyped year changes refunds without warning.** With `bill,kitchen,400,2026-05-01` and
   `reply,Ann,,refund`, Ann gets 300. With 2025 for the year, she gets 500, and the parish bears the
   bill. Until finishing, the kitchen's Shortfall is still 0.00, and only Paid by gifts shows it.
4. **Work can't be canceled once a transfer to it is recorded.** Add `reply,Ann,G1,transfer,roof`
   and `transferred,G1,500,roof`. Changing the roof to `canceled` has the sheet refused. Finishing
   with no bills frees Cy's 700, but Ann's 500 stays as the surplus of a roof that was never built.
5. **Odd cents can add up in one donor's favor** (NOTES.md, "Other rules"). The ramp and the roof
   cost 3,000 each. On each of 200 days, 10.01 is given for both, and each has a bill of 10. Later,
   Ann gives 3,000 for the ramp, and Bo 3,000 for the roof. She can reclaim 1,002 and he 1,000,
   where 1,001 each is exact. Renaming the ramp to "steps" swaps them.
6. **Another project can't add the library.** `stet add` refuses the folder, and no module is a
   `pub module`. A caller has to be a file in this project, as in README.md's example.

## 2027-01-09, at 802584d

**No bug was found.** The cases under "For the owner to decide" could hurt a user, but most are
choices that README.md or NOTES.md describes.

### What was tried
- About 220,000 random closed or finished sheets, through the built program, against a separate
  model in exact fractions. They had overlapping wordings, pledges, every kind of reply, many ties,
  and amounts from a cent to near the limit. None panicked, and every gift's parts, pledge and
  shortfall was within two cents of exact. The gifts, lists and purposes had the same totals. One
  donor's figures didn't change when the others' replies were dropped and the bills reversed.
- Odd text: byte-order marks, line endings, stray quotes, control characters, malformed amounts and
  dates, a sheet given twice, the report fed back in, and a full disk. Bad rows are refused by line.
- The library, with README.md's example, empty books, blank names and the largest total.
- Up to 10,000 gifts, 3,000 bills, 200 purposes and 3,000 top-ups, in several orders.

### For the owner to decide
Cases 1 to 6 add their rows to this sheet, in which the roof is 300 short:

    purpose,roof,1000
    purpose,kitchen,canceled
    wording,slate,roof,ask
    wording,card,kitchen,ask
    gift,G1,Ann,500,card,2026-03-01
    gift,G2,Bo,500,card,2026-03-01
    gift,G3,Cy,700,slate,2026-03-01
    closed,2026-06-30

1. **A top-up can move money that isn't needed, with no warning** (NOTES.md, question 1). Add
   `reply,Bo,,transfer,roof` and `transferred,G2,500,roof`, and the roof has a surplus of 200. Now
   `reply,Ann,G1,topup,roof` still moves 300, and the surplus is 500. By the ticket, Ann gets all
   500 back. By SPEC.md, her refund can't depend on Bo's having replied first. The program follows
   SPEC.md, so for such donors the treasurer still has to look at the surplus before moving
   anything.
2. **A top-up also ignores gifts that came after closing.** Add `gift,G4,Di,300,slate,2026-07-01`
   and Ann's top-up. She moves 300, although Di has covered the roof. With
   `bill,roof,1000,2026-08-01` and `finished,2026-12-31`, all of Ann's 300 is surplus, and none of
   it comes back. The other way around, with `pledge,Ed,300,slate` in place of Di's gift, Ann is
   refunded in full, and if Ed never pays, 300 falls on the parish.
3. **A donor's second reply can have the whole sheet refused.** Add
   `gift,G4,Ann,100,card,2026-03-01`, Ann's top-up, `transferred,G1,300,roof` and `refunded,G1,200`.
   If she then sends `reply,Ann,G4,transfer,roof`, there's no report, since G1's transfer "is now
   200.00". Had she sent both at once, she'd have had 300 back and not 200. So here her refund does
   depend on when she replied, unless the treasurer undoes a transfer that's meant to be final.
4. **A pledge that was paid can be shown as unpaid.** Add `pledge,Ed,300,slate`,
   `gift,G4,Ed,300,slate,2026-07-01`, `reply,Bo,G2,split,roof,300`, and the bill and last day of
   case 2. Pledges says that Ed was released from 300 and paid 0.00. Gifts says that his 300 was all
   spent, so he gets nothing back, while Bo's 300 is surplus.
5. **A fee for canceling that's dated after closing falls on the parish.** Add
   `bill,kitchen,400,2026-08-01`, `finished,2026-12-31` and refunds for Ann and Bo. They get all
   1,000 back, and the parish bears the 400. README.md says to enter such fees as bills, and could
   say to wait for them before closing.
6. **A bill that's entered twice or backdated changes refunds without warning,** until a payment has
   been recorded. Two rows of `bill,kitchen,200,2026-05-01` take Ann's refund from 400 to 300.
7. **A top-up can refund money while its purpose stays short** (NOTES.md, "Other rules"). The roof
   and the ramp cost 100 each, Bo gives 100 for either, and Ann tops up the roof from an unused 500.
   She moves 50 and gets 450 back, and the report shows the roof as 25 short.
8. **The order of the purposes can move a top-up's odd cent.** In case 7, make Bo's gift 100.01. Ann
   gets 450.01 back if the roof's row is first, and 450.00 if the ramp's is. So sorting those rows
   can have a recorded payment refused. README.md warns of that only for sorting the gifts.
9. **Bills are much slower when they're listed newest first.** For three purposes, with 10,000 gifts
   over several years, 500 bills take up to 2 s. 2,000 take 25 s, against 0.5 s for the same report
   when they're oldest first, and 3,000 take 73 s against 0.9 s. That's far beyond a parish, so it
   isn't counted as a bug.
