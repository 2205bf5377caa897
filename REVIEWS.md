# Reviews

## 2027-01-09, at 802584d

**No bug was found.** The cases under "For the owner to decide" could hurt a user, but most are
choices that README.md or NOTES.md describes.

### What was tried
- About 220,000 random closed or finished sheets, through the built program, against a separate
  model in exact fractions. They had overlapping wordings, pledges, every kind of reply, many ties,
  and amounts from a cent to near the limit. None panicked, and every gift's parts, pledge and
  shortfall was within two cents of exact. The gifts, lists and purposes had the same totals. One
  donor's figures didn't change when the others' replies were dropped and the bills reversed.
- Odd text: byte-order marks, line endings, stray quotes, control characters, malformed amounts and
  dates, a sheet given twice, the report fed back in, and a full disk. Bad rows are refused by line.
- The library, with README.md's example, empty books, blank names and the largest total.
- Up to 10,000 gifts, 3,000 bills, 200 purposes and 3,000 top-ups, in several orders.

### For the owner to decide
Cases 1 to 6 add their rows to this sheet, in which the roof is 300 short:

    purpose,roof,1000
    purpose,kitchen,canceled
    wording,slate,roof,ask
    wording,card,kitchen,ask
    gift,G1,Ann,500,card,2026-03-01
    gift,G2,Bo,500,card,2026-03-01
    gift,G3,Cy,700,slate,2026-03-01
    closed,2026-06-30

1. **A top-up can move money that isn't needed, with no warning** (NOTES.md, question 1). Add
   `reply,Bo,,transfer,roof` and `transferred,G2,500,roof`, and the roof has a surplus of 200. Now
   `reply,Ann,G1,topup,roof` still moves 300, and the surplus is 500. By the ticket, Ann gets all
   500 back. By SPEC.md, her refund can't depend on Bo's having replied first. The program follows
   SPEC.md, so for such donors the treasurer still has to look at the surplus before moving
   anything.
2. **A top-up also ignores gifts that came after closing.** Add `gift,G4,Di,300,slate,2026-07-01`
   and Ann's top-up. She moves 300, although Di has covered the roof. With
   `bill,roof,1000,2026-08-01` and `finished,2026-12-31`, all of Ann's 300 is surplus, and none of
   it comes back. The other way around, with `pledge,Ed,300,slate` in place of Di's gift, Ann is
   refunded in full, and if Ed never pays, 300 falls on the parish.
3. **A donor's second reply can have the whole sheet refused.** Add
   `gift,G4,Ann,100,card,2026-03-01`, Ann's top-up, `transferred,G1,300,roof` and `refunded,G1,200`.
   If she then sends `reply,Ann,G4,transfer,roof`, there's no report, since G1's transfer "is now
   200.00". Had she sent both at once, she'd have had 300 back and not 200. So here her refund does
   depend on when she replied, unless the treasurer undoes a transfer that's meant to be final.
4. **A pledge that was paid can be shown as unpaid.** Add `pledge,Ed,300,slate`,
   `gift,G4,Ed,300,slate,2026-07-01`, `reply,Bo,G2,split,roof,300`, and the bill and last day of
   case 2. Pledges says that Ed was released from 300 and paid 0.00. Gifts says that his 300 was all
   spent, so he gets nothing back, while Bo's 300 is surplus.
5. **A fee for canceling that's dated after closing falls on the parish.** Add
   `bill,kitchen,400,2026-08-01`, `finished,2026-12-31` and refunds for Ann and Bo. They get all
   1,000 back, and the parish bears the 400. README.md says to enter such fees as bills, and could
   say to wait for them before closing.
6. **A bill that's entered twice or backdated changes refunds without warning,** until a payment has
   been recorded. Two rows of `bill,kitchen,200,2026-05-01` take Ann's refund from 400 to 300.
7. **A top-up can refund money while its purpose stays short** (NOTES.md, "Other rules"). The roof
   and the ramp cost 100 each, Bo gives 100 for either, and Ann tops up the roof from an unused 500.
   She moves 50 and gets 450 back, and the report shows the roof as 25 short.
8. **The order of the purposes can move a top-up's odd cent.** In case 7, make Bo's gift 100.01. Ann
   gets 450.01 back if the roof's row is first, and 450.00 if the ramp's is. So sorting those rows
   can have a recorded payment refused. README.md warns of that only for sorting the gifts.
9. **Bills are much slower when they're listed newest first.** For three purposes, with 10,000 gifts
   over several years, 500 bills take up to 2 s. 2,000 take 25 s, against 0.5 s for the same report
   when they're oldest first, and 3,000 take 73 s against 0.9 s. That's far beyond a parish, so it
   isn't counted as a bug.
