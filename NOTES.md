# Notes

## Open questions about the spec
1. **Does a later gift make its donor's split ambiguous?** Here it doesn't. A split has to name its
   gift if the donor has several, but gifts after the closing day aren't counted, since no reply
   touches them. Otherwise entering one would get the sheet refused, for a reply that had been good.
2. **How is a pledge that's paid after the closing day entered?** Here it's a later gift, so it's
   held, and the pledge's "Still due" doesn't fall. The treasurer has to leave the pledge's row as
   it is, and take off what was paid by hand. Lowering the row would share the need out again, and
   could raise other pledges. The alternative is a row for a payment toward a pledge.
3. **May a pledge rise by an odd cent?** Here it may, when a further transfer lowers its exact share
   by less than a cent. If pledges of 600, 600 and 200 share 700.11, the last owes 100.01, and if
   they share 700.10, it owes 100.02. Ending that would take another way of rounding, which would
   change today's figures.

## Rules that must always hold
1. Each gift's spent, returned, transferred and held parts add up to the gift, to the cent.
2. My money moves to another purpose only if the wording that I gave under, or I, allowed it.
3. Once the books are closed, my refund is the same whenever I reply, whatever anyone else replies,
   and whatever later gifts and bills are entered.
4. My gift is charged only for what it could have paid for, and no bill is charged twice.
5. I never bear a larger fraction than someone whose gift could have taken my place, apart from
   rounding to a cent. That goes for the bills and for the remaining work, each by itself, among the
   gifts that came before the books were closed.
6. Money that the remaining work needs, and may use, isn't given back.
7. I'm never asked for more than I pledged, or to pay it for work that was canceled. No reply takes
   my pledge back above what the recorded transfers reduced it to, but for an odd cent (question 3).
8. A recorded transfer is final. That money is never refunded or moved again, and goes on counting
   against the pledges.

## Other rules
- Where wordings overlap, every gift bears the same fraction of itself, as nearly as they allow. So
  if general gifts have borne more for the roof, the kitchen's bills fall on its own gifts first.
- All of a gift "for the roof, the ramp and the kitchen" may pay for any of them. A gift that the
  donor divided is entered as several gifts.
- Odd cents go to the gifts with the largest remainders, and then to those that are listed first.
- A gift can't pay a bill from before the day it arrived, if both have dates.
- Bills are shared first, and the remaining work second, over what's left of the gifts. So in open
  books, entering a bill that the cost already allowed for can change refunds.
- Those who pledged are let off before those who paid, so money that the work needs is never
  refunded on the strength of a promise.
- Bills that no gift can pay fall on the parish. If their work goes ahead, pledges and gifts that
  came after those bills repay them. If it's canceled, they don't.
- When gifts can't cover every bill, or every purpose, each falls short by the same fraction, as
  nearly as the wordings allow.
- A purpose's bills that the same gifts could have paid are rounded as one, so the order of the
  bills changes nobody's share. On a tie, the odd cent pays the purpose that's first by name.
  What a purpose needs can be out by up to a cent for each such group of bills.
- A purpose's cost can't be less than its bills so far, leaving out any after the closing day.
- A gift of 0.00 after the closing day isn't listed as waiting.
- A donor can't reclaim money that the wording lets the parish move.
- A donor may have a refund transferred instead, even if the wording promised it back.
- If a wording's transfer is to canceled work, the donor is asked instead. If a donor's is, that
  money waits.
- A transfer isn't limited to what its purpose needs, and never frees anyone else's gift, even if
  a wording makes it. Any excess is shown as that purpose's surplus, and isn't listed as waiting.
- Transfers do reduce pledges, so what's due can change as replies come in. A transfer that's still
  to make can be undone, and then a pledge that it had reduced is due again.
- A pledge is only ever reduced, and never moved. A donor who wants to pledge to something else
  makes a new pledge. A reply from someone with no gift is refused.
- A reply that names a gift takes the place of the donor's general reply, for that gift.
- A split has to name its gift, if the donor has several up to the closing day (question 1).
- An anonymous gift's unused part waits, unless its wording transfers it.
- Names have to match exactly. Two donors with the same name are one donor, so the treasurer has to
  tell them apart, as in "J Smith (Mill Lane)".
- All the amounts together can't exceed 92,233,720,368,547,758.07.
- Each line of the sheet is one row, so a cell can't hold a line break.
