# Notes

## Open questions about the spec
1. **How is spending shared when wordings overlap?** The spec doesn't say. Here every gift bears the
   same fraction of itself, as nearly as the wordings allow. So if general gifts have already borne
   more for the roof, the kitchen's bills fall on the kitchen's own gifts first. Splitting each bill
   by itself would depend on the order of the bills, and could overdraw a gift.
2. **Is a gift "for the roof, the ramp and the kitchen" a third for each?** Here it isn't: all of it
   may pay for any of them. A gift that the donor divided is entered as several gifts.
3. **Could a gift have paid a bill from before it arrived?** Here it couldn't, if both have dates.
4. **Who is let off first, those who paid or those who pledged?** Here it's those who pledged, so
   that money which the work needs is never refunded on the strength of a promise.
5. **May a donor reclaim money that the wording lets the parish move?** Here they may not. If they
   could, a refund would depend on replying before the money moved.
6. **Should a refund change when a planned bill is entered?** Here it can, since bills are shared
   first, and the remaining work is shared over what's left of the gifts. Say that a roof costs
   1,250. Ann gives 1,000, then 500 is spent, and then Bo gives 1,000. Ann can reclaim 250 and Bo
   500, but once the other 750 is billed, each can reclaim 375. So the books have to be frozen at
   the first refund, or early and late repliers are treated differently. Sharing bills and remaining
   work together would give 375 from the start. But then a kitchen donor could bear all of the
   kitchen's bills, to free general gifts for the roof.
7. **Is a transfer final?** Here it isn't, as only refunds are recorded. If a donor replaces their
   reply, money that has been moved is listed as a refund to pay, and a pledge that it had reduced
   is due again. The alternative is to record transfers too, and refuse a reply that undoes one.
8. **Can two donors have the same name?** Here they're one donor, so one's general reply moves or
   refunds the other's gifts too. The treasurer has to tell them apart, as in "J Smith (Mill Lane)".
   The alternative is an id for each donor.
9. **Should a wording's transfer free other gifts?** Here it doesn't. If the roof is fully funded,
   money that a wording moves there is a surplus, which isn't listed as waiting for a decision, and
   the roof's own donors get none of it. It could be used first, since it depends on no reply.

## Rules that must always hold
1. Each gift's spent, returned, transferred and held parts add up to the gift, to the cent.
2. My money moves to another purpose only if the wording that I gave under, or I, allowed it.
3. My refund is the same however early or late I reply, and whatever anyone else replies, as long
   as the books are the same (question 6).
4. My gift is charged only for what it could have paid for, and no bill is charged twice.
5. I never bear a larger fraction than someone whose gift could have taken my place, apart from
   rounding to a cent. That goes for the bills and for the remaining work, each by itself
   (question 6).
6. Money that the remaining work needs, and may use, isn't given back.
7. I'm never asked for more than I pledged, or to pay it for work that was canceled.

## Other rules
- Odd cents go to the gifts with the largest remainders, and then to those that are listed first.
- A gift can pay a bill that's dated the day it arrived.
- Bills that no gift can pay fall on the parish. If their work goes ahead, later gifts and pledges
  repay them. If it's canceled, they don't.
- When gifts can't cover every bill, or every purpose, each falls short by the same fraction, as
  nearly as the wordings allow.
- A purpose's bills that the same gifts could have paid are rounded as one, so the order of the
  bills changes nobody's share. On a tie, the odd cent pays the purpose that's first by name.
  What a purpose needs can be out by up to a cent for each such group of bills.
- A purpose's cost can't be less than its bills so far.
- A donor may have a refund transferred instead, even if the wording promised it back.
- If a wording's transfer is to canceled work, the donor is asked instead. If a donor's is, that
  money waits.
- A transfer isn't limited to what its purpose needs, and never frees anyone else's gift. Any excess
  is shown as that purpose's surplus.
- Transfers do reduce pledges, so what's due can change as replies come in.
- A pledge is only ever reduced, and never moved. A donor who wants to pledge to something else
  makes a new pledge. A reply from someone with no gift is refused.
- A reply that names a gift takes the place of the donor's general reply, for that gift.
- A split has to name its gift, if the donor has several.
- An anonymous gift's unused part waits, unless its wording transfers it.
- Names have to match exactly.
- All the amounts together can't exceed 92,233,720,368,547,758.07.
- Each line of the sheet is one row, so a cell can't hold a line break.
