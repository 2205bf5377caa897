# Notes

## Open questions about the spec
1. **How is spending shared when wordings overlap?** The spec doesn't say. Here every gift bears the
   same fraction of itself, as nearly as the wordings allow. So if general gifts have already borne
   more for the roof, the kitchen's bills fall on the kitchen's own gifts first. Splitting each bill
   by itself would depend on the order of the bills, and could overdraw a gift.
2. **Is a gift "for the roof, the ramp and the kitchen" a third for each?** Here it isn't: all of it
   may pay for any of them. A gift that the donor divided is entered as several gifts.
3. **Could a gift have paid a bill from before it arrived?** Here it couldn't, if both have dates.
4. **Who is let off first, those who paid or those who pledged?** Here it's those who pledged, so
   that money which the work needs is never refunded on the strength of a promise.
5. **May a donor reclaim money that the wording lets the parish move?** Here they may not. If they
   could, a refund would depend on replying before the money moved.

## Rules that must always hold
1. Each gift's spent, returned, transferred and held parts add up to the gift, to the cent.
2. My money moves to another purpose only if the wording that I gave under, or I, allowed it.
3. My refund is the same however early or late I reply, and whatever anyone else replies.
4. My gift is charged only for what it could have paid for, and no bill is charged twice.
5. I never bear a larger fraction than someone whose gift could have taken my place, apart from
   rounding to a cent.
6. Money that the remaining work needs, and may use, isn't given back.
7. My pledge never goes up, and I'm never asked to pay it for work that was canceled.

## Other rules
- Odd cents go to the gifts with the largest remainders, and then to those that are listed first.
- A gift can pay a bill that's dated the day it arrived.
- Bills that no gift can pay fall on the parish. If their work goes ahead, later gifts and pledges
  repay them. If it's canceled, they don't.
- When gifts can't cover every bill, or every purpose, each falls short by the same fraction, as
  nearly as the wordings allow.
- A purpose's bills that the same gifts could have paid are rounded as one, so the order of the
  bills changes nobody's share. On a tie, the odd cent pays the purpose that's first by name.
- A purpose's cost can't be less than its bills so far.
- A donor may have a refund transferred instead, even if the wording promised it back.
- If a wording's transfer is to canceled work, the donor is asked instead. If a donor's is, that
  money waits.
- A transfer isn't limited to what its purpose needs, and never frees anyone else's gift. Any excess
  is shown as that purpose's surplus.
- Transfers do reduce pledges, so what's due can change as replies come in.
- A pledge is only ever reduced, and never moved. A donor who wants to pledge to something else
  makes a new pledge. A reply from someone with no gift is refused.
- A reply that names a gift takes the place of the donor's general reply, for that gift.
- A split has to name its gift, if the donor has several.
- An anonymous gift's unused part waits, unless its wording transfers it.
- Names have to match exactly, and two donors with the same name are one donor.
- All the amounts together can't exceed 92,233,720,368,547,758.07.
- Each line of the sheet is one row, so a cell can't hold a line break.
