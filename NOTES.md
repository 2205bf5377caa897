# Notes

## Open questions about the spec
1. **How is spending shared when wordings overlap?** The spec doesn't say. Here every gift bears the
   same fraction of itself, as nearly as the wordings allow. So if general gifts have already borne
   more for the roof, the kitchen's bills fall on the kitchen's own gifts first. Splitting each bill
   by itself would depend on the order of the bills, and could overdraw a gift.
2. **Is a gift "for the roof, the ramp and the kitchen" a third for each?** Here it isn't: all of it
   may pay for any of them. A gift that the donor divided is entered as several gifts.
3. **Could a gift have paid a bill from before it arrived?** Here it couldn't, if both have dates.
4. **Who is let off first, those who paid or those who pledged?** Here it's those who pledged, so
   that money which the work needs is never refunded on the strength of a promise.
5. **May a donor reclaim money that the wording lets the parish move?** Here they may not. If they
   could, a refund would depend on replying before the money moved.

## Rules that must always hold
1. Each gift's spent, returned, transferred and held parts add up to the gift, to the cent.
2. My money moves to another purpose only if the wording that I gave under, or I, allowed it.
3. My refund is the same however early or late I reply, and whatever anyone else replies.
4. My gift is charged only for what it could have paid for, and no bill is charged twice.
5. I never bear a larger fraction than someone whose gift could have taken my place, apart from
   rounding to a cent.
6. Money that the remaining work needs, and may use, isn't given back.
7. My pledge never goes up, and I'm never asked to pay it for work that was canceled.
