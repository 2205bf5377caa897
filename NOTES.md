# Notes

## Open questions about the spec
1. **Should a top-up count what other donors' replies transfer?** Here it doesn't, although the
   Shortfall in Purposes does. The ticket asks for that Shortfall, but then my refund would depend
   on who had replied before I was paid, which SPEC.md and rule 3 forbid. Say that the roof is 300
   short, and Ann tops it up. She moves 300 whether Bo is silent, transfers 100 to the roof or tops
   it up too. So top-ups can still end in a surplus, or reduce pledges, when several donors give to
   one purpose. Counting Bo's reply would mean giving up rule 3 for top-ups, or holding them until
   everyone has replied.
2. **What's short when one donor has several top-ups?** By the ticket, each would depend on the
   others. Here they all go by the shortfalls as they'd be if all of them were refunded, in that
   account. Several to one purpose share its shortfall, in the order of the gifts. So if a gift for
   the roof and the ramp leaves each 50 short, Ann's top-ups to the two move 50 each, although with
   just one of them refunded, Purposes would show 25.

## Rules that must always hold
1. Each gift's spent, returned, transferred and held parts add up to the gift, to the cent, over
   both accounts.
2. My money moves to another purpose only if the wording that I gave under, or I, allowed it. Over
   both accounts, no more of it moves than was allowed. My reply about "all my gifts" never moves a
   later gift if I also gave before closing, unless it's a final reply.
3. Once the books are closed, my first refund is the same whenever I reply, whatever anyone else
   replies, and whatever later gifts and bills are entered. Once the appeal is finished, my final
   refund is the same whenever I reply, whatever anyone else replies. A pledge dated after closing
   changes nobody's refund or transfer, in either account.
4. My gift is charged only for what it could have paid for, and no bill is charged twice. In the
   final account, that goes by its wording, whatever the dates.
5. I never bear a larger fraction than someone whose gift could have taken my place, apart from
   rounding to a cent. That goes for the bills and for the remaining work, each by itself, among the
   gifts that came before the books were closed. It also goes for the final account, among the
   amounts that are carried into it.
6. Money that the remaining work needs, and may use, isn't given back. Each account judges that by
   its own needs.
7. I'm never asked for more than I pledged, or to pay it for work that was canceled. No reply takes
   my pledge back above what the recorded transfers reduced it to, but for an odd cent. Once the
   appeal is finished, I'm asked for nothing.
8. A recorded transfer is final. That money is never refunded or moved again, and one in the first
   account goes on counting against the pledges.
9. Finishing never changes what the first account returned, transferred or kept for my reply, even
   if the work ran over its cost.
10. My top-up moves no more than its purpose is short, and the rest of my unused money comes back to
    me. Because of rule 3, what's short leaves out other donors' replies (question 1).
11. My pledges under a wording show as paid all that I've given under it since closing, up to what I
    pledged.

## Other rules
- Where wordings overlap, every gift bears the same fraction of itself, as nearly as they allow. So
  if general gifts have borne more for the roof, the kitchen's bills fall on its own gifts first.
- All of a gift "for the roof, the ramp and the kitchen" may pay for any of them. A gift that the
  donor divided is entered as several gifts.
- Odd cents go to the gifts with the largest remainders, and then to those that are listed first.
- A gift can't pay a bill from before the day it arrived, if both have dates.
- Bills are shared first, and the remaining work second, over what's left of the gifts. So in open
  books, entering a bill that the cost already allowed for can change refunds.
- Those who pledged are let off before those who paid, so money that the work needs is never
  refunded on the strength of a promise.
- Bills that no gift can pay fall on the parish. If their work goes ahead, pledges and gifts that
  came after those bills repay them. If it's canceled, they don't, in either account.
- When gifts can't cover every bill, or every purpose, each falls short by the same fraction, as
  nearly as the wordings allow.
- A purpose's bills that the same gifts could have paid are rounded as one, so the order of the
  bills changes nobody's share. On a tie, the odd cent pays the purpose that's first by name.
  What a purpose needs can be out by up to a cent for each such group of bills.
- A purpose's cost can't be less than its bills so far, leaving out any after the closing day.
- A gift of 0.00 after the closing day isn't listed as waiting.
- A donor can't reclaim money that the wording lets the parish move.
- A donor may have a refund transferred instead, even if the wording promised it back.
- If a wording's transfer is to canceled work, the donor is asked instead. If a donor's is, that
  money waits, but a top-up to canceled work is refunded.
- Only a top-up is limited to what its purpose needs. No transfer frees anyone else's reserved gift,
  even if a wording makes it. Any excess is that purpose's surplus, and isn't listed as waiting.
- A gift for several purposes makes way for a transfer to one of them, before and after finishing.
  If 100 is given for the roof and the ramp, each has bills of 100, and 100 is transferred to the
  roof, the finished report shows the gift as paying for the ramp.
- Transfers do reduce pledges, so what's due can change as replies come in. A transfer that's still
  to make can be undone, and then a pledge that it had reduced is due again.
- A further transfer can raise a pledge by an odd cent. If pledges of 600, 600 and 200 share 700.11,
  the last owes 100.01, and if they share 700.10, it owes 100.02.
- Later gifts pay what's due on all of a donor's pledges under a wording before anything that's
  released. So a first-account transfer can shift Paid from one of those pledges to another, even
  after finishing. A final transfer never does.
- A later gift shows as paying a pledge even if that work is canceled, or the gift is then refunded.
- A pledge is only ever reduced, and never moved. A donor who wants to pledge to something else
  makes a new pledge, with its date. A reply from someone with no gift is refused.
- No transfer reduces a pledge that's dated after closing, and it's due even if its work needs
  nothing more. A later gift pays it even if the gift has the earlier date.
- A reply that names a gift takes the place of the donor's general reply, for that gift.
- A split has to name its gift, unless the donor has just one up to the closing day. Later gifts
  aren't counted. A split that names no gift doesn't cover them, so for them it disagrees with no
  reply.
- An ordinary transfer that names no gift doesn't cover later gifts either, if its donor has a gift
  up to the closing day, even one of 0.00. For them it disagrees with no reply.
- A split's limit covers both accounts, starting with the first. Money that waits because the split
  is to canceled work uses up the limit too.
- A top-up leaves out another donor's transfer even once it's recorded, and in the final account
  even if it was made in the first.
- Where gifts or pledges for several purposes spread a shortfall over them, a top-up moves only its
  own purpose's part. The rest is then spread again, so that purpose can still show a shortfall.
- A final reply that names no gift covers all of its donor's gifts, even one that an ordinary reply
  names. If final replies disagree, the money waits, and ordinary replies are still ignored.
- A refusal suggests a split only if a top-up decided that gift's money, in the record's account. If
  the row matches the gift's final refund or transfer, it only suggests `final`, even for a top-up
  or a repeated row.
- The appeal may be finished on its closing day, and an entry may be dated on the last day.
- An anonymous gift's unused part waits, unless its wording transfers it.
- Names have to match exactly. Two donors with the same name are one donor, so the treasurer has to
  tell them apart, as in "J Smith (Mill Lane)".
- All the amounts together can't exceed 92,233,720,368,547,758.07.
- Each line of the sheet is one row, so a cell can't hold a line break.
