# Notes

## Rules that must always hold
1. Each gift's spent, returned, transferred and held parts add up to the gift, to the cent, over
   both accounts.
2. My money moves to another purpose only if the wording that I gave under, or I, allowed it. Over
   both accounts, no more of it moves than was allowed. My reply about "all my gifts" never moves a
   later gift if I also gave before closing, unless it's a final reply.
3. Once the books are closed, my first refund is the same whenever I reply, whatever anyone else
   replies, and whatever later gifts and bills are entered. Once the appeal is finished, my final
   refund is the same whenever I reply, whatever anyone else replies. A pledge dated after closing
   changes nobody's refund or transfer, in either account.
4. My gift is charged only for what it could have paid for, and no bill is charged twice. In the
   final account, that goes by its wording, whatever the dates.
5. I never bear a larger fraction than someone whose gift could have taken my place, apart from
   rounding to a cent. That goes for the bills and for the remaining work, each by itself, among the
   gifts that came before the books were closed. It also goes for the final account, among the
   amounts that are carried into it.
6. Money that the remaining work needs, and may use, isn't given back. Each account judges that by
   its own needs.
7. I'm never asked for more than I pledged, or to pay it for work that was canceled. No reply takes
   my pledge back above what the recorded transfers reduced it to, but for an odd cent. Once the
   appeal is finished, I'm asked for nothing.
8. A recorded transfer is final. That money is never refunded or moved again, and one in the first
   account goes on counting against the pledges.
9. Finishing never changes what the first account returned, transferred or kept for my reply, even
   if the work ran over its cost.
10. My top-up moves no more than its purpose is short, and the rest of my unused money comes back to
    me. Because of rule 3, what's short leaves out all that other donors' replies transfer, in
    either account, even once it's recorded.
11. My pledges under a wording show as paid all that I've given under it since closing, up to what I
    pledged.

## Other rules
These are the rules that neither SPEC.md nor README.md gives.

### Sharing
- A gift that its donor divided among purposes is entered as several gifts.
- Where wordings overlap, the shares are evened out across them. So if general gifts have borne more
  for the roof, the kitchen's bills fall on its own gifts first.
- A gift can pay a bill from the day it arrived or later, and any bill if either has no date.
- Bills that no gift can pay fall on the parish. If their work goes ahead, pledges and gifts that
  came after those bills repay them. If it's canceled, they don't, in either account.
- When gifts can't cover every bill, or every purpose, each falls short by the same fraction, as
  nearly as the wordings allow.
- Odd cents go to the gifts with the largest remainders, and then to those that are listed first.
- A purpose's bills that the same gifts could have paid are rounded as one, and on a tie, the odd
  cent pays the purpose that's first by name. What a purpose needs can be out by up to a cent for
  each such group of bills.

### Replies
- A reply that names no gift covers all of its donor's gifts, except those that another reply of its
  kind, ordinary or final, names. So a final one covers even a gift that an ordinary reply names.
  Where README.md says that it doesn't cover a later gift, it disagrees with no reply about that
  gift, and there a gift of 0.00 counts as having given before closing.
- A split has to name its gift, unless its donor has just one up to the closing day.
- If final replies disagree, the money waits, and ordinary replies are still ignored.
- A reply from someone with no gift is refused. An anonymous gift's unused part waits, unless its
  wording transfers it.
- A donor may have a refund transferred instead, even if the wording promised it back.
- If a wording's transfer is to canceled work, the donor is asked instead.
- Money that waits because a split is to canceled work uses up the split's limit.
- A gift of 0.00 after the closing day isn't listed as waiting.

### Transfers and top-ups
- Only a top-up is limited to what its purpose needs. No transfer frees anyone else's reserved gift,
  even if a wording makes it. Any excess is that purpose's surplus, and isn't listed as waiting.
- A gift for several purposes makes way for a transfer to one of them, in both accounts. If 100 is
  given for the roof and the ramp, each has bills of 100, and 100 is transferred to the roof, the
  finished report shows the gift as paying for the ramp.
- Where gifts or pledges for several purposes spread a shortfall over them, each top-up moves only
  its own purpose's part, as that would be with all of its donor's top-ups in that account refunded.
  The rest is then spread again, so that purpose can still show a shortfall. If a gift for the roof
  and the ramp leaves each 50 short, Ann's top-ups to the two move 50 each, although with just one
  of them refunded, Purposes would show 25.
- A refusal suggests a split only if a top-up decided that gift's money, in the record's account. If
  the row matches the gift's final refund or transfer, it only suggests `final`, even for a top-up
  or a repeated row.

### Pledges
- Those who pledged are let off before those who paid, so money that the work needs is never
  refunded on the strength of a promise.
- A pledge is only ever reduced, and never moved. A donor who wants to pledge to something else
  makes a new pledge, with its date.
- Transfers reduce the pledges up to the closing day, so what's due can change as replies come in.
  If a transfer that's still to make is undone, what it let off is due again. A further transfer can
  raise a pledge by an odd cent: if pledges of 600, 600 and 200 share 700.11, the last owes 100.01,
  and if they share 700.10, it owes 100.02.
- A first-account transfer can shift Paid from one of a donor's pledges under a wording to another,
  even after finishing. A final transfer never does.
- A later gift shows as paying a pledge even if that work is canceled, the gift is then refunded, or
  the gift has the earlier date.
