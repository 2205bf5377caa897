# Roof Appeal Scaled Back

This program works out what donors can reclaim when a parish project shrinks or is abandoned after
some of their money has been spent. The treasurer enters the gifts, the bills and the donors'
replies in a sheet, and gets a report of what to refund, what to transfer and what has to wait. It's
a library, with a small command that drives it.

## A first sheet

A parish raised money for a roof and a kitchen, and canceled the kitchen after paying 250 to its
architect. Each gift was given under a *wording*, which says what it may pay for. Both wordings here
say to ask the donor about unused money. Ann has replied that 300 may go to the roof, and that she'd
like the rest back. Save this as appeal.csv:

```csv
purpose,roof,1000
purpose,kitchen,canceled
wording,roof card,roof,ask
wording,kitchen card,kitchen,ask
gift,G1,Ann,600,kitchen card,2026-03-01
gift,G2,Bo,400,kitchen card,2026-03-01
gift,G3,Cy,700,roof card,2026-03-01
bill,kitchen,250,2026-05-01
closed,2026-06-30
reply,Ann,G1,split,roof,300
```

Then build the command in this folder, and run it:

    stet build
    tmp/main appeal.csv

It prints this report:

```text
Gifts
Gift   Donor    Amount   Spent  Returned  Transferred      Held
G1     Ann      600.00  150.00    150.00       300.00      0.00
G2     Bo       400.00  100.00      0.00         0.00    300.00
G3     Cy       700.00    0.00      0.00         0.00    700.00
Total         1,700.00  250.00    150.00       300.00  1,000.00

Refunds
Gift  Donor  Amount  Status
G1    Ann    150.00  to pay

Transfers
Gift  Donor  Amount  To    Status   Why
G1    Ann    300.00  roof  to make  the donor allows it

Waiting for a decision
Gift  Donor  Amount  Why
G2    Bo     300.00  the donor hasn't replied

Pledges: none

Purposes
Purpose      Cost   Bills  Paid by gifts  Transfers in  Shortfall  Surplus
roof     1,000.00    0.00           0.00        300.00       0.00     0.00
kitchen  canceled  250.00         250.00          0.00       0.00     0.00

Bills after closing: none
```

Ann and Bo share the architect's bill, so a quarter of each of their gifts is spent. The treasurer
should refund 150 to Ann and move 300 to the roof. Bo's other 300 waits for his reply, and Cy's gift
is held because the roof needs it.

## How the money is shared

1. **Spending is shared** among the gifts that could have paid for it. Each bears the same fraction
   of itself, as nearly as the wordings and dates allow.
2. **What the remaining work needs is reserved** from what's left of the gifts, in the same way.
3. **The rest is unused.** The wording or the donor decides whether it's returned or transferred,
   and until then it waits. A gift's *held* part is what's reserved plus what waits.
4. **Pledges are reduced** to what the work still needs after that.

Once the books are closed, all of that is worked out from the entries up to the closing day.
That's the *first account*. When the appeal is finished, a *final account* shares the last bills
among the reserved money and the later gifts, and what's left of those is unused too.

NOTES.md has the rules that must always hold, and the finer ones that this page leaves out.

## The command

The command reads the sheet that you name, or standard input if you name none. Its report has each
gift's parts, the refunds, transfers, money that waits and reduced pledges, totals for each purpose,
and any bills after closing. [examples/kitchen.csv](examples/kitchen.csv) is a fuller sheet, and
[examples/kitchen.txt](examples/kitchen.txt) is its report.

It exits with 1 for a mistake in the sheet, and names the line. It exits with 2 if it can't read the
sheet, and 3 if it can't write the report.

The sheet is a CSV file, with rows in any order. A row that begins with `#` is a comment.

| Row | Meaning |
|-|-|
| `purpose,roof,9000` | The work is going ahead. This is its whole cost now, so it can't be less than its bills up to the closing day. |
| `purpose,kitchen,canceled` | The work is canceled. Enter any fees for canceling as bills. |
| `purpose,general,fund` | This fund is outside the appeal, and can receive transfers. |
| `wording,leaflet,roof;ramp,ask` | A gift may pay for any of these. The donor decides about unused money. |
| `wording,grant,kitchen,refund` | Unused money is promised back, with no reply needed. |
| `wording,supper,kitchen,transfer,general` | Unused money goes there, whatever the donor replies. |
| `gift,G1,Ann,600.50,leaflet,2026-03-01` | This money has been received. The date is optional in open books. Leave the donor blank if they aren't known. |
| `bill,roof,4500,2026-05-01` | This money has been spent. Open books may leave out the date, and then gifts that came later share it too. |
| `pledge,Ed,5000,leaflet,2026-03-01` | This money is still to come. Give the date if it's after closing. Enter what has been paid as a gift, and after closing, leave this row as it is. |
| `reply,Ann,,refund` | Refund the unused part. A reply is about all of its donor's gifts, unless you name one in the blank cell. |
| `reply,Ann,,transfer,roof` | Move the unused part. |
| `reply,Ann,G1,split,ramp,400` | Move up to 400, and refund the rest. |
| `reply,Ann,G1,topup,roof` | Move as much as the roof is short, and refund the rest. It has to name its gift, and can't be to a fund. |
| `refunded,G1,200.50` | This gift's refund has been paid. |
| `transferred,G1,400,ramp` | This gift's transfer has been made. |
| `closed,2026-06-30` | The books are closed at the end of this day. There can be only one such row. |
| `finished,2027-03-31` | The last gift and bill are in, and no gift, bill or pledge is dated after this day. It can't be repeated, in open books, or before the closing day. |
| `final,reply,Ann,,refund` | In a finished appeal, a `reply`, `refunded` or `transferred` row may begin with `final`. It's then only about the final account. |

**Close the books before you pay or move anything.** In open books, even a bill that the cost
allowed for can alter the shares, so that late repliers get more or less than early ones did. An
open sheet with a `refunded` or `transferred` row is still settled, but warns on standard error.

In closed books, every gift and bill needs a date. Go on entering them as they come, since later
ones change nobody's share and no purpose's figures until the appeal is finished. Until then, all of
a later gift is held. It counts toward its donor's pledges under the same wording, in the sheet's
order, and moves what's due on them to the Paid column. What's left of it then moves their released
parts there, in the same order. Later bills have their own list, and may take a purpose past its
cost.

A pledge that's dated after the closing day changes no gift's figures, nothing in Purposes, and no
other pledge's share of the work. All of it is due, or it's released if all of its wording's
purposes are canceled. Later gifts pay it, and finishing releases the rest, as with any pledge.

If a donor changes their mind, replace their reply, since money waits while two replies disagree.
Record each transfer as you make it, and before you tell anyone that it has reduced their pledge. A
record permits nothing and changes no figure, but a sheet that would undo it is refused.

## From closing to finishing

    cat examples/kitchen.csv examples/ending.csv | tmp/main

1. **Close the books.** In [examples/kitchen.csv](examples/kitchen.csv) that's on 30 June. The
   kitchen's donors can be paid, 1,500 of Ann's gift is reserved, and 4,100 is due on Ed's pledge.
2. **Go on entering gifts and bills.** Ann gives 100 more. In
   [examples/ending.csv](examples/ending.csv), Ed pays 4,000, which leaves 100 due, and the later
   bills reach 4,200.
3. **Finish** with `finished,2027-03-31`. Ann's 1,500 and 100 and Ed's 4,000 are carried into the
   final account, and each bears three quarters of itself. Ed's last 100 is released.
4. **Settle what's left.** Ann asks for a refund, but `final,reply,Ann,G8,transfer,general` lets the
   25 from her second gift go to the fund. `final,refunded,G1,375` records her payment. Ed's 1,000
   waits for his reply.

That prints [examples/ending.txt](examples/ending.txt). Gifts and Purposes count both accounts.
Refunds, Transfers and Waiting for a decision keep to the first, and the final account's three lists
come last.

Work that went ahead needs all of its bills, less what gifts paid in the first account, whatever its
planned cost. That's shared by wording, whatever the dates. Transfers then pay what gifts left
unpaid, and any excess is a surplus, as the ramp's 400 is. The shortfall is what falls on the
parish, including later bills for canceled work. An overrun never touches what the first account
returned, transferred or kept for a reply.

An ordinary reply serves both accounts, unless a final reply covers the gift. A split's limit is for
both together, starting with the first. A final split has to name its gift, and has its own limit.
Ordinary records are of the first account. If one is refused and it matches its gift's final refund
or transfer, the message says to begin it with `final`.

If a donor gave up to the closing day, their ordinary transfer or split that names no gift doesn't
cover their later gifts. If they have only later gifts, such a transfer covers them all, and such a
split is a mistake.

## Top-ups

A donor may write, "Put mine toward the roof if it's needed, and send me back the rest." Enter that
as `reply,Ann,G1,topup,roof`. If 800 of G1 is unused and the roof is 300 short, 300 is transferred
and 500 is refunded. Those are listed and recorded as a split's are. If nothing is short, or the
work is canceled, it's all refunded. A wording's transfer still overrides it.

What's short is the Shortfall that Purposes would show if the donor's top-ups were refunded, **and
no other donor had replied.** So pledges count first, unless they're dated after closing, and so do
the transfers that wordings make and the donor's own. Other donors' replies don't, since nobody's
refund may depend on who replied first.

If Ann and Bo each top up a roof that's 300 short, each moves up to 300, and the excess reduces
pledges or is a surplus. One donor's top-ups to a purpose share its shortfall, in the order of the
gifts. Enter all of a donor's replies before you pay them, since one can change another's top-up.

If a donor's next reply does change a top-up that you've paid, the sheet is refused. Keep the new
reply, and **replace the paid top-up with a split of the amount that was moved,** as in
`reply,Ann,G1,split,roof,300`. That split has nothing left for the final account, so if the top-up
should still serve it, add `final,reply,Ann,G1,topup,roof` once the appeal is finished. For a top-up
that was paid from the final account, enter the split as a final reply, and keep any ordinary one.

A top-up serves both accounts, and may begin with `final`. The first account goes by the shortfall
before finishing. The final account goes by the finished shortfall, which counts what the donor's
gifts moved in the first.

## The library

src/books.stet has what you enter, and `settle` in src/settlement.stet does the work. It fails with
a `Mistake` that names the entry at fault. Set the books' `closed` to close them, and `finished` to
finish the appeal. A gift's `fate` is then the first account's, its `final_fate` is the final
account's, and its other figures cover both. `first_account` gives the first by itself. A pledge's
date is `made`, and its outcome's `asked` is what was due before any later gift paid it.

`transfers.list` lists the transfers, and checks those that have been made, and `refunds.list` does
the same for refunds. Call both before you pay anything, since `settle` doesn't see the records.
Each item and record has an `account`, and a reply has `is_final`. A top-up is the choice
`:top_up("roof")`. None of these functions reads or writes anything. From a file in src/:

```stet
import ./books { Bill, Books, Gift, Purpose, Reply, Wording }
import ./settlement { settle }

test "Ann reclaims what the architect didn't get" {
  books = Books {
    purposes: [Purpose { name: "kitchen", plan: :canceled }],
    wordings: [Wording { name: "card", purposes: ["kitchen"] }],
    gifts: [
      Gift { id: "G1", donor: "Ann", amount: 600, wording: "card" },
      Gift { id: "G2", donor: "Bo", amount: 400, wording: "card" },
    ],
    bills: [Bill { purpose: "kitchen", amount: 250 }],
  }

  settled = settle(books, [Reply { donor: "Ann", choice: :refund }])
  expect settled.gifts[0].returned() == 450
  expect settled.gifts[1].held() == 300
}
```

## Limits

**What the program can't notice**
- Backdating or editing an entry, or moving the closing day, can still change the shares in closed
  books. That includes changing a cost. It's noticed only if a recorded refund or transfer no longer
  matches, and then the sheet is refused.
- The same goes for a finished appeal, where adding an entry can change the final shares too. So
  finish only when everything is in, and record each final payment.
- Sorting the gifts or the purposes can move an odd cent.
- Nothing can notice a refund or a transfer that was made and never recorded.
- A bill that's dated before every gift, as by a mistyped year, is charged to no gift when the bills
  are shared. One that's entered twice counts twice.
- An undated pledge counts as made before closing, so entering one afterward can change a top-up.
- Replies have no dates, so nothing can tell which gifts a donor had made when they wrote. Name the
  gift when in doubt.
- Names have to match exactly, and two donors with the same name are one donor. A reply covers every
  gift under its name, so tell them apart, as in "J Smith (Mill Lane)".

**What it doesn't allow for**
- A fee for canceling that's dated after closing falls on the parish, so wait for it before closing.
- Work can't be canceled once a transfer to it is recorded. Finishing frees its reserved gifts, and
  the unneeded transfer stays as surplus.
- In the first account, a top-up ignores later gifts.
- Each line of the sheet is one row, so a cell can't hold a line break.
- The library isn't a package, so another project copies its files.

**Size and speed**
- All the amounts together can't exceed 92,233,720,368,547,758.07.
- 10,000 dated gifts with 500 bills for three purposes take about half a second. With 1,000 bills,
  eight purposes and two dozen overlapping wordings, they can take half a minute.
- Thousands of bills are much faster when they're listed oldest first.
- A finished appeal of 20,000 gifts, half of them later ones, with 15,000 replies takes under a
  second. With a top-up for every gift it takes about three, or a minute if they're all from one
  donor.

## What's proved, and what's tested

What's *proved* has been checked by the compiler for every possible appeal. What's only *tested* has
been tried on examples, and on many appeals that were made up at random.

**For the treasurer,** these are proved whenever the program works out an answer:
- Every cent of a gift is accounted for, as spent, returned, transferred or held.
- A gift is charged only for bills that it could have paid. In each account, no larger a fraction
  of it goes on them than of another gift that could have taken its place, apart from rounding.
- Money moves to another purpose only if its wording or its donor allows that.
- What other donors reply, and who replies first, never changes a donor's refund.
- Gifts, bills and pledges that are dated after closing never change a refund or a transfer in the
  first account, and nor does finishing.
- Nobody is asked for more than they pledged, and nothing is asked for once the appeal is finished.
- Each refund and transfer is listed once. If one that you've recorded no longer matches, the
  entries are refused.

These are only tested: reading your sheet, printing the report, who gets an odd cent, how far
pledges fall, each purpose's shortfall and surplus, and the advice in a refusal. So is how much the
gifts count as paying for each purpose when they can't cover every bill, and that the program always
reaches an answer. Nothing can check that the sheet itself is true, so read [Limits](#limits) too.

### The details

The proofs are about `settle`, `refunds.list` and `transfers.list`, for any entries, and cover every
call that returns. They begin after the sheet is read, and end before the report is printed.

**Proved of the entries** (src/terms/soundness.stet)
- `settle` refuses them exactly when they have a mistake, such as an unknown or repeated name, a
  missing date in closed books, a date after the last day, a final reply before finishing, a top-up
  that names no gift or is to a fund, or a cost that's less than its bills up to the closing day. It
  refuses nothing else.
- Every reply that it accepts covers at least one gift, unless another reply takes its place
  (src/promises/donors.stet).

**Proved of closed books,** until the appeal is finished (src/terms/closing.stet,
src/terms/payments.stet and src/promises/donors.stet)
- Later gifts and bills don't change what any other gift has spent, returned, transferred or held.
- Later pledges change no gift's or purpose's figures, even after finishing, and no other pledge's
  share of the work. All of one is asked for, or none if all of its wording's work is canceled.
- All of a later gift waits. None of it is spent, reserved, returned or transferred.
- The list of later bills has just those after the closing day, in order.
- Later gifts pay their donor's pledges under the same wording, in order, up to what's due on each,
  and then in order up to what's released of each. A pledge's released, paid and due parts add up to
  it.
- A donor's pledges under a wording show as paid all that they've given under it since closing, up
  to what they pledged. That holds after finishing too.

The next two lists are of the first account, so they count only ordinary replies, and the gifts,
bills and pledges up to the closing day. In open books, that's all of them.

**Proved of the shares** (src/terms/first_account.stet, src/terms/charges.stet and
src/fairness.stet)
- Each gift's spent, returned, transferred and held parts add up to the gift.
- Gifts are charged only for bills that their wordings and dates allow, and no bill is charged
  twice. No bill is left to the parish while a gift could have paid it.
- Gifts are reserved only for work that their wordings name and that's going ahead, and for no more
  than it needs. No part of a gift is unused while work that it may pay for needs more than has been
  reserved.
- What a purpose needs is its cost, less what gifts have paid of its bills. So a gift can be
  reserved to repay the parish for a bill from before it came.
- No gift bears a larger fraction of the bills than one that could have taken its place, apart from
  rounding each share to a cent. The same holds for what's reserved from the rest of each gift.
  It doesn't hold for the two together, so an earlier gift can bear more in all.
- Nobody is asked for more than they pledged. Pledges are due only for work that their wordings name
  and that's going ahead, and for no more than it needed before anything was reserved or moved.

When gifts can't cover every bill, it's only tested how much they count as paying for each purpose,
though it's proved to be no more than its bills. That figure decides what the purpose needs, so the
rules about needs rest on it, in both accounts.

**Proved of the unused part** (src/terms/consent.stet and src/promises/donors.stet)
- It's transferred only where the wording says, or where the donor says and by no more than their
  limit. A general reply doesn't count where one about the gift takes its place, and nor do replies
  that disagree. Nothing is transferred to canceled work.
- A wording's transfer is made in full, whatever the replies, unless it's to canceled work.
- Otherwise a donor gets the refund, transfer or split that they chose, except that money they send
  to canceled work waits. They get back all that a top-up doesn't move. A known donor who hasn't
  replied gets all of a refund that the wording promised. Nothing else is returned.
- A gift's outcome doesn't depend on the order of the replies, or on anything that other donors
  reply. Replies have no dates.
- Money that waits for a reply is all refunded when the donor asks, as long as nothing in the books
  has changed but later gifts, bills and pledges.

**Proved of a finished appeal** (src/terms/final_account.stet, src/terms/consent.stet and
src/promises/donors.stet)
- What the first account returned, transferred or kept for a reply is as it was, whatever the later
  bills and the final replies are.
- Each gift's parts add up over both accounts, and nothing is still reserved.
- Reserved money and later gifts share what's still unpaid of the bills for work that went ahead.
  Each is charged only as its wording allows, and no bill is charged twice. None is unused while a
  bill that it may pay is short. None bears a larger fraction than one that could have taken its
  place, apart from rounding.
- What's left of them is returned, is transferred or waits, by the first three rules under "Proved
  of the unused part". A final reply that covers a gift takes the place of the ordinary ones. An
  ordinary split that names no gift doesn't cover a later one, and nor does such a transfer if its
  donor gave before closing.
- If a donor gave before closing, a later gift of theirs moves only by its wording, by a reply that
  names it, or by a final reply.
- An ordinary split moves no more than its limit in both accounts together.
- A gift's outcome doesn't depend on the order of the replies, or on anything that other donors
  reply.
- Finishing releases all that's still due on each pledge, and doesn't change its Paid figure.
- Each purpose counts all of its bills and transfers. For all but funds, Bills = Paid by gifts +
  Transfers in - Surplus + Shortfall. How the bills divide among those is only checked and tested.

**Proved of a top-up,** in each account (src/promises/top_ups.stet)
- It moves as much of the unused part as its purpose is short, and the rest is returned, unless the
  wording transfers the money. Canceled work is never short.
- "Short" is the Shortfall that Purposes would show if no other donor had replied, and this donor's
  top-ups in that account were refunded. So a top-up can move more than the real report leaves
  short.
- One donor's top-ups to a purpose share that Shortfall, in the order of the gifts.

It's only tested that the Shortfall itself is right, and that the final account never takes a top-up
for a plain refund.

**Proved of the lists of refunds and transfers,** in each account (src/refunds.stet,
src/transfers.stet and src/promises/donors.stet)
- They have each refund and transfer once, just as it was settled, and nothing else. Each is marked
  as paid or made exactly when it has been recorded.
- A record is refused exactly when it's repeated, doesn't match its gift's refund or transfer, or is
  final before the appeal is finished. So while a transfer's record is accepted, that money isn't
  spent, returned, held or moved elsewhere.
- Each purpose is credited with just what's transferred to it. That this keeps the pledges down is
  only tested.

**Checked on every call,** which panics if it's false
- What the purposes are said to have had from gifts adds up to what the gifts spent.
- No amount is negative, and no sum overflows.

**Only tested,** mostly on generated appeals
- That sound entries never cause a panic or run forever, even near the largest total.
- Who gets the odd cents, and which bills go unpaid when gifts can't cover them all. Both are
  compared with a slow model, to the cent.
- That nobody's share depends on the order of the bills, or on whether one is entered in parts.
- How far pledges fall once gifts and transfers are counted, that they fall evenly, and that none is
  released while its work is short.
- That until the appeal is finished, later gifts and bills change no purpose's figures, and no
  pledge's share of the work.
- That whatever is replied later, the pledges come to no more than the recorded transfers left them,
  and none is more than a cent higher.
- That before finishing, one donor's top-ups add to no surplus and reduce no pledge.
- Each purpose's shortfall and surplus, the reason that's given for money that waits, and which
  mistake is named.
- When a refusal suggests a split or `final`, and that following it makes the record stand.
- Reading the sheet, printing the report, and the command that joins them to the library and warns
  of open books.

## Finding your way around the code

Start with `settle` and `first_account` in src/settlement.stet, which call the other steps in order.

| Where | What's there |
|-|-|
| src/ | This is the code that runs, with each module's tests beside it. Only fairness.stet and subsets.stet never run, since they're the terms for the sharing's claims. |
| src/terms/ | These are the terms in which the other claims are written. first_account.stet and final_account.stet sum up what each account promises. |
| src/promises/ | These are further promises to donors, such as those that compare two settlements. |
| src/proofs/ and src/promises/proofs/ | These are lemmas, and facts that only other proofs need. |
| src/reports/ | These tests compare whole reports, by subject. The generated appeals that other tests use are in src/appeals.tests. |
| test/ | These scripts run the built command, on the examples and on very large appeals. |

To check a change, run `stet prove --thorough` and then `stet test --thorough --scripts`.
