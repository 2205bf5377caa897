# Roof Appeal Scaled Back

A library that works out what donors can reclaim when a parish project shrinks or is abandoned after
some of their money has been spent, and a small command that drives it.

1. **Spending is shared** among the gifts that could have paid for it. Each bears the same fraction
   of itself, as nearly as the wordings and dates allow.
2. **What the remaining work needs is reserved** from what's left of the gifts, in the same way.
3. **The rest is unused.** The wording or the donor decides whether it's returned or transferred,
   and until then it waits. A gift's *held* part is what's reserved plus what waits.
4. **Pledges are reduced** to what the work still needs after that.

NOTES.md has the choices that were made where the spec is silent.

## The command

    stet build
    tmp/main examples/kitchen.csv

That prints [examples/kitchen.txt](examples/kitchen.txt): each gift's parts, the refunds, transfers,
money that waits and reduced pledges, and totals for each purpose. With no file, it reads standard
input. It exits with 1 for a mistake in the sheet, and names the line. It exits with 2 if it can't
read the sheet, and 3 if it can't write the report.

The sheet is a CSV file, with rows in any order. A row that begins with `#` is a comment.

| Row | Meaning |
|-|-|
| `purpose,roof,9000` | It's going ahead. This is its whole cost now, including the bills so far. |
| `purpose,kitchen,canceled` | It's canceled. Enter any fees for canceling as bills. |
| `purpose,general,fund` | A fund outside the appeal, which can receive transfers. |
| `wording,leaflet,roof;ramp,ask` | A gift may pay for any of these. The donor decides about unused money. |
| `wording,grant,kitchen,refund` | Unused money is promised back, with no reply needed. |
| `wording,supper,kitchen,transfer,general` | Unused money goes there, whatever the donor replies. |
| `gift,G1,Ann,600.50,leaflet,2026-03-01` | The date is optional. Leave the donor blank if they aren't known. |
| `bill,roof,4500,2026-05-01` | Money spent. With no date, gifts that came later share it too. |
| `pledge,Ed,5000,leaflet` | Money still to come. Enter what has been paid as a gift. |
| `reply,Ann,,refund` | A reply about all of a donor's gifts, or name one in the blank cell. |
| `reply,Ann,,transfer,roof` | Move the unused part. |
| `reply,Ann,G1,split,ramp,400` | Move up to 400, and refund the rest. |
| `refunded,G1,200.50` | This gift's refund has been paid. |

**Once you start paying refunds, add only `reply` and `refunded` rows.** Other changes can alter the
shares, so that late repliers get more or less than early ones did. If a refund that you've recorded
no longer matches, the sheet is refused. If a donor changes their mind, replace their reply, since
money waits while two replies disagree.

## The library

src/books.stet has what you enter, and `settle` in src/settlement.stet does the work. It fails with
a `Mistake` that names the entry at fault. `refunds.list` lists the refunds, and checks those that
have been paid. None of them reads or writes anything. From a file in src/:

```stet
import ./books { Bill, Books, Gift, Purpose, Reply, Wording }
import ./settlement { settle }

test "Ann reclaims what the architect didn't get" {
  books = Books {
    purposes: [Purpose { name: "kitchen", plan: :canceled }],
    wordings: [Wording { name: "card", purposes: ["kitchen"] }],
    gifts: [
      Gift { id: "G1", donor: "Ann", amount: 600, wording: "card" },
      Gift { id: "G2", donor: "Bo", amount: 400, wording: "card" },
    ],
    bills: [Bill { purpose: "kitchen", amount: 250 }],
  }

  settled = settle(books, [Reply { donor: "Ann", choice: :refund }])
  expect settled.gifts[0].returned() == 450
  expect settled.gifts[1].held() == 300
}
```

10,000 dated gifts with 500 bills for three purposes take about half a second. With 1,000 bills,
eight purposes and two dozen overlapping wordings, they can take half a minute.

## What's proved, and what's tested

**Proved,** whenever `settle` gives an answer:
- Each gift's spent, returned, transferred and held parts add up to the gift.
- Money is transferred only to a purpose that the gift's wording or its own donor named for that,
  and by no more than the donor's limit.
- With the same books, a gift's outcome doesn't depend on the order of the replies, or on anything
  that other donors reply. Replies have no dates.
- With the same books, money that waits for a donor's reply is all refunded when they ask for it.
- No pledge goes up.

**Checked on every call:** no part of a gift or a pledge is negative.

**Only tested:**
- The size of each share, against a slow model, to the cent.
- On generated appeals: gifts are charged and reserved only for what their wordings allow, no bill
  is charged twice, nobody bears more than their share, nothing that the work needs is given back,
  and nothing is kept, moved or asked for on behalf of canceled work.
- That sound books are accepted and mistakes are refused, the check on refunds that were paid,
  reading the sheet, and printing the report.
