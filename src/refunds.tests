import ./books { Reply }
import ./samples { parish }
import ./settlement { settle }

fn refund_for(donor: Str) -> Reply { Reply { donor, choice: :refund } }

fn paid(gift: Str, amount: Money) -> RefundPaid { RefundPaid { gift, amount } }

test "a refund that was paid stands as more replies come in" {
  expect list(settle(parish(), [refund_for("Bo"), refund_for("Cy")]), [paid("G2", 750)]) == [
    Refund { gift: "G2", donor: "Bo", amount: 750, is_paid: true },
    Refund { gift: "G3", donor: "Cy", amount: 450, is_paid: false },
    Refund { gift: "G4", donor: "Cy", amount: 150, is_paid: false },
    Refund { gift: "G5", donor: "Trust", amount: 1200, is_paid: false },
  ]
}

test "books that would give a later donor less, or more, than an earlier one are refused" {
  (bill, refund): (Money, Money) = each((2000, 500), (400, 900))
  var books = parish()
  books.bills[1].amount = bill
  expect list(settle(books, [refund_for("Bo"), refund_for("Cy")]), [
    paid("G2", 750),
  ]) fails Mistake { kind: :refunded, position: 0, problem: :refund_changed(refund) }
}

test "a refund is paid once, for a real gift" {
  settled = settle(parish(), [])
  expect list(settled, [paid("G9", 1)]) fails Mistake { problem: :unknown_gift("G9"), .. }
  expect list(settled, [paid("G5", 1200), paid("G5", 1200)]) fails Mistake {
    kind: :refunded,
    position: 1,
    problem: :repeated_name("G5"),
  }
}
