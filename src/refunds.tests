import ./appeals { Drawn }
import ./books { Reply }
import ./mistakes { Problem }
import ./samples { closed_parish, finished_parish, parish }
import ./settlement { settle }

fn refund_for(donor: Str) -> Reply { Reply { donor, choice: :refund } }

fn paid(gift: Str, amount: Money) -> RefundPaid { RefundPaid { gift, amount } }

test "a refund that was paid stands as more replies come in" {
  expect list(settle(parish(), [refund_for("Bo"), refund_for("Cy")]), [paid("G2", 750)]) == [
    Refund { gift: "G2", donor: "Bo", amount: 750, is_paid: true },
    Refund { gift: "G3", donor: "Cy", amount: 450, is_paid: false },
    Refund { gift: "G4", donor: "Cy", amount: 150, is_paid: false },
    Refund { gift: "G5", donor: "Trust", amount: 1200, is_paid: false },
  ]
}

test "books that would give a later donor less, or more, than an earlier one are refused" {
  (bill, refund): (Money, Money) = each((2000, 500), (400, 900))
  var books = parish()
  books.bills[1].amount = bill
  expect list(settle(books, [refund_for("Bo"), refund_for("Cy")]), [
    paid("G2", 750),
  ]) fails Mistake { kind: :refunded, position: 0, problem: :refund_changed(refund) }
}

test "a refund is paid once, for a real gift" {
  settled = settle(parish(), [])
  expect list(settled, [paid("G9", 1)]) fails Mistake { problem: :unknown_gift("G9"), .. }
  expect list(settled, [paid("G5", 1200), paid("G5", 1200)]) fails Mistake {
    kind: :refunded,
    position: 1,
    problem: :repeated_name("G5"),
  }
}

test "refunds that are paid as each donor replies come to just what's returned in the end" (
  drawn: Drawn,
) {
  var replies = List<Reply>(), records = List<RefundPaid>()
  for _, own in drawn.early_replies().group_by(reply => reply.donor) {
    replies.extend(own)
    for refund in list(settle(drawn.open_books(), replies), records) {
      if refund.donor == own[0].donor { records.push(paid(refund.gift, refund.amount)) }
    }
  }

  // What's left was promised by a wording, to donors who never replied.
  settled = drawn.settled_open()
  unpaid = list(settled, records).filter(refund => not refund.is_paid)
  expect not unpaid.any(refund => replies.any(reply => reply.donor == refund.donor))
  expect records.sum(record => record.amount) + unpaid.sum(refund => refund.amount)
    == settled.gifts.sum(outcome => outcome.returned())
}

test "a paid refund is refused if its donor changes their mind, or if it's out by a cent" {
  reply = Reply { donor: "Bo", choice: :transfer("roof") }
  replies: List<Reply> = each([], [reply], [reply, refund_for("Bo")])
  expect list(settle(parish(), replies), [paid("G2", 750)]) fails Mistake {
    problem: :refund_changed(0),
    ..,
  }

  expect list(settle(parish(), replies), [paid("G5", each(1199.99, 1200.01))]) fails Mistake {
    problem: :refund_changed(1200),
    ..,
  }
}

fn paid_finally(gift: Str, amount: Money) -> RefundPaid {
  RefundPaid { gift, amount, account: :final }
}

test "a final refund is listed after the first ones, with its own record" {
  expect list(settle(finished_parish(), [refund_for("Ann")]), [
    paid_finally("G1", 750),
    paid("G8", 0),
  ])
    == [
      Refund { gift: "G5", donor: "Trust", amount: 1200, is_paid: false },
      Refund { gift: "G1", donor: "Ann", amount: 750, is_paid: true, account: :final },
      Refund { gift: "G8", donor: "Ann", amount: 50, is_paid: false, account: :final },
    ]
}

test "a record is checked against its own account" {
  (record, problem): (RefundPaid, Problem) = each(
    (paid("G1", 750), :matches_final_refund),
    (paid("G1", 750.01), :refund_changed(0)),
    (paid_finally("G5", 1200), :refund_changed(0)),
    (paid_finally("G1", 750.01), :refund_changed(750)),
    (paid_finally("G8", 50), :repeated_name("G8")),
    (paid_finally("G9", 50), :unknown_gift("G9")),
  )
  expect list(settle(finished_parish(), [refund_for("Ann")]), [
    paid_finally("G8", 50),
    record,
  ]) fails Mistake { kind: :refunded, position: 1, problem: problem }
}

test "no final refund is recorded before the appeal is finished" {
  expect list(settle(each(parish(), closed_parish()), []), [paid_finally("G1", 0)]) fails Mistake {
    kind: :refunded,
    position: 0,
    problem: :not_finished,
  }
}
