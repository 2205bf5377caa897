import ./samples { parish }

fn parts(outcome: GiftOutcome) -> (Money, Money, Money, Money) {
  (outcome.spent, outcome.returned(), outcome.transferred(), outcome.held())
}

test "the canceled kitchen is settled" {
  replies = [
    Reply { donor: "Bo", choice: :refund },
    Reply { donor: "Cy", choice: :split("ramp", 400), gift: "G3" },
  ]
  expect settle(parish(), replies).gifts.map(parts) == [
    (4500, 0, 0, 1500),
    (250, 750, 0, 0),
    (150, 50, 400, 0),
    (50, 0, 0, 150),
    (400, 1200, 0, 0),
    (100, 0, 300, 0),
    (50, 0, 0, 150),
  ]
}

test "books that come to the largest total are settled, and a cent more is refused" {
  var books = parish()
  books.gifts[0].amount = money.from_cents(Int.max_value()) - 25300
  expect settle(books, []).gifts.sum(outcome => outcome.spent + outcome.reserved) == 11500

  books.gifts[0].amount += 0.01
  expect settle(books, []) fails Mistake { problem: :total_too_large, .. }
}

test "nothing is settled from books with a mistake" {
  expect settle(parish(), [Reply { donor: "Zed", choice: :refund }]) fails Mistake {
    kind: :reply,
    position: 0,
    ..,
  }
}
