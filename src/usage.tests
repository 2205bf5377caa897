import time
import ./samples { gift, parish }

fn parts(books: Books) -> List<(Money, Money, Money)> {
  work_out(books).gifts.map(part => (part.spent, part.reserved, part.unused))
}

fn march(day: Int) -> time.Date {
  time.Date.of(2026, 3, day) else panic("that's a day in March")
}

test "the kitchen's gifts share its bill, and the general gift stays with the work" {
  expect parts(parish()) == [
    (4500, 1500, 0),
    (250, 0, 750),
    (150, 0, 450),
    (50, 0, 150),
    (400, 0, 1200),
    (100, 0, 300),
    (50, 0, 150),
  ]
  expect work_out(parish()).purposes.map(purpose => purpose.needed) == [4500, 1500, 0, 0]
}

test "work that shrinks frees the same fraction of each gift" {
  var books = parish()
  books.gifts = [gift("A", "Ann", 15000, "leaflet"), gift("B", "Bo", 5000, "leaflet")]
  expect parts(books) == [(4125, 4500, 6375), (1375, 1500, 2125)]
}

test "a general gift shares the canceled work's bill" {
  var books = parish()
  books.gifts = [gift("A", "Ann", 3000, "leaflet"), gift("B", "Bo", 1000, "kitchen card")]
  books.bills = [Bill { purpose: "kitchen", amount: 1000 }]
  expect parts(books) == [(750, 2250, 0), (250, 0, 750)]
}

test "a gift can pay a bill from the day that it arrives, or one with no date" {
  var books = parish()
  books.gifts = [
    Gift { ..gift("A", "Ann", 100, "kitchen card"), received: march(11) },
    Gift { ..gift("B", "Bo", 100, "kitchen card"), received: march(10) },
    gift("C", "Cy", 100, "kitchen card"),
  ]
  books.bills = [Bill { purpose: "kitchen", amount: 60, paid: march(10) }]
  expect parts(books) == [(0, 0, 100), (30, 0, 70), (30, 0, 70)]

  books.bills[0].paid = none
  expect parts(books) == [(20, 0, 80), (20, 0, 80), (20, 0, 80)]
}

test "a bill that no gift could pay is still needed only if its work goes ahead" {
  var books = parish()
  books.gifts = [Gift { ..gift("A", "Ann", 12000, "leaflet"), received: march(20) }]
  for edit bill in books.bills { bill.paid = march(1) }
  expect parts(books) == [(0, 10500, 1500)]
}

test "spending beyond a purpose's gifts isn't charged to other gifts" {
  var books = parish()
  books.gifts = [gift("A", "Ann", 100, "leaflet"), gift("B", "Bo", 5000, "kitchen card")]
  expect parts(books) == [(100, 0, 0), (1000, 0, 4000)]
  expect work_out(books).purposes[0] == PurposeUsage { spent_from_gifts: 100, needed: 8900 }
}

test "odd cents don't pile up on the purpose whose bills are listed first" {
  var books = parish()
  books.wordings.push(Wording { name: "roof card", purposes: ["roof"] })
  books.gifts = [
    Gift { ..gift("A", "Ann", 1001, "leaflet"), received: march(1) },
    Gift { ..gift("B", "Bo", 20000, "roof card"), received: march(31) },
  ]
  books.bills = []
  purposes: List<Text> = each(["roof", "kitchen"], ["kitchen", "roof"])
  for purpose in purposes {
    for at in 0..100 {
      books.bills.push(Bill { purpose, amount: 50, paid: march(2 + at / 4) })
    }
  }

  // Ann pays 500.50 of each purpose's bills, so the roof needs the other 8,499.50 from Bo.
  expect parts(books) == [(1001, 0, 0), (0, 8499.50, 11500.50)]
}

// This is why the books have to be closed before anything is paid.
test "remaining work is shared over what's left of the gifts, so billing it can change them" {
  var books = parish()
  books.purposes[0].plan = :going_ahead(1250)
  books.wordings.push(Wording { name: "roof card", purposes: ["roof"] })
  books.gifts = [
    Gift { ..gift("A", "Ann", 1000, "roof card"), received: march(1) },
    Gift { ..gift("B", "Bo", 1000, "roof card"), received: march(3) },
  ]
  books.bills = [Bill { purpose: "roof", amount: 500, paid: march(2) }]
  expect parts(books) == [(500, 250, 250), (0, 500, 500)]

  books.bills.push(Bill { purpose: "roof", amount: 750, paid: march(4) })
  expect parts(books) == [(625, 0, 375), (625, 0, 375)]
}
