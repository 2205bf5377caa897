// Books for the other modules' tests.
import time
import ./books { Bill, Books, Gift, Pledge, Purpose, Wording }
import ./money { Money }

pub fn gift(id: Str, donor: Str, amount: Money, wording: Str) -> Gift {
  Gift { id, donor, amount, wording }
}

// The roof and the ramp go ahead, and the kitchen is canceled after a quarter of its money is
// spent.
pub fn parish() -> Books {
  Books {
    purposes: [
      Purpose { name: "roof", plan: :going_ahead(9000) },
      Purpose { name: "ramp", plan: :going_ahead(1500) },
      Purpose { name: "kitchen", plan: :canceled },
      Purpose { name: "general", plan: :other_fund },
    ],
    wordings: [
      Wording { name: "leaflet", purposes: ["roof", "ramp", "kitchen"] },
      Wording { name: "kitchen card", purposes: ["kitchen"] },
      Wording { name: "kitchen grant", purposes: ["kitchen"], if_unused: :refund },
      Wording { name: "supper", purposes: ["kitchen"], if_unused: :transfer("general") },
    ],
    gifts: [
      gift("G1", "Ann", 6000, "leaflet"),
      gift("G2", "Bo", 1000, "kitchen card"),
      gift("G3", "Cy", 600, "kitchen card"),
      gift("G4", "Cy", 200, "kitchen card"),
      gift("G5", "Trust", 1600, "kitchen grant"),
      gift("G6", "Di", 400, "supper"),
      Gift { id: "G7", donor: none, amount: 200, wording: "kitchen card" },
    ],
    bills: [Bill { purpose: "roof", amount: 4500 }, Bill { purpose: "kitchen", amount: 1000 }],
    pledges: [
      Pledge { donor: "Ed", amount: 5000, wording: "leaflet" },
      Pledge { donor: "Bo", amount: 300, wording: "kitchen card" },
    ],
  }
}

// The same books, closed at the end of June. Ann's last gift and the last bill came after that.
pub fn closed_parish() -> Books {
  var books = Books { ..parish(), closed: time.Date.of(2026, 6, 30) }
  for edit each in books.gifts { each.received = time.Date.of(2026, 3, 1) }
  for edit each in books.bills { each.paid = time.Date.of(2026, 5, 1) }
  books.gifts.push(Gift { ..gift("G8", "Ann", 100, "leaflet"), received: time.Date.of(2026, 8, 2) })
  books.bills.push(Bill { purpose: "roof", amount: 2000, paid: time.Date.of(2026, 9, 1) })
  books
}

// The same books, finished with a last bill that needs only half of what Ann's gifts carry.
pub fn finished_parish() -> Books {
  var books = Books { ..closed_parish(), finished: time.Date.of(2027, 3, 31) }
  books.bills[2].amount = 800
  books
}
