import ./books { Pledge, Wording }
import ./samples { gift, parish }

fn funded(books: Books, transfers: [Transfer] = []) -> Funding {
  work_out(books, usage.work_out(books), transfers)
}

fn moved(amount: Money, to: Str) -> Transfer { Transfer { amount, to, allowed_by: :donor } }

fn Funding.dues(self) -> List<Money> { @pledges.map(outcome => outcome.due) }

test "a pledge falls to what the work needs, and to nothing if that's canceled" {
  expect funded(parish()).pledges.map(each => (each.due, each.released)) == [(4500, 500), (0, 300)]
}

test "pledges for the same work fall by the same fraction" {
  var books = parish()
  books.pledges[1] = Pledge { donor: "Flo", amount: 10000, wording: "leaflet" }
  expect funded(books).dues() == [1500, 3000]
}

test "a transfer reduces the pledges, unless it leaves the appeal" {
  funding = funded(parish(), [moved(400, "ramp"), moved(300, "general")])
  expect funding.dues() == [4100, 0]
  expect funding.purposes.map(each => each.transferred_in) == [0, 400, 0, 300]
  expect funding.purposes.all(each => each.surplus == 0 and each.shortfall == 0)
}

test "a transfer beyond the need is a surplus" {
  funding = funded(parish(), [moved(1000, "ramp"), moved(700, "ramp")])
  expect funding.purposes.map(each => each.surplus) == [0, 200, 0, 0]
  expect funding.dues() == [3000, 0]
}

test "a pledge never rises to meet a shortfall" {
  var books = parish()
  books.pledges[0].amount = 500
  expect funded(books).dues() == [500, 0]
  expect funded(books).purposes.map(each => each.shortfall) == [3000, 1000, 0, 0]
}

test "a pledge isn't released while a general gift could make way for it" {
  var books = parish()
  books.wordings.push(Wording { name: "roof card", purposes: ["roof"] })
  books.pledges = [Pledge { donor: "Ed", amount: 4500, wording: "roof card" }]
  expect funded(books).dues() == [4500]
}

test "pledges repay what the parish advanced, but not for canceled work" {
  var books = parish()
  books.gifts = [gift("G", "Bo", 100, "kitchen card")]
  books.pledges[0].amount = 20000
  expect funded(books).dues() == [10500, 0]
  expect funded(books).purposes[2].billed == 1000
  expect funded(books).purposes[2].spent_from_gifts == 100
}
