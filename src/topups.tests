import time
import ./books { Bill, Choice, Pledge, Purpose, Reply, Wording }
import ./samples { gift }
import ./settlement { settle }

// The roof is 300 short, and the ramp 50. Ann and Cy gave for the kitchen, which is canceled.
fn short_parish() -> Books {
  Books {
    purposes: [
      Purpose { name: "roof", plan: :going_ahead(1000) },
      Purpose { name: "ramp", plan: :going_ahead(50) },
      Purpose { name: "kitchen", plan: :canceled },
    ],
    wordings: [
      Wording { name: "slate", purposes: ["roof"] },
      Wording { name: "card", purposes: ["kitchen"] },
      Wording { name: "supper", purposes: ["kitchen"], if_unused: :transfer("ramp") },
    ],
    gifts: [
      gift("A1", "Ann", 200, "card"),
      gift("A2", "Ann", 500, "card"),
      gift("B", "Bo", 700, "slate"),
      gift("C", "Cy", 400, "card"),
    ],
  }
}

fn ann(id: Str, choice: Choice) -> Reply { Reply { donor: "Ann", choice, gift: id } }

// What each of Ann's two gifts transfers and returns.
fn anns_parts(books: Books, replies: [Reply]) -> List<(Money, Money)> {
  settle(books, replies).gifts[..2].map(each => (each.transferred(), each.returned()))
}

test "a top-up moves what's short, and refunds the rest" {
  expect anns_parts(short_parish(), [ann("A1", :top_up("roof"))]) == [(200, 0), (0, 0)]
  expect anns_parts(short_parish(), [ann("A2", :top_up("roof"))]) == [(0, 0), (300, 200)]
}

test "pledges and a wording's transfers count first" {
  var books = short_parish()
  books.pledges = [Pledge { donor: "Ed", amount: 120, wording: "slate" }]
  books.gifts.push(gift("D", "Di", 50, "supper"))
  expect anns_parts(books, [ann("A1", :top_up("roof")), ann("A2", :top_up("ramp"))])
    == [(180, 20), (0, 500)]
}

test "canceled work is never short, even if the parish paid its bills" {
  var books = short_parish()
  books.wordings[1].purposes = ["ramp"]
  books.purposes[1].plan = :canceled
  books.bills = [Bill { purpose: "kitchen", amount: 80 }]
  expect anns_parts(books, [ann("A1", :top_up("kitchen"))]) == [(0, 200), (0, 0)]
}

test "another donor's reply doesn't change a top-up" {
  choice: Choice = each(:refund, :transfer("roof"), :split("roof", 100), :top_up("roof"))
  replies = [Reply { donor: "Cy", choice, gift: "C" }, ann("A2", :top_up("roof"))]
  expect anns_parts(short_parish(), replies) == [(0, 0), (300, 200)]
}

test "a top-up counts what its donor's other gifts move" {
  expect anns_parts(short_parish(), [ann("A1", :top_up("roof")), ann("A2", :split("roof", 250))])
    == [(50, 150), (250, 250)]
}

test "a donor's top-ups fill a purpose once, in the order of the gifts" {
  replies = [ann("A1", :top_up("roof")), ann("A2", :top_up("roof"))]
  expect anns_parts(short_parish(), each(replies, replies.reversed())) == [(200, 0), (100, 400)]
}

test "a top-up that its wording overrides takes no room from the next" {
  var books = short_parish()
  books.gifts[0].wording = "supper"
  expect anns_parts(books, [ann("A1", :top_up("roof")), ann("A2", :top_up("roof"))])
    == [(200, 0), (300, 200)]
}

test "a top-up moves only its purpose's part of a shortfall that's spread over several" {
  var books = short_parish()
  books.wordings[0].purposes = ["roof", "ramp"]

  // Bo's 700 pays two thirds of each.
  expect anns_parts(books, [ann("A2", :top_up("roof"))]) == [(0, 0), (333.33, 166.67)]
  expect anns_parts(books, [ann("A1", :top_up("ramp")), ann("A2", :top_up("roof"))])
    == [(16.67, 183.33), (333.33, 166.67)]
}

// Ann gives 600 more after closing, and then the roof's one bill comes in.
fn finished_with(roof_bill: Money) -> Books {
  var books = short_parish()
  books.closed = time.Date.of(2026, 6, 30)
  books.finished = time.Date.of(2027, 3, 31)
  for edit each in books.gifts { each.received = books.closed }
  books.gifts.push(Gift { ..gift("A3", "Ann", 600, "card"), received: books.finished })
  books.bills = [Bill { purpose: "roof", amount: roof_bill, paid: books.finished }]
  books
}

// What the final account transfers and returns of Ann's later gift.
fn final_parts(books: Books, replies: [Reply]) -> (Money, Money) {
  fate = settle(books, replies).gifts[4].final_fate
  (fate.transferred(), fate.returned)
}

test "the final account goes by the finished shortfall, after what its donor moved in the first" {
  top_up = Reply { ..ann("A3", :top_up("roof")), is_final: each(false, true) }
  expect final_parts(finished_with(1150), [top_up]) == (450, 150)
  expect final_parts(finished_with(1150), [top_up, ann("A2", :top_up("roof"))]) == (150, 450)
  expect final_parts(finished_with(900), [top_up, ann("A2", :top_up("roof"))]) == (0, 600)
}

test "the first account goes by the shortfall before finishing" {
  expect anns_parts(finished_with(each(0, 1150)), [ann("A2", :top_up("roof"))])
    == [(0, 0), (300, 200)]
}

test "a pledge that was never paid doesn't count in the final account" {
  var books = finished_with(1000)
  books.pledges = [Pledge { donor: "Ed", amount: 300, wording: "slate" }]
  expect final_parts(books, [ann("A2", :top_up("roof")), ann("A3", :top_up("roof"))]) == (300, 300)
}

test "another donor's transfer in the first account doesn't change a final top-up" {
  replies = [Reply { donor: "Cy", choice: :transfer("roof") }, ann("A3", :top_up("roof"))]
  expect final_parts(finished_with(1150), replies) == (450, 150)
}

test "canceled work is never short, even if the finished report shows a shortfall" {
  var books = finished_with(1000)
  books.bills.push(Bill { purpose: "kitchen", amount: 80, paid: books.finished })
  expect settle(books, []).purposes[2].shortfall == 80
  expect final_parts(books, [ann("A3", :top_up("kitchen"))]) == (0, 600)
}
