import time
import ./appeals { Drawn }
import ./books { Bill, Choice, Pledge, Purpose, Reply, Wording }
import ./fates { Transfer }
import ./samples { gift }
import ./settlement { Account, settle }

// The roof is 300 short, and the ramp 50. Ann and Cy gave for the kitchen, which is canceled.
fn short_parish() -> Books {
  Books {
    purposes: [
      Purpose { name: "roof", plan: :going_ahead(1000) },
      Purpose { name: "ramp", plan: :going_ahead(50) },
      Purpose { name: "kitchen", plan: :canceled },
    ],
    wordings: [
      Wording { name: "slate", purposes: ["roof"] },
      Wording { name: "card", purposes: ["kitchen"] },
      Wording { name: "supper", purposes: ["kitchen"], if_unused: :transfer("ramp") },
    ],
    gifts: [
      gift("A1", "Ann", 200, "card"),
      gift("A2", "Ann", 500, "card"),
      gift("B", "Bo", 700, "slate"),
      gift("C", "Cy", 400, "card"),
    ],
  }
}

fn ann(id: Str, choice: Choice) -> Reply { Reply { donor: "Ann", choice, gift: id } }

// What each of Ann's two gifts transfers and returns.
fn anns_parts(books: Books, replies: [Reply]) -> List<(Money, Money)> {
  settle(books, replies).gifts[..2].map(each => (each.transferred(), each.returned()))
}

test "a top-up moves what's short, and refunds the rest" {
  expect anns_parts(short_parish(), [ann("A1", :top_up("roof"))]) == [(200, 0), (0, 0)]
  expect anns_parts(short_parish(), [ann("A2", :top_up("roof"))]) == [(0, 0), (300, 200)]
}

test "pledges and a wording's transfers count first" {
  var books = short_parish()
  books.pledges = [Pledge { donor: "Ed", amount: 120, wording: "slate" }]
  books.gifts.push(gift("D", "Di", 50, "supper"))
  expect anns_parts(books, [ann("A1", :top_up("roof")), ann("A2", :top_up("ramp"))])
    == [(180, 20), (0, 500)]
}

test "canceled work is never short, even if the parish paid its bills" {
  var books = short_parish()
  books.wordings[1].purposes = ["ramp"]
  books.purposes[1].plan = :canceled
  books.bills = [Bill { purpose: "kitchen", amount: 80 }]
  expect anns_parts(books, [ann("A1", :top_up("kitchen"))]) == [(0, 200), (0, 0)]
}

test "another donor's reply doesn't change a top-up" {
  choice: Choice = each(:refund, :transfer("roof"), :split("roof", 100), :top_up("roof"))
  replies = [Reply { donor: "Cy", choice, gift: "C" }, ann("A2", :top_up("roof"))]
  expect anns_parts(short_parish(), replies) == [(0, 0), (300, 200)]
}

test "a top-up counts what its donor's other gifts move" {
  expect anns_parts(short_parish(), [ann("A1", :top_up("roof")), ann("A2", :split("roof", 250))])
    == [(50, 150), (250, 250)]
}

test "a donor's top-ups fill a purpose once, in the order of the gifts" {
  replies = [ann("A1", :top_up("roof")), ann("A2", :top_up("roof"))]
  expect anns_parts(short_parish(), each(replies, replies.reversed())) == [(200, 0), (100, 400)]
}

test "a top-up that its wording overrides takes no room from the next" {
  var books = short_parish()
  books.gifts[0].wording = "supper"
  expect anns_parts(books, [ann("A1", :top_up("roof")), ann("A2", :top_up("roof"))])
    == [(200, 0), (300, 200)]
}

test "a top-up moves only its purpose's part of a shortfall that's spread over several" {
  var books = short_parish()
  books.wordings[0].purposes = ["roof", "ramp"]

  // Bo's 700 pays two thirds of each.
  expect anns_parts(books, [ann("A2", :top_up("roof"))]) == [(0, 0), (333.33, 166.67)]
  expect anns_parts(books, [ann("A1", :top_up("ramp")), ann("A2", :top_up("roof"))])
    == [(16.67, 183.33), (333.33, 166.67)]
}

// Ann gives 600 more after closing, and then the roof's one bill comes in.
fn finished_with(roof_bill: Money) -> Books {
  var books = short_parish()
  books.closed = time.Date.of(2026, 6, 30)
  books.finished = time.Date.of(2027, 3, 31)
  for edit each in books.gifts { each.received = books.closed }
  books.gifts.push(Gift { ..gift("A3", "Ann", 600, "card"), received: books.finished })
  books.bills = [Bill { purpose: "roof", amount: roof_bill, paid: books.finished }]
  books
}

// What the final account transfers and returns of Ann's later gift.
fn final_parts(books: Books, replies: [Reply]) -> (Money, Money) {
  fate = settle(books, replies).gifts[4].final_fate
  (fate.transferred(), fate.returned)
}

test "the final account goes by the finished shortfall, after what its donor moved in the first" {
  top_up = Reply { ..ann("A3", :top_up("roof")), is_final: each(false, true) }
  expect final_parts(finished_with(1150), [top_up]) == (450, 150)
  expect final_parts(finished_with(1150), [top_up, ann("A2", :top_up("roof"))]) == (150, 450)
  expect final_parts(finished_with(900), [top_up, ann("A2", :top_up("roof"))]) == (0, 600)
}

test "the first account goes by the shortfall before finishing" {
  expect anns_parts(finished_with(each(0, 1150)), [ann("A2", :top_up("roof"))])
    == [(0, 0), (300, 200)]
}

test "a pledge that was never paid doesn't count in the final account" {
  var books = finished_with(1000)
  books.pledges = [Pledge { donor: "Ed", amount: 300, wording: "slate" }]
  expect final_parts(books, [ann("A2", :top_up("roof")), ann("A3", :top_up("roof"))]) == (300, 300)
}

test "another donor's transfer in the first account doesn't change a final top-up" {
  replies = [Reply { donor: "Cy", choice: :transfer("roof") }, ann("A3", :top_up("roof"))]
  expect final_parts(finished_with(1150), replies) == (450, 150)
}

test "canceled work is never short, even if the finished report shows a shortfall" {
  var books = finished_with(1000)
  books.bills.push(Bill { purpose: "kitchen", amount: 80, paid: books.finished })
  expect settle(books, []).purposes[2].shortfall == 80
  expect final_parts(books, [ann("A3", :top_up("kitchen"))]) == (0, 600)
}

// The purpose that a drawn gift tops up in one account, if any.
fn topped_up(gift: Gift, account: Account, replies: [Reply]) -> Text? {
  covering = replies.filter(reply => {
    gift.donor == some(reply.donor) and (reply.gift is none or reply.gift == some(gift.id))
  })

  is_final = account is :final and covering.any(reply => reply.is_final)
  for reply in covering {
    if reply.is_final == is_final and reply.choice is :top_up(to) { return to }
  }

  none
}

// Does what the treasurer used to. It enters one donor's replies with a refund for each top-up,
// looks up the shortfalls, and divides those refunds by hand.
fn expect_as_by_hand(books: Books, account: Account, replies: [Reply]) {
  settled = settle(books, replies)
  is_final = account is :final
  for donor, own in replies.group_by(reply => reply.donor) {
    var instead = copy own
    for gift in books.gifts {
      if topped_up(gift, account, own) is none { continue }
      instead.retain(reply => reply.gift != some(gift.id) or reply.is_final != is_final)
      instead.push(Reply { donor, choice: :refund, gift: gift.id, is_final })
    }

    refunded = settle(books, instead)
    var short = Map.of(refunded.purposes, each => {
      (each.purpose.name, if each.purpose.plan is :canceled { Money(0) } else { each.shortfall })
    })

    for at, gift in books.gifts {
      if gift.donor != some(donor) { continue }
      var expected = copy refunded.gifts[at].fate_in(account)
      expected.is_top_up = topped_up(gift, account, own) is not none and expected.returned > 0
      if topped_up(gift, account, own) is some(to) and min(expected.returned, short[to]) > 0 {
        amount = min(expected.returned, short[to])
        short[to] -= amount
        expected.returned -= amount
        expected.transfer = Transfer { amount, to, allowed_by: :donor }
      }

      expect settled.gifts[at].fate_in(account) == expected
    }
  }
}

test "top-ups match the shortfalls in the report, before finishing" (appeal: Drawn) {
  drawn = each(appeal, appeal.with_shortfall())
  ordinary = drawn.replies_with_top_ups().filter(reply => not reply.is_final)
  expect_as_by_hand(drawn.closed_books(), :first, ordinary)
}

test "top-ups match the shortfalls in the finished report" (appeal: Drawn) {
  drawn = each(appeal, appeal.with_shortfall())
  expect_as_by_hand(drawn.finished_books(), :final, drawn.replies_with_top_ups())
}

test "later entries and finishing change no top-up in the first account" (appeal: Drawn) {
  drawn = each(appeal, appeal.with_shortfall())
  open = drawn.dated_books()
  early = drawn.replies_with_top_ups().filter(reply => {
    not reply.is_final and open.gifts.any(gift => {
      gift.donor == some(reply.donor) and (reply.gift is none or reply.gift == some(gift.id))
    })
  })

  finished = settle(drawn.finished_books(), drawn.replies_with_top_ups())
  for before in settle(open, early).gifts {
    expect finished.gifts.any(after => after.gift == before.gift and after.fate == before.fate)
  }
}

test "one donor's top-ups add to no surplus, and let no pledge off" (appeal: Drawn) {
  drawn = each(appeal, appeal.with_shortfall())
  books = drawn.closed_books()
  ordinary = drawn.replies_with_top_ups().filter(reply => not reply.is_final)
  for _, own in ordinary.group_by(reply => reply.donor) {
    refunds = own.map(reply => {
      if reply.choice is :top_up(_) { Reply { ..reply, choice: :refund } } else { reply }
    })

    before = settle(books, refunds)
    after = settle(books, own)
    expect after.purposes.sum(each => each.surplus) == before.purposes.sum(each => each.surplus)
    expect after.pledges == before.pledges
  }
}

test "later pledges change no top-up, and nothing in Purposes" (appeal: Drawn) {
  drawn = each(appeal, appeal.with_shortfall())
  books = each(drawn.closed_books(), drawn.finished_books())
  replies =
    drawn.replies_with_top_ups().filter(reply => not reply.is_final or books.finished is not none)
  before = settle(Books { ..books, pledges: drawn.dated_books().pledges }, replies)
  after = settle(books, replies)
  expect after.gifts == before.gifts and after.purposes == before.purposes
}
