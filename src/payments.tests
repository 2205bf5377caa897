import ./appeals { DrawnClosed }
import ./settlement { settle }

// The pledges as they stood on the closing day, and each later one in its place.
fn before_payments(drawn: DrawnClosed) -> List<PledgeOutcome> {
  books = drawn.books()
  var outcomes = settle(drawn.open_books(), drawn.appeal.all_replies()).pledges
  for at, pledge in books.pledges {
    if drawn.open_books().pledges.has(pledge) { continue }

    var outcome = PledgeOutcome { pledge, asked: 0, due: 0, released: pledge.amount }
    for name in books.wording_named(pledge.wording).purposes {
      if books.plan_of(name) is some(:going_ahead(_)) {
        outcome = PledgeOutcome { pledge, asked: pledge.amount, due: pledge.amount, released: 0 }
      }
    }

    outcomes.insert(at, outcome)
  }

  outcomes
}

test "later gifts pay their donor's pledges as they would a cent at a time" (drawn: DrawnClosed) {
  var expected = before_payments(drawn)
  for gift in drawn.books().gifts.filter(each => not drawn.open_books().gifts.has(each)) {
    for _ in 0..gift.amount.units {
      at = expected.find_where(each => {
        gift.donor == some(each.pledge.donor)
          and gift.wording == each.pledge.wording
          and each.due > 0
      }) else break

      expected[at].due -= 0.01
      expected[at].paid += 0.01
    }
  }

  expect settle(drawn.books(), drawn.appeal.all_replies()).pledges == expected
}
