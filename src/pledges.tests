import ./appeals { Drawn, DrawnGift, DrawnPledge }
import ./books { Gift }
import ./settlement { settle }

// The pledges as they stood on the closing day, and each later one in its place.
fn before_payments(drawn: Drawn) -> List<PledgeOutcome> {
  books = drawn.closed_books()
  var outcomes = settle(drawn.dated_books(), drawn.early_replies()).pledges
  for at, pledge in books.pledges {
    if drawn.dated_books().pledges.has(pledge) { continue }

    var outcome = PledgeOutcome { pledge, asked: 0, due: 0, released: pledge.amount }
    for name in books.wording_named(pledge.wording).purposes {
      if books.plan_of(name) is some(:going_ahead(_)) {
        outcome = PledgeOutcome { pledge, asked: pledge.amount, due: pledge.amount, released: 0 }
      }
    }

    outcomes.insert(at, outcome)
  }

  outcomes
}

// Few appeals have a later gift toward a pledge, let alone toward several.
fn with_one_payer(appeal: Drawn) -> Drawn {
  var drawn = appeal
  for edit pledge in drawn.pledges { pledge = DrawnPledge { ..pledge, donor: 0, wording: 0 } }
  for edit later in drawn.later_pledges {
    (pledge, place) = later else continue
    later = (DrawnPledge { ..pledge, donor: 0, wording: 0 }, place)
  }

  for at in 0..2 {
    drawn.later_gifts[at] = (DrawnGift { ..appeal.gifts[at], donor: 0, wording: 0 }, 0)
  }

  drawn
}

fn is_toward(gift: Gift, outcome: PledgeOutcome) -> Bool {
  gift.donor == some(outcome.pledge.donor) and gift.wording == outcome.pledge.wording
}

test "later gifts pay their donor's pledges as they would a cent at a time" (appeal: Drawn) {
  drawn = each(appeal, with_one_payer(appeal))
  var expected = before_payments(drawn)
  for gift in drawn.closed_books().gifts.filter(each => not drawn.dated_books().gifts.has(each)) {
    for _ in 0..gift.amount.units {
      if expected.find_where(each => is_toward(gift, each) and each.due > 0) is some(at) {
        expected[at].due -= 0.01
        expected[at].paid += 0.01
      } else if expected.find_where(each => is_toward(gift, each) and each.released > 0)
          is some(at) {
        expected[at].released -= 0.01
        expected[at].paid += 0.01
      }
    }
  }

  expect settle(drawn.closed_books(), drawn.early_replies()).pledges == expected
}
