import ./appeals { DrawnClosed }
import ./settlement { settle }

test "later gifts pay their donor's pledges as they would a cent at a time" (drawn: DrawnClosed) {
  var expected = settle(drawn.open_books(), drawn.appeal.all_replies()).pledges
  for gift in drawn.books().gifts.filter(each => not drawn.open_books().gifts.has(each)) {
    for _ in 0..gift.amount.units {
      at = expected.find_where(each => {
        gift.donor == some(each.pledge.donor)
          and gift.wording == each.pledge.wording
          and each.due > 0
      }) else break

      expected[at].due -= 0.01
      expected[at].paid += 0.01
    }
  }

  expect settle(drawn.books(), drawn.appeal.all_replies()).pledges == expected
}
