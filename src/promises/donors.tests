// Settles generated appeals, and looks for harm in the result without asking how it was reached.
import ../appeals { Drawn, Five }
import ../books { Bill, Choice }
import ../money { Money }

test "no group of gifts is charged more than the bills that it could have paid" (drawn: Drawn) {
  settled = drawn.settled_open()
  for subset in 0..1 << 5 {
    group = [0, 1, 2, 3, 4].filter(at => (subset >> at) % 2 == 1)
    bills = drawn.bills.filter(bill => group.any(at => drawn.could_pay(drawn.gifts[at], bill)))
    expect group.sum(at => settled.gifts[at].spent.units) <= bills.sum(bill => Int(bill.cents))
  }

  expect settled.gifts.sum(each => each.spent)
    == settled.purposes.sum(each => each.spent_from_gifts)
}

test "what gifts are said to have paid for some purposes came from gifts for them" (drawn: Drawn) {
  settled = drawn.settled_open()
  for subset in 0..1 << 3 {
    purposes = [0, 1, 2].filter(at => (subset >> at) % 2 == 1)
    bills = drawn.bills.filter(bill => purposes.has(bill.purpose))
    group = [0, 1, 2, 3, 4].filter(at => bills.any(bill => drawn.could_pay(drawn.gifts[at], bill)))
    expect purposes.sum(at => settled.purposes[at].spent_from_gifts)
      <= group.sum(at => settled.gifts[at].spent)
  }
}

test "no group of gifts has more reserved than its own purposes still need" (drawn: Drawn) {
  settled = drawn.settled_open()
  for subset in 0..1 << 5 {
    group = [0, 1, 2, 3, 4].filter(at => (subset >> at) % 2 == 1)
    var needed: Money = 0
    for purpose, outcome in settled.purposes {
      :going_ahead(cost) = outcome.purpose.plan else continue
      if group.any(at => drawn.allows(drawn.gifts[at].wording, purpose)) {
        needed += cost - outcome.spent_from_gifts
      }
    }

    expect group.sum(at => settled.gifts[at].reserved) <= needed
  }
}

test "nobody bears more than a gift that could have taken their place" (drawn: Drawn) {
  spent = drawn.settled_open().gifts.map(outcome => outcome.spent.units)
  for a, mine in drawn.gifts {
    for b, theirs in drawn.gifts {
      if drawn.bills.all(bill => drawn.could_pay(theirs, bill) or not drawn.could_pay(mine, bill)) {
        expect (spent[a] - 1) * theirs.cents <= (spent[b] + 1) * mine.cents
      }
    }
  }
}

test "nothing is let go while work that it may pay for is short" (drawn: Drawn) {
  settled = drawn.settled_open()
  for purpose in 0..3 {
    if settled.purposes[purpose].shortfall == 0 { continue }
    for at, outcome in settled.gifts {
      if drawn.allows(drawn.gifts[at].wording, purpose) {
        expect outcome.spent + outcome.reserved == outcome.gift.amount
      }
    }

    for at, pledge in drawn.pledges {
      if drawn.allows(pledge.wording, purpose) { expect settled.pledges[at].released == 0 }
    }
  }
}

test "nothing is kept, moved or asked for on behalf of canceled work" (drawn: Drawn) {
  settled = drawn.settled_open()
  going_ahead = [0, 1, 2].filter(purpose => drawn.to_finish[purpose] is not none)
  for at, gift in drawn.gifts {
    if not going_ahead.any(purpose => drawn.allows(gift.wording, purpose)) {
      expect settled.gifts[at].reserved == 0
    }
  }

  for at, pledge in drawn.pledges {
    if not going_ahead.any(purpose => drawn.allows(pledge.wording, purpose)) {
      expect settled.pledges[at].due == 0
    }
  }

  for outcome in settled.purposes {
    if outcome.purpose.plan is :canceled { expect outcome.transferred_in == 0 }
  }
}

test "what's set aside for the work, with its shortfall, is exactly its cost" (drawn: Drawn) {
  settled = drawn.settled_open()
  var costs: Money = 0
  var found = settled.gifts.sum(each => each.reserved) + settled.pledges.sum(each => each.due)
  for each in settled.purposes {
    :going_ahead(cost) = each.purpose.plan else continue
    costs += cost
    found += each.spent_from_gifts + each.transferred_in - each.surplus + each.shortfall
  }

  expect found == costs
}

fn expect_same_first_or_last(books: Books, replies: [Reply]) {
  for at, gift in books.gifts {
    own = replies.filter(reply => gift.donor == some(reply.donor))
    last = replies.filter(reply => not own.has(reply)) + own.reversed()
    expect settle(books, own).gifts[at] == settle(books, last).gifts[at]
  }
}

test "a donor gets the same as the first to reply and as the last" (drawn: Drawn) {
  expect_same_first_or_last(drawn.open_books(), drawn.early_replies())
}

test "a donor gets the same in the end as the first to reply and as the last" (drawn: Drawn) {
  expect_same_first_or_last(drawn.finished_books(), drawn.all_replies())
}

test "with top-ups, a donor gets the same as the first to reply and as the last" (appeal: Drawn) {
  drawn = each(appeal, appeal.with_shortfall())
  expect_same_first_or_last(drawn.finished_books(), drawn.replies_with_top_ups())
}

test "a donor gets the same on the closing day as after any later entries and replies" (
  drawn: Drawn,
) {
  replies = drawn.early_replies()
  late = settle(drawn.closed_books(), replies)
  for at, gift in drawn.dated_books().gifts {
    own = replies.filter(reply => gift.donor == some(reply.donor))
    expect late.gifts.has(settle(drawn.dated_books(), own).gifts[at])
  }
}

test "later entries change no pledge's share of the work, and no purpose's figures" (drawn: Drawn) {
  before = settle(drawn.dated_books(), drawn.early_replies())
  after = settle(drawn.closed_books(), drawn.early_replies())
  earlier = after.pledges.filter(each => drawn.dated_books().pledges.has(each.pledge))
  expect earlier.map(each => (each.pledge, each.asked))
    == before.pledges.map(each => (each.pledge, each.due))
  expect after.purposes == before.purposes
}

test "all of a later gift waits in its place, and every later bill is listed" (drawn: Drawn) {
  books = drawn.closed_books()
  var replies = drawn.early_replies()
  later = books.gifts.filter(gift => not drawn.dated_books().gifts.has(gift))
  for gift in later {
    if gift.donor is some(donor) {
      replies.push(Reply { donor, choice: :refund, gift: gift.id })
    }
  }

  settled = settle(books, replies)
  expect settled.gifts.map(outcome => outcome.gift) == books.gifts
  for outcome in settled.gifts.filter(each => later.has(each.gift)) {
    expect outcome.spent + outcome.reserved + outcome.returned() + outcome.transferred() == 0
    expect outcome.fate.wait.map(wait => (wait.amount, wait.reason))
      == if outcome.gift.amount > 0 { some((outcome.gift.amount, :after_closing)) } else { none }
  }

  expect settled.later_bills
    == some(books.bills.filter(bill => not drawn.dated_books().bills.has(bill)))
}

test "it doesn't matter in what order, or in how many bills, the spending is entered" (
  drawn: Drawn,
  extra_bills: [Five; 3],
  is_reversed: Bool,
) {
  var books = drawn.open_books()
  for at, count in extra_bills {
    part = money.from_cents(books.bills[at].amount.units / (count + 1))
    for _ in 0..count {
      books.bills[at].amount -= part
      books.bills.push(Bill { ..books.bills[at], amount: part })
    }
  }

  if is_reversed {
    books.bills.reverse()
    books.purposes.reverse()
    books.wordings.reverse()
  }

  before = drawn.settled_open()
  after = settle(books, drawn.early_replies())
  expect after.gifts == before.gifts and after.pledges == before.pledges
  expect Map.of(after.purposes, each => (each.purpose.name, each.spent_from_gifts))
    == Map.of(before.purposes, each => (each.purpose.name, each.spent_from_gifts))
}

// The choices that count for a gift: those that name it, or else its donor's general ones.
fn choices_about(gift: Gift, replies: [Reply]) -> List<Choice> {
  var named = List<Choice>(), general = List<Choice>()
  for reply in replies {
    if gift.donor != some(reply.donor) { continue }
    if reply.gift is none { general.push_unique(reply.choice) }
    if reply.gift == some(gift.id) { named.push_unique(reply.choice) }
  }

  if named.is_empty() { general } else { named }
}

fn is_not_canceled(drawn: Drawn, purpose: Str) -> Bool {
  drawn.open_books().purposes.any(each => each.name == purpose and each.plan != :canceled)
}

test "each unused part goes where its wording or its donor says" (drawn: Drawn) {
  for at, outcome in drawn.settled_open().gifts {
    unused: Money = outcome.gift.amount - outcome.spent - outcome.reserved
    clause = drawn.open_books().wordings[drawn.gifts[at].wording].if_unused
    (returned, moved, to): (Money, Money, Text) = match (
      clause,
      choices_about(outcome.gift, drawn.early_replies()),
    ) {
      (:transfer(to), _) if is_not_canceled(drawn, to) => (0, unused, to)
      (:refund, []) if outcome.gift.donor is not none => (unused, 0, "")
      (_, [:refund]) => (unused, 0, "")
      (_, [:transfer(to)]) => (0, unused, to)
      (_, [:split(to, up_to)]) => (max(unused - up_to, 0), min(unused, up_to), to)
      else => (0, 0, "")
    }

    expect outcome.returned() == returned
    expect outcome.fate.transfer.map(transfer => (transfer.amount, transfer.to))
      == if moved > 0 and is_not_canceled(drawn, to) { some((moved, to)) } else { none }
  }
}

test "all of a donor's gifts together move no more than the donor allowed" (drawn: Drawn) {
  settled = drawn.settled_open()
  for donor, replies in drawn.early_replies().group_by(reply => reply.donor) {
    if replies.any(reply => reply.choice is :transfer(_)) { continue }
    allowed = replies.sum(reply => if reply.choice is :split(_, up_to) { up_to.units } else { 0 })
    moved = settled.gifts
      .filter(outcome => outcome.gift.donor == some(donor))
      .filter_map(outcome => outcome.fate.transfer)
      .filter(transfer => transfer.allowed_by == :donor)
    expect moved.sum(transfer => transfer.amount.units) <= allowed
  }
}

// Multiplies every amount by as much as the largest total allows, and returns that factor. The
// proofs say nothing of a call that panics, as one would if a number overflowed.
fn scale_to_largest_total(edit books: Books) -> Int {
  costs = books.purposes.sum(each => if each.plan is :going_ahead(cost) { cost.units } else { 0 })
  total = books.gifts.sum(each => each.amount.units)
    + books.bills.sum(each => each.amount.units)
    + books.pledges.sum(each => each.amount.units)
    + costs
  factor = Int.max_value() / max(total, 1)
  for edit gift in books.gifts { gift.amount *= factor }
  for edit bill in books.bills { bill.amount *= factor }
  for edit pledge in books.pledges { pledge.amount *= factor }
  for edit purpose in books.purposes {
    if purpose.plan is :going_ahead(cost) { purpose.plan = :going_ahead(cost * factor) }
  }

  factor
}

test "an appeal near the largest total is settled like a small one" (drawn: Drawn) {
  var books = drawn.open_books()
  factor = scale_to_largest_total(edit books)
  small = drawn.settled_open()
  for at, large in settle(books, drawn.early_replies()).gifts {
    expect (large.spent.units - small.gifts[at].spent.units * factor).abs() <= factor
  }
}

test "an appeal near the largest total is finished, and adds up" (drawn: Drawn) {
  var books = drawn.finished_books()
  _ = scale_to_largest_total(edit books)
  for each in settle(books, drawn.all_replies()).gifts {
    expect each.spent + each.returned() + each.transferred() + each.held() == each.gift.amount
  }
}
