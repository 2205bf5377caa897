// Compares the final account with a model that's written from the treasurer's words.
import time
import ./appeals { Drawn, Five }
import ./books { Bill, Choice, Gift, Purpose }
import ./samples { closed_parish }
import ./settlement { settle }
import ./usage

fn is_later(gift: Gift) -> Bool { gift.id.starts_with("L") }

// Open books whose remaining work is the final account's needs, and whose gifts are what's carried.
fn carried_books(drawn: Drawn) -> Books {
  first = drawn.settled_closed()
  Books {
    wordings: drawn.finished_books().wordings,
    gifts: first.gifts.map(each => {
      Gift {
        ..each.gift,
        amount: if is_later(each.gift) { each.gift.amount } else { each.reserved },
      }
    }),
    purposes: first.purposes.map(each => {
      :going_ahead(_) = each.purpose.plan else return each.purpose
      bills = drawn.finished_books().bills.filter(bill => bill.purpose == each.purpose.name)
      Purpose {
        ..each.purpose,
        plan: :going_ahead(bills.sum(bill => bill.amount) - each.spent_from_gifts),
      }
    }),
  }
}

// The choices of the replies that name the gift, or if there are none, of the general ones.
fn choices_about(gift: Gift, books: Books, replies: [Reply]) -> List<Choice> {
  gave_before = books.gifts.any(each => each.donor == gift.donor and not is_later(each))
  var named = List<Choice>(), general = List<Choice>()
  for reply in replies {
    if gift.donor != some(reply.donor) { continue }
    if reply.gift == some(gift.id) { named.push_unique(reply.choice) }
    skips_later_gifts = match reply.choice {
      :split(_, _) => true
      :transfer(_) => gave_before and not reply.is_final
      else => false
    }

    if reply.gift is none and not (is_later(gift) and skips_later_gifts) {
      general.push_unique(reply.choice)
    }
  }

  if named.is_empty() { general } else { named }
}

// Replies to the carried books, each of which names its gift.
fn carried_replies(drawn: Drawn) -> List<Reply> {
  books = drawn.finished_books()
  ordinary = drawn.all_replies().filter(reply => not reply.is_final)
  final = drawn.all_replies().filter(reply => reply.is_final)

  var replies = List<Reply>()
  for first in drawn.settled_closed().gifts {
    donor = first.gift.donor else continue
    var choices = choices_about(first.gift, books, ordinary)
    if choices is [:split(to, up_to)] and not is_later(first.gift) {
      choices = [:split(to, max(up_to - first.transferred() - first.fate.waiting(), 0))]
    }

    final_choices = choices_about(first.gift, books, final)
    if not final_choices.is_empty() { choices = final_choices }
    for choice in choices { replies.push(Reply { donor, choice, gift: first.gift.id }) }
  }

  replies
}

test "the final account is settled as open books of what's carried would be" (
  appeal: Drawn,
  donor: Five,
) {
  drawn = each(appeal, appeal.with_general_transfer(donor))
  first = drawn.settled_closed()
  model = settle(carried_books(drawn), carried_replies(drawn))
  for at, outcome in drawn.settled_finished().gifts {
    expect outcome.spent == first.gifts[at].spent + model.gifts[at].reserved
    expect outcome.final_fate == model.gifts[at].fate
  }
}

test "finishing leaves the first account alone, and every gift adds up" (drawn: Drawn) {
  first = drawn.settled_closed()
  for at, each in drawn.settled_finished().gifts {
    expect each.fate == if is_later(each.gift) { Fate {} } else { first.gifts[at].fate }
    expect each.spent + each.returned() + each.transferred() + each.held() == each.gift.amount
    expect each.held() == each.fate.waiting() + each.final_fate.waiting()
  }
}

test "whatever is still due on a pledge is released" (drawn: Drawn) {
  first = drawn.settled_closed()
  for at, each in drawn.settled_finished().pledges {
    expect each.due == 0 and each.paid == first.pledges[at].paid
    expect each.released == each.pledge.amount - each.paid
  }
}

test "over both accounts, a donor's gifts move no more than the donor allowed" (drawn: Drawn) {
  settled = drawn.settled_finished()
  for donor in settled.gifts.filter_map(each => each.gift.donor) {
    replies = drawn.all_replies().filter(reply => reply.donor == donor)
    if replies.any(reply => reply.choice is :transfer(_)) { continue }
    allowed = replies.sum(reply => if reply.choice is :split(_, up_to) { up_to.units } else { 0 })
    own = settled.gifts.filter(each => each.gift.donor == some(donor))
    moved =
      own.filter_map(each => each.fate.transfer) + own.filter_map(each => each.final_fate.transfer)
    expect moved.filter(each => each.allowed_by == :donor).sum(each => each.amount.units) <= allowed
  }
}

test "each purpose's bills are paid by gifts, then by transfers, and then by the parish" (
  drawn: Drawn,
) {
  settled = drawn.settled_finished()
  transfers =
    settled.gifts.flat_map(each => [each.fate, each.final_fate].filter_map(fate => fate.transfer))
  for each in settled.purposes {
    name = each.purpose.name
    expect each.billed
      == drawn.finished_books().bills.filter(bill => bill.purpose == name).sum(bill => bill.amount)
    expect each.transferred_in
      == transfers.filter(moved => moved.to == name).sum(moved => moved.amount)

    unpaid: Money = each.billed - each.spent_from_gifts
    expect each.shortfall == max(unpaid - each.transferred_in, 0)
    expect each.surplus
      == if each.purpose.plan is :other_fund { 0 } else { max(each.transferred_in - unpaid, 0) }
  }
}

test "shortfalls and surpluses are those of open books of what's carried" (drawn: Drawn) {
  settled = drawn.settled_finished()
  transfers =
    settled.gifts.flat_map(each => [each.fate, each.final_fate].filter_map(fate => fate.transfer))
  books = carried_books(drawn)
  model = funding.work_out(books, usage.work_out(books), transfers).purposes
  for at, each in settled.purposes {
    if each.purpose.plan is :canceled {
      expect each.spent_from_gifts == drawn.settled_closed().purposes[at].spent_from_gifts
    } else {
      expect each.shortfall == model[at].shortfall and each.surplus == model[at].surplus
    }
  }
}

test "what some purposes had in the final account came from gifts for them" (drawn: Drawn) {
  first = drawn.settled_closed()
  settled = drawn.settled_finished()
  for subset in 0..1 << 3 {
    purposes = [0, 1, 2].filter(at => (subset >> at) % 2 == 1)
    names = purposes.map(at => first.purposes[at].purpose.name)
    var given: Money = 0
    for at, each in settled.gifts {
      if drawn.finished_books()
          .wording_named(each.gift.wording).purposes
          .any(name => names.has(name)) {
        given += each.spent - first.gifts[at].spent
      }
    }

    expect purposes.sum(
      at => settled.purposes[at].spent_from_gifts - first.purposes[at].spent_from_gifts
    ) <= given
  }
}

test "a gift for two purposes still makes way for a transfer to one of them" {
  var books = Books { ..closed_parish(), finished: time.Date.of(2027, 3, 31) }
  books.bills[2].amount = 750
  books.bills.push(Bill { purpose: "ramp", amount: 1600, paid: books.finished })

  // Ann's 1,600 pays for the ramp, since Bo's 750 can only pay for the roof.
  settled = settle(books, [Reply { donor: "Bo", choice: :transfer("roof") }])
  expect settled.purposes[..2].map(each => (each.spent_from_gifts, each.shortfall, each.surplus))
    == [(4500, 0, 0), (1600, 0, 0)]
}
