// Settles generated appeals, and looks for harm in the result without asking how it was reached.
import time
import ./books { Bill, Choice, Clause, Plan, Pledge, Purpose, Wording }
import ./money { Money }
import ./settlement { Settlement }

type Small = Int where 0 <= it <= 200
type Three = Int where 0 <= it < 3
type Destination = roof | ramp | kitchen | general

data DrawnWording { names: [Bool; 3], first: Three, promises_refund: Bool, moves_to: Destination? }
data DrawnGift { cents: Small, wording: Three, day: Three?, is_anonymous: Bool }
data DrawnBill { cents: Small, purpose: Three, day: Three? }
data DrawnReply { moves_to: Destination?, up_to: Small? }

// `to_finish` is none for a purpose that's canceled.
data Drawn {
  to_finish: [Small?; 3],
  wordings: [DrawnWording; 3],
  gifts: [DrawnGift; 5],
  bills: [DrawnBill; 3],
  pledges: [(Small, Three); 2],
  replies: [DrawnReply?; 5],
}

fn purpose_name(at: Int) -> Text { Destination.all[at].name }

fn date_of(day: Three?) -> time.Date? { time.Date.of(2026, 3, 1 + (try day)) }

fn DrawnWording.wording(self, name: Str) -> Wording {
  var purposes: List<Text> = [purpose_name(@first)]
  for at in 0..3 {
    if @names[at] { purposes.push(purpose_name(at)) }
  }

  otherwise: Clause = if @promises_refund { :refund } else { :ask_donor }
  Wording {
    name,
    purposes,
    if_unused: if @moves_to is some(to) { :transfer(to.name) } else { otherwise },
  }
}

fn Drawn.books(self) -> Books {
  var books = Books { purposes: [], wordings: [], gifts: [] }
  for bill in @bills {
    amount = money.from_cents(bill.cents)
    books.bills.push(Bill { purpose: purpose_name(bill.purpose), amount, paid: date_of(bill.day) })
  }

  for at, to_finish in @to_finish {
    name = purpose_name(at)
    plan: Plan = match to_finish {
      some(cents) => :going_ahead(books.billed_for(name) + money.from_cents(cents))
      none => :canceled
    }

    books.purposes.push(Purpose { name, plan })
  }

  books.purposes.push(Purpose { name: "general", plan: :other_fund })
  for at, drawn in @wordings { books.wordings.push(drawn.wording("W{at}")) }
  for at, gift in @gifts {
    books.gifts.push(Gift {
      id: "G{at}",
      donor: if gift.is_anonymous { none } else { "D{at}" },
      amount: money.from_cents(gift.cents),
      wording: "W{gift.wording}",
      received: date_of(gift.day),
    })
  }

  for (cents, wording) in @pledges {
    books.pledges.push(Pledge {
      donor: "P",
      amount: money.from_cents(cents),
      wording: "W{wording}",
    })
  }

  books
}

fn DrawnReply.choice(self) -> Choice {
  to = @moves_to else return :refund
  if @up_to is some(cents) { :split(to.name, money.from_cents(cents)) } else { :transfer(to.name) }
}

fn Drawn.all_replies(self) -> List<Reply> {
  var replies = List<Reply>()
  for at, drawn in @replies {
    if drawn is some(reply) and not @gifts[at].is_anonymous {
      replies.push(Reply { donor: "D{at}", choice: reply.choice() })
    }
  }

  replies
}

fn Drawn.settled(self) -> Settlement { settle(@books(), @all_replies()) }

fn Drawn.allows(self, wording: Three, purpose: Int) -> Bool {
  @wordings[wording].first == purpose or @wordings[wording].names[purpose]
}

fn Drawn.could_pay(self, gift: DrawnGift, bill: DrawnBill) -> Bool {
  @allows(gift.wording, bill.purpose) and (gift.day else 0) <= (bill.day else 2)
}

test "no group of gifts is charged more than the bills that it could have paid" (drawn: Drawn) {
  settled = drawn.settled()
  for subset in 0..1 << 5 {
    group = [0, 1, 2, 3, 4].filter(at => (subset >> at) % 2 == 1)
    bills = drawn.bills.filter(bill => group.any(at => drawn.could_pay(drawn.gifts[at], bill)))
    expect group.sum(at => settled.gifts[at].spent.units) <= bills.sum(bill => Int(bill.cents))
  }

  expect settled.gifts.sum(each => each.spent)
    == settled.purposes.sum(each => each.spent_from_gifts)
}

test "no group of gifts has more reserved than its own purposes still need" (drawn: Drawn) {
  settled = drawn.settled()
  for subset in 0..1 << 5 {
    group = [0, 1, 2, 3, 4].filter(at => (subset >> at) % 2 == 1)
    var needed: Money = 0
    for purpose, outcome in settled.purposes {
      :going_ahead(cost) = outcome.purpose.plan else continue
      if group.any(at => drawn.allows(drawn.gifts[at].wording, purpose)) {
        needed += cost - outcome.spent_from_gifts
      }
    }

    expect group.sum(at => settled.gifts[at].reserved) <= needed
  }
}

test "nobody bears more than a gift that could have taken their place" (drawn: Drawn) {
  spent = drawn.settled().gifts.map(outcome => outcome.spent.units)
  for a, mine in drawn.gifts {
    for b, theirs in drawn.gifts {
      if drawn.bills.all(bill => drawn.could_pay(theirs, bill) or not drawn.could_pay(mine, bill)) {
        expect (spent[a] - 1) * theirs.cents <= (spent[b] + 1) * mine.cents
      }
    }
  }
}

test "nothing is let go while work that it may pay for is short" (drawn: Drawn) {
  settled = drawn.settled()
  for purpose in 0..3 {
    if settled.purposes[purpose].shortfall == 0 { continue }
    for at, outcome in settled.gifts {
      if drawn.allows(drawn.gifts[at].wording, purpose) {
        expect outcome.spent + outcome.reserved == outcome.gift.amount
      }
    }

    for at, (_, wording) in drawn.pledges {
      if drawn.allows(wording, purpose) { expect settled.pledges[at].released == 0 }
    }
  }
}

test "nothing is kept, moved or asked for on behalf of canceled work" (drawn: Drawn) {
  settled = drawn.settled()
  going_ahead = [0, 1, 2].filter(purpose => drawn.to_finish[purpose] is not none)
  for at, gift in drawn.gifts {
    if not going_ahead.any(purpose => drawn.allows(gift.wording, purpose)) {
      expect settled.gifts[at].reserved == 0
    }
  }

  for at, (_, wording) in drawn.pledges {
    if not going_ahead.any(purpose => drawn.allows(wording, purpose)) {
      expect settled.pledges[at].due == 0
    }
  }

  for outcome in settled.purposes {
    if outcome.purpose.plan is :canceled { expect outcome.transferred_in == 0 }
  }
}

test "what's set aside for the work, with its shortfall, is exactly its cost" (drawn: Drawn) {
  settled = drawn.settled()
  var costs: Money = 0
  var found = settled.gifts.sum(each => each.reserved) + settled.pledges.sum(each => each.due)
  for each in settled.purposes {
    :going_ahead(cost) = each.purpose.plan else continue
    costs += cost
    found += each.spent_from_gifts + each.transferred_in - each.surplus + each.shortfall
  }

  expect found == costs
}

test "a donor gets the same as the first to reply and as the last" (drawn: Drawn) {
  replies = drawn.all_replies()
  for reply in replies {
    at = drawn.books().gifts.find_where(gift => gift.donor == some(reply.donor)) else panic("drawn")
    last = replies.filter(other => other != reply) + [reply]
    expect settle(drawn.books(), [reply]).gifts[at] == settle(drawn.books(), last).gifts[at]
  }
}
