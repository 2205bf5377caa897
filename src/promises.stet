// What's promised to donors. These are proved of `settle`, and never run.
import ./answers { answer_about, speaks_for }
import ./books { Books, Gift, Reply }
import ./charges { may_pay, names, purposes_payable }
import ./closing { as_closed, is_set_aside }
import ./fairness { one_payer_fits }
import ./fates
import ./settlement { GiftOutcome, settle }
import ./subsets { Subset, total_of_picked }
import ./usage

// Take two lists of replies that have the same ones from a gift's donor, in any order, and any at
// all from other donors. The gift's outcome is the same with both.
pub proof fn only_own_replies_matter(books: Books, early: [Reply], late: [Reply], at: Size) {
  require at < books.gifts.size
  require has_own_replies(books.gifts[at], early, late),
    has_own_replies(books.gifts[at], late, early)
  claim if outcome_of(books, early, at) is some(first)
      and outcome_of(books, late, at) is some(second) {
    first == second
  }

  prove answer_about(books.gifts[at], early) == answer_about(books.gifts[at], late)

  is_decided(books, early, at)
  is_decided(books, late, at)
}

// Whatever waits for a donor's reply is all refunded when they ask for it.
pub proof fn what_waits_can_be_reclaimed(books: Books, early: [Reply], late: [Reply], at: Size) {
  require at < books.gifts.size, asks_for_refund(books.gifts[at], late)
  claim if outcome_of(books, early, at) is some(first)
      and outcome_of(books, late, at) is some(second) {
    if first.fate.wait is some(wait) and wait.reason == :no_reply {
      second.returned() == wait.amount
    }
  }

  // Naming the answer keeps this proof quick.
  prove answer_about(books.gifts[at], late) == :chose(:refund)

  is_decided(books, early, at)
  is_decided(books, late, at)
}

// A gift is never charged more than the bills that it could have paid.
pub proof fn charged_only_for_own_bills(books: Books, replies: [Reply], at: Size) {
  require at < books.gifts.size
  claim if settle(books, replies) returns settled {
    settled.gifts[at].spent.units
      <= as_closed(books).bills
        .filter(bill => may_pay(books.gifts[at], bill, books))
        .sum(bill => bill.amount.units)
  }

  is_counted(books, replies, at)
  prove as_closed(books).bills
      .filter(bill => may_pay(books.gifts[at], bill, books))
      .sum(bill => bill.amount.units)
    >= 0
  if settle(books, replies) returns settled and place_of(books.gifts[at], books) is some(place) {
    gift = books.gifts[at]
    bills = as_closed(books).bills
    own = Subset { picked: bills.map(bill => may_pay(gift, bill, books)) }
    prove settled.spending(books).taken[place] == settled.gifts[at].spent.units
    one_payer_fits(settled.spending(books), place, own)
    total_of_picked(bills, bill => may_pay(gift, bill, books), bill => bill.amount.units)
  }
}

// If none of a wording's work is going ahead, no gift under it is kept for the work, and no pledge
// under it is asked for.
pub proof fn canceled_work_gets_nothing(books: Books, replies: [Reply], wording: Str) {
  require every purpose in books.purposes {
    if names(wording, purpose.name, books) { purpose.plan == :canceled }
  }

  claim if settle(books, replies) returns settled {
    (every at, gift in books.gifts {
      if gift.wording == wording { settled.gifts[at].reserved == 0 }
    })
      and every at, pledge in books.pledges {
        if pledge.wording == wording { settled.pledges[at].due == 0 }
      }
  }

  if settle(books, replies) returns settled {
    canceled = Subset { picked: books.purposes.map(purpose => purpose.plan == :canceled) }
    prove canceled.total(settled.needs()) == 0
    prove every at in purposes_payable(wording, as_closed(books)) { canceled.has(at) }
    prove every at, gift in books.gifts {
      if gift.wording == wording { settled.gifts[at].reserved == 0 }
    } by {
      is_counted(books, replies, at)
      if place_of(gift, books) is some(place) {
        prove settled.reserving(books).payable[place] == purposes_payable(wording, as_closed(books))
        prove settled.reserving(books).is_within(place, canceled)
        one_payer_fits(settled.reserving(books), place, canceled)
      }
    }

    prove every at, pledge in books.pledges {
      if pledge.wording == wording { settled.pledges[at].due == 0 }
    } by {
      prove settled.pledging(books).payable[at] == purposes_payable(wording, as_closed(books))
      one_payer_fits(settled.pledging(books), at, canceled)
    }
  }
}

// A gift is either set aside, or has the same place among the outcomes that count as it has in the
// books as they were closed.
proof fn is_counted(books: Books, replies: [Reply], at: Size) {
  require at < books.gifts.size
  claim if settle(books, replies) returns settled {
    match place_of(books.gifts[at], books) {
      some(place) =>
        place < settled.counted(books).size and settled.counted(books)[place] == settled.gifts[at]
      none => is_set_aside(settled.gifts[at])
    }
  }
}

// A gift's outcome follows from the books as they were closed, and from its donor's answer.
proof fn is_decided(books: Books, replies: [Reply], at: Size) {
  require at < books.gifts.size

  spec gift = books.gifts[at]
  spec kept = as_closed(books)
  claim if outcome_of(books, replies, at) is some(outcome) {
    outcome.gift == gift and match place_of(gift, books) {
      some(place) => {
        part = usage.work_out(kept).gifts[place]
        outcome.spent == part.spent
          and outcome.reserved == part.reserved
          and outcome.fate == fates.decide(kept, gift, part.unused, answer_about(gift, replies))
      }
      none => is_set_aside(outcome)
    }
  }

  is_counted(books, replies, at)
}

// This is none for a later gift.
spec fn place_of(gift: Gift, books: Books) -> Int? { as_closed(books).gifts.find(gift) }

// Whether `replies` has every one of `others` that came from the gift's donor.
spec fn has_own_replies(gift: Gift, replies: [Reply], others: [Reply]) -> Bool {
  every reply in others {
    if gift.donor == some(reply.donor) { replies.has(reply) }
  }
}

spec fn asks_for_refund(gift: Gift, replies: [Reply]) -> Bool {
  (any reply in replies { speaks_for(reply, gift, replies) }) and every reply in replies {
    if speaks_for(reply, gift, replies) { reply.choice == :refund }
  }
}

// This is none if the entries have a mistake.
fn outcome_of(books: Books, replies: [Reply], at: Size) -> GiftOutcome? {
  settled = settle(books, replies) catch _ { return none }
  settled.gifts[at]
}
