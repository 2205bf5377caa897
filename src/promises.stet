// What's promised to donors. These are proved of `settle`, and never run.
import ./answers { answer_about, speaks_for }
import ./books { Books, Gift, Reply }
import ./charges { may_pay, names }
import ./fairness { one_payer_fits }
import ./settlement { GiftOutcome, settle }
import ./subsets { Subset, total_of_picked }

// Take two lists of replies that have the same ones from a gift's donor, in any order, and any at
// all from other donors. The gift's outcome is the same with both.
pub proof fn only_own_replies_matter(books: Books, early: [Reply], late: [Reply], at: Size) {
  require at < books.gifts.size
  require has_own_replies(books.gifts[at], early, late),
    has_own_replies(books.gifts[at], late, early)
  claim if outcome_of(books, early, at) is some(first)
      and outcome_of(books, late, at) is some(second) {
    first == second
  }

  prove answer_about(books.gifts[at], early) == answer_about(books.gifts[at], late)
}

// Whatever waits for a donor's reply is all refunded when they ask for it.
pub proof fn what_waits_can_be_reclaimed(books: Books, early: [Reply], late: [Reply], at: Size) {
  require at < books.gifts.size, asks_for_refund(books.gifts[at], late)
  claim if outcome_of(books, early, at) is some(first)
      and outcome_of(books, late, at) is some(second) {
    if first.fate.wait is some(wait) and wait.reason == :no_reply {
      second.returned() == wait.amount
    }
  }

  // Naming the answer keeps this proof quick.
  prove answer_about(books.gifts[at], late) == :chose(:refund)
}

// A gift is never charged more than the bills that it could have paid.
pub proof fn charged_only_for_own_bills(books: Books, replies: [Reply], at: Size) {
  require at < books.gifts.size
  claim if settle(books, replies) returns settled {
    settled.gifts[at].spent.units
      <= books.bills
        .filter(bill => may_pay(books.gifts[at], bill, books))
        .sum(bill => bill.amount.units)
  }

  if settle(books, replies) returns settled {
    gift = books.gifts[at]
    own = Subset { picked: books.bills.map(bill => may_pay(gift, bill, books)) }
    one_payer_fits(settled.spending(books), at, own)
    total_of_picked(books.bills, bill => may_pay(gift, bill, books), bill => bill.amount.units)
  }
}

// If none of a wording's work is going ahead, no gift under it is kept for the work, and no pledge
// under it is asked for.
pub proof fn canceled_work_gets_nothing(books: Books, replies: [Reply], wording: Str) {
  require every purpose in books.purposes {
    if names(wording, purpose.name, books) { purpose.plan == :canceled }
  }

  claim if settle(books, replies) returns settled {
    (every at, gift in books.gifts {
      if gift.wording == wording { settled.gifts[at].reserved == 0 }
    })
      and every at, pledge in books.pledges {
        if pledge.wording == wording { settled.pledges[at].due == 0 }
      }
  }

  if settle(books, replies) returns settled {
    canceled = Subset { picked: books.purposes.map(purpose => purpose.plan == :canceled) }
    prove canceled.total(settled.needs()) == 0
    prove every at, gift in books.gifts {
      if gift.wording == wording { settled.gifts[at].reserved == 0 }
    } by {
      one_payer_fits(settled.reserving(books), at, canceled)
    }

    prove every at, pledge in books.pledges {
      if pledge.wording == wording { settled.pledges[at].due == 0 }
    } by {
      one_payer_fits(settled.pledging(books), at, canceled)
    }
  }
}

// Whether `replies` has every one of `others` that came from the gift's donor.
spec fn has_own_replies(gift: Gift, replies: [Reply], others: [Reply]) -> Bool {
  every reply in others {
    if gift.donor == some(reply.donor) { replies.has(reply) }
  }
}

spec fn asks_for_refund(gift: Gift, replies: [Reply]) -> Bool {
  (any reply in replies { speaks_for(reply, gift, replies) }) and every reply in replies {
    if speaks_for(reply, gift, replies) { reply.choice == :refund }
  }
}

// This is none if the entries have a mistake.
fn outcome_of(books: Books, replies: [Reply], at: Size) -> GiftOutcome? {
  settled = settle(books, replies) catch _ { return none }
  settled.gifts[at]
}
