// What's promised to donors. These are proved of `settle`, and never run.
import ./answers { answer_about, ordinary_of, speaks_for }
import ./books { Books, Gift, Reply }
import ./charges { bills_payable, may_pay, names, purposes_payable }
import ./closing { as_closed, is_set_aside }
import ./fairness { one_payer_fits }
import ./fates
import ./settlement { GiftOutcome, first_account, settle }
import ./subsets { Subset, total_of_picked }
import ./transfers { TransferMade }
import ./usage

// The entries as they stand at some time, and where one gift is among them.
pub data Snapshot { books: Books, replies: List<Reply>, at: Size } where at < books.gifts.size

spec fn Snapshot.gift(self) -> Gift { @books.gifts[@at] }

// Take two sets of books that are the same but for later gifts and bills, and two lists of replies
// that have the same ones from a gift's donor, in any order, and any at all from other donors. The
// gift's outcome is the same with both.
pub proof fn only_own_replies_matter(early: Snapshot, late: Snapshot) {
  require is_same_gift(early, late)
  require has_own_replies(early.gift(), ordinary_of(early.replies), ordinary_of(late.replies)),
    has_own_replies(early.gift(), ordinary_of(late.replies), ordinary_of(early.replies))
  claim if outcome_of(early.books, early.replies, early.at) is some(first)
      and outcome_of(late.books, late.replies, late.at) is some(second) {
    first == second
  }

  prove answer_about(early.gift(), ordinary_of(early.replies))
    == answer_about(early.gift(), ordinary_of(late.replies))

  is_decided(early.books, early.replies, early.at)
  is_decided(late.books, late.replies, late.at)
}

// Whatever waits for a donor's reply is all refunded when they ask for it, whatever later gifts and
// bills have been entered by then.
pub proof fn what_waits_can_be_reclaimed(early: Snapshot, late: Snapshot) {
  require is_same_gift(early, late), asks_for_refund(late.gift(), ordinary_of(late.replies))
  claim if outcome_of(early.books, early.replies, early.at) is some(first)
      and outcome_of(late.books, late.replies, late.at) is some(second) {
    if first.fate.wait is some(wait) and wait.reason == :no_reply {
      second.returned() == wait.amount
    }
  }

  // Naming the answer keeps this proof quick.
  prove answer_about(late.gift(), ordinary_of(late.replies)) == :chose(:refund)

  is_decided(early.books, early.replies, early.at)
  is_decided(late.books, late.replies, late.at)
}

// Whatever the entries have become, if the records are accepted, money that was moved is still in
// its gift's transfer, to the same purpose. Only the rest of the gift is spent, returned or held.
pub proof fn made_transfers_are_final(
  books: Books,
  replies: [Reply],
  made: [TransferMade],
  record: TransferMade,
) {
  require made.has(record)
  claim if settle(books, replies) returns settled and transfers.list(settled, made) returns _ {
    (any gift in books.gifts { gift.id == record.gift }) and every outcome in settled.gifts {
      if outcome.gift.id == record.gift {
        outcome.fate_in(record.account).transfer?.to == some(record.to)
          and outcome.fate_in(record.account).transferred() == record.amount
          and outcome.spent
              + outcome.returned()
              + outcome.held()
              + outcome.fate_in(if record.account is :first { :final } else { :first })
                .transferred()
            == outcome.gift.amount - record.amount
      }
    }
  }
}

// A gift is never charged more than the bills that it could have paid.
pub proof fn charged_only_for_own_bills(books: Books, replies: [Reply], at: Size) {
  require at < books.gifts.size
  claim if first_account(books, replies) returns settled {
    settled.gifts[at].spent.units
      <= as_closed(books).bills
        .filter(bill => may_pay(books.gifts[at], bill, books))
        .sum(bill => bill.amount.units)
  }

  is_counted(books, replies, at)
  if first_account(books, replies) returns settled
      and place_of(books.gifts[at], books) is some(place) {
    gift = books.gifts[at]
    bills = as_closed(books).bills
    own = Subset { picked: bills.map(bill => may_pay(gift, bill, books)) }

    // Spelling out the gift's row keeps this proof quick.
    prove settled.spending(books).payable[place] == bills_payable(gift, as_closed(books))
    prove every bill in bills {
      may_pay(gift, bill, as_closed(books)) == may_pay(gift, bill, books)
    }

    prove settled.spending(books).taken[place] == settled.gifts[at].spent.units
    one_payer_fits(settled.spending(books), place, own)
    total_of_picked(bills, bill => may_pay(gift, bill, books), bill => bill.amount.units)
  }
}

// If none of a wording's work is going ahead, no gift under it is kept for the work, and no pledge
// under it is asked for.
pub proof fn canceled_work_gets_nothing(books: Books, replies: [Reply], wording: Str) {
  require every purpose in books.purposes {
    if names(wording, purpose.name, books) { purpose.plan == :canceled }
  }

  claim if first_account(books, replies) returns settled {
    (every at, gift in books.gifts {
      if gift.wording == wording { settled.gifts[at].reserved == 0 }
    })
      and every at, pledge in books.pledges {
        if pledge.wording == wording { settled.pledges[at].due == 0 }
      }
  }

  if first_account(books, replies) returns settled {
    canceled = Subset { picked: books.purposes.map(purpose => purpose.plan == :canceled) }
    prove canceled.total(settled.needs()) == 0
    prove every at in purposes_payable(wording, as_closed(books)) { canceled.has(at) }
    prove every at, gift in books.gifts {
      if gift.wording == wording { settled.gifts[at].reserved == 0 }
    } by {
      is_counted(books, replies, at)
      if place_of(gift, books) is some(place) {
        prove settled.reserving(books).payable[place] == purposes_payable(wording, as_closed(books))
        prove settled.reserving(books).is_within(place, canceled)
        one_payer_fits(settled.reserving(books), place, canceled)
      }
    }

    prove every at, pledge in books.pledges {
      if pledge.wording == wording { settled.pledges[at].due == 0 }
    } by {
      prove settled.pledging(books).payable[at] == purposes_payable(wording, as_closed(books))
      one_payer_fits(settled.pledging(books), at, canceled)
    }
  }
}

// A gift is either set aside, or has the same place among the outcomes that count as it has in the
// books as they were closed.
proof fn is_counted(books: Books, replies: [Reply], at: Size) {
  require at < books.gifts.size
  claim if first_account(books, replies) returns settled {
    match place_of(books.gifts[at], books) {
      some(place) =>
        place < settled.counted(books).size and settled.counted(books)[place] == settled.gifts[at]
      none => is_set_aside(settled.gifts[at])
    }
  }
}

// A gift's outcome follows from the books as they were closed, and from its donor's answer.
proof fn is_decided(books: Books, replies: [Reply], at: Size) {
  require at < books.gifts.size

  spec gift = books.gifts[at]
  spec kept = as_closed(books)
  claim if outcome_of(books, replies, at) is some(outcome) {
    outcome.gift == gift and match place_of(gift, books) {
      some(place) => {
        part = usage.work_out(kept).gifts[place]
        outcome.spent == part.spent
          and outcome.reserved == part.reserved
          and outcome.fate
            == fates.decide(kept, gift, part.unused, answer_about(gift, ordinary_of(replies)))
      }
      none => is_set_aside(outcome)
    }
  }

  is_counted(books, replies, at)
}

// This is none for a later gift.
spec fn place_of(gift: Gift, books: Books) -> Int? { as_closed(books).gifts.find(gift) }

// Both are of one gift, in books that differ only in what came after they were closed.
spec fn is_same_gift(early: Snapshot, late: Snapshot) -> Bool {
  early.gift() == late.gift() and as_closed(early.books) == as_closed(late.books)
}

// Whether `replies` has every one of `others` that came from the gift's donor.
spec fn has_own_replies(gift: Gift, replies: [Reply], others: [Reply]) -> Bool {
  every reply in others {
    if gift.donor == some(reply.donor) { replies.has(reply) }
  }
}

spec fn asks_for_refund(gift: Gift, replies: [Reply]) -> Bool {
  (any reply in replies { speaks_for(reply, gift, replies) }) and every reply in replies {
    if speaks_for(reply, gift, replies) { reply.choice == :refund }
  }
}

// This is none if the entries have a mistake.
fn outcome_of(books: Books, replies: [Reply], at: Size) -> GiftOutcome? {
  settled = first_account(books, replies) catch _ { return none }
  settled.gifts[at]
}
