// Says where a gift's unused part may go, and where it has to. `settle` claims these rules of every
// gift. They never run, and they share no helper with the code that decides.
import ./answers { is_answer }
import ./books { Books, Choice, Clause, Gift, Reply }
import ./fates { Transfer }
import ./settlement { GiftOutcome }

// Money moves only where the wording says, or where every reply that speaks for the gift says. It
// never moves to canceled work.
pub spec fn transfer_is_permitted(outcome: GiftOutcome, books: Books, replies: [Reply]) -> Bool {
  if outcome.fate.transfer is some(transfer) {
    is_open(transfer.to, books) and match transfer.allowed_by {
      :wording => has_clause(outcome.gift, :transfer(transfer.to), books)
      :donor => any reply in replies {
        is_answer(:chose(reply.choice), outcome.gift, replies) and allows(reply.choice, transfer)
      }
    }
  }
}

// A promised refund is made in full with no reply, and so is a wording's transfer with any reply.
pub spec fn wording_is_kept(outcome: GiftOutcome, books: Books, replies: [Reply]) -> Bool {
  (if is_promised_back(outcome.gift, books, replies) {
    outcome.returned().units == unused(outcome)
  })
    and if is_moved_by_wording(outcome.gift, books) {
      outcome.transferred().units == unused(outcome)
        and if outcome.fate.transfer is some(transfer) { transfer.allowed_by == :wording }
    }
}

// Unless the wording moves the money, the donor gets what they chose.
pub spec fn choice_is_followed(outcome: GiftOutcome, books: Books, replies: [Reply]) -> Bool {
  every reply in replies {
    if is_answer(:chose(reply.choice), outcome.gift, replies)
        and not is_moved_by_wording(outcome.gift, books) {
      match reply.choice {
        :refund => outcome.returned().units == unused(outcome)
        :transfer(to) => is_divided(outcome, unused(outcome), to, books)
        :split(to, up_to) => is_divided(outcome, min(up_to.units, unused(outcome)), to, books)
      }
    }
  }
}

// Nothing is returned to someone who isn't known, or while a decision is still needed.
pub spec fn refund_is_wanted(outcome: GiftOutcome, books: Books, replies: [Reply]) -> Bool {
  if outcome.returned() > 0 {
    outcome.gift.donor is not none
      and (is_promised_back(outcome.gift, books, replies)
        or any reply in replies { is_answer(:chose(reply.choice), outcome.gift, replies) })
  }
}

pub spec fn unused(outcome: GiftOutcome) -> Int {
  outcome.gift.amount.units - outcome.spent.units - outcome.reserved.units
}

spec fn allows(choice: Choice, transfer: Transfer) -> Bool {
  match choice {
    :refund => false
    :transfer(to) => to == transfer.to
    :split(to, up_to) => to == transfer.to and transfer.amount <= up_to
  }
}

// `cents` are transferred, or wait if their purpose is canceled, and the rest is returned.
spec fn is_divided(outcome: GiftOutcome, cents: Int, to: Str, books: Books) -> Bool {
  outcome.returned().units == unused(outcome) - cents
    and if is_open(to, books) { outcome.transferred().units == cents }
}

spec fn is_promised_back(gift: Gift, books: Books, replies: [Reply]) -> Bool {
  has_clause(gift, :refund, books) and gift.donor is not none and is_answer(:silent, gift, replies)
}

spec fn is_moved_by_wording(gift: Gift, books: Books) -> Bool {
  any wording in books.wordings {
    wording.name == gift.wording and wording.if_unused is :transfer(to) and is_open(to, books)
  }
}

spec fn has_clause(gift: Gift, clause: Clause, books: Books) -> Bool {
  any wording in books.wordings { wording.name == gift.wording and wording.if_unused == clause }
}

spec fn is_open(name: Str, books: Books) -> Bool {
  any purpose in books.purposes { purpose.name == name and purpose.plan != :canceled }
}
