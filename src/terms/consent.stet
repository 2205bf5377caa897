// Says where a gift's unused part may go, and where it has to. `first_account` and `finish` each
// claim these rules of their own account. They never run, and share no helper with the code that
// decides.
import ../answers { is_answer, ordinary_of, skips_later_gifts }
import ../books { Books, Choice, Clause, Gift, Reply }
import ../fates { Fate, Transfer }
import ../settlement { GiftOutcome }
import ./closing { is_later }
import ./final_account { carried_cents }

// What one account did with the cents that it left unused of a gift. `limit_used` is what an
// earlier account may have taken toward a split's limit.
pub spec data Decision { gift: Gift, unused: Int, fate: Fate, limit_used: Int }

pub spec fn first_decision(first: GiftOutcome) -> Decision {
  Decision {
    gift: first.gift,
    unused: first.gift.amount.units - first.spent.units - first.reserved.units,
    fate: first.fate,
    limit_used: 0,
  }
}

// `first` is from the first account, and `last` is from both accounts together.
pub spec fn final_decision(
  first: GiftOutcome,
  last: GiftOutcome,
  books: Books,
  replies: [Reply],
) -> Decision {
  has_own_limit = has_final_reply(first.gift, replies) or is_later(first.gift.received, books)
  Decision {
    gift: first.gift,
    unused: carried_cents(first, books) - (last.spent.units - first.spent.units),
    fate: last.final_fate,
    limit_used: if has_own_limit { 0 } else { first_decision(first).unused },
  }
}

// The replies that the final account follows for this gift.
pub spec fn heard_finally(gift: Gift, books: Books, replies: [Reply]) -> [Reply] {
  if has_final_reply(gift, replies) { return replies.filter(reply => reply.is_final) }
  if not is_later(gift.received, books) { return ordinary_of(replies) }
  ordinary_of(replies).filter(reply => not skips_later_gifts(reply, books))
}

pub spec fn has_final_reply(gift: Gift, replies: [Reply]) -> Bool {
  any reply in replies {
    reply.is_final
      and gift.donor == some(reply.donor)
      and (reply.gift is none or reply.gift == some(gift.id))
  }
}

pub spec fn is_rightly_decided(decision: Decision, books: Books, replies: [Reply]) -> Bool {
  transfer_is_permitted(decision, books, replies)
    and refund_is_wanted(decision, books, replies)
    and wording_is_kept(decision, books, replies)
    and choice_is_followed(decision, books, replies)
}

// Up to `short` cents have moved on the donor's word, out of what would otherwise be `refunded`.
// The rest of that is returned. If the wording moves the money, there was no refund to take them
// from.
pub spec fn is_topped_up(fate: Fate, refunded: Fate, short: Int) -> Bool {
  cents = min(refunded.returned.units, short)
  fate.returned.units == refunded.returned.units - cents
    and fate.transferred().units == refunded.transferred().units + cents
    and fate.wait == refunded.wait
}

// Money moves only where the wording says, or where every reply that speaks for the gift says. It
// never moves to canceled work.
spec fn transfer_is_permitted(decision: Decision, books: Books, replies: [Reply]) -> Bool {
  if decision.fate.transfer is some(transfer) {
    is_not_canceled(transfer.to, books) and match transfer.allowed_by {
      :wording => has_clause(decision.gift, :transfer(transfer.to), books)
      :donor => any reply in replies {
        is_answer(:chose(reply.choice), decision.gift, replies)
          and allows(reply.choice, transfer, decision.limit_used)
      }
    }
  }
}

// A promised refund is made in full with no reply, and so is a wording's transfer with any reply.
spec fn wording_is_kept(decision: Decision, books: Books, replies: [Reply]) -> Bool {
  (if is_promised_back(decision.gift, books, replies) {
    decision.fate.returned.units == decision.unused
  })
    and if is_moved_by_wording(decision.gift, books) {
      decision.fate.transferred().units == decision.unused
        and if decision.fate.transfer is some(transfer) { transfer.allowed_by == :wording }
    }
}

// Unless the wording moves the money, the donor gets what they chose.
spec fn choice_is_followed(decision: Decision, books: Books, replies: [Reply]) -> Bool {
  every reply in replies {
    if is_answer(:chose(reply.choice), decision.gift, replies)
        and not is_moved_by_wording(decision.gift, books) {
      match reply.choice {
        :refund => decision.fate.returned.units == decision.unused
        :transfer(to) => is_divided(decision, decision.unused, to, books)
        :split(to, up_to) => is_divided(
          decision,
          min(max(up_to.units - decision.limit_used, 0), decision.unused),
          to,
          books,
        )
        // The rest is returned, even if the work is canceled. promises/top_ups.stet says what
        // moves.
        :top_up(to) => is_divided(decision, decision.fate.transferred().units, to, books)
      }
    }
  }
}

// Nothing is returned to someone who isn't known, or while a decision is still needed.
spec fn refund_is_wanted(decision: Decision, books: Books, replies: [Reply]) -> Bool {
  if decision.fate.returned > 0 {
    decision.gift.donor is not none
      and (is_promised_back(decision.gift, books, replies)
        or any reply in replies { is_answer(:chose(reply.choice), decision.gift, replies) })
  }
}

spec fn allows(choice: Choice, transfer: Transfer, limit_used: Int) -> Bool {
  match choice {
    :refund => false
    :transfer(to) | :top_up(to) => to == transfer.to
    :split(to, up_to) => to == transfer.to and transfer.amount.units + limit_used <= up_to.units
  }
}

// `cents` are transferred, or wait if their purpose is canceled, and the rest is returned.
spec fn is_divided(decision: Decision, cents: Int, to: Str, books: Books) -> Bool {
  decision.fate.returned.units == decision.unused - cents
    and if is_not_canceled(to, books) { decision.fate.transferred().units == cents }
}

spec fn is_promised_back(gift: Gift, books: Books, replies: [Reply]) -> Bool {
  has_clause(gift, :refund, books) and gift.donor is not none and is_answer(:silent, gift, replies)
}

spec fn is_moved_by_wording(gift: Gift, books: Books) -> Bool {
  any wording in books.wordings {
    wording.name == gift.wording
      and wording.if_unused is :transfer(to)
      and is_not_canceled(to, books)
  }
}

spec fn has_clause(gift: Gift, clause: Clause, books: Books) -> Bool {
  any wording in books.wordings { wording.name == gift.wording and wording.if_unused == clause }
}

spec fn is_not_canceled(name: Str, books: Books) -> Bool {
  any purpose in books.purposes { purpose.name == name and purpose.plan != :canceled }
}
