// Says what the final account starts from, and what it leaves alone. These are terms for claims.
// They never run, and share no helper with the code.
import ../books { Books, Reply }
import ../fairness { Sharing }
import ../fates { Fate }
import ../funding { PurposeOutcome, cents_moved_to }
import ../pledges { PledgeOutcome }
import ../settlement { GiftOutcome, Settlement }
import ./charges { purposes_payable }
import ./closing { is_later }
import ./consent { final_decision, heard_finally, is_rightly_decided }
import ./soundness { billed_cents }

// In all of these, `first` is from the first account, and `last` is from both accounts together.
pub spec fn carried_cents(first: GiftOutcome, books: Books) -> Int {
  if is_later(first.gift.received, books) { first.gift.amount.units } else { first.reserved.units }
}

pub spec fn needed_cents(first: PurposeOutcome, books: Books) -> Int {
  if first.purpose.plan is not :going_ahead(_) { return 0 }
  billed_cents(first.purpose.name, books) - first.spent_from_gifts.units
}

// What's carried shares what's needed, by wording alone.
pub spec fn final_spending(first: Settlement, last: Settlement, books: Books) -> Sharing {
  Sharing {
    costs: first.purposes.map(each => needed_cents(each, books)),
    payable: first.gifts.map(each => purposes_payable(each.gift.wording, books)),
    offered: first.gifts.map(each => carried_cents(each, books)),
    taken: range_list(0, min(first.gifts.size, last.gifts.size))
      .map(at => last.gifts[at].spent.units - first.gifts[at].spent.units),
  }
}

// Nothing is unspent or left in reserve, and the first account's unused part is as it was. A later
// gift had none.
pub spec fn keeps_first_account(first: GiftOutcome, last: GiftOutcome, books: Books) -> Bool {
  last.gift == first.gift
    and last.spent >= first.spent
    and last.reserved == 0
    and last.fate == if is_later(first.gift.received, books) { Fate {} } else { first.fate }
}

pub spec fn is_finally_decided(
  first: GiftOutcome,
  last: GiftOutcome,
  books: Books,
  replies: [Reply],
) -> Bool {
  is_rightly_decided(
    final_decision(first, last, books, replies),
    books,
    heard_finally(first.gift, books, replies),
  )
}

pub spec fn is_released(first: PledgeOutcome, last: PledgeOutcome) -> Bool {
  last.pledge == first.pledge
    and last.paid == first.paid
    and last.due == 0
    and last.released.units == first.released.units + first.due.units
}

// The purpose counts all of its bills and transfers, and its figures balance unless it's a fund.
pub spec fn is_accounted_for(each: PurposeOutcome, last: Settlement, books: Books) -> Bool {
  moved = last.gifts.filter_map(outcome => outcome.fate.transfer)
    + last.gifts.filter_map(outcome => outcome.final_fate.transfer)
  each.billed.units == billed_cents(each.purpose.name, books)
    and each.transferred_in.units == cents_moved_to(each.purpose.name, moved)
    and if each.purpose.plan != :other_fund {
      each.billed.units
        == each.spent_from_gifts.units
          + each.transferred_in.units
          - each.surplus.units
          + each.shortfall.units
    }
}

// `settle` claims this of every finished appeal. The rules are numbered as in NOTES.md.
pub spec fn is_ending_of(
  first: Settlement,
  last: Settlement,
  books: Books,
  replies: [Reply],
) -> Bool {
  last.is_finished
    and last.later_bills == first.later_bills
    // Rule 9.
    and last.gifts.size == first.gifts.size
    and (every at, each in last.gifts { keeps_first_account(first.gifts[at], each, books) })
    // Rule 2, and where else the unused part has to go.
    and (every at, each in last.gifts { is_finally_decided(first.gifts[at], each, books, replies) })
    // Rules 4, 5 and 6.
    and final_spending(first, last, books).is_fair()
    // Rule 7.
    and last.pledges.size == first.pledges.size
    and (every at, each in last.pledges { is_released(first.pledges[at], each) })
    and last.purposes.map(each => each.purpose) == books.purposes
    and every each in last.purposes { is_accounted_for(each, last, books) }
}
