// What's promised to donors. These are proved of `settle` or `first_account`, and never run.
import ../answers { Answer, answer_about, is_answer, ordinary_of, speaks_for }
import ../books { Books, Gift, Reply }
import ../fairness { one_payer_fits }
import ../fates { Fate }
import ../finishing { final_needs, final_offers, finish }
import ../money { Money }
import ../pledges
import ../proofs/decisions { is_possible_fate, refund_ends_the_wait }
import ../proofs/independence {
  has_own_replies, same_final_fate, same_first_fate, same_start, start_alike,
  wordings_move_the_same,
}
import ../settlement { GiftOutcome, first_account, first_fates, settle }
import ../sharing
import ../subsets { Subset, total_of_picked }
import ../terms/charges { bills_payable, may_pay, names, purposes_payable }
import ../terms/closing { as_closed, is_later, is_set_aside }
import ../terms/consent {
  Decision, final_decision, first_decision, has_final_reply, heard_finally, is_rightly_decided,
}
import ../terms/payments { given_later, paid_on, shares_of }
import ../terms/soundness
import ../transfers { TransferMade }
import ../usage

part proofs/donors

// The entries as they stand at some time, and where one gift is among them.
pub data Snapshot { books: Books, replies: List<Reply>, at: Size } where at < books.gifts.size

spec fn Snapshot.gift(self) -> Gift { @books.gifts[@at] }

// Take two sets of books that are the same but for later entries, and two lists of replies
// that have the same ones from a gift's donor, in any order, and any at all from other donors. The
// gift's outcome in the first account is the same with both.
pub proof fn only_own_replies_matter(early: Snapshot, late: Snapshot) {
  require is_same_gift(early, late)
  require has_own_replies(early.gift(), ordinary_of(early.replies), ordinary_of(late.replies)),
    has_own_replies(early.gift(), ordinary_of(late.replies), ordinary_of(early.replies))
  claim if outcome_of(early.books, early.replies, early.at) is some(first)
      and outcome_of(late.books, late.replies, late.at) is some(second) {
    first == second
  }

  is_decided(early.books, early.replies, early.at)
  is_decided(late.books, late.replies, late.at)
  kept = as_closed(early.books)
  if first_account(early.books, early.replies) returns _
      and place_of(early.gift(), early.books) is some(place) {
    same_first_fate(
      kept,
      usage.work_out(kept),
      ordinary_of(early.replies),
      ordinary_of(late.replies),
      place,
    )
  }
}

// Whatever waits for a donor's reply is all refunded when they ask for it, whatever later entries
// have been made by then.
pub proof fn what_waits_can_be_reclaimed(early: Snapshot, late: Snapshot) {
  require is_same_gift(early, late), asks_for_refund(late.gift(), ordinary_of(late.replies))
  claim if outcome_of(early.books, early.replies, early.at) is some(first)
      and outcome_of(late.books, late.replies, late.at) is some(second) {
    if first.fate.wait is some(wait) and wait.reason == :no_reply {
      second.returned() == wait.amount
    }
  }

  // Naming the answer keeps this proof quick.
  prove answer_about(late.gift(), ordinary_of(late.replies)) == :chose(:refund)

  kept = as_closed(early.books)
  answer = answer_about(early.gift(), ordinary_of(early.replies))
  follows_its_answer(early, kept, early.gift(), answer)
  follows_its_answer(late, kept, early.gift(), :chose(:refund))
  if outcome_of(early.books, early.replies, early.at) is some(first)
      and outcome_of(late.books, late.replies, late.at) is some(second)
      and kept.gifts.find(early.gift()) is some(place) {
    unused = usage.work_out(kept).gifts[place].unused
    refund_ends_the_wait(kept, early.gift(), unused, answer, first.fate, second.fate)
  }
}

// What the first account returned, transferred or kept for a reply stays as it was, whether or not
// the appeal is finished, and whatever the later bills and the final replies are.
pub proof fn finishing_keeps_first_account(early: Snapshot, late: Snapshot) {
  require is_same_gift(early, late), ordinary_of(early.replies) == ordinary_of(late.replies)
  require not is_later(early.gift().received, early.books),
    not is_later(late.gift().received, late.books)
  claim if settle(early.books, early.replies) returns before
      and settle(late.books, late.replies) returns after {
    before.gifts[early.at].fate == after.gifts[late.at].fate
  }

  only_own_replies_matter(early, late)

  // Taking one step at a time keeps this proof quick.
  if first_account(early.books, early.replies) returns one
      and first_account(late.books, late.replies) returns two
      and settle(early.books, early.replies) returns before
      and settle(late.books, late.replies) returns after {
    prove one.gifts[early.at] == two.gifts[late.at]
    prove before.gifts[early.at].fate == one.gifts[early.at].fate
    prove after.gifts[late.at].fate == two.gifts[late.at].fate
  }
}

// In finished books, a gift's outcome in both accounts is the same with any two lists of replies
// that have the same ones from its donor, in any order.
pub proof fn only_own_replies_matter_finally(
  books: Books,
  early: [Reply],
  late: [Reply],
  at: Size,
) {
  require books.finished is not none, at < books.gifts.size
  require has_own_replies(books.gifts[at], early, late),
    has_own_replies(books.gifts[at], late, early)
  claim if settle(books, early) returns before and settle(books, late) returns after {
    before.gifts[at] == after.gifts[at]
  }

  if first_account(books, early) returns one and first_account(books, late) returns two {
    // The first account hears the same replies from this donor, in both directions.
    same_ordinary_replies(books.gifts[at], early, late)
    same_ordinary_replies(books.gifts[at], late, early)
    first_accounts_start_alike(books, early, late, books.gifts[at])
    if finish(books, one, early) returns before and finish(books, two, late) returns after {
      taken = sharing.share(final_needs(books, one), final_offers(books, one))
      same_final_fate(books, one, two, taken, early, late, at)
      prove before.gifts[at] == after.gifts[at]
    }
  }
}

// Pledges that are dated after closing change no gift's or purpose's figures, in either account.
pub proof fn later_pledges_change_nothing(books: Books, other: Books, replies: [Reply]) {
  require other == Books { ..books, pledges: other.pledges }, as_closed(other) == as_closed(books)
  claim if settle(books, replies) returns one and settle(other, replies) returns two {
    one.gifts == two.gifts and one.purposes == two.purposes
  }

  later_pledges_change_no_share(books, other, replies)
  if first_account(books, replies) returns one and first_account(other, replies) returns two {
    if books.finished is not none { finishing.ignores_pledges(books, other, one, two, replies) }
  }
}

// In the first account, they don't change any other pledge's share of the work either.
pub proof fn later_pledges_change_no_share(books: Books, other: Books, replies: [Reply]) {
  require other == Books { ..books, pledges: other.pledges }, as_closed(other) == as_closed(books)
  claim if first_account(books, replies) returns one and first_account(other, replies) returns two {
    one.gifts == two.gifts
      and one.purposes == two.purposes
      and shares_of(one.pledges, books) == shares_of(two.pledges, other)
  }

  if first_account(books, replies) returns one and first_account(other, replies) returns two {
    prove every at in 0..books.gifts.size { one.gifts[at] == two.gifts[at] } by {
      is_decided(books, replies, at)
      is_decided(other, replies, at)
    }

    prove one.gifts == two.gifts
    prove one.counted(books) == two.counted(other)
  }
}

// Unless a final reply takes its place, a split moves no more than its limit in both accounts
// together.
pub proof fn limit_covers_both_accounts(
  books: Books,
  replies: [Reply],
  at: Size,
  to: Text,
  up_to: Money,
) {
  require at < books.gifts.size, not has_final_reply(books.gifts[at], replies)
  require not is_later(books.gifts[at].received, books)
  require is_answer(:chose(:split(to, up_to)), books.gifts[at], ordinary_of(replies))
  claim if settle(books, replies) returns settled {
    moved_by_donor(settled.gifts[at].fate) + moved_by_donor(settled.gifts[at].final_fate)
      <= up_to.units
  }

  // Taking one account at a time keeps this proof quick.
  if first_account(books, replies) returns first and settle(books, replies) returns settled {
    keeps_to_limit(first_decision(first.gifts[at]), books, ordinary_of(replies), to, up_to)
    if books.finished is not none {
      decision = final_decision(first.gifts[at], settled.gifts[at], books, replies)
      keeps_to_limit(decision, books, ordinary_of(replies), to, up_to)
    }
  }
}

// A donor who gave before closing may have replied before they made a later gift. So that gift
// moves on their word only if a reply that allows it names the gift, or is final.
pub proof fn old_reply_moves_no_later_gift(
  books: Books,
  replies: [Reply],
  earlier: Gift,
  at: Size,
) {
  require books.gifts.has(earlier), not is_later(earlier.received, books)
  require at < books.gifts.size, books.gifts[at].donor == earlier.donor
  require is_later(books.gifts[at].received, books)
  claim if settle(books, replies) returns settled {
    outcome = settled.gifts[at]
    outcome.fate.transfer is none
      and if moved_by_donor(outcome.final_fate) > 0 {
        any reply in replies {
          earlier.donor == some(reply.donor)
            and reply.choice != :refund
            and (reply.is_final or reply.gift == some(outcome.gift.id))
        }
      }
  }

  if first_account(books, replies) returns first
      and settle(books, replies) returns settled
      and books.finished is not none {
    gift = books.gifts[at]
    heard = heard_finally(gift, books, replies)
    prove every reply in heard {
      replies.has(reply)
        and if reply.gift is none and gift.donor == some(reply.donor) {
          reply.is_final or reply.choice == :refund
        }
    }

    decision = final_decision(first.gifts[at], settled.gifts[at], books, replies)
    moves_on_a_reply(decision, books, heard)
  }
}

// No reply is accepted only to be ignored. Unless another takes its place, some gift follows it.
pub proof fn accepted_reply_covers_a_gift(books: Books, replies: [Reply], reply: Reply) {
  require replies.has(reply)
  claim if settle(books, replies) returns _ {
    any gift in books.gifts {
      speaks_for(reply, gift, [reply]) and heard_finally(gift, books, [reply]).has(reply)
    }
  }

  // That's the gift that it names, or else one from before closing if there is one.
  own = books.gifts.filter(gift => gift.donor == some(reply.donor))
  covered = own.filter(gift => {
    if reply.gift is some(id) { gift.id == id } else { not is_later(gift.received, books) }
  })

  if soundness.is_sound(reply, books) {
    gift = if covered.size > 0 { covered[0] } else { own[0] }
    prove books.gifts.has(gift) and speaks_for(reply, gift, [reply])
    prove if is_later(gift.received, books) and not reply.is_final {
      not answers.skips_later_gifts(reply, books)
    }

    prove heard_finally(gift, books, [reply]).has(reply)
  }
}

// Whatever the entries have become, if the records are accepted, money that was moved is still in
// its gift's transfer, to the same purpose. Only the rest of the gift is spent, returned or held.
pub proof fn made_transfers_are_final(
  books: Books,
  replies: [Reply],
  made: [TransferMade],
  record: TransferMade,
) {
  require made.has(record)
  claim if settle(books, replies) returns settled and transfers.list(settled, made) returns _ {
    (any gift in books.gifts { gift.id == record.gift }) and every outcome in settled.gifts {
      if outcome.gift.id == record.gift {
        outcome.fate_in(record.account).transfer?.to == some(record.to)
          and outcome.fate_in(record.account).transferred() == record.amount
          and outcome.spent
              + outcome.returned()
              + outcome.held()
              + outcome.fate_in(if record.account is :first { :final } else { :first })
                .transferred()
            == outcome.gift.amount - record.amount
      }
    }
  }
}

// A donor's pledges under a wording show as paid all that they've given under it since closing, up
// to what they pledged, whatever anyone replies.
pub proof fn payments_are_shown(books: Books, replies: [Reply], donor: Text, wording: Text) {
  claim if settle(books, replies) returns settled {
    pledged = books.pledges
      .filter(pledge => pledge.donor == donor and pledge.wording == wording)
      .sum(pledge => pledge.amount.units)
    paid_on((donor, wording), settled.pledges)
      == min(given_later((donor, wording), books.gifts, books), pledged)
  }

  if first_account(books, replies) returns first and settle(books, replies) returns settled {
    pledges.paid_so_far((donor, wording), first.pledges, first.pledges.size, books)
    pledges.same_paid((donor, wording), first.pledges, settled.pledges, books.pledges)
  }
}

// A gift is never charged more than the bills that it could have paid.
pub proof fn charged_only_for_own_bills(books: Books, replies: [Reply], at: Size) {
  require at < books.gifts.size
  claim if first_account(books, replies) returns settled {
    settled.gifts[at].spent.units
      <= as_closed(books).bills
        .filter(bill => may_pay(books.gifts[at], bill, books))
        .sum(bill => bill.amount.units)
  }

  is_counted(books, replies, at)
  if first_account(books, replies) returns settled
      and place_of(books.gifts[at], books) is some(place) {
    gift = books.gifts[at]
    bills = as_closed(books).bills
    own = Subset { picked: bills.map(bill => may_pay(gift, bill, books)) }

    // Spelling out the gift's row keeps this proof quick.
    prove settled.spending(books).payable[place] == bills_payable(gift, as_closed(books))
    prove every bill in bills {
      may_pay(gift, bill, as_closed(books)) == may_pay(gift, bill, books)
    }

    prove settled.spending(books).taken[place] == settled.gifts[at].spent.units
    one_payer_fits(settled.spending(books), place, own)
    total_of_picked(bills, bill => may_pay(gift, bill, books), bill => bill.amount.units)
  }
}

// If none of a wording's work is going ahead, no gift under it is kept for the work, and no pledge
// under it is asked for.
pub proof fn canceled_work_gets_nothing(books: Books, replies: [Reply], wording: Str) {
  require every purpose in books.purposes {
    if names(wording, purpose.name, books) { purpose.plan == :canceled }
  }

  claim if first_account(books, replies) returns settled {
    (every at, gift in books.gifts {
      if gift.wording == wording { settled.gifts[at].reserved == 0 }
    })
      and every at, pledge in books.pledges {
        if pledge.wording == wording { settled.pledges[at].due == 0 }
      }
  }

  if first_account(books, replies) returns settled {
    canceled = Subset { picked: books.purposes.map(purpose => purpose.plan == :canceled) }
    prove canceled.total(settled.needs()) == 0
    prove every at in purposes_payable(wording, as_closed(books)) { canceled.has(at) }
    prove every at, gift in books.gifts {
      if gift.wording == wording { settled.gifts[at].reserved == 0 }
    } by {
      is_counted(books, replies, at)
      if place_of(gift, books) is some(place) {
        prove settled.reserving(books).payable[place] == purposes_payable(wording, as_closed(books))
        prove settled.reserving(books).is_within(place, canceled)
        one_payer_fits(settled.reserving(books), place, canceled)
      }
    }

    prove every at, pledge in books.pledges {
      if pledge.wording == wording { settled.pledges[at].due == 0 }
    } by {
      if not is_later(pledge.made, books) {
        counted = settled.pledges.filter(each => not is_later(each.pledge.made, books))
        prove settled.pledges.map(each => each.pledge) == books.pledges
        prove counted.map(each => each.pledge) == as_closed(books).pledges
        prove counted.has(settled.pledges[at])
        if counted.find(settled.pledges[at]) is some(place) {
          prove settled.pledging(books).payable[place]
            == purposes_payable(wording, as_closed(books))
          prove settled.pledging(books).taken[place] == settled.pledges[at].asked.units
          one_payer_fits(settled.pledging(books), place, canceled)
        }
      }
    }
  }
}

spec fn moved_by_donor(fate: Fate) -> Int {
  if fate.transfer is some(transfer) and transfer.allowed_by == :donor {
    transfer.amount.units
  } else {
    0
  }
}

// Both are of one gift, in books that differ only in what came after they were closed.
spec fn is_same_gift(early: Snapshot, late: Snapshot) -> Bool {
  early.gift() == late.gift() and as_closed(early.books) == as_closed(late.books)
}

spec fn asks_for_refund(gift: Gift, replies: [Reply]) -> Bool {
  (any reply in replies { speaks_for(reply, gift, replies) }) and every reply in replies {
    if speaks_for(reply, gift, replies) { reply.choice == :refund }
  }
}

// This is none if the entries have a mistake.
fn outcome_of(books: Books, replies: [Reply], at: Size) -> GiftOutcome? {
  settled = first_account(books, replies) catch _ { return none }
  settled.gifts[at]
}
