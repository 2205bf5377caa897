// What's promised to donors about replies. These are proved of `settle`, and never run.
import ./answers { answer_about, speaks_for }
import ./books { Books, Gift, Reply }
import ./settlement { GiftOutcome, settle }

// Take two lists of replies that have the same ones from a gift's donor, in any order, and any at
// all from other donors. The gift's outcome is the same with both.
pub proof fn only_own_replies_matter(books: Books, early: [Reply], late: [Reply], at: Size) {
  require at < books.gifts.size
  require has_own_replies(books.gifts[at], early, late),
    has_own_replies(books.gifts[at], late, early)
  claim if outcome_of(books, early, at) is some(first)
      and outcome_of(books, late, at) is some(second) {
    first == second
  }

  prove answer_about(books.gifts[at], early) == answer_about(books.gifts[at], late)
}

// Whatever waits for a donor's reply is all refunded when they ask for it.
pub proof fn what_waits_can_be_reclaimed(books: Books, early: [Reply], late: [Reply], at: Size) {
  require at < books.gifts.size, asks_for_refund(books.gifts[at], late)
  claim if outcome_of(books, early, at) is some(first)
      and outcome_of(books, late, at) is some(second) {
    if first.fate.wait is some(wait) and wait.reason == :no_reply {
      second.returned() == wait.amount
    }
  }
}

// Whether `replies` has every one of `others` that came from the gift's donor.
spec fn has_own_replies(gift: Gift, replies: [Reply], others: [Reply]) -> Bool {
  every reply in others {
    if gift.donor == some(reply.donor) { replies.has(reply) }
  }
}

spec fn asks_for_refund(gift: Gift, replies: [Reply]) -> Bool {
  (any reply in replies { speaks_for(reply, gift, replies) }) and every reply in replies {
    if speaks_for(reply, gift, replies) { reply.choice == :refund }
  }
}

// This is none if the entries have a mistake.
fn outcome_of(books: Books, replies: [Reply], at: Size) -> GiftOutcome? {
  settled = settle(books, replies) catch _ { return none }
  settled.gifts[at]
}
