// Shows that `fates.decide` keeps the rules in consent.stet, in either account.
import ../answers { Answer, is_answer }
import ../books { Books, Gift, Reply }
import ../fates { Fate }
import ../money { Money }
import ../terms/consent { Decision, is_rightly_decided }
import ../terms/soundness { are_sound, is_sound }

// Whether `fates.decide` gives this fate for some shortfall. If any does, so does a shortfall of
// just what the fate transfers. So a proof needn't know what was really short, which depends on all
// of the other gifts.
pub spec fn is_possible_fate(
  fate: Fate,
  books: Books,
  gift: Gift,
  unused: Money,
  answer: Answer,
) -> Bool {
  short = fate.transferred()
  fates.decide(books, gift, unused, answer, short) returns _
    and fate == fates.decide(books, gift, unused, answer, short)
}

pub proof fn decides_rightly(
  books: Books,
  gift: Gift,
  unused: Money,
  answer: Answer,
  replies: [Reply],
  limit_used: Money,
  fate: Fate,
) {
  require are_sound(books), every reply in replies { is_sound(reply, books) }
  require is_answer(answer, gift, replies)
  claim if is_possible_fate(fate, books, gift, unused, answer.after_using(limit_used)) {
    is_rightly_decided(
      Decision { gift, unused: unused.units, fate, limit_used: limit_used.units },
      books,
      replies,
    )
  }

  if is_possible_fate(fate, books, gift, unused, answer.after_using(limit_used)) {
    decision = Decision { gift, unused: unused.units, fate, limit_used: limit_used.units }
    prove is_rightly_decided(decision, books, replies)
  }
}

pub proof fn refund_ends_the_wait(
  books: Books,
  gift: Gift,
  unused: Money,
  answer: Answer,
  before: Fate,
  after: Fate,
) {
  require is_possible_fate(before, books, gift, unused, answer),
    is_possible_fate(after, books, gift, unused, :chose(:refund))
  claim if before.wait is some(wait) and wait.reason == :no_reply { after.returned == wait.amount }
}
