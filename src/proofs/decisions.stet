// Shows that `fates.decide` keeps the rules in consent.stet, in either account.
import ../answers { Answer, is_answer }
import ../books { Books, Gift, Reply }
import ../fates { Fate }
import ../money { Money }
import ../terms/consent { Decision, is_rightly_decided }
import ../terms/soundness { are_sound, is_sound }

// A top-up is taken to have been short by just what it moved.
pub proof fn decides_rightly(
  books: Books,
  gift: Gift,
  unused: Money,
  answer: Answer,
  replies: [Reply],
  limit_used: Money,
  fate: Fate,
) {
  require are_sound(books), every reply in replies { is_sound(reply, books) }
  require is_answer(answer, gift, replies)
  claim if fates.decide(
    books,
    gift,
    unused,
    answer.after_using(limit_used),
    fate.transferred(),
  ) returns decided and decided == fate {
    is_rightly_decided(
      Decision { gift, unused: unused.units, fate, limit_used: limit_used.units },
      books,
      replies,
    )
  }

  if fates.decide(
    books,
    gift,
    unused,
    answer.after_using(limit_used),
    fate.transferred(),
  ) returns decided and decided == fate {
    decision = Decision { gift, unused: unused.units, fate, limit_used: limit_used.units }
    prove is_rightly_decided(decision, books, replies)
  }
}
