// Shows that the final account hears the right replies about each gift.
part of finishing

proof fn follows_the_replies(
  books: Books,
  first: GiftOutcome,
  last: GiftOutcome,
  taken: Money,
  replies: [Reply],
) {
  require are_sound(books), adds_up(first), every reply in replies { is_sound(reply, books) }
  require taken <= carried(books, first)
  require last.spent == first.spent + taken
  claim if final_draft(books, first, taken, FinalReplies.of(books, replies)) returns draft
      and fates.decide(
        books,
        draft.gift,
        draft.unused,
        draft.answer,
        last.final_fate.transferred(),
      ) returns fate
      and last.final_fate == fate {
    is_finally_decided(first, last, books, replies)
  }

  gift = first.gift
  heard = heard_finally(gift, books, replies)
  prove every reply in heard { is_sound(reply, books) }
  prove has_final_reply(gift, replies)
    == not is_answer(:silent, gift, replies.filter(reply => reply.is_final))
  if has_final_reply(gift, replies) {
    prove heard == FinalReplies.of(books, replies).final
  } else if closing.is_later(gift.received, books) {
    prove heard == FinalReplies.of(books, replies).for_later_gifts
  } else {
    prove heard == FinalReplies.of(books, replies).ordinary
  }

  if final_draft(books, first, taken, FinalReplies.of(books, replies)) returns draft {
    has_own_limit = has_final_reply(gift, replies) or closing.is_later(gift.received, books)
    limit_used: Money = if has_own_limit { 0 } else { first.fate.total() }
    answer = answers.answer_about(gift, heard)
    unused: Money = carried(books, first) - taken
    prove draft.answer == answer.after_using(limit_used)
    decides_rightly(books, gift, unused, answer, heard, limit_used, last.final_fate)
  }
}
