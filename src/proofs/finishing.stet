// Shows that the final account hears the right replies about each gift, and ignores the pledges.
part of finishing

proof fn follows_the_replies(
  books: Books,
  first: GiftOutcome,
  last: GiftOutcome,
  taken: Money,
  replies: [Reply],
) {
  require are_sound(books), adds_up(first), every reply in replies { is_sound(reply, books) }
  require taken <= carried(books, first)
  require last.spent == first.spent + taken
  claim if final_draft(books, first, taken, GroupedReplies.of(books, replies)) returns draft
      and draft.may_become(last.final_fate, books) {
    is_finally_decided(first, last, books, replies)
  }

  gift = first.gift
  heard = heard_finally(gift, books, replies)
  prove every reply in heard { is_sound(reply, books) }
  prove has_final_reply(gift, replies)
    == not is_answer(:silent, gift, replies.filter(reply => reply.is_final))
  if has_final_reply(gift, replies) {
    prove heard == GroupedReplies.of(books, replies).final
  } else if closing.is_later(gift.received, books) {
    // Without a final reply, a later gift hears only those that reach it.
    prove heard == GroupedReplies.of(books, replies).for_later_gifts
  } else {
    // Any other gift hears all of the ordinary ones.
    prove heard == GroupedReplies.of(books, replies).ordinary
  }

  if final_draft(books, first, taken, GroupedReplies.of(books, replies)) returns draft {
    has_own_limit = has_final_reply(gift, replies) or closing.is_later(gift.received, books)
    limit_used: Money = if has_own_limit { 0 } else { first.fate.total() }
    answer = answers.answer_about(gift, heard)
    unused: Money = carried(books, first) - taken
    prove draft.answer == answer.after_using(limit_used)
    decides_rightly(books, gift, unused, answer, heard, limit_used, last.final_fate)
  }
}

pub proof fn ignores_pledges(
  books: Books,
  other: Books,
  one: Settlement,
  two: Settlement,
  replies: [Reply],
) {
  require other == Books { ..books, pledges: other.pledges }
  require one.gifts == two.gifts, one.purposes == two.purposes
  require are_sound(books),
    are_sound(other),
    every reply in replies { is_sound(reply, books) and is_sound(reply, other) }
  require every each in one.gifts { adds_up(each) }
  require one.purposes.map(each => each.purpose) == books.purposes
  claim if finish(books, one, replies) returns last
      and finish(other, two, replies) returns last_too {
    last.gifts == last_too.gifts and last.purposes == last_too.purposes
  }

  if finish(books, one, replies) returns last and finish(other, two, replies) returns last_too {
    needs = final_needs(books, one)
    offers = final_offers(books, one)
    taken = sharing.share(needs, offers)
    same_final_fates(books, other, one, two, taken, replies)
    prove last.gifts == last_too.gifts
  }
}

proof fn same_final_fates(
  books: Books,
  other: Books,
  one: Settlement,
  two: Settlement,
  taken: [Money],
  replies: [Reply],
) {
  require other == Books { ..books, pledges: other.pledges }
  require one.gifts == two.gifts, one.purposes == two.purposes
  require one.purposes.map(each => each.purpose) == books.purposes
  claim if final_fates(books, one, taken, replies) returns decided
      and final_fates(other, two, taken, replies) returns decided_too
      and final_needs(books, one) == final_needs(other, two)
      and final_offers(books, one) == final_offers(other, two) {
    decided == decided_too
  }

  if final_drafts(books, one, taken, replies) returns drafts
      and final_drafts(other, two, taken, replies) returns drafts_too
      and final_budget(books, one, taken) returns budget {
    prove drafts == drafts_too
    topups.ignores_pledges(books, other, budget, drafts)
  }
}
