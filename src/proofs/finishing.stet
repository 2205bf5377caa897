// Says how the final account is worked out, for the proofs in promises/ to rest on. Shows that it
// hears the right replies about each gift, and ignores the pledges.
part of finishing

pub spec fn is_finished_from(
  first: Settlement,
  last: Settlement,
  books: Books,
  replies: [Reply],
) -> Bool {
  final_needs(books, first) returns _
    and final_offers(books, first) returns _
    and sharing.share(final_needs(books, first), final_offers(books, first)) returns _
    and {
      taken = sharing.share(final_needs(books, first), final_offers(books, first))
      has_final_gifts(first, last, books, taken, replies)
        and has_final_purposes(first, last, books, taken)
        and has_final_budget(first, last, books, taken)
    }
}

// For rule 3: replies reach a gift only through `final_fates`.
spec fn has_final_gifts(
  first: Settlement,
  last: Settlement,
  books: Books,
  taken: [Money],
  replies: [Reply],
) -> Bool {
  first.purposes.map(each => each.purpose) == books.purposes
    and final_fates(books, first, taken, replies) returns _
    and last.gifts.size == first.gifts.size
    and taken.size == first.gifts.size
    and every at, outcome in last.gifts {
      outcome.spent == first.gifts[at].spent + taken[at]
        and outcome.final_fate == final_fates(books, first, taken, replies)[at]
    }
}

// The purposes follow from the gifts, and not from the first account's pledges.
spec fn has_final_purposes(
  first: Settlement,
  last: Settlement,
  books: Books,
  taken: [Money],
) -> Bool {
  needs = final_needs(books, first)
  spent = spent_offers(final_offers(books, first), taken)
  all_transfers(last.gifts) returns _
    and funding.in_the_end(books, first.purposes, needs, spent, all_transfers(last.gifts)) returns _
    and last.purposes
      == funding.in_the_end(books, first.purposes, needs, spent, all_transfers(last.gifts))
}

// For rule 10: the report and the top-ups have one budget.
spec fn has_final_budget(
  first: Settlement,
  last: Settlement,
  books: Books,
  taken: [Money],
) -> Bool {
  final_budget(books, first, taken) returns _
    and has_shortfalls(last.purposes, final_budget(books, first, taken))
}

proof fn follows_the_replies(
  books: Books,
  first: GiftOutcome,
  last: GiftOutcome,
  taken: Money,
  replies: [Reply],
) {
  require are_sound(books), adds_up(first), every reply in replies { is_sound(reply, books) }
  require taken <= carried(books, first)
  require last.spent == first.spent + taken
  claim if final_draft(books, first, taken, GroupedReplies.of(books, replies)) returns draft
      and draft.may_become(last.final_fate, books) {
    is_finally_decided(first, last, books, replies)
  }

  gift = first.gift
  heard = heard_finally(gift, books, replies)
  prove every reply in heard { is_sound(reply, books) }
  prove has_final_reply(gift, replies)
    == not is_answer(:silent, gift, replies.filter(reply => reply.is_final))
  if has_final_reply(gift, replies) {
    prove heard == GroupedReplies.of(books, replies).final
  } else if closing.is_later(gift.received, books) {
    // Without a final reply, a later gift hears only those that reach it.
    prove heard == GroupedReplies.of(books, replies).for_later_gifts
  } else {
    // Any other gift hears all of the ordinary ones.
    prove heard == GroupedReplies.of(books, replies).ordinary
  }

  if final_draft(books, first, taken, GroupedReplies.of(books, replies)) returns draft {
    has_own_limit = has_final_reply(gift, replies) or closing.is_later(gift.received, books)
    limit_used: Money = if has_own_limit { 0 } else { first.fate.total() }
    answer = answers.answer_about(gift, heard)
    unused: Money = carried(books, first) - taken
    prove draft.answer == answer.after_using(limit_used)
    decides_rightly(books, gift, unused, answer, heard, limit_used, last.final_fate)
  }
}

pub proof fn ignores_pledges(
  books: Books,
  other: Books,
  one: Settlement,
  two: Settlement,
  replies: [Reply],
) {
  require other == Books { ..books, pledges: other.pledges }
  require one.gifts == two.gifts, one.purposes == two.purposes
  require are_sound(books),
    are_sound(other),
    every reply in replies { is_sound(reply, books) and is_sound(reply, other) }
  require every each in one.gifts { adds_up(each) }
  require one.purposes.map(each => each.purpose) == books.purposes
  claim if finish(books, one, replies) returns last
      and finish(other, two, replies) returns last_too {
    last.gifts == last_too.gifts and last.purposes == last_too.purposes
  }

  if finish(books, one, replies) returns last and finish(other, two, replies) returns last_too {
    needs = final_needs(books, one)
    offers = final_offers(books, one)
    taken = sharing.share(needs, offers)
    same_final_fates(books, other, one, two, taken, replies)
    prove last.gifts == last_too.gifts
  }
}

proof fn same_final_fates(
  books: Books,
  other: Books,
  one: Settlement,
  two: Settlement,
  taken: [Money],
  replies: [Reply],
) {
  require other == Books { ..books, pledges: other.pledges }
  require one.gifts == two.gifts, one.purposes == two.purposes
  require one.purposes.map(each => each.purpose) == books.purposes
  claim if final_fates(books, one, taken, replies) returns decided
      and final_fates(other, two, taken, replies) returns decided_too
      and final_needs(books, one) == final_needs(other, two)
      and final_offers(books, one) == final_offers(other, two) {
    decided == decided_too
  }

  if final_drafts(books, one, taken, replies) returns drafts
      and final_drafts(other, two, taken, replies) returns drafts_too
      and final_budget(books, one, taken) returns budget {
    prove drafts == drafts_too
    topups.ignores_pledges(books, other, budget, drafts)
  }
}
