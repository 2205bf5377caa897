// Shows that a top-up counts just the transfers that the report would, with its donor's replies
// alone.
part of top_ups

spec fn are_credited(purposes: [PurposeOutcome], outcomes: [GiftOutcome], books: Books) -> Bool {
  purposes.size == books.purposes.size and every at, purpose in books.purposes {
    purposes[at].transferred_in.units == outcomes.sum(
      each => cents_to(purpose.name, each.fate) + cents_to(purpose.name, each.final_fate)
    )
  }
}

spec fn cents_to(purpose: Str, fate: Fate) -> Int {
  if fate.transfer is some(transfer) and transfer.to == purpose { transfer.amount.units } else { 0 }
}

// The outcome moves just what the donor's top-ups count of the draft.
spec fn shows(outcome: GiftOutcome, draft: Draft, account: Account, donor: Text?) -> Bool {
  is_own = draft.gift.donor == donor
  earlier = if account is :first { outcome.final_fate } else { outcome.fate }
  outcome.gift == draft.gift
    and if is_own {
      outcome.fate_in(account) == Fate { ..draft.fate, is_top_up: false }
        and earlier.transfer == draft.earlier.transfer
    } else {
      outcome.fate_in(account).transfer == draft.fate.moved_by_wording()
        and earlier.transfer == draft.earlier.moved_by_wording()
    }
}

proof fn credited_by_gift(outcomes: [GiftOutcome], purpose: Str) {
  claim cents_moved_to(purpose, outcomes.filter_map(each => each.fate.transfer))
    == outcomes.sum(each => cents_to(purpose, each.fate))
  claim cents_moved_to(purpose, outcomes.filter_map(each => each.final_fate.transfer))
    == outcomes.sum(each => cents_to(purpose, each.final_fate))

  if outcomes.size > 0 { credited_by_gift(outcomes[..outcomes.size - 1], purpose) }
}

proof fn credited_first(books: Books, replies: [Reply]) {
  claim if first_account(books, replies) returns settled {
    are_credited(settled.purposes, settled.counted(books), books)
      and every each in settled.counted(books) { each.final_fate == Fate {} }
  }

  if first_account(books, replies) returns settled {
    outcomes = settled.counted(books)
    prove every at, purpose in books.purposes {
      settled.purposes[at].transferred_in.units == outcomes.sum(
        each => cents_to(purpose.name, each.fate) + cents_to(purpose.name, each.final_fate)
      )
    } by {
      credited_by_gift(outcomes, purpose.name)
      prove every each in outcomes { cents_to(purpose.name, each.final_fate) == 0 }
    }
  }
}

proof fn counted_as_shown(
  outcomes: [GiftOutcome],
  drafts: [Draft],
  account: Account,
  donor: Text?,
  purpose: Str,
) {
  require outcomes.size == drafts.size,
    every at, draft in drafts { shows(outcomes[at], draft, account, donor) }
  claim outcomes.sum(each => cents_to(purpose, each.fate) + cents_to(purpose, each.final_fate))
    == drafts.sum(draft => draft.cents_for(donor, purpose))
}

proof fn follows(
  books: Books,
  budget: Budget,
  drafts: [Draft],
  top_up: TopUp,
  account: Account,
  outcomes: [GiftOutcome],
  purposes: [PurposeOutcome],
) {
  require top_up.is_of(drafts.map(draft => draft.gift), books), outcomes.size == drafts.size

  spec own = drafts[top_up.at]

  require has_unique_names(books), drafts.all_distinct(draft => draft.gift.id)
  require has_no_canceled_needs(budget, books),
    has_shortfalls(purposes, budget),
    are_credited(purposes, outcomes, books)
  require own.answer == top_up.answers[top_up.at]
  require own.fate == fates.decide(books, own.gift, own.unused, own.answer, short: 0)
  require every at, draft in drafts { shows(outcomes[at], draft, account, own.gift.donor) }
  require every at, draft in drafts {
    if draft.gift.donor == own.gift.donor {
      (draft.answer == own.answer) == (top_up.answers[at] == top_up.answers[top_up.at])
    }
  }

  claim if decide_all(books, budget, drafts) returns decided {
    top_up.is_followed(decided[top_up.at], account, outcomes, purposes)
  }

  moved = purposes.map(each => each.transferred_in)
  prove every at, purpose in books.purposes {
    moved[at].units == drafts.sum(draft => draft.cents_for(own.gift.donor, purpose.name))
  } by {
    counted_as_shown(outcomes, drafts, account, own.gift.donor, purpose.name)
  }

  moves_what_is_short(books, budget, drafts, top_up.at, top_up.place, moved)
  prove cents_ahead(top_up.at, drafts) == range_list(0, top_up.at).sum(other => {
    is_alike = outcomes[other].gift.donor == outcomes[top_up.at].gift.donor
      and top_up.answers[other] == top_up.answers[top_up.at]
    if is_alike { outcomes[other].fate_in(account).returned.units } else { 0 }
  })
}

proof fn follows_first(
  books: Books,
  used: Usage,
  replies: [Reply],
  instead: [Reply],
  top_up: TopUp,
  outcomes: [GiftOutcome],
  purposes: [PurposeOutcome],
) {
  require top_up.is_of(books.gifts, books), has_unique_names(books), has_needs_of(used, books)

  spec donor = books.gifts[top_up.at].donor

  require every reply in instead { donor == some(reply.donor) }
  require every at, gift in books.gifts {
    if gift.donor == donor {
      answer_about(gift, replies) == top_up.answers[at]
        and answer_about(gift, instead) == as_refund(top_up.answers[at])
    }
  }

  require outcomes.size == books.gifts.size, are_credited(purposes, outcomes, books)
  require every at, each in outcomes { each.gift == books.gifts[at] and each.final_fate == Fate {} }

  claim if first_fates(books, used, replies) returns decided
      and first_fates(books, used, instead) returns refunded
      and Budget.at_closing(books, used) returns budget
      and has_shortfalls(purposes, budget)
      and every at, each in outcomes { each.fate == refunded[at] } {
    top_up.is_followed(decided[top_up.at], :first, outcomes, purposes)
  }

  if first_drafts(books, used, replies) returns drafts
      and first_fates(books, used, instead) returns refunded
      and Budget.at_closing(books, used) returns budget
      and has_shortfalls(purposes, budget)
      and every at, each in outcomes { each.fate == refunded[at] } {
    prove every at, draft in drafts { shows(outcomes[at], draft, :first, donor) } by {
      prove if draft.gift.donor != donor { answer_about(draft.gift, instead) == :silent }
    }

    follows(books, budget, drafts, top_up, :first, outcomes, purposes)
  }
}

proof fn ordinary_are_from(donor: Text?, replies: [Reply]) {
  require every reply in replies { donor == some(reply.donor) }
  claim every reply in ordinary_of(replies) { donor == some(reply.donor) }
}

proof fn others_are_silent(books: Books, replies: [Reply], donor: Text?) {
  require every reply in replies { donor == some(reply.donor) }
  claim if first_account(books, replies) returns settled {
    every each in settled.gifts {
      if each.gift.donor != donor { each.fate.transfer == each.fate.moved_by_wording() }
    }
  }

  if first_account(books, replies) returns settled {
    prove every each in settled.gifts {
      if each.gift.donor != donor { each.fate.transfer == each.fate.moved_by_wording() }
    } by {
      if each.gift.donor != donor and not is_later(each.gift.received, books) {
        only_wording_moves(first_decision(each), books, ordinary_of(replies))
      }
    }
  }
}

proof fn only_wording_moves(decision: Decision, books: Books, replies: [Reply]) {
  require is_rightly_decided(decision, books, replies),
    every reply in replies { decision.gift.donor != some(reply.donor) }
  claim decision.fate.transfer == decision.fate.moved_by_wording()
}

proof fn credited_finally(books: Books, last: Settlement) {
  require last.purposes.map(each => each.purpose) == books.purposes
  require every each in last.purposes { is_accounted_for(each, last, books) }
  claim are_credited(last.purposes, last.gifts, books)

  prove every at, purpose in books.purposes {
    last.purposes[at].transferred_in.units == last.gifts.sum(
      each => cents_to(purpose.name, each.fate) + cents_to(purpose.name, each.final_fate)
    )
  } by {
    credited_by_gift(last.gifts, purpose.name)
  }
}

// `one` and `two` are the first accounts with `replies` and `instead`, and `last` follows `two`.
proof fn follows_finally(
  books: Books,
  one: Settlement,
  two: Settlement,
  taken: [money.Money],
  replies: [Reply],
  instead: [Reply],
  top_up: TopUp,
  last: Settlement,
) {
  require top_up.is_of(books.gifts, books),
    has_unique_names(books),
    are_credited(last.purposes, last.gifts, books)
  require one.purposes.map(each => each.purpose) == books.purposes,
    two.purposes.map(each => each.purpose) == books.purposes

  spec size = books.gifts.size

  require one.gifts.size == size,
    two.gifts.size == size,
    last.gifts.size == size,
    taken.size == size

  spec donor = books.gifts[top_up.at].donor

  require every reply in instead { donor == some(reply.donor) }
  require every at, gift in books.gifts {
    one.gifts[at].gift == gift
      and start_alike(donor, one.gifts[at], two.gifts[at])
      and keeps_first_account(two.gifts[at], last.gifts[at], books)
      and if gift.donor == donor {
        is_finally_refunded(gift, top_up.answers[at], books, replies, instead)
      } else {
        two.gifts[at].fate.transfer == two.gifts[at].fate.moved_by_wording()
      }
  }

  claim if final_fates(books, one, taken, replies) returns decided
      and final_fates(books, two, taken, instead) returns refunded
      and final_budget(books, one, taken) returns budget
      and has_shortfalls(last.purposes, budget)
      and every at, each in last.gifts { each.final_fate == refunded[at] } {
    top_up.is_followed(decided[top_up.at], :final, last.gifts, last.purposes)
  }

  if final_drafts(books, one, taken, replies) returns drafts
      and final_fates(books, two, taken, instead) returns refunded
      and final_budget(books, one, taken) returns budget
      and has_shortfalls(last.purposes, budget)
      and every at, each in last.gifts { each.final_fate == refunded[at] } {
    prove every at, draft in drafts { shows(last.gifts[at], draft, :final, donor) } by {
      shows_finally(
        books,
        one.gifts[at],
        two.gifts[at],
        last.gifts[at],
        taken[at],
        replies,
        instead,
        top_up.answers[at],
        donor,
      )
    }

    prove drafts.map(draft => draft.gift) == books.gifts
    follows(books, budget, drafts, top_up, :final, last.gifts, last.purposes)
  }
}

proof fn shows_finally(
  books: Books,
  one: GiftOutcome,
  two: GiftOutcome,
  last: GiftOutcome,
  taken: money.Money,
  replies: [Reply],
  instead: [Reply],
  answer: Answer,
  donor: Text?,
) {
  require every reply in instead { donor == some(reply.donor) }
  require start_alike(donor, one, two), keeps_first_account(two, last, books)
  require if one.gift.donor == donor {
    is_finally_refunded(one.gift, answer, books, replies, instead)
  } else {
    two.fate.transfer == two.fate.moved_by_wording()
  }

  claim if final_draft(books, one, taken, GroupedReplies.of(books, replies)) returns draft
      and final_draft(books, two, taken, GroupedReplies.of(books, instead)) returns other
      and other.may_become(last.final_fate, books) {
    shows(last, draft, :final, donor)
  }

  // Naming the answer that the gift has instead keeps this proof quick.
  if final_draft(books, one, taken, GroupedReplies.of(books, replies)) returns draft
      and final_draft(books, two, taken, GroupedReplies.of(books, instead)) returns other {
    prove other.answer == if one.gift.donor == donor { as_refund(draft.answer) } else { :silent }
    prove other.gift == draft.gift and other.unused == draft.unused
  }
}
