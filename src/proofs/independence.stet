// Shows that in each account, other donors' replies don't reach a gift's fate.
import ../answers { GroupedReplies, answer_about }
import ../books { Books, Gift, Reply }
import ../budget { Budget }
import ../finishing {
  final_budget, final_draft, final_drafts, final_fates, final_needs, final_offers,
}
import ../money { Money }
import ../settlement { GiftOutcome, Settlement, first_drafts, first_fates }
import ../terms/soundness { has_unique_names }
import ../topups { look_alike, others_are_ignored }
import ../usage { Usage, has_needs_of }

// Whether `replies` has every one of `others` that came from the gift's donor.
pub spec fn has_own_replies(gift: Gift, replies: [Reply], others: [Reply]) -> Bool {
  every reply in others {
    if gift.donor == some(reply.donor) { replies.has(reply) }
  }
}

// Two outcomes of a gift in the first account differ only in what another donor decided.
pub spec fn start_alike(donor: Text?, a: GiftOutcome, b: GiftOutcome) -> Bool {
  a.gift == b.gift
    and a.reserved == b.reserved
    and a.fate.moved_by_wording() == b.fate.moved_by_wording()
    and if a.gift.donor == donor { a == b }
}

pub proof fn same_first_fate(books: Books, used: Usage, early: [Reply], late: [Reply], at: Size) {
  require at < books.gifts.size, has_needs_of(used, books)
  require has_own_replies(books.gifts[at], early, late),
    has_own_replies(books.gifts[at], late, early)
  claim if first_fates(books, used, early) returns before
      and first_fates(books, used, late) returns after {
    before[at] == after[at]
  }

  if Budget.at_closing(books, used) returns budget
      and first_drafts(books, used, early) returns one
      and first_drafts(books, used, late) returns two {
    prove every other, gift in books.gifts {
      look_alike(books.gifts[at].donor, one[other], two[other])
    } by {
      if gift.donor == books.gifts[at].donor { same_answer(gift, early, late) }
    }

    others_are_ignored(books, budget, one, two, at)
  }
}

pub proof fn wordings_move_the_same(
  books: Books,
  used: Usage,
  early: [Reply],
  late: [Reply],
  at: Size,
) {
  require at < books.gifts.size, has_needs_of(used, books)
  claim if first_fates(books, used, early) returns before
      and first_fates(books, used, late) returns after {
    before[at].moved_by_wording() == after[at].moved_by_wording()
  }
}

pub proof fn same_start(books: Books, one: Settlement, two: Settlement, donor: Text?) {
  require one.gifts.size == two.gifts.size, one.purposes.size == two.purposes.size
  require every at in 0..one.gifts.size { start_alike(donor, one.gifts[at], two.gifts[at]) }
  require every at, each in one.purposes {
    each.purpose == two.purposes[at].purpose
      and each.spent_from_gifts == two.purposes[at].spent_from_gifts
  }

  claim if final_needs(books, one) returns needs and final_needs(books, two) returns needs_too {
    needs == needs_too
  }

  claim if has_unique_names(books)
      and final_offers(books, one) returns offers
      and final_offers(books, two) returns offers_too {
    offers == offers_too
  }
}

pub proof fn same_final_fate(
  books: Books,
  one: Settlement,
  two: Settlement,
  taken: [Money],
  early: [Reply],
  late: [Reply],
  at: Size,
) {
  require one.purposes.map(each => each.purpose) == books.purposes,
    two.purposes.map(each => each.purpose) == books.purposes
  require at < one.gifts.size, one.gifts.size == two.gifts.size, taken.size == one.gifts.size
  require has_own_replies(one.gifts[at].gift, early, late),
    has_own_replies(one.gifts[at].gift, late, early)
  require every other in 0..one.gifts.size {
    start_alike(one.gifts[at].gift.donor, one.gifts[other], two.gifts[other])
  }

  claim if final_fates(books, one, taken, early) returns before
      and final_fates(books, two, taken, late) returns after
      and final_needs(books, one) == final_needs(books, two)
      and final_offers(books, one) == final_offers(books, two) {
    before[at] == after[at]
  }

  donor = one.gifts[at].gift.donor
  if final_budget(books, one, taken) returns budget
      and final_drafts(books, one, taken, early) returns drafts
      and final_drafts(books, two, taken, late) returns drafts_too {
    prove every other in 0..one.gifts.size {
      look_alike(donor, drafts[other], drafts_too[other])
    } by {
      if one.gifts[other].gift.donor == donor {
        same_final_draft(books, one.gifts[other], taken[other], early, late)
      }
    }

    others_are_ignored(books, budget, drafts, drafts_too, at)
  }
}

proof fn same_answer(gift: Gift, early: [Reply], late: [Reply]) {
  require has_own_replies(gift, early, late), has_own_replies(gift, late, early)
  claim answer_about(gift, early) == answer_about(gift, late)
}

proof fn same_final_draft(
  books: Books,
  first: GiftOutcome,
  taken: Money,
  early: [Reply],
  late: [Reply],
) {
  require has_own_replies(first.gift, early, late), has_own_replies(first.gift, late, early)
  claim if final_draft(books, first, taken, GroupedReplies.of(books, early)) returns before
      and final_draft(books, first, taken, GroupedReplies.of(books, late)) returns after {
    before == after
  }

  same_answer(
    first.gift,
    GroupedReplies.of(books, early).final,
    GroupedReplies.of(books, late).final,
  )
  same_answer(
    first.gift,
    GroupedReplies.of(books, early).ordinary,
    GroupedReplies.of(books, late).ordinary,
  )
  same_answer(
    first.gift,
    GroupedReplies.of(books, early).for_later_gifts,
    GroupedReplies.of(books, late).for_later_gifts,
  )
}
