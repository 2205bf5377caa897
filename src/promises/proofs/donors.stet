// The lemmas behind the promises to donors.
part of donors

proof fn keeps_to_limit(
  decision: Decision,
  books: Books,
  replies: [Reply],
  to: Text,
  up_to: Money,
) {
  require is_rightly_decided(decision, books, replies),
    is_answer(:chose(:split(to, up_to)), decision.gift, replies)
  claim moved_by_donor(decision.fate) <= max(up_to.units - decision.limit_used, 0)
}

proof fn moves_on_a_reply(decision: Decision, books: Books, replies: [Reply]) {
  require is_rightly_decided(decision, books, replies)
  claim if moved_by_donor(decision.fate) > 0 {
    any reply in replies {
      speaks_for(reply, decision.gift, replies) and reply.choice != :refund
    }
  }
}

// Other donors' replies change nothing that the final account starts from, for this gift's donor.
pub proof fn first_accounts_start_alike(books: Books, early: [Reply], late: [Reply], gift: Gift) {
  require has_own_replies(gift, ordinary_of(early), ordinary_of(late)),
    has_own_replies(gift, ordinary_of(late), ordinary_of(early))
  claim if first_account(books, early) returns one and first_account(books, late) returns two {
    (every at in 0..books.gifts.size { start_alike(gift.donor, one.gifts[at], two.gifts[at]) })
      and (if final_needs(books, one) returns needs and final_needs(books, two) returns needs_too {
        needs == needs_too
      })
      and if final_offers(books, one) returns offers
          and final_offers(books, two) returns offers_too {
            offers == offers_too
          }
  }

  if first_account(books, early) returns one and first_account(books, late) returns two {
    prove every at in 0..books.gifts.size {
      start_alike(gift.donor, one.gifts[at], two.gifts[at])
    } by {
      first_outcomes_are_alike(books, early, late, gift, at)
    }

    prove one.purposes.size == books.purposes.size and two.purposes.size == books.purposes.size
    prove every at in 0..books.purposes.size {
      one.purposes[at].purpose == two.purposes[at].purpose
        and one.purposes[at].spent_from_gifts == two.purposes[at].spent_from_gifts
    }

    same_start(books, one, two, gift.donor)
  }
}

proof fn first_outcomes_are_alike(
  books: Books,
  early: [Reply],
  late: [Reply],
  gift: Gift,
  at: Size,
) {
  require at < books.gifts.size,
    has_own_replies(gift, ordinary_of(early), ordinary_of(late)),
    has_own_replies(gift, ordinary_of(late), ordinary_of(early))
  claim if first_account(books, early) returns one and first_account(books, late) returns two {
    start_alike(gift.donor, one.gifts[at], two.gifts[at])
  }

  if books.gifts[at].donor == gift.donor {
    only_own_replies_matter(
      Snapshot { books, replies: early, at },
      Snapshot { books, replies: late, at },
    )
  }

  is_decided(books, early, at)
  is_decided(books, late, at)
  kept = as_closed(books)
  if first_account(books, early) returns one
      and first_account(books, late) returns two
      and place_of(books.gifts[at], books) is some(place) {
    used = usage.work_out(kept)
    prove one.gifts[at].fate == first_fates(kept, used, ordinary_of(early))[place]
    prove two.gifts[at].fate == first_fates(kept, used, ordinary_of(late))[place]
    wordings_move_the_same(kept, used, ordinary_of(early), ordinary_of(late), place)
  }
}

proof fn same_ordinary_replies(gift: Gift, replies: [Reply], others: [Reply]) {
  require has_own_replies(gift, replies, others)
  claim has_own_replies(gift, ordinary_of(replies), ordinary_of(others))
}

// A gift is either set aside, or has the same place among the outcomes that count as it has in the
// books as they were closed.
proof fn is_counted(books: Books, replies: [Reply], at: Size) {
  require at < books.gifts.size
  claim if first_account(books, replies) returns settled {
    match place_of(books.gifts[at], books) {
      some(place) =>
        place < settled.counted(books).size and settled.counted(books)[place] == settled.gifts[at]
      none => is_set_aside(settled.gifts[at])
    }
  }
}

// A gift's outcome follows from the books as they were closed, and from the ordinary replies.
proof fn is_decided(books: Books, replies: [Reply], at: Size) {
  require at < books.gifts.size

  spec gift = books.gifts[at]
  spec kept = as_closed(books)
  claim if outcome_of(books, replies, at) is some(outcome) {
    outcome.gift == gift and match place_of(gift, books) {
      some(place) => {
        part = usage.work_out(kept).gifts[place]
        outcome.spent == part.spent
          and outcome.reserved == part.reserved
          and outcome.fate == first_fates(kept, usage.work_out(kept), ordinary_of(replies))[place]
      }
      none => is_set_aside(outcome)
    }
  }

  is_counted(books, replies, at)
}

// A gift is either set aside, or has a fate that its donor's answer can give.
proof fn follows_its_answer(entries: Snapshot, kept: Books, gift: Gift, answer: Answer) {
  require kept == as_closed(entries.books), gift == entries.gift()
  require answer == answer_about(gift, ordinary_of(entries.replies))
  claim if outcome_of(entries.books, entries.replies, entries.at) is some(outcome) {
    outcome.final_fate == Fate {} and match kept.gifts.find(gift) {
      some(place) =>
        is_possible_fate(outcome.fate, kept, gift, usage.work_out(kept).gifts[place].unused, answer)
      none => is_set_aside(outcome)
    }
  }

  is_decided(entries.books, entries.replies, entries.at)
  if first_account(entries.books, entries.replies) returns _
      and kept.gifts.find(gift) is some(place) {
    prove kept.gifts[place] == gift
    prove first_fates(kept, usage.work_out(kept), ordinary_of(entries.replies)) returns _
  }
}

// This is none for a later gift.
spec fn place_of(gift: Gift, books: Books) -> Int? { as_closed(books).gifts.find(gift) }
