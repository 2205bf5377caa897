// Says how the first account is worked out. None of this is a promise to donors, but the proofs in
// promises/ rest on it.
part of settlement

pub spec fn is_worked_out(first: Settlement, books: Books, replies: [Reply]) -> Bool {
  has_unique_names(as_closed(books))
    and has_gifts_as_closed(first, books, replies)
    and has_funding_as_closed(first, books)
    and has_budget_as_closed(first, books)
}

// For rule 3: later entries reach no other gift, and replies reach one only through `first_fates`.
spec fn has_gifts_as_closed(first: Settlement, books: Books, replies: [Reply]) -> Bool {
  kept = as_closed(books)
  used = usage.work_out(kept)
  outcomes = first.counted(books)
  usage.work_out(kept) returns _
    and first_fates(kept, used, ordinary_of(replies)) returns _
    and outcomes.size == kept.gifts.size
    and every at in 0..kept.gifts.size {
      outcomes[at].gift == kept.gifts[at]
        and outcomes[at].spent == used.gifts[at].spent
        and outcomes[at].reserved == used.gifts[at].reserved
        and outcomes[at].fate == first_fates(kept, used, ordinary_of(replies))[at]
    }
}

// Nor do later entries reach a purpose, or another pledge's share of the work.
spec fn has_funding_as_closed(first: Settlement, books: Books) -> Bool {
  kept = as_closed(books)
  used = usage.work_out(kept)
  transfers = first.counted(books).filter_map(outcome => outcome.fate.transfer)
  first.purposes.map(each => each.spent_from_gifts)
      == used.purposes.map(each => each.spent_from_gifts)
    and funding.work_out(kept, used, transfers) returns _
    and {
      funded = funding.work_out(kept, used, transfers)
      first.purposes == funded.purposes
        and shares_of(first.pledges, books) == funded.pledges.map(each => each.asked)
    }
}

// For rule 10: the report and the top-ups have one budget.
spec fn has_budget_as_closed(first: Settlement, books: Books) -> Bool {
  kept = as_closed(books)
  Budget.at_closing(kept, usage.work_out(kept)) returns _
    and has_shortfalls(first.purposes, Budget.at_closing(kept, usage.work_out(kept)))
}
