// Works out how the work is paid for. `work_out` does that for the first account, where reserved
// gifts are used first, then transfers, and then pledges, which are reduced to what's left.
// `in_the_end` gives the purposes' figures once the appeal is finished.
import ./books { Books, Purpose }
import ./budget { Budget, moved_offers, pledged_offers, reserved_offers }
import ./fates { Transfer }
import ./money { Money }
import ./pledges { PledgeOutcome }
import ./sharing { Offer }
import ./terms/charges { pledging }
import ./terms/soundness { has_unique_names }
import ./usage { Usage, has_needs_of }

// Both lists are in the order of the books.
pub data Funding { pledges: List<PledgeOutcome>, purposes: List<PurposeOutcome> }

// Once the appeal is finished, `shortfall` is what falls on the parish, even for canceled work.
pub data PurposeOutcome {
  purpose: Purpose,
  billed: Money,
  spent_from_gifts: Money,  // The parish paid the rest of the bills from other money.
  transferred_in: Money,
  shortfall: Money,  // What's still to be raised, if every pledge that's due is paid.
  surplus: Money,    // What was transferred to work that's going ahead, beyond its need.
}

pub spec fn cents_moved_to(purpose: Str, transfers: [Transfer]) -> Int {
  transfers.filter(transfer => transfer.to == purpose).sum(transfer => transfer.amount.units)
}

// Work that's going ahead shows the budget's shortfall, given the transfers that are shown.
pub spec fn has_shortfalls(purposes: [PurposeOutcome], budget: Budget) -> Bool {
  moved = purposes.map(each => each.transferred_in)
  budget.needs.size == purposes.size
    and budget.shortfalls(moved) returns _
    and every at, each in purposes { budget.shortfalls(moved)[at].units == short_cents(each) }
}

// Canceled work is never short, whatever falls on the parish.
pub spec fn short_cents(outcome: PurposeOutcome) -> Int {
  if outcome.purpose.plan is :going_ahead(_) { outcome.shortfall.units } else { 0 }
}

pub fn work_out(books: Books, used: Usage, transfers: [Transfer]) -> Funding {
  claim result.pledges.size == books.pledges.size
  claim every at, outcome in result.pledges {
    outcome.pledge == books.pledges[at] and outcome.is_unpaid()
  }

  claim result.purposes.size == books.purposes.size
  claim every at, outcome in result.purposes {
    outcome.purpose == books.purposes[at]
      and at < used.purposes.size
      and outcome.spent_from_gifts == used.purposes[at].spent_from_gifts
      and outcome.transferred_in.units == cents_moved_to(outcome.purpose.name, transfers)
  }

  claim if has_needs_of(used, books) {
    Budget.at_closing(books, used) returns _
      and has_shortfalls(result.purposes, Budget.at_closing(books, used))
  }

  claim if has_unique_names(books) {
    pledging(books, used.needs(), result.pledges.map(each => each.asked)).fits()
  }

  needs = used.purposes.map(purpose => purpose.needed)
  moved = totals_moved(books, transfers)
  reserved = reserved_offers(books, used)
  transferred = moved_offers(moved)
  pledged = pledged_offers(books)

  transfers_used = sharing.share(needs, transferred, earlier: reserved)
  asked = sharing.share(needs, pledged, earlier: reserved + transferred)
  prove if has_unique_names(books) {
    pledging(books, used.needs(), asked) == sharing.described(needs, pledged, asked)
  }

  shortfalls = Budget.at_closing(books, used).shortfalls(moved)

  pledges =
    List.filled_by(books.pledges.size, at => PledgeOutcome.unpaid(books.pledges[at], asked[at]))

  purposes = List.filled_by(books.purposes.size, at => {
    purpose = books.purposes[at]
    is_going_ahead = purpose.plan is :going_ahead(_)
    PurposeOutcome {
      purpose,
      billed: books.billed_for(purpose.name),
      spent_from_gifts: used.purposes[at].spent_from_gifts,
      transferred_in: moved[at],
      shortfall: shortfalls[at],
      surplus: if is_going_ahead { moved[at] - transfers_used[at] } else { 0 },
    }
  })

  prove purposes.map(each => each.transferred_in) == moved
  Funding { pledges, purposes }
}

// The purposes' figures once the appeal is finished. `needs` and `spent` are the final account's,
// and `transfers` are those of both accounts.
pub fn in_the_end(
  books: Books,
  first: [PurposeOutcome],
  needs: [Money],
  spent: [Offer],
  transfers: [Transfer],
) -> List<PurposeOutcome> {
  // As before finishing, a gift for several purposes makes way for a transfer to one of them.
  moved = totals_moved(books, transfers)
  transfers_used = sharing.share(needs, moved_offers(moved), earlier: spent)
  shortfalls = Budget.new(needs, spent).shortfalls(moved)

  List.filled_by(books.purposes.size, at => {
    purpose = books.purposes[at]
    billed = books.billed_for(purpose.name)
    covered = needs[at] - shortfalls[at]
    is_fund = purpose.plan is :other_fund
    PurposeOutcome {
      purpose,
      billed,
      spent_from_gifts: first[at].spent_from_gifts + covered - transfers_used[at],
      transferred_in: moved[at],
      shortfall: billed - first[at].spent_from_gifts - covered,
      surplus: if is_fund { 0 } else { moved[at] - transfers_used[at] },
    }
  })
}

// All that's transferred to each purpose.
pub fn totals_moved(books: Books, transfers: [Transfer]) -> List<Money> {
  books.purposes.map(purpose => total_moved_to(purpose, transfers))
}

fn total_moved_to(purpose: Purpose, transfers: [Transfer]) -> Money {
  claim result.units == cents_moved_to(purpose.name, transfers)

  transfers.filter(transfer => transfer.to == purpose.name).sum(transfer => transfer.amount)
}
