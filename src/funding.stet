// Works out how the remaining work will be paid for. Reserved gifts are used first, then transfers,
// and then pledges, which are reduced to what's left.
import ./books { Books, Pledge, Purpose }
import ./charges { pledging }
import ./fates { Transfer }
import ./money { Money }
import ./sharing { Offer }
import ./soundness { has_unique_names }
import ./usage { Usage, offer_for_work }

// Both lists are in the order of the books.
pub data Funding { pledges: List<PledgeOutcome>, purposes: List<PurposeOutcome> }

// The donor is still asked for `due`, is let off `released`, and has `paid` the rest since the
// books were closed.
pub data PledgeOutcome { pledge: Pledge, due: Money, released: Money, paid: Money = 0 }

// Once the appeal is finished, `shortfall` is what falls on the parish, even for canceled work.
pub data PurposeOutcome {
  purpose: Purpose,
  billed: Money,
  spent_from_gifts: Money,  // The parish paid the rest of the bills from other money.
  transferred_in: Money,
  shortfall: Money,  // What's still to be raised, if every pledge that's due is paid.
  surplus: Money,    // What was transferred to work that's going ahead, beyond its need.
}

pub spec fn cents_moved_to(purpose: Str, transfers: [Transfer]) -> Int {
  transfers.filter(transfer => transfer.to == purpose).sum(transfer => transfer.amount.units)
}

pub fn work_out(books: Books, used: Usage, transfers: [Transfer]) -> Funding {
  claim result.pledges.size == books.pledges.size
  claim every at, outcome in result.pledges {
    outcome.pledge == books.pledges[at] and outcome.due + outcome.released == outcome.pledge.amount
  }

  claim result.purposes.size == books.purposes.size
  claim every at, outcome in result.purposes {
    outcome.purpose == books.purposes[at]
      and at < used.purposes.size
      and outcome.spent_from_gifts == used.purposes[at].spent_from_gifts
      and outcome.transferred_in.units == cents_moved_to(outcome.purpose.name, transfers)
  }

  claim if has_unique_names(books) {
    pledging(books, used.needs(), result.pledges.map(each => each.due)).fits()
  }

  needs = used.purposes.map(purpose => purpose.needed)
  reserved = List.filled_by(books.gifts.size, at => {
    offer_for_work(books, books.gifts[at].wording, used.gifts[at].reserved)
  })

  transferred = offers_from(books, transfers)
  pledged = books.pledges.map(pledge => offer_for_work(books, pledge.wording, pledge.amount))

  transfers_used = sharing.share(needs, transferred, earlier: reserved)
  due = sharing.share(needs, pledged, earlier: reserved + transferred)
  prove if has_unique_names(books) {
    pledging(books, used.needs(), due) == sharing.described(needs, pledged, due)
  }

  covered = sharing.coverage(needs, reserved + transferred + pledged)

  pledges = List.filled_by(books.pledges.size, at => PledgeOutcome {
    pledge: books.pledges[at],
    due: due[at],
    released: books.pledges[at].amount - due[at],
  })

  purposes = List.filled_by(books.purposes.size, at => {
    purpose = books.purposes[at]
    is_going_ahead = purpose.plan is :going_ahead(_)
    PurposeOutcome {
      purpose,
      billed: books.billed_for(purpose.name),
      spent_from_gifts: used.purposes[at].spent_from_gifts,
      transferred_in: transferred[at].amount,
      shortfall: needs[at] - covered[at],
      surplus: if is_going_ahead { transferred[at].amount - transfers_used[at] } else { 0 },
    }
  })

  Funding { pledges, purposes }
}

// The purposes' figures once the appeal is finished. `needs` and `spent` are the final account's,
// and `transfers` are those of both accounts.
pub fn in_the_end(
  books: Books,
  first: [PurposeOutcome],
  needs: [Money],
  spent: [Offer],
  transfers: [Transfer],
) -> List<PurposeOutcome> {
  // As before finishing, a gift for several purposes makes way for a transfer to one of them.
  transferred = offers_from(books, transfers)
  transfers_used = sharing.share(needs, transferred, earlier: spent)
  covered = sharing.coverage(needs, spent + transferred)

  List.filled_by(books.purposes.size, at => {
    purpose = books.purposes[at]
    billed = books.billed_for(purpose.name)
    is_fund = purpose.plan is :other_fund
    PurposeOutcome {
      purpose,
      billed,
      spent_from_gifts: first[at].spent_from_gifts + covered[at] - transfers_used[at],
      transferred_in: transferred[at].amount,
      shortfall: billed - first[at].spent_from_gifts - covered[at],
      surplus: if is_fund { 0 } else { transferred[at].amount - transfers_used[at] },
    }
  })
}

// Makes one offer for each purpose, of all that's transferred to it.
fn offers_from(books: Books, transfers: [Transfer]) -> List<Offer> {
  List.filled_by(books.purposes.size, at => Offer {
    amount: total_moved_to(books.purposes[at], transfers),
    payable: [at],
  })
}

fn total_moved_to(purpose: Purpose, transfers: [Transfer]) -> Money {
  claim result.units == cents_moved_to(purpose.name, transfers)

  transfers.filter(transfer => transfer.to == purpose.name).sum(transfer => transfer.amount)
}
