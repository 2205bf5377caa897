// Brings the pledges up to date with what came after the books were closed.
import ./books { Books, Pledge }
import ./funding { PledgeOutcome }
import ./later_entries
import ./money { Money }
import ./payments { is_paid_in_turn }
import ./terms/closing { as_closed, is_all_or_nothing, is_later }
import ./terms/soundness { are_sound }

// What was asked of each pledge that shares the work, before any payment.
pub spec fn shares_of(outcomes: [PledgeOutcome], books: Books) -> [Money] {
  outcomes.filter(each => not is_later(each.pledge.made, books)).map(each => each.asked)
}

pub spec fn are_up_to_date(outcomes: [PledgeOutcome], books: Books) -> Bool {
  outcomes.size == books.pledges.size and every at, outcome in outcomes {
    outcome.pledge == books.pledges[at]
      and outcome.due <= outcome.asked <= books.pledges[at].amount
      and outcome.due + outcome.paid + outcome.released == books.pledges[at].amount
      and is_paid_in_turn(at, outcomes, books)
      and if is_later(outcome.pledge.made, books) { is_all_or_nothing(outcome, books) }
  }
}

// `counted` has the outcomes of the pledges in the books as they were closed.
pub fn up_to_date(books: Books, counted: [PledgeOutcome]) -> List<PledgeOutcome> {
  proved require are_sound(books)
  proved require counted.map(each => each.pledge) == as_closed(books).pledges
  proved require every each in counted { each.is_unpaid() }
  claim are_up_to_date(result, books)
  claim shares_of(result, books) == counted.map(each => each.asked)

  all = with_later_pledges(books, counted)
  paid = payments.apply(books, all)
  proof same_shares(paid, all, books)
  paid
}

// Puts each pledge that's dated after the closing day in its place among the others' outcomes.
fn with_later_pledges(books: Books, counted: [PledgeOutcome]) -> List<PledgeOutcome> {
  proved require are_sound(books)
  proved require counted.map(each => each.pledge) == as_closed(books).pledges
  claim result.map(each => each.pledge) == books.pledges
  claim result.filter(each => not is_later(each.pledge.made, books)) == counted
  claim every each in result {
    if is_later(each.pledge.made, books) {
      is_all_or_nothing(each, books) and each.is_unpaid()
    } else {
      counted.has(each)
    }
  }

  later_entries.put_back(
    books,
    books.pledges,
    counted,
    date_of: pledge => pledge.made,
    entry_of: outcome => outcome.pledge,
    later_outcome: pledge => later_pledge(books, pledge),
  )
}

// The work was shared out without this pledge, so it isn't reduced to a share.
fn later_pledge(books: Books, pledge: Pledge) -> PledgeOutcome {
  claim result.pledge == pledge and result.is_unpaid()
  claim if are_sound(books) { is_all_or_nothing(result, books) }

  purposes = books.wording_named(pledge.wording).purposes
  is_canceled = purposes.all(purpose => books.plan_of(purpose) is some(:canceled))
  PledgeOutcome.unpaid(pledge, if is_canceled { 0 } else { pledge.amount })
}

proof fn same_shares(one: [PledgeOutcome], two: [PledgeOutcome], books: Books) {
  require one.size == two.size,
    every at, each in one {
      each.pledge == two[at].pledge and each.asked == two[at].asked
    }

  claim shares_of(one, books) == shares_of(two, books)

  if one.size > 0 { same_shares(one[..one.size - 1], two[..two.size - 1], books) }
}
