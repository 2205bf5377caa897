// Says what's asked of each pledge, and how later gifts pay it. These are terms for claims. They
// never run, and share no helper with the code.
import ../books { Books, Gift }
import ../money { Money }
import ../pledges { PledgeOutcome }
import ./closing { is_all_or_nothing, is_later }

// What was asked of each pledge that shares the work, before any payment.
pub spec fn shares_of(outcomes: [PledgeOutcome], books: Books) -> [Money] {
  outcomes.filter(each => not is_later(each.pledge.made, books)).map(each => each.asked)
}

pub spec fn are_up_to_date(outcomes: [PledgeOutcome], books: Books) -> Bool {
  outcomes.size == books.pledges.size and every at, outcome in outcomes {
    outcome.pledge == books.pledges[at]
      and outcome.due <= outcome.asked <= books.pledges[at].amount
      and outcome.due + outcome.paid + outcome.released == books.pledges[at].amount
      and is_paid_in_turn(at, outcomes, books)
      and if is_later(outcome.pledge.made, books) { is_all_or_nothing(outcome, books) }
  }
}

// The later gifts pay what was asked of each pledge in turn, and then the rest of each in turn.
pub spec fn is_paid_in_turn(at: Int, outcomes: [PledgeOutcome], books: Books) -> Bool {
  0 <= at < outcomes.size and {
    each = outcomes[at]
    key = (each.pledge.donor, each.pledge.wording)
    given = given_later(key, books.gifts, books)
    left_for_asked = given - total_on(key, outcomes[..at], other => other.asked.units)
    left_for_rest = given
      - total_on(key, outcomes, other => other.asked.units)
      - total_on(key, outcomes[..at], unasked)
    each.due.units == unpaid(each.asked.units, left_for_asked)
      and each.released.units == unpaid(unasked(each), left_for_rest)
      and each.paid.units + each.due.units + each.released.units == each.pledge.amount.units
  }
}

pub spec fn unasked(outcome: PledgeOutcome) -> Int {
  outcome.pledge.amount.units - outcome.asked.units
}

pub spec fn unpaid(cents: Int, left: Int) -> Int { max(cents - max(left, 0), 0) }

// Each key is a donor and a wording.
pub spec fn given_later(key: (Text, Text), gifts: [Gift], books: Books) -> Int {
  gifts
    .filter(
      gift => is_later(gift.received, books) and gift.donor == some(key.0) and gift.wording == key.1
    )
    .sum(gift => gift.amount.units)
}

pub spec fn total_on(
  key: (Text, Text),
  outcomes: [PledgeOutcome],
  cents: fn(PledgeOutcome) -> Int,
) -> Int {
  outcomes.filter(each => (each.pledge.donor, each.pledge.wording) == key).sum(cents)
}

pub spec fn paid_on(key: (Text, Text), outcomes: [PledgeOutcome]) -> Int {
  total_on(key, outcomes, each => each.paid.units)
}
