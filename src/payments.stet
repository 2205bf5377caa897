// Counts the gifts that came after the books were closed toward their donors' pledges.
import ./books { Books, Gift, Pledge }
import ./funding { PledgeOutcome }
import ./money { Money }
import ./terms/closing { is_later }

part proofs/payments

// The later gifts pay what was asked of each pledge in turn, and then the rest of each in turn.
pub spec fn is_paid_in_turn(at: Int, outcomes: [PledgeOutcome], books: Books) -> Bool {
  0 <= at < outcomes.size and {
    each = outcomes[at]
    key = (each.pledge.donor, each.pledge.wording)
    given = given_later(key, books.gifts, books)
    left_for_asked = given - total_on(key, outcomes[..at], other => other.asked.units)
    left_for_rest = given
      - total_on(key, outcomes, other => other.asked.units)
      - total_on(key, outcomes[..at], unasked)
    each.due.units == unpaid(each.asked.units, left_for_asked)
      and each.released.units == unpaid(unasked(each), left_for_rest)
      and each.paid.units + each.due.units + each.released.units == each.pledge.amount.units
  }
}

spec fn unasked(outcome: PledgeOutcome) -> Int { outcome.pledge.amount.units - outcome.asked.units }

spec fn unpaid(cents: Int, left: Int) -> Int { max(cents - max(left, 0), 0) }

// Each key is a donor and a wording.
pub spec fn given_later(key: (Text, Text), gifts: [Gift], books: Books) -> Int {
  gifts
    .filter(
      gift => is_later(gift.received, books) and gift.donor == some(key.0) and gift.wording == key.1
    )
    .sum(gift => gift.amount.units)
}

pub spec fn total_on(
  key: (Text, Text),
  outcomes: [PledgeOutcome],
  cents: fn(PledgeOutcome) -> Int,
) -> Int {
  outcomes.filter(each => (each.pledge.donor, each.pledge.wording) == key).sum(cents)
}

pub spec fn paid_on(key: (Text, Text), outcomes: [PledgeOutcome]) -> Int {
  total_on(key, outcomes, each => each.paid.units)
}

// A payment only changes its own pledge, so the need isn't shared out again.
pub fn apply(books: Books, pledges: [PledgeOutcome]) -> List<PledgeOutcome> {
  proved require every each in pledges { each.is_unpaid() }
  claim result.size == pledges.size and every at, each in result {
    each.pledge == pledges[at].pledge
      and each.asked == pledges[at].asked
      and is_paid_in_turn(at, result, books)
  }

  var left = later_totals(books)
  for_due = pay_in_turn(edit left, pledges, each => each.due)
  for_released = pay_in_turn(edit left, pledges, each => each.released)
  outcomes = List.filled_by(pledges.size, at => PledgeOutcome {
    ..pledges[at],
    due: pledges[at].due - for_due[at],
    released: pledges[at].released - for_released[at],
    paid: for_due[at] + for_released[at],
  })

  prove every at in 0..outcomes.size { is_paid_in_turn(at, outcomes, books) } by {
    spec key = (pledges[at].pledge.donor, pledges[at].pledge.wording)
    same_totals(key, pledges[..at], outcomes[..at])
    same_totals(key, pledges, outcomes)
  }

  outcomes
}

// Takes as much of one part of each pledge as is `left` of its donor's gifts under its wording.
fn pay_in_turn(
  edit left: Map<(Text, Text), Money>,
  pledges: [PledgeOutcome],
  part: fn(PledgeOutcome) -> Money,
) -> List<Money> {
  claim result.size == pledges.size
    and has_taken(old left, left, pledges, result, each => part(each).units)

  var payments = List<Money>()
  for done, outcome in pledges {
    invariant payments.size == done
      and has_taken(old left, left, pledges[..done], payments, each => part(each).units)

    edit given = left.get_or_insert((outcome.pledge.donor, outcome.pledge.wording), 0)
    paid = min(given, part(outcome))
    given -= paid
    payments.push(paid)
  }

  payments
}

// What each donor has given under each wording since the books were closed.
fn later_totals(books: Books) -> Map<(Text, Text), Money> {
  claim every key: (Text, Text) {
    (result.get(key) else 0).units == given_later(key, books.gifts, books)
  }

  var totals = Map<(Text, Text), Money>()
  for at, gift in books.gifts {
    invariant every key: (Text, Text) {
      (totals.get(key) else 0).units == given_later(key, books.gifts[..at], books)
    }

    if books.is_after_closing(gift.received) and gift.donor is some(donor) {
      totals.get_or_insert((donor, gift.wording), 0) += gift.amount
    }
  }

  totals
}
