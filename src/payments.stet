// Counts the gifts that came after the books were closed toward their donors' pledges.
import ./books { Books, Gift }
import ./closing { is_later }
import ./funding { PledgeOutcome }
import ./money { Money }

// A pledge is paid what the earlier ones left of the later gifts, up to what was due on it.
pub spec fn is_paid_in_turn(at: Int, outcomes: [PledgeOutcome], books: Books) -> Bool {
  0 <= at < outcomes.size and {
    each = outcomes[at]
    key = (each.pledge.donor, each.pledge.wording)
    each.paid.units == min(
      each.paid.units + each.due.units,
      given_later(key, books.gifts, books) - paid_on(key, outcomes[..at]),
    )
  }
}

// Each key is a donor and a wording.
pub spec fn given_later(key: (Text, Text), gifts: [Gift], books: Books) -> Int {
  gifts
    .filter(
      gift => is_later(gift.received, books) and gift.donor == some(key.0) and gift.wording == key.1
    )
    .sum(gift => gift.amount.units)
}

pub spec fn paid_on(key: (Text, Text), outcomes: [PledgeOutcome]) -> Int {
  outcomes
    .filter(each => (each.pledge.donor, each.pledge.wording) == key)
    .sum(each => each.paid.units)
}

// A payment only lowers what's due on its own pledge, so the need isn't shared out again.
pub fn apply(books: Books, pledges: [PledgeOutcome]) -> List<PledgeOutcome> {
  claim result.size == pledges.size and every at, each in result {
    each.pledge == pledges[at].pledge
      and each.asked == pledges[at].asked
      and each.released == pledges[at].released
      and each.paid + each.due == pledges[at].due
      and is_paid_in_turn(at, result, books)
  }

  var left = later_totals(books), outcomes = List<PledgeOutcome>()
  for done, outcome in pledges {
    invariant every key: (Text, Text) {
      (left.get(key) else 0).units == given_later(key, books.gifts, books) - paid_on(key, outcomes)
    }

    invariant outcomes.size == done and every at, each in outcomes {
      each.pledge == pledges[at].pledge
        and each.asked == pledges[at].asked
        and each.released == pledges[at].released
        and each.paid + each.due == pledges[at].due
        and is_paid_in_turn(at, outcomes, books)
    }

    edit given = left.get_or_insert((outcome.pledge.donor, outcome.pledge.wording), 0)
    paid = min(given, outcome.due)
    given -= paid
    outcomes.push(PledgeOutcome { ..outcome, paid, due: outcome.due - paid })
  }

  outcomes
}

// What each donor has given under each wording since the books were closed.
fn later_totals(books: Books) -> Map<(Text, Text), Money> {
  claim every key: (Text, Text) {
    (result.get(key) else 0).units == given_later(key, books.gifts, books)
  }

  var totals = Map<(Text, Text), Money>()
  for at, gift in books.gifts {
    invariant every key: (Text, Text) {
      (totals.get(key) else 0).units == given_later(key, books.gifts[..at], books)
    }

    if books.is_after_closing(gift.received) and gift.donor is some(donor) {
      totals.get_or_insert((donor, gift.wording), 0) += gift.amount
    }
  }

  totals
}
