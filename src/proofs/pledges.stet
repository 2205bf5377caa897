// Shows that paying in turn uses all of a donor's later gifts, up to what they pledged.
part of pledges

// Each payment took as much of its pledge's `cents` as the earlier ones had left of `before`.
spec fn has_taken(
  before: Map<(Text, Text), Money>,
  after: Map<(Text, Text), Money>,
  pledges: [PledgeOutcome],
  payments: [Money],
  cents: fn(PledgeOutcome) -> Int,
) -> Bool {
  payments.size == pledges.size
    and (every key: (Text, Text) {
      (after.get(key) else 0).units
        == max((before.get(key) else 0).units - total_on(key, pledges, cents), 0)
    })
    and every at, each in pledges {
      key = (each.pledge.donor, each.pledge.wording)
      left = (before.get(key) else 0).units - total_on(key, pledges[..at], cents)
      cents(each) - payments[at].units == unpaid(cents(each), left)
    }
}

proof fn same_totals(key: (Text, Text), before: [PledgeOutcome], after: [PledgeOutcome]) {
  require before.size == after.size,
    every at, each in before {
      each.is_unpaid() and each.pledge == after[at].pledge and each.asked == after[at].asked
    }

  claim total_on(key, before, each => each.due.units)
    == total_on(key, after, each => each.asked.units)
  claim total_on(key, before, each => each.released.units) == total_on(key, after, unasked)
  claim total_on(key, after, unasked) >= 0

  if before.size > 0 {
    same_totals(key, before[..before.size - 1], after[..after.size - 1])
  }
}

// This is what the first `count` of the pledges show as paid.
pub proof fn paid_so_far(key: (Text, Text), outcomes: [PledgeOutcome], count: Int, books: Books) {
  require 0 <= count <= outcomes.size
  require every at, each in outcomes {
    each.asked <= each.pledge.amount and is_paid_in_turn(at, outcomes, books)
  }

  spec given = given_later(key, books.gifts, books)
  spec asked = total_on(key, outcomes[..count], each => each.asked.units)
  spec rest = total_on(key, outcomes[..count], unasked)
  claim rest >= 0
    and asked + rest == total_on(key, outcomes[..count], each => each.pledge.amount.units)
  claim paid_on(key, outcomes[..count])
    == min(given, asked)
      + min(max(given - total_on(key, outcomes, each => each.asked.units), 0), rest)

  if count > 0 {
    paid_so_far(key, outcomes, count - 1, books)
    prove outcomes[..count] == outcomes[..count - 1] + [outcomes[count - 1]]
    prove is_paid_in_turn(count - 1, outcomes, books)
  }
}

// `last` has the same pledges as `first`, with the same paid.
pub proof fn same_paid(
  key: (Text, Text),
  first: [PledgeOutcome],
  last: [PledgeOutcome],
  pledges: [Pledge],
) {
  require first.size == pledges.size, last.size == pledges.size
  require every at, each in first {
    each.pledge == pledges[at] and last[at].pledge == pledges[at] and last[at].paid == each.paid
  }

  claim paid_on(key, last) == paid_on(key, first)
  claim total_on(key, first, each => each.pledge.amount.units)
    == pledges
      .filter(pledge => pledge.donor == key.0 and pledge.wording == key.1)
      .sum(pledge => pledge.amount.units)

  size = pledges.size
  if size > 0 {
    same_paid(key, first[..size - 1], last[..size - 1], pledges[..size - 1])
  }
}

proof fn same_shares(one: [PledgeOutcome], two: [PledgeOutcome], books: Books) {
  require one.size == two.size,
    every at, each in one {
      each.pledge == two[at].pledge and each.asked == two[at].asked
    }

  claim shares_of(one, books) == shares_of(two, books)

  if one.size > 0 { same_shares(one[..one.size - 1], two[..two.size - 1], books) }
}
