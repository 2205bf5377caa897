// Lists the refunds, and checks that those which have been paid still stand.
//
// Replies can't change anyone else's refund, but a change to the books can. Once some donors have
// been paid, that would treat the ones who replied later differently, so it's refused.
import ./mistakes { Mistake, Problem }
import ./money { Money }
import ./settlement { Account, Settlement, has_distinct_ids }

// The treasurer's record that a gift's whole refund from one account has been paid.
pub data RefundPaid { gift: Text, amount: Money, account: Account = :first }

pub data Refund { gift: Text, donor: Text, amount: Money, is_paid: Bool, account: Account = :first }

// Lists the first account's refunds, and then the final account's.
pub fn list(settled: Settlement, paid: [RefundPaid] = []) -> List<Refund> fails Mistake {
  claim if succeeds {
    every account: Account {
      are_listed(result.filter(refund => refund.account == account), account, settled, paid)
    }
  }

  claim if has_distinct_ids(settled) { succeeds == all_stand(paid, settled) }

  paid_refunds = check_paid(settled, paid)
  first = list_in(:first, settled, paid_refunds)
  final = list_in(:final, settled, paid_refunds)
  prove are_listed(first, :first, settled, paid) and are_listed(final, :final, settled, paid)
  prove first.filter(refund => refund.account == :final) == []
  prove final.filter(refund => refund.account == :final) == final
  prove (first + final).filter(refund => refund.account == :first) == first
  prove (first + final).filter(refund => refund.account == :final) == final
  first + final
}

fn list_in(account: Account, settled: Settlement, paid: Set<(Account, Text)>) -> List<Refund> {
  settled.gifts.filter(outcome => outcome.fate_in(account).returned > 0).map(outcome => Refund {
    gift: outcome.gift.id,
    donor: outcome.gift.donor else panic("an anonymous gift is never returned"),
    amount: outcome.fate_in(account).returned,
    is_paid: paid.has((account, outcome.gift.id)),
    account,
  })
}

// Returns the account and the gift's id of each refund that has been paid.
fn check_paid(settled: Settlement, paid: [RefundPaid]) -> Set<(Account, Text)> {
  claim if succeeds {
    every key: (Account, Text) {
      result.has(key) == paid.any(record => (record.account, record.gift) == key)
    }
  }

  claim if has_distinct_ids(settled) { succeeds == all_stand(paid, settled) }

  outcomes = Map.of(settled.gifts, outcome => (outcome.gift.id, outcome))

  var paid_refunds = Set<(Account, Text)>()
  spec var done = 0
  mistakes.check_each(:refunded, paid, record => {
    invariant every key: (Account, Text) {
      paid_refunds.has(key) == paid[..done].any(each => (each.account, each.gift) == key)
    }

    // Naming the record's place keeps this proof quick.
    prove paid[..done + 1] == paid[..done] + [record]
    spec done += 1
    if record.account is :final and not settled.is_finished { fail Problem.not_finished }
    outcome = outcomes.get(record.gift) else fail Problem.unknown_gift(record.gift)
    fate = outcome.fate_in(record.account)
    is_new = paid_refunds.add((record.account, record.gift))
    if is_new and record.amount == fate.returned { return }

    if record.account is :first
        and 0 < record.amount
        and record.amount == outcome.final_fate.returned {
      fail Problem.matches_final_refund
    }

    if not is_new { fail Problem.repeated_name(record.gift) }
    fail mistakes.changed(:refund_changed(fate.returned), fate, record.account)
  })

  paid_refunds
}

// Every part that the account returns is listed once, for its own donor, and nothing else is.
spec fn are_listed(
  refunds: [Refund],
  account: Account,
  settled: Settlement,
  paid: [RefundPaid],
) -> Bool {
  owed = settled.gifts.filter(outcome => outcome.fate_in(account).returned > 0)
  refunds.size == owed.size and every at, refund in refunds {
    refund.gift == owed[at].gift.id
      and some(refund.donor) == owed[at].gift.donor
      and refund.amount == owed[at].fate_in(account).returned
      and refund.is_paid
        == paid.any(record => record.account == account and record.gift == refund.gift)
  }
}

// No refund was paid twice, and each that was paid is still exactly what its account returns.
spec fn all_stand(paid: [RefundPaid], settled: Settlement) -> Bool {
  paid.all_distinct(record => (record.account, record.gift)) and every record in paid {
    (record.account == :first or settled.is_finished) and any outcome in settled.gifts {
      outcome.gift.id == record.gift and outcome.fate_in(record.account).returned == record.amount
    }
  }
}
