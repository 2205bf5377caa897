// Lists the refunds, and checks that those which have been paid still stand.
//
// Replies can't change anyone else's refund, but a change to the books can. Once some donors have
// been paid, that would treat the ones who replied later differently, so it's refused.
import ./mistakes { Mistake }
import ./money { Money }
import ./records { Record, accounts_stay_apart }
import ./settlement { Account, Settlement, has_distinct_ids }

// The treasurer's record that a gift's whole refund from one account has been paid.
pub data RefundPaid { gift: Text, amount: Money, account: Account = :first }

pub data Refund { gift: Text, donor: Text, amount: Money, is_paid: Bool, account: Account = :first }

// Lists the first account's refunds, and then the final account's.
pub fn list(settled: Settlement, paid: [RefundPaid] = []) -> List<Refund> fails Mistake {
  claim if succeeds {
    every account: Account {
      are_listed(result.filter(refund => refund.account == account), account, settled, paid)
    }
  }

  claim if has_distinct_ids(settled) { succeeds == all_stand(paid, settled) }

  paid_refunds = records.check(settled, :refunded, paid.map(as_record))
  first = list_in(:first, settled, paid_refunds)
  final = list_in(:final, settled, paid_refunds)
  prove are_listed(first, :first, settled, paid) and are_listed(final, :final, settled, paid)
  proof accounts_stay_apart(first, final, refund => refund.account)
  first + final
}

fn as_record(paid: RefundPaid) -> Record {
  Record { gift: paid.gift, account: paid.account, payout: :refund(paid.amount) }
}

fn list_in(account: Account, settled: Settlement, paid: Set<(Account, Text)>) -> List<Refund> {
  settled.gifts.filter(outcome => outcome.fate_in(account).returned > 0).map(outcome => Refund {
    gift: outcome.gift.id,
    donor: outcome.gift.donor else panic("an anonymous gift is never returned"),
    amount: outcome.fate_in(account).returned,
    is_paid: paid.has((account, outcome.gift.id)),
    account,
  })
}

// Every part that the account returns is listed once, for its own donor, and nothing else is.
spec fn are_listed(
  refunds: [Refund],
  account: Account,
  settled: Settlement,
  paid: [RefundPaid],
) -> Bool {
  owed = settled.gifts.filter(outcome => outcome.fate_in(account).returned > 0)
  refunds.size == owed.size and every at, refund in refunds {
    refund.gift == owed[at].gift.id
      and some(refund.donor) == owed[at].gift.donor
      and refund.amount == owed[at].fate_in(account).returned
      and refund.is_paid
        == paid.any(record => record.account == account and record.gift == refund.gift)
  }
}

// No refund was paid twice, and each that was paid is still exactly what its account returns.
spec fn all_stand(paid: [RefundPaid], settled: Settlement) -> Bool {
  paid.all_distinct(record => (record.account, record.gift)) and every record in paid {
    (record.account == :first or settled.is_finished) and any outcome in settled.gifts {
      outcome.gift.id == record.gift and outcome.fate_in(record.account).returned == record.amount
    }
  }
}
