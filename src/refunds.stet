// Lists the refunds, and checks that those which have been paid still stand.
//
// Replies can't change anyone else's refund, but a change to the books can. Once some donors have
// been paid, that would treat the ones who replied later differently, so it's refused.
import ./mistakes { Mistake, Problem }
import ./money { Money }
import ./settlement { Settlement, has_distinct_ids }

// The treasurer's record that a gift's whole refund has been paid.
pub data RefundPaid { gift: Text, amount: Money }

pub data Refund { gift: Text, donor: Text, amount: Money, is_paid: Bool }

pub fn list(settled: Settlement, paid: [RefundPaid] = []) -> List<Refund> fails Mistake {
  // Every returned part is listed once, for its own donor, and nothing else is.
  spec owed = settled.gifts.filter(outcome => outcome.fate.returned > 0)
  claim if succeeds {
    result.size == owed.size and every at, refund in result {
      refund.gift == owed[at].gift.id
        and some(refund.donor) == owed[at].gift.donor
        and refund.amount == owed[at].fate.returned
        and refund.is_paid == paid.any(record => record.gift == refund.gift)
    }
  }

  claim if has_distinct_ids(settled) { succeeds == all_stand(paid, settled) }

  paid_gifts = check_paid(settled, paid)
  settled.gifts.filter(outcome => outcome.fate.returned > 0).map(outcome => Refund {
    gift: outcome.gift.id,
    donor: outcome.gift.donor else panic("an anonymous gift is never returned"),
    amount: outcome.fate.returned,
    is_paid: paid_gifts.has(outcome.gift.id),
  })
}

// Returns the ids of the gifts whose refunds have been paid.
fn check_paid(settled: Settlement, paid: [RefundPaid]) -> Set<Text> {
  claim if succeeds {
    every id: Text { result.has(id) == paid.any(record => record.gift == id) }
  }

  claim if has_distinct_ids(settled) { succeeds == all_stand(paid, settled) }

  returned = Map.of(settled.gifts, outcome => (outcome.gift.id, outcome.fate.returned))

  var paid_gifts = Set<Text>()
  spec var done = 0
  mistakes.check_each(:refunded, paid, record => {
    invariant every id: Text {
      paid_gifts.has(id) == paid[..done].any(each => each.gift == id)
    }

    spec done += 1
    due = returned.get(record.gift) else fail Problem.unknown_gift(record.gift)
    if not paid_gifts.add(record.gift) { fail Problem.repeated_name(record.gift) }
    if record.amount != due { fail Problem.refund_changed(due) }
  })

  paid_gifts
}

// No refund was paid twice, and each that was paid is still exactly its gift's returned part.
spec fn all_stand(paid: [RefundPaid], settled: Settlement) -> Bool {
  paid.all_distinct(record => record.gift) and every record in paid {
    any outcome in settled.gifts {
      outcome.gift.id == record.gift and outcome.fate.returned == record.amount
    }
  }
}
