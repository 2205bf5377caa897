// Lists the refunds, and checks that those which have been paid still stand.
//
// Replies can't change anyone else's refund, but a change to the books can. Once some donors have
// been paid, that would treat the ones who replied later differently, so it's refused.
import ./mistakes { Mistake, Problem }
import ./money { Money }
import ./settlement { Settlement }

// The treasurer's record that a gift's whole refund has been paid.
pub data RefundPaid { gift: Text, amount: Money }

pub data Refund { gift: Text, donor: Text, amount: Money, is_paid: Bool }

pub fn list(settled: Settlement, paid: [RefundPaid] = []) -> List<Refund> fails Mistake {
  returned = Map.of(settled.gifts, outcome => (outcome.gift.id, outcome.returned()))
  var paid_gifts = Set<Text>()
  mistakes.check_each(:refunded, paid, record => {
    due = returned.get(record.gift) else fail Problem.unknown_gift(record.gift)
    if not paid_gifts.add(record.gift) { fail Problem.repeated_name(record.gift) }
    if record.amount != due { fail Problem.refund_changed(due) }
  })

  settled.gifts.filter(outcome => outcome.returned() > 0).map(outcome => Refund {
    gift: outcome.gift.id,
    donor: outcome.gift.donor else panic("an anonymous gift is never returned"),
    amount: outcome.returned(),
    is_paid: paid_gifts.has(outcome.gift.id),
  })
}
