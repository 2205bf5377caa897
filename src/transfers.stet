// Lists the transfers, and checks that those which have been made still stand.
//
// A record permits nothing, and changes no figure. But entries that would refund that money, or
// move it again, are refused.
import ./books { Gift }
import ./fates { Transfer }
import ./mistakes { Mistake, Problem }
import ./money { Money }
import ./settlement { Settlement, has_distinct_ids }

// The treasurer's record that a gift's whole transfer has been made.
pub data TransferMade { gift: Text, amount: Money, to: Text }

pub data ListedTransfer { gift: Gift, transfer: Transfer, is_made: Bool }

pub fn list(settled: Settlement, made: [TransferMade] = []) -> List<ListedTransfer> fails Mistake {
  // Every transfer is listed once, just as it was settled, and nothing else is.
  spec moving = settled.gifts.filter(outcome => outcome.fate.transfer is not none)
  claim if succeeds {
    result.size == moving.size and every at, listed in result {
      listed.gift == moving[at].gift
        and some(listed.transfer) == moving[at].fate.transfer
        and listed.is_made == made.any(record => record.gift == listed.gift.id)
    }
  }

  claim if has_distinct_ids(settled) { succeeds == all_stand(made, settled) }

  made_gifts = check_made(settled, made)
  settled.gifts.filter_map(outcome => ListedTransfer {
    gift: outcome.gift,
    transfer: try outcome.fate.transfer,
    is_made: made_gifts.has(outcome.gift.id),
  })
}

// Returns the ids of the gifts whose transfers have been made.
fn check_made(settled: Settlement, made: [TransferMade]) -> Set<Text> {
  claim if succeeds {
    every id: Text { result.has(id) == made.any(record => record.gift == id) }
  }

  claim if has_distinct_ids(settled) { succeeds == all_stand(made, settled) }

  fates = Map.of(settled.gifts, outcome => (outcome.gift.id, outcome.fate))

  var made_gifts = Set<Text>()
  spec var done = 0
  mistakes.check_each(:transferred, made, record => {
    invariant every id: Text {
      made_gifts.has(id) == made[..done].any(each => each.gift == id)
    }

    spec done += 1
    fate = fates.get(record.gift) else fail Problem.unknown_gift(record.gift)
    now = fate.transfer else fail Problem.transfer_changed(none)
    if not made_gifts.add(record.gift) { fail Problem.transfer_repeated(now) }
    if now.amount != record.amount or now.to != record.to { fail Problem.transfer_changed(now) }
  })

  made_gifts
}

// No transfer was made twice, and each that was made is still exactly its gift's transfer.
spec fn all_stand(made: [TransferMade], settled: Settlement) -> Bool {
  made.all_distinct(record => record.gift) and every record in made {
    any outcome in settled.gifts {
      outcome.gift.id == record.gift
        and outcome.fate.transfer is some(transfer)
        and transfer.amount == record.amount
        and transfer.to == record.to
    }
  }
}
