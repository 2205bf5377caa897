// Lists the transfers, and checks that those which have been made still stand.
//
// A record permits nothing, and changes no figure. But entries that would refund that money, or
// move it again, are refused.
import ./books { Gift }
import ./fates { Transfer }
import ./mistakes { Mistake, Problem }
import ./money { Money }
import ./settlement { Settlement }

// The treasurer's record that a gift's whole transfer has been made.
pub data TransferMade { gift: Text, amount: Money, to: Text }

pub data ListedTransfer { gift: Gift, transfer: Transfer, is_made: Bool }

pub fn list(settled: Settlement, made: [TransferMade] = []) -> List<ListedTransfer> fails Mistake {
  made_gifts = check_made(settled, made)
  settled.gifts.filter_map(outcome => ListedTransfer {
    gift: outcome.gift,
    transfer: try outcome.fate.transfer,
    is_made: made_gifts.has(outcome.gift.id),
  })
}

// Returns the ids of the gifts whose transfers have been made.
fn check_made(settled: Settlement, made: [TransferMade]) -> Set<Text> {
  fates = Map.of(settled.gifts, outcome => (outcome.gift.id, outcome.fate))

  var made_gifts = Set<Text>()
  mistakes.check_each(:transferred, made, record => {
    fate = fates.get(record.gift) else fail Problem.unknown_gift(record.gift)
    now = fate.transfer else fail Problem.transfer_changed(none)
    if not made_gifts.add(record.gift) { fail Problem.transfer_repeated(now) }
    if now.amount != record.amount or now.to != record.to { fail Problem.transfer_changed(now) }
  })

  made_gifts
}
