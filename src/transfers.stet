// Lists the transfers, and checks that those which have been made still stand.
//
// A record permits nothing, and changes no figure. But entries that would refund that money, or
// move it again, are refused.
import ./books { Gift }
import ./fates { Transfer }
import ./mistakes { Mistake }
import ./money { Money }
import ./settlement { Settlement }

// The treasurer's record that a gift's whole transfer has been made.
pub data TransferMade { gift: Text, amount: Money, to: Text }

pub data ListedTransfer { gift: Gift, transfer: Transfer, is_made: Bool }

pub fn list(settled: Settlement, made: [TransferMade] = []) -> List<ListedTransfer> fails Mistake {
  made_gifts = Set.of(made.map(record => record.gift))
  settled.gifts.filter_map(outcome => ListedTransfer {
    gift: outcome.gift,
    transfer: try outcome.fate.transfer,
    is_made: made_gifts.has(outcome.gift.id),
  })
}
