// Lists the transfers, and checks that those which have been made still stand.
//
// A record permits nothing, and changes no figure. But entries that would refund that money, or
// move it again, are refused.
import ./books { Gift }
import ./fates { Transfer }
import ./mistakes { Mistake }
import ./money { Money }
import ./records { Record, accounts_stay_apart }
import ./settlement { Account, Settlement, has_distinct_ids }

// The treasurer's record that a gift's whole transfer from one account has been made.
pub data TransferMade { gift: Text, amount: Money, to: Text, account: Account = :first }

pub data ListedTransfer { gift: Gift, transfer: Transfer, is_made: Bool, account: Account = :first }

// Lists the first account's transfers, and then the final account's.
pub fn list(settled: Settlement, made: [TransferMade] = []) -> List<ListedTransfer> fails Mistake {
  claim if succeeds {
    every account: Account {
      are_listed(result.filter(listed => listed.account == account), account, settled, made)
    }
  }

  claim if has_distinct_ids(settled) { succeeds == all_stand(made, settled) }

  made_transfers = records.check(settled, :transferred, made.map(as_record))
  first = list_in(:first, settled, made_transfers)
  final = list_in(:final, settled, made_transfers)
  prove are_listed(first, :first, settled, made) and are_listed(final, :final, settled, made)
  proof accounts_stay_apart(first, final, listed => listed.account)
  first + final
}

fn as_record(made: TransferMade) -> Record {
  Record { gift: made.gift, account: made.account, payout: :transfer(made.amount, made.to) }
}

fn list_in(
  account: Account,
  settled: Settlement,
  made: Set<(Account, Text)>,
) -> List<ListedTransfer> {
  settled.gifts.filter_map(outcome => ListedTransfer {
    gift: outcome.gift,
    transfer: try outcome.fate_in(account).transfer,
    is_made: made.has((account, outcome.gift.id)),
    account,
  })
}

// Every transfer in the account is listed once, just as it was settled, and nothing else is.
spec fn are_listed(
  transfers: [ListedTransfer],
  account: Account,
  settled: Settlement,
  made: [TransferMade],
) -> Bool {
  moving = settled.gifts.filter(outcome => outcome.fate_in(account).transfer is not none)
  transfers.size == moving.size and every at, listed in transfers {
    listed.gift == moving[at].gift
      and some(listed.transfer) == moving[at].fate_in(account).transfer
      and listed.is_made
        == made.any(record => record.account == account and record.gift == listed.gift.id)
  }
}

// No transfer was made twice, and each that was made is still exactly its gift's in that account.
spec fn all_stand(made: [TransferMade], settled: Settlement) -> Bool {
  made.all_distinct(record => (record.account, record.gift)) and every record in made {
    (record.account == :first or settled.is_finished) and any outcome in settled.gifts {
      outcome.gift.id == record.gift
        and outcome.fate_in(record.account).transfer is some(transfer)
        and transfer.amount == record.amount
        and transfer.to == record.to
    }
  }
}
