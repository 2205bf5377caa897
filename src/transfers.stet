// Lists the transfers, and checks that those which have been made still stand.
//
// A record permits nothing, and changes no figure. But entries that would refund that money, or
// move it again, are refused.
import ./books { Gift }
import ./fates { Fate, Transfer }
import ./mistakes { Mistake, Problem }
import ./money { Money }
import ./settlement { Account, Settlement, has_distinct_ids }

// The treasurer's record that a gift's whole transfer from one account has been made.
pub data TransferMade { gift: Text, amount: Money, to: Text, account: Account = :first }

pub data ListedTransfer { gift: Gift, transfer: Transfer, is_made: Bool, account: Account = :first }

// Lists the first account's transfers, and then the final account's.
pub fn list(settled: Settlement, made: [TransferMade] = []) -> List<ListedTransfer> fails Mistake {
  claim if succeeds {
    every account: Account {
      are_listed(result.filter(listed => listed.account == account), account, settled, made)
    }
  }

  claim if has_distinct_ids(settled) { succeeds == all_stand(made, settled) }

  made_transfers = check_made(settled, made)
  first = list_in(:first, settled, made_transfers)
  final = list_in(:final, settled, made_transfers)
  prove are_listed(first, :first, settled, made) and are_listed(final, :final, settled, made)
  prove first.filter(listed => listed.account == :final) == []
  prove final.filter(listed => listed.account == :final) == final
  prove (first + final).filter(listed => listed.account == :first) == first
  prove (first + final).filter(listed => listed.account == :final) == final
  first + final
}

fn list_in(
  account: Account,
  settled: Settlement,
  made: Set<(Account, Text)>,
) -> List<ListedTransfer> {
  settled.gifts.filter_map(outcome => ListedTransfer {
    gift: outcome.gift,
    transfer: try outcome.fate_in(account).transfer,
    is_made: made.has((account, outcome.gift.id)),
    account,
  })
}

// Returns the account and the gift's id of each transfer that has been made.
fn check_made(settled: Settlement, made: [TransferMade]) -> Set<(Account, Text)> {
  claim if succeeds {
    every key: (Account, Text) {
      result.has(key) == made.any(record => (record.account, record.gift) == key)
    }
  }

  claim if has_distinct_ids(settled) { succeeds == all_stand(made, settled) }

  outcomes = Map.of(settled.gifts, outcome => (outcome.gift.id, outcome))

  var made_transfers = Set<(Account, Text)>()
  spec var done = 0
  mistakes.check_each(:transferred, made, record => {
    invariant every key: (Account, Text) {
      made_transfers.has(key) == made[..done].any(each => (each.account, each.gift) == key)
    }

    // Naming the record's place keeps this proof quick.
    prove made[..done + 1] == made[..done] + [record]
    spec done += 1
    if record.account is :final and not settled.is_finished { fail Problem.not_finished }
    outcome = outcomes.get(record.gift) else fail Problem.unknown_gift(record.gift)
    fate = outcome.fate_in(record.account)
    is_new = made_transfers.add((record.account, record.gift))
    if is_new and record.matches(fate) { return }

    if record.account is :first and record.matches(outcome.final_fate) {
      fail Problem.matches_final_transfer
    }

    if not is_new and fate.transfer is some(now) { fail Problem.transfer_repeated(now) }
    fail mistakes.changed(:transfer_changed(fate.transfer), fate, record.account)
  })

  made_transfers
}

fn TransferMade.matches(self, fate: Fate) -> Bool {
  fate.transfer is some(transfer) and transfer.amount == @amount and transfer.to == @to
}

// Every transfer in the account is listed once, just as it was settled, and nothing else is.
spec fn are_listed(
  transfers: [ListedTransfer],
  account: Account,
  settled: Settlement,
  made: [TransferMade],
) -> Bool {
  moving = settled.gifts.filter(outcome => outcome.fate_in(account).transfer is not none)
  transfers.size == moving.size and every at, listed in transfers {
    listed.gift == moving[at].gift
      and some(listed.transfer) == moving[at].fate_in(account).transfer
      and listed.is_made
        == made.any(record => record.account == account and record.gift == listed.gift.id)
  }
}

// No transfer was made twice, and each that was made is still exactly its gift's in that account.
spec fn all_stand(made: [TransferMade], settled: Settlement) -> Bool {
  made.all_distinct(record => (record.account, record.gift)) and every record in made {
    (record.account == :first or settled.is_finished) and any outcome in settled.gifts {
      outcome.gift.id == record.gift
        and outcome.fate_in(record.account).transfer is some(transfer)
        and transfer.amount == record.amount
        and transfer.to == record.to
    }
  }
}
