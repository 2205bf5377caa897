// Checks the treasurer's records of what has been paid out against the settlement. Refunds and
// transfers go through the same checks, and the matches on a Payout are all that differs.
import ./fates { Fate }
import ./mistakes { EntryKind, Mistake, Problem }
import ./money { Money }
import ./settlement { Account, GiftOutcome, Settlement, has_distinct_ids }

// A gift's whole refund or transfer from one account has been paid out.
pub data Record { gift: Text, account: Account, payout: Payout }

pub type Payout = refund(Money) | transfer(amount: Money, to: Text)

// `records` are all of one `kind`. Returns the account and the gift's id of each.
pub fn check(settled: Settlement, kind: EntryKind, records: [Record]) -> Set<(Account, Text)>
    fails Mistake {
  claim if succeeds {
    every key: (Account, Text) {
      result.has(key) == records.any(record => (record.account, record.gift) == key)
    }
  }

  claim if has_distinct_ids(settled) { succeeds == all_stand(records, settled) }

  outcomes = Map.of(settled.gifts, outcome => (outcome.gift.id, outcome))

  var recorded = Set<(Account, Text)>()
  spec var done = 0
  mistakes.check_each(kind, records, record => {
    invariant every key: (Account, Text) {
      recorded.has(key) == records[..done].any(each => (each.account, each.gift) == key)
    }

    // Naming the record's place keeps this proof quick.
    prove records[..done + 1] == records[..done] + [record]
    spec done += 1
    if record.account is :final and not settled.is_finished { fail Problem.not_finished }
    outcome = outcomes.get(record.gift) else fail Problem.unknown_gift(record.gift)
    is_new = recorded.add((record.account, record.gift))
    if not is_new or not record.payout.matches(outcome.fate_in(record.account)) {
      fail record.problem(outcome, is_new)
    }
  })

  recorded
}

// A refund of nothing may be recorded, but a transfer of nothing may not.
fn Payout.matches(self, fate: Fate) -> Bool {
  match self {
    :refund(amount) => amount == fate.returned
    :transfer(amount, to) => fate.transfer is some(now) and now.amount == amount and now.to == to
  }
}

// Why a record is refused. If several reasons apply, the one with the best advice is given.
fn Record.problem(self, outcome: GiftOutcome, is_new: Bool) -> Problem {
  if @account is :first and @payout != :refund(0) and @payout.matches(outcome.final_fate) {
    return match @payout {
      :refund(_) => :matches_final_refund
      :transfer(_, _) => :matches_final_transfer
    }
  }

  fate = outcome.fate_in(@account)
  if not is_new {
    return match @payout {
      :refund(_) => :repeated_name(@gift)
      :transfer(_, _) => :transfer_repeated(fate.transfer else panic("its first record stood"))
    }
  }

  match @payout {
    :refund(_) if fate.is_top_up => :top_up_refund_changed(fate.returned, @account)
    :refund(_) => :refund_changed(fate.returned)
    :transfer(_, _) if fate.is_top_up => :top_up_transfer_changed(fate.transfer, @account)
    :transfer(_, _) => :transfer_changed(fate.transfer)
  }
}

// Nothing was paid out twice, and each payout is still exactly its gift's in that account. This
// shares `matches` with the code, so refunds.stet and transfers.stet claim it in their own terms.
spec fn all_stand(records: [Record], settled: Settlement) -> Bool {
  records.all_distinct(record => (record.account, record.gift)) and every record in records {
    (record.account == :first or settled.is_finished) and any outcome in settled.gifts {
      outcome.gift.id == record.gift and record.payout.matches(outcome.fate_in(record.account))
    }
  }
}

// Each account's list can be picked out again, once the two are joined.
pub proof fn accounts_stay_apart<T: Exact>(first: [T], final: [T], account_of: fn(T) -> Account) {
  require first.all(each => account_of(each) == :first)
  require final.all(each => account_of(each) == :final)
  claim (first + final).filter(each => account_of(each) == :first) == first
  claim (first + final).filter(each => account_of(each) == :final) == final
}
