// Shows what a top-up depends on.
part of topups

pub spec fn has_no_canceled_needs(budget: Budget, books: Books) -> Bool {
  budget.needs.size == books.purposes.size and every at, purpose in books.purposes {
    if purpose.plan == :canceled { budget.needs[at] == 0 }
  }
}

spec fn own_drafts(draft: Draft, drafts: [Draft]) -> [Draft] {
  drafts.filter(each => each.gift.donor == draft.gift.donor)
}

// The cents that a fate moves to a purpose, on that authority.
pub spec fn cents_by(authority: Authority, purpose: Str, fate: Fate) -> Int {
  if fate.transfer is some(transfer)
      and transfer.to == purpose
      and transfer.allowed_by == authority {
    transfer.amount.units
  } else {
    0
  }
}

pub spec fn Draft.cents_by(self, authority: Authority, purpose: Str) -> Int {
  cents_by(authority, purpose, @earlier) + cents_by(authority, purpose, @fate)
}

// Only the donor's own drafts have to be the same. The others' wordings have to move the same.
pub spec fn look_alike(donor: Text?, a: Draft, b: Draft) -> Bool {
  a.gift == b.gift
    and a.fate.moved_by_wording() == b.fate.moved_by_wording()
    and a.earlier.moved_by_wording() == b.earlier.moved_by_wording()
    and if a.gift.donor == donor { a == b }
}

pub proof fn others_are_ignored(
  books: Books,
  budget: Budget,
  early: [Draft],
  late: [Draft],
  at: Size,
) {
  require early.size == late.size, at < early.size
  require every other in 0..early.size {
    look_alike(early[at].gift.donor, early[other], late[other])
  }

  claim if decide_all(books, budget, early) returns before
      and decide_all(books, budget, late) returns after {
    before[at] == after[at]
  }

  prove own_drafts(early[at], early) == own_drafts(late[at], late)

  if totals_moved(books, early, :wording) returns one
      and totals_moved(books, late, :wording) returns two {
    prove every place, purpose in books.purposes { one[place] == two[place] } by {
      prove every other in 0..early.size {
        early[other].cents_by(:wording, purpose.name)
          == late[other].cents_by(:wording, purpose.name)
      }
    }

    prove one == two
  }
}
