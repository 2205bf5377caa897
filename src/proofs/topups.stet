// Shows what a top-up depends on.
part of topups

pub spec fn has_no_canceled_needs(budget: Budget, books: Books) -> Bool {
  budget.needs.size == books.purposes.size and every at, purpose in books.purposes {
    if purpose.plan == :canceled { budget.needs[at] == 0 }
  }
}

pub spec fn Draft.may_become(self, fate: Fate, books: Books) -> Bool {
  is_possible_fate(fate, books, @gift, @unused, @answer)
}

spec fn own_drafts(draft: Draft, drafts: [Draft]) -> [Draft] {
  drafts.filter(each => each.gift.donor == draft.gift.donor)
}

// The cents that a fate moves to a purpose, on that authority.
pub spec fn cents_by(authority: Authority, purpose: Str, fate: Fate) -> Int {
  if fate.transfer is some(transfer)
      and transfer.to == purpose
      and transfer.allowed_by == authority {
    transfer.amount.units
  } else {
    0
  }
}

pub spec fn Draft.cents_by(self, authority: Authority, purpose: Str) -> Int {
  cents_by(authority, purpose, @earlier) + cents_by(authority, purpose, @fate)
}

// Only the donor's own drafts have to be the same. The others' wordings have to move the same.
pub spec fn look_alike(donor: Text?, a: Draft, b: Draft) -> Bool {
  a.gift == b.gift
    and a.fate.moved_by_wording() == b.fate.moved_by_wording()
    and a.earlier.moved_by_wording() == b.earlier.moved_by_wording()
    and if a.gift.donor == donor { a == b }
}

pub proof fn others_are_ignored(
  books: Books,
  budget: Budget,
  early: [Draft],
  late: [Draft],
  at: Size,
) {
  require early.size == late.size, at < early.size
  require every other in 0..early.size {
    look_alike(early[at].gift.donor, early[other], late[other])
  }

  claim if decide_all(books, budget, early) returns before
      and decide_all(books, budget, late) returns after {
    before[at] == after[at]
  }

  prove own_drafts(early[at], early) == own_drafts(late[at], late)

  if totals_moved(books, early, :wording) returns one
      and totals_moved(books, late, :wording) returns two {
    prove every place, purpose in books.purposes { one[place] == two[place] } by {
      prove every other in 0..early.size {
        early[other].cents_by(:wording, purpose.name)
          == late[other].cents_by(:wording, purpose.name)
      }
    }
  }
}

// `moved` has what the wordings and this donor move to each purpose, and nothing else.
pub spec fn counts_for(donor: Text?, moved: [Money], books: Books, drafts: [Draft]) -> Bool {
  moved.size == books.purposes.size and every at, purpose in books.purposes {
    moved[at].units == drafts.sum(draft => draft.cents_for(donor, purpose.name))
  }
}

pub spec fn Draft.cents_for(self, donor: Text?, purpose: Str) -> Int {
  @cents_by(:wording, purpose) + if @gift.donor == donor { @cents_by(:donor, purpose) } else { 0 }
}

// What the same donor's earlier gifts offer, by the same answer.
pub spec fn cents_ahead(at: Int, drafts: [Draft]) -> Int {
  if not (0 <= at < drafts.size) { return 0 }
  drafts[..at].sum(each => {
    if each.gift.donor == drafts[at].gift.donor and each.answer == drafts[at].answer {
      each.fate.returned.units
    } else {
      0
    }
  })
}

pub proof fn moves_what_is_short(
  books: Books,
  budget: Budget,
  drafts: [Draft],
  at: Size,
  place: Size,
  moved: [Money],
) {
  require at < drafts.size, place < books.purposes.size, drafts.all_distinct(draft => draft.gift.id)
  require has_unique_names(books), has_no_canceled_needs(budget, books)
  require drafts[at].answer is :chose(:top_up(to)) and to == books.purposes[place].name
  require counts_for(drafts[at].gift.donor, moved, books, drafts)
  claim if decide_all(books, budget, drafts) returns decided
      and budget.shortfalls(moved) returns short
      and fates.decide(
        books,
        drafts[at].gift,
        drafts[at].unused,
        drafts[at].answer,
        short: 0,
      ) returns refunded {
    is_topped_up(decided[at], refunded, max(short[place].units - cents_ahead(at, drafts), 0))
  }

  draft = drafts[at]
  own = own_drafts(draft, drafts)
  offers_are_ahead(drafts, at)
  if totals_moved(books, drafts, :wording) returns by_wordings {
    same_shortfall(books, budget, drafts, draft, place, moved, by_wordings)
  }
}

proof fn same_shortfall(
  books: Books,
  budget: Budget,
  drafts: [Draft],
  draft: Draft,
  place: Size,
  moved: [Money],
  by_wordings: [Money],
) {
  require place < books.purposes.size, has_unique_names(books), has_no_canceled_needs(budget, books)
  require counts_for(draft.gift.donor, moved, books, drafts)
  require by_wordings == totals_moved(books, drafts, :wording)
  claim if shortfall(
    books,
    budget,
    by_wordings,
    own_drafts(draft, drafts),
    books.purposes[place].name,
  ) returns short and budget.shortfalls(moved) returns all {
    short == all[place]
  }

  if totals_moved(books, own_drafts(draft, drafts), :donor) returns by_donor {
    prove every at, purpose in books.purposes {
      moved[at].units == by_wordings[at].units + by_donor[at].units
    } by {
      counted_in_two(draft, drafts, purpose.name)
    }
  }
}

proof fn counted_in_two(draft: Draft, drafts: [Draft], purpose: Str) {
  claim drafts.sum(each => each.cents_for(draft.gift.donor, purpose))
    == drafts.sum(each => each.cents_by(:wording, purpose))
      + own_drafts(draft, drafts).sum(each => each.cents_by(:donor, purpose))
}

proof fn offers_are_ahead(drafts: [Draft], at: Size) {
  require at < drafts.size, drafts.all_distinct(draft => draft.gift.id)
  claim if offered_before(drafts[at], own_drafts(drafts[at], drafts)) returns offered {
    offered.units == cents_ahead(at, drafts)
  }

  draft = drafts[at]
  ahead = own_drafts(draft, drafts[..at])
  prove own_drafts(draft, drafts) == ahead + [draft] + own_drafts(draft, drafts[at + 1..])
  prove own_drafts(draft, drafts).find(draft) == some(ahead.size)
  prove own_drafts(draft, drafts)[..ahead.size] == ahead
}

pub proof fn ignores_pledges(books: Books, other: Books, budget: Budget, drafts: [Draft]) {
  require other == Books { ..books, pledges: other.pledges }
  claim if decide_all(books, budget, drafts) returns one
      and decide_all(other, budget, drafts) returns two {
    one == two
  }
}
