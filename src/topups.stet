// Decides all the gifts of one account together, since a top-up depends on what others move.
//
// A top-up counts the transfers that wordings make, and its own donor's. It never counts another
// donor's reply, or its refund would depend on who had replied first.
import ./answers { Answer }
import ./books { Books, Gift }
import ./budget { Budget }
import ./fates { Authority, Fate }
import ./money { Money }
import ./proofs/decisions { is_possible_fate }
import ./terms/consent { is_topped_up }
import ./terms/soundness { has_unique_names }

part proofs/topups

// One gift's unused part, in the account that's being decided.
pub data Draft {
  gift: Gift,
  unused: Money,
  answer: Answer,
  fate: Fate,  // This is what would become of it if the account's top-ups were refunded.
  earlier: Fate = Fate {},  // In the final account, this is what the first did with the gift.
}

pub fn Draft.new(books: Books, gift: Gift, unused: Money, answer: Answer) -> Draft {
  // What's short isn't known until every gift has a draft, so for now a top-up is refunded.
  Draft { gift, unused, answer, fate: fates.decide(books, gift, unused, answer, short: 0) }
}

// Returns each draft's fate, once the top-ups have moved what's short.
pub fn decide_all(books: Books, budget: Budget, drafts: [Draft]) -> List<Fate> {
  claim result.size == drafts.size and totals_moved(books, drafts, :wording) returns _
  claim every at, draft in drafts {
    by_all = totals_moved(books, drafts, :wording)
    decide(books, budget, by_all, own_drafts(draft, drafts), draft) returns _
      and result[at] == decide(books, budget, by_all, own_drafts(draft, drafts), draft)
  }

  claim if has_no_canceled_needs(budget, books) {
    every at, draft in drafts { draft.may_become(result[at], books) }
  }

  by_wordings = totals_moved(books, drafts, :wording)
  by_donor = drafts.group_by(draft => draft.gift.donor)
  drafts.map(draft => decide(books, budget, by_wordings, by_donor[draft.gift.donor], draft))
}

// `own` has the drafts of all of this donor's gifts.
fn decide(books: Books, budget: Budget, by_wordings: [Money], own: [Draft], draft: Draft) -> Fate {
  claim if has_no_canceled_needs(budget, books) { draft.may_become(result, books) }

  var left: Money = 0
  if draft.answer is :chose(:top_up(to)) {
    short = shortfall(books, budget, by_wordings, own, to)
    left = short - min(short, offered_before(draft, own))
  }

  fates.decide(books, draft.gift, draft.unused, draft.answer, left)
}

// How short a purpose is, for the donor whose drafts are `own`.
fn shortfall(books: Books, budget: Budget, by_wordings: [Money], own: [Draft], to: Str) -> Money {
  by_donor = totals_moved(books, own, :donor)
  moved = List.filled_by(books.purposes.size, at => Money(by_wordings[at] + by_donor[at]))
  place = books.purposes.find_where(each => each.name == to) else panic("replies have been checked")
  budget.shortfalls(moved)[place]
}

// A donor's top-ups to one purpose fill it in the order of the gifts.
fn offered_before(draft: Draft, own: [Draft]) -> Money {
  place = own.find(draft) else panic("it's one of its donor's drafts")
  own[..place].filter(each => each.answer == draft.answer).sum(each => each.fate.returned)
}

// What the drafts' gifts move to each purpose on that authority, in either account.
fn totals_moved(books: Books, drafts: [Draft], authority: Authority) -> List<Money> {
  claim result.size == books.purposes.size and every at, purpose in books.purposes {
    result[at].units == drafts.sum(draft => draft.cents_by(authority, purpose.name))
  }

  books.purposes.map(purpose => drafts.sum(draft => {
    moved_to(purpose.name, draft.earlier, authority) + moved_to(purpose.name, draft.fate, authority)
  }))
}

fn moved_to(purpose: Str, fate: Fate, authority: Authority) -> Money {
  transfer = fate.transfer else return 0
  if transfer.to == purpose and transfer.allowed_by == authority { transfer.amount } else { 0 }
}
