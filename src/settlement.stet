// The library's entry point: `settle` turns the books and the replies into what's to be done.
import ./answers { ordinary_of }
import ./books { Bill, Books, Gift, Reply }
import ./budget { Budget }
import ./fairness { Sharing }
import ./fates { Fate }
import ./finishing
import ./funding { PurposeOutcome, has_shortfalls }
import ./later_entries
import ./mistakes { Mistake }
import ./money { Money }
import ./pledges { PledgeOutcome }
import ./proofs/decisions { decides_rightly, is_possible_fate }
import ./terms/charges { need_of, pledging, reserving, spending }
import ./terms/closing { as_closed, is_later, is_set_aside }
import ./terms/consent { first_decision, is_rightly_decided }
import ./terms/final_account { is_ending_of }
import ./terms/first_account { gifts_add_up, is_first_account_of }
import ./terms/payments { shares_of }
import ./terms/soundness { are_sound, has_unique_names, is_sound }
import ./topups { Draft }
import ./usage { Usage, has_needs_of }

part proofs/settlement

// Each list is in the order of the books. Once the appeal is finished, they cover both accounts.
pub data Settlement {
  gifts: List<GiftOutcome>,
  pledges: List<PledgeOutcome>,
  purposes: List<PurposeOutcome>,
  later_bills: List<Bill>?,  // Those after the closing day. It's none if the books are open.
  is_finished: Bool = false,
}

pub data GiftOutcome {
  gift: Gift,
  spent: Money,
  reserved: Money,  // It's kept for the work that's going ahead, until the appeal is finished.
  fate: Fate,       // This covers what the first account left unused.
  final_fate: Fate = Fate {},
}

pub type Account = first | final

pub fn GiftOutcome.fate_in(self, account: Account) -> read Fate {
  match account {
    :first => @fate
    :final => @final_fate
  }
}

pub fn GiftOutcome.returned(self) -> Money { @fate.returned + @final_fate.returned }
pub fn GiftOutcome.transferred(self) -> Money { @fate.transferred() + @final_fate.transferred() }

// What the parish keeps for now, either for the remaining work or until there's a decision.
pub fn GiftOutcome.held(self) -> Money { @reserved + @fate.waiting() + @final_fate.waiting() }

pub fn Settlement.is_closed(self) -> Bool { @later_bills is not none }

// The outcomes of all but the later gifts.
pub spec fn Settlement.counted(self, books: Books) -> [GiftOutcome] {
  @gifts.filter(each => not is_later(each.gift.received, books))
}

pub spec fn Settlement.spending(self, books: Books) -> Sharing {
  spending(as_closed(books), @counted(books).map(each => each.spent))
}

pub spec fn Settlement.reserving(self, books: Books) -> Sharing {
  gifts = @counted(books)
  reserving(
    as_closed(books),
    @needs(),
    gifts.map(each => each.spent),
    gifts.map(each => each.reserved),
  )
}

pub spec fn Settlement.pledging(self, books: Books) -> Sharing {
  pledging(as_closed(books), @needs(), shares_of(@pledges, books))
}

pub spec fn Settlement.needs(self) -> [Int] {
  @purposes.map(each => need_of(each.purpose, each.spent_from_gifts))
}

// `settle` claims this of every settlement.
pub spec fn has_distinct_ids(settled: Settlement) -> Bool {
  settled.gifts.all_distinct(outcome => outcome.gift.id)
}

pub fn settle(books: Books, replies: [Reply]) -> Settlement fails Mistake {
  claim succeeds == (are_sound(books) and every reply in replies { is_sound(reply, books) })

  // Rule 1, over both accounts.
  claim if succeeds { gifts_add_up(result, books) }
  claim if succeeds {
    first_account(books, replies) returns first
      and if books.finished is none {
        result == first
      } else {
        is_ending_of(first, result, books, replies)
      }
  }

  // Rule 3 for the final account is in promises/donors.stet, and rests on what `finish` claims.
  claim if succeeds and books.finished is not none {
    first_account(books, replies) returns first
      and result == finishing.finish(books, first, replies)
  }

  first = first_account(books, replies)
  if books.finished is none { first } else { finishing.finish(books, first, replies) }
}

// The settlement as it stands until the appeal is finished.
pub fn first_account(books: Books, replies: [Reply]) -> Settlement fails Mistake {
  claim succeeds == (are_sound(books) and every reply in replies { is_sound(reply, books) })
  claim if succeeds { is_first_account_of(result, books, replies) }
  claim if succeeds { is_worked_out(result, books, replies) }

  mistakes.check(books, replies)
  counted = books.at_closing()
  prove has_unique_names(counted)
  used = usage.work_out(counted)
  ordinary = replies.filter(reply => not reply.is_final)
  prove ordinary == ordinary_of(replies)
  prove every reply in ordinary { is_sound(reply, books) }
  decided = first_fates(counted, used, ordinary)
  gifts = List.filled_by(counted.gifts.size, at => GiftOutcome {
    gift: counted.gifts[at],
    spent: used.gifts[at].spent,
    reserved: used.gifts[at].reserved,
    fate: decided[at],
  })

  prove every at, outcome in gifts {
    is_rightly_decided(first_decision(outcome), books, ordinary)
  } by {
    spec answer = answers.answer_about(outcome.gift, ordinary)
    prove is_possible_fate(
      outcome.fate,
      books,
      outcome.gift,
      used.gifts[at].unused,
      answer.after_using(0),
    )
    decides_rightly(books, outcome.gift, used.gifts[at].unused, answer, ordinary, 0, outcome.fate)
  }

  funded = funding.work_out(counted, used, gifts.filter_map(outcome => outcome.fate.transfer))
  settled = Settlement {
    gifts: with_later_gifts(books, gifts),
    pledges: pledges.up_to_date(books, funded.pledges),
    purposes: funded.purposes,
    later_bills: books.later_bills(),
  }

  prove settled.counted(books) == gifts
  prove gifts.map(each => each.spent) == used.spent()
  prove gifts.map(each => each.reserved) == used.reserved()
  prove settled.purposes.map(each => each.spent_from_gifts.units)
    == used.purposes.map(each => each.spent_from_gifts.units)
  prove settled.needs() == used.needs()
  settled
}

// What becomes of each gift's unused part, in the books as they were closed.
pub fn first_fates(books: Books, used: Usage, replies: [Reply]) -> List<Fate> {
  proved require has_needs_of(used, books)
  claim result.size == books.gifts.size and every at, gift in books.gifts {
    answer = answers.answer_about(gift, replies)
    at < used.gifts.size
      and is_possible_fate(result[at], books, gift, used.gifts[at].unused, answer)
  }

  topups.decide_all(books, Budget.at_closing(books, used), first_drafts(books, used, replies))
}

pub fn first_drafts(books: Books, used: Usage, replies: [Reply]) -> List<Draft> {
  List.filled_by(books.gifts.size, at => {
    gift = books.gifts[at]
    Draft.new(books, gift, used.gifts[at].unused, answers.answer_about(gift, replies))
  })
}

// Puts each gift that came after the books were closed in its place among the others' outcomes.
fn with_later_gifts(books: Books, counted: [GiftOutcome]) -> List<GiftOutcome> {
  proved require counted.map(each => each.gift) == as_closed(books).gifts
  claim result.map(each => each.gift) == books.gifts
  claim result.filter(each => not is_later(each.gift.received, books)) == counted
  claim result.sum(each => each.spent.units) == counted.sum(each => each.spent.units)
  claim every each in result {
    if is_later(each.gift.received, books) { is_set_aside(each) } else { counted.has(each) }
  }

  later_entries.put_back(
    books,
    books.gifts,
    counted,
    date_of: gift => gift.received,
    entry_of: outcome => outcome.gift,
    later_outcome: gift => GiftOutcome {
      gift,
      spent: 0,
      reserved: 0,
      fate: fates.after_closing(gift),
    },
  )
}
