// Says, from the books alone, which money may pay for what. `first_account` claims the rules in
// fairness.stet of each Sharing here. These never run, and share no helper with the code.
import ../books { Bill, Books, Gift, Purpose }
import ../fairness { Sharing }
import ../money { Money }

// The gifts share the bills.
pub spec fn spending(books: Books, spent: [Money]) -> Sharing {
  Sharing {
    costs: books.bills.map(bill => bill.amount.units),
    payable: books.gifts.map(gift => bills_payable(gift, books)),
    offered: books.gifts.map(gift => gift.amount.units),
    taken: spent.map(amount => amount.units),
  }
}

// What's left of the gifts shares what the work still needs.
pub spec fn reserving(books: Books, needs: [Int], spent: [Money], reserved: [Money]) -> Sharing {
  Sharing {
    costs: needs,
    payable: books.gifts.map(gift => purposes_payable(gift.wording, books)),
    offered: range_list(0, min(books.gifts.size, spent.size))
      .map(at => books.gifts[at].amount.units - spent[at].units),
    taken: reserved.map(amount => amount.units),
  }
}

// The pledges share it too.
pub spec fn pledging(books: Books, needs: [Int], asked: [Money]) -> Sharing {
  Sharing {
    costs: needs,
    payable: books.pledges.map(pledge => purposes_payable(pledge.wording, books)),
    offered: books.pledges.map(pledge => pledge.amount.units),
    taken: asked.map(amount => amount.units),
  }
}

// Canceled work needs nothing.
pub spec fn need_of(purpose: Purpose, spent_from_gifts: Money) -> Int {
  if purpose.plan is :going_ahead(cost) { cost.units - spent_from_gifts.units } else { 0 }
}

pub spec fn bills_payable(gift: Gift, books: Books) -> [Int] {
  range_list(0, books.bills.size).filter(at => may_pay(gift, books.bills[at], books))
}

pub spec fn purposes_payable(wording: Str, books: Books) -> [Int] {
  range_list(0, books.purposes.size).filter(at => names(wording, books.purposes[at].name, books))
}

pub spec fn may_pay(gift: Gift, bill: Bill, books: Books) -> Bool {
  names(gift.wording, bill.purpose, books)
    and if gift.received is some(received) and bill.paid is some(paid) { received <= paid }
}

pub spec fn names(wording: Str, purpose: Str, books: Books) -> Bool {
  any each in books.wordings { each.name == wording and each.purposes.has(purpose) }
}
