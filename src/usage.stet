// Works out how much of each gift is spent, how much the remaining work needs, and how much is
// unused. It never sees a reply, so no reply can change anyone's unused part.
import ./books { Bill, Books, Gift, Wording }
import ./money { Money }
import ./sharing { Offer }
import ./terms/charges { bills_payable, need_of, purposes_payable, reserving, spending }
import ./terms/soundness { billed_cents, has_unique_names }

// `gifts` and `purposes` are in the order of the books.
pub data Usage { gifts: List<GiftUsage>, purposes: List<PurposeUsage> }

pub data GiftUsage { spent: Money, reserved: Money, unused: Money }

// `needed` is what gifts haven't yet paid of a purpose that's going ahead. It includes any bills
// that the parish had to pay from other money.
pub data PurposeUsage { spent_from_gifts: Money, needed: Money }

pub spec fn Usage.spent(self) -> [Money] { @gifts.map(part => part.spent) }
pub spec fn Usage.reserved(self) -> [Money] { @gifts.map(part => part.reserved) }
pub spec fn Usage.needs(self) -> [Int] { @purposes.map(purpose => purpose.needed.units) }

pub spec fn has_needs_of(used: Usage, books: Books) -> Bool {
  used.purposes.size == books.purposes.size and every at, part in used.purposes {
    part.needed.units == need_of(books.purposes[at], part.spent_from_gifts)
  }
}

// The books have to have passed `mistakes.check`.
pub fn work_out(books: Books) -> Usage {
  claim result.gifts.size == books.gifts.size
  claim every at, part in result.gifts {
    part.spent + part.reserved + part.unused == books.gifts[at].amount
  }

  claim result.purposes.size == books.purposes.size
  claim every at, part in result.purposes {
    part.needed.units == need_of(books.purposes[at], part.spent_from_gifts)
      and part.spent_from_gifts.units <= billed_cents(books.purposes[at].name, books)
  }

  claim result.purposes.sum(part => part.spent_from_gifts.units)
    == result.spent().sum(amount => amount.units)

  claim if has_unique_names(books) {
    spending(books, result.spent()).is_fair()
      and reserving(books, result.needs(), result.spent(), result.reserved()).is_fair()
  }

  bills = books.bills.map(bill => bill.amount)
  for_bills = books.gifts.map(gift => offer_for_bills(books, gift))
  spent = sharing.share(bills, for_bills)
  purposes = usage_by_purpose(with_bills_combined(books, for_bills))

  // Otherwise a bill would be reserved for again, or one that the parish paid would be forgotten.
  if purposes.sum(purpose => purpose.spent_from_gifts) != spent.sum() {
    panic("the gifts pay the same total, whether it's counted by gift or by purpose")
  }

  for_work = List.filled_by(books.gifts.size, at => {
    offer_for_work(books, books.gifts[at].wording, books.gifts[at].amount - spent[at])
  })

  needs = purposes.map(purpose => purpose.needed)
  reserved = sharing.share(needs, for_work)

  gifts = List.filled_by(books.gifts.size, at => GiftUsage {
    spent: spent[at],
    reserved: reserved[at],
    unused: books.gifts[at].amount - spent[at] - reserved[at],
  })

  used = Usage { gifts, purposes }
  prove used.spent() == spent and used.reserved() == reserved
  prove if has_unique_names(books) {
    spending(books, spent) == sharing.described(bills, for_bills, spent)
  }

  prove if has_unique_names(books) {
    reserving(books, used.needs(), spent, reserved) == sharing.described(needs, for_work, reserved)
  }

  used
}

// Offers an amount toward what the purposes of its wording still need.
pub fn offer_for_work(books: Books, wording_name: Str, amount: Money) -> Offer {
  claim result.amount == amount
  claim if has_unique_names(books) { result.payable == purposes_payable(wording_name, books) }

  wording = books.wording_named(wording_name)
  Offer {
    amount,
    payable: positions(books.purposes, purpose => wording.purposes.has(purpose.name)),
  }
}

fn offer_for_bills(books: Books, gift: Gift) -> Offer {
  claim result.amount == gift.amount
  claim if has_unique_names(books) { result.payable == bills_payable(gift, books) }

  wording = books.wording_named(gift.wording)
  Offer {
    amount: gift.amount,
    payable: positions(books.bills, bill => could_have_paid(gift, wording, bill)),
  }
}

fn could_have_paid(gift: Gift, wording: Wording, bill: Bill) -> Bool {
  came_too_late = gift.received is some(received) and bill.paid is some(paid) and received > paid
  not came_too_late and wording.purposes.has(bill.purpose)
}

// Makes one bill of those for a purpose that the same gifts could have paid, and puts them in a
// fixed order. What gifts pay of each bill is rounded to a cent, so otherwise what the work needs
// would depend on how the spending was entered. `offers` are the gifts' offers for the bills.
fn with_bills_combined(books: Books, offers: [Offer]) -> Books {
  claim result.purposes == books.purposes
  claim every name: Text { billed_cents(name, result) == billed_cents(name, books) }

  // A later bill can be paid by all of an earlier one's gifts, so it's enough to count them.
  var payers = List.filled(books.bills.size, 0)
  for offer in offers {
    for at in offer.payable { payers[at] += 1 }
  }

  var combined = Map<(Text, Int), Bill>()
  for at, bill in books.bills {
    invariant every key, each in combined { each.purpose == key.0 }
    invariant every name: Text {
      cents_for(name, combined.values()) == cents_for(name, books.bills[..at])
    }

    edit alike = combined.get_or_insert((bill.purpose, payers[at]), Bill { ..bill, amount: 0 })
    alike.amount += bill.amount
  }

  Books { ..books, bills: combined.keys().sorted().map(key => combined[key]) }
}

spec fn cents_for(purpose: Str, bills: [Bill]) -> Int {
  bills.filter(bill => bill.purpose == purpose).sum(bill => bill.amount.units)
}

fn usage_by_purpose(books: Books) -> List<PurposeUsage> {
  claim result.size == books.purposes.size and every at, part in result {
    part.needed.units == need_of(books.purposes[at], part.spent_from_gifts)
      and part.spent_from_gifts.units <= billed_cents(books.purposes[at].name, books)
  }

  offers = books.gifts.map(gift => offer_for_bills(books, gift))
  covered = sharing.coverage(books.bills.map(bill => bill.amount), offers)
  books.purposes.map(purpose => {
    spent_from_gifts =
      positions(books.bills, bill => bill.purpose == purpose.name).sum(at => covered[at])
    needed: Money = match purpose.plan {
      :going_ahead(cost) => cost - spent_from_gifts
      :canceled | :other_fund => 0
    }

    PurposeUsage { spent_from_gifts, needed }
  })
}

fn positions<T>(items: [T], is_wanted: fn(T) -> Bool) -> List<Size> {
  claim result == range_list(0, items.size).filter(at => is_wanted(items[at]))

  var found = List<Size>()
  for at, item in items {
    if is_wanted(item) { found.push(at) }
  }

  found
}
