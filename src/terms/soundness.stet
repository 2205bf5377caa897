// Says which entries can be settled. These are terms for claims, and never run.
import ../books { Books, Reply, Wording }
import ./closing { as_closed, is_later }

pub spec fn are_sound(books: Books) -> Bool {
  has_unique_names(books)
    and total_cents(books) <= Int.max_value()
    and (every wording in books.wordings { names_real_purposes(wording, books) })
    and (every gift in books.gifts { is_wording(gift.wording, books) })
    and (every pledge in books.pledges { is_wording(pledge.wording, books) })
    and (every bill in books.bills { is_in_appeal(bill.purpose, books) })
    and has_needed_dates(books)
    and ends_in_order(books)
    and costs_cover_bills(as_closed(books))
}

pub spec fn is_sound(reply: Reply, books: Books) -> Bool {
  own = books.gifts.filter(gift => gift.donor == some(reply.donor))
  own.size > 0
    and (if reply.is_final { books.finished is not none })
    and (if reply.gift is some(id) { own.any(gift => gift.id == id) })
    and match reply.choice {
      :refund => true
      :transfer(to) => is_purpose(to, books)
      :split(to, _) => is_purpose(to, books)
        and if reply.gift is none {
          not reply.is_final and own.count(gift => not is_later(gift.received, books)) == 1
        }
      :top_up(to) => is_in_appeal(to, books) and reply.gift is not none
    }
}

pub spec fn has_unique_names(books: Books) -> Bool {
  books.purposes.all_distinct(purpose => purpose.name)
    and books.wordings.all_distinct(wording => wording.name)
    and books.gifts.all_distinct(gift => gift.id)
}

pub spec fn has_needed_dates(books: Books) -> Bool {
  if books.closed is not none {
    (every gift in books.gifts { gift.received is not none })
      and every bill in books.bills { bill.paid is not none }
  }
}

// An appeal is finished no earlier than its closing day, or any gift, bill or pledge.
pub spec fn ends_in_order(books: Books) -> Bool {
  if books.finished is some(last_day) {
    (books.closed is some(closed) and closed <= last_day)
      and (every gift in books.gifts {
        if gift.received is some(day) { day <= last_day }
      })
      and (every bill in books.bills {
        if bill.paid is some(day) { day <= last_day }
      })
      and every pledge in books.pledges {
        if pledge.made is some(day) { day <= last_day }
      }
  }
}

pub spec fn costs_cover_bills(books: Books) -> Bool {
  every purpose in books.purposes {
    if purpose.plan is :going_ahead(cost) { cost.units >= billed_cents(purpose.name, books) }
  }
}

pub spec fn total_cents(books: Books) -> Int {
  books.gifts.sum(gift => gift.amount.units)
    + books.bills.sum(bill => bill.amount.units)
    + books.pledges.sum(pledge => pledge.amount.units)
    + books.purposes.sum(each => if each.plan is :going_ahead(cost) { cost.units } else { 0 })
}

pub spec fn billed_cents(purpose: Str, books: Books) -> Int {
  books.bills.filter(bill => bill.purpose == purpose).sum(bill => bill.amount.units)
}

pub spec fn names_real_purposes(wording: Wording, books: Books) -> Bool {
  wording.purposes.size > 0
    and (every name in wording.purposes { is_in_appeal(name, books) })
    and if wording.if_unused is :transfer(to) { is_purpose(to, books) }
}

pub spec fn is_purpose(name: Str, books: Books) -> Bool {
  any purpose in books.purposes { purpose.name == name }
}

pub spec fn is_in_appeal(name: Str, books: Books) -> Bool {
  any purpose in books.purposes { purpose.name == name and purpose.plan != :other_fund }
}

pub spec fn is_wording(name: Str, books: Books) -> Bool {
  any wording in books.wordings { wording.name == name }
}
