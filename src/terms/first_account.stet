// Says what the first account promises. These are terms for claims, and never run.
import ../answers { ordinary_of }
import ../books { Books, Reply }
import ../fates { Fate }
import ../funding { cents_moved_to }
import ../settlement { Settlement, has_distinct_ids }
import ./closing { as_closed, is_later, is_set_aside }
import ./consent { first_decision, is_rightly_decided }
import ./payments { are_up_to_date }
import ./soundness { billed_cents }

// `first_account` claims this of every settlement. The rules are numbered as in NOTES.md.
pub spec fn is_first_account_of(first: Settlement, books: Books, replies: [Reply]) -> Bool {
  is_unfinished(first)
    // Rule 1.
    and gifts_add_up(first, books)
    // Rule 2, and where else the unused part has to go.
    and gifts_are_decided(first, books, replies)
    // Rules 4, 5 and 6.
    and first.spending(books).is_fair()
    and first.reserving(books).is_fair()
    // Rule 7.
    and first.pledging(books).fits()
    and are_up_to_date(first.pledges, books)
    and purposes_add_up(first, books)
    and lists_later_bills(first, books)
}

spec fn is_unfinished(first: Settlement) -> Bool {
  not first.is_finished and every outcome in first.gifts { outcome.final_fate == Fate {} }
}

// Each gift is listed once, in its place, and its parts add up to it. `settle` claims this too, of
// both accounts together.
pub spec fn gifts_add_up(settled: Settlement, books: Books) -> Bool {
  settled.gifts.size == books.gifts.size
    and has_distinct_ids(settled)
    and every at, outcome in settled.gifts {
      outcome.gift == books.gifts[at]
        and outcome.spent + outcome.returned() + outcome.transferred() + outcome.held()
          == books.gifts[at].amount
    }
}

spec fn gifts_are_decided(first: Settlement, books: Books, replies: [Reply]) -> Bool {
  every outcome in first.gifts {
    if is_later(outcome.gift.received, books) {
      is_set_aside(outcome)
    } else {
      is_rightly_decided(first_decision(outcome), books, ordinary_of(replies))
    }
  }
}

// What the work needs is reckoned from `spent_from_gifts`, so that has to agree with the bills and
// the gifts. Each purpose is credited with just what's transferred to it.
spec fn purposes_add_up(first: Settlement, books: Books) -> Bool {
  moved = first.counted(books).filter_map(outcome => outcome.fate.transfer)
  first.purposes.map(each => each.purpose) == books.purposes
    and first.purposes.sum(each => each.spent_from_gifts.units)
      == first.gifts.sum(each => each.spent.units)
    and every each in first.purposes {
      each.spent_from_gifts.units <= billed_cents(each.purpose.name, as_closed(books))
        and each.transferred_in.units == cents_moved_to(each.purpose.name, moved)
    }
}

spec fn lists_later_bills(first: Settlement, books: Books) -> Bool {
  match first.later_bills {
    some(bills) =>
      books.closed is not none and bills == books.bills.filter(bill => is_later(bill.paid, books))
    none => books.closed is none
  }
}
