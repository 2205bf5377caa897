// Says which entries came after the books were closed, and what becomes of such a gift or pledge.
// These are terms for claims. They never run, and share no helper with the code.
import time
import ../books { Books }
import ../fates { Fate }
import ../pledges { PledgeOutcome }
import ../settlement { GiftOutcome }
import ./charges { names }

// The closing day itself still counts, and nothing is later than open books.
pub spec fn is_later(date: time.Date?, books: Books) -> Bool {
  books.closed is some(last_day) and date is some(day) and last_day < day
}

// Open books with the same entries, less the later gifts, bills and pledges.
pub spec fn as_closed(books: Books) -> Books {
  Books {
    ..books,
    gifts: books.gifts.filter(gift => not is_later(gift.received, books)),
    bills: books.bills.filter(bill => not is_later(bill.paid, books)),
    pledges: books.pledges.filter(pledge => not is_later(pledge.made, books)),
    closed: none,
    finished: none,
  }
}

// None of the gift is used, returned or moved, and it waits because of its date.
pub spec fn is_set_aside(outcome: GiftOutcome) -> Bool {
  outcome.spent == 0
    and outcome.reserved == 0
    and outcome.final_fate == Fate {}
    and outcome.fate.returned == 0
    and outcome.fate.transfer is none
    and not outcome.fate.is_top_up
    and match outcome.fate.wait {
      some(wait) =>
        wait.amount > 0 and wait.amount == outcome.gift.amount and wait.reason == :after_closing
      none => outcome.gift.amount == 0
    }
}

// All of a later pledge is asked for, unless all of its wording's work is canceled.
pub spec fn is_all_or_nothing(outcome: PledgeOutcome, books: Books) -> Bool {
  is_canceled = every purpose in books.purposes {
    if names(outcome.pledge.wording, purpose.name, books) { purpose.plan == :canceled }
  }

  outcome.asked == if is_canceled { 0 } else { outcome.pledge.amount }
}
