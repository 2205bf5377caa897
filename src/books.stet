// What the treasurer enters. Entries refer to each other by name, and names have to match exactly.
import time
import ./money { Money }
import ./terms/closing { as_closed }

// The figures on which the appeal is settled. Replies are kept apart, since they go on arriving.
pub data Books {
  purposes: List<Purpose>,
  wordings: List<Wording>,
  gifts: List<Gift>,
  bills: List<Bill> = [],
  pledges: List<Pledge> = [],
  closed: time.Date? = none,    // The last day whose entries count. It's none in open books.
  finished: time.Date? = none,  // The day by which the last gift and bill were in.
}

pub data Purpose { name: Text, plan: Plan }

pub type Plan =
  | going_ahead(cost: Money)  // The whole cost as it now stands, including the bills so far.
  | canceled
  | other_fund  // It's outside the appeal, and can only receive transfers.

// The terms on which money was asked for. All of a gift may pay for any of the purposes.
pub data Wording { name: Text, purposes: List<Text>, if_unused: Clause = :ask_donor }

// What a wording says about money that its purposes don't need. One that's silent is `ask_donor`.
pub type Clause = ask_donor | refund | transfer(to: Text)

// Money that has been received. An anonymous gift has no donor.
pub data Gift { id: Text, donor: Text?, amount: Money, wording: Text, received: time.Date? = none }

// Money that has been spent.
pub data Bill { purpose: Text, amount: Money, paid: time.Date? = none }

// Money that's promised and still to come, or was when the books were closed. What has been paid of
// a pledge is a Gift. One with no date counts as made before closing.
pub data Pledge { donor: Text, amount: Money, wording: Text, made: time.Date? = none }

// A donor's answer about one gift, or if it names none, about their other gifts. It has no date, so
// nothing can depend on one. An ordinary reply serves both accounts, and a final one only the
// final. If the donor gave before closing, an ordinary reply has to name a later gift to move it.
pub data Reply { donor: Text, choice: Choice, gift: Text? = none, is_final: Bool = false }

pub type Choice =
  | refund
  | transfer(to: Text)
  | split(to: Text, up_to: Money)  // Transfer up to this much, and refund the rest.
  | top_up(to: Text)  // Transfer as much as that purpose is short, and refund the rest.

pub fn Books.is_after_closing(self, date: time.Date?) -> Bool {
  @closed is some(last_day) and date is some(day) and day > last_day
}

// The books as they stood just before they were closed, from which the appeal is settled.
pub fn Books.at_closing(self) -> Books {
  claim result == as_closed(self)

  Books {
    ..self,
    gifts: @gifts.filter(gift => not @is_after_closing(gift.received)),
    bills: @bills.filter(bill => not @is_after_closing(bill.paid)),
    pledges: @pledges.filter(pledge => not @is_after_closing(pledge.made)),
    closed: none,
    finished: none,
  }
}

// This is none if the books are open.
pub fn Books.later_bills(self) -> List<Bill>? {
  if @closed is none { return none }
  @bills.filter(bill => @is_after_closing(bill.paid))
}

pub fn Books.plan_of(self, purpose: Str) -> Plan? {
  @purposes.first_where(each => each.name == purpose)?.plan
}

pub fn Books.wording_named(self, name: Str) -> read Wording {
  @wordings.first_where(each => each.name == name) else panic("the books have been checked")
}

pub fn Books.billed_for(self, purpose: Str) -> Money {
  claim result.units
    == @bills.filter(bill => bill.purpose == purpose).sum(bill => bill.amount.units)

  @bills.filter(bill => bill.purpose == purpose).sum(bill => bill.amount)
}
