// Generated appeals with no mistakes in them, for the other modules' tests.
import time
import ./books { Bill, Books, Choice, Clause, Gift, Plan, Pledge, Purpose, Reply, Wording }
import ./money
import ./settlement { Settlement, settle }

pub type Small = Int where 0 <= it <= 200
pub type Three = Int where 0 <= it < 3
pub type Five = Int where 0 <= it < 5
pub type Eight = Int where 0 <= it < 8
pub type Destination = roof | ramp | kitchen | general

pub data DrawnWording {
  names: [Bool; 3],
  first: Three,
  promises_refund: Bool,
  moves_to: Destination?,
}

pub data DrawnGift { cents: Small, wording: Three, day: Three?, donor: Five? }
pub data DrawnBill { cents: Small, purpose: Three, day: Three? }
pub data DrawnPledge { cents: Small, wording: Three, day: Three?, donor: Three }

// A reply from the donor of `gift`, which may name that gift or be about all of theirs.
pub data DrawnReply { gift: Five, names_gift: Bool, moves_to: Destination?, up_to: Small? }

// `to_finish` is none for a purpose that's canceled.
pub data Drawn {
  to_finish: [Small?; 3],
  wordings: [DrawnWording; 3],
  gifts: [DrawnGift; 5],
  bills: [DrawnBill; 3],
  pledges: [(Small, Three); 2],
  pledgers: [Three; 2],
  pledge_days: [Three?; 2],
  replies: [DrawnReply?; 8],
}

fn purpose_name(at: Int) -> Text { Destination.all[at].name }

fn date_of(day: Three?) -> time.Date? { time.Date.of(2026, 3, 1 + (try day)) }

fn DrawnWording.wording(self, name: Str) -> Wording {
  var purposes: List<Text> = [purpose_name(@first)]
  for at in 0..3 {
    if @names[at] { purposes.push(purpose_name(at)) }
  }

  otherwise: Clause = if @promises_refund { :refund } else { :ask_donor }
  Wording {
    name,
    purposes,
    if_unused: if @moves_to is some(to) { :transfer(to.name) } else { otherwise },
  }
}

fn DrawnGift.gift(self, id: Str) -> Gift {
  Gift {
    id,
    donor: @donor.map(donor => "D{donor}"),
    amount: money.from_cents(@cents),
    wording: "W{@wording}",
    received: date_of(@day),
  }
}

fn DrawnBill.bill(self) -> Bill {
  Bill { purpose: purpose_name(@purpose), amount: money.from_cents(@cents), paid: date_of(@day) }
}

pub fn Drawn.books(self) -> Books {
  var books = Books { purposes: [], wordings: [], gifts: [] }
  for drawn in @bills { books.bills.push(drawn.bill()) }

  for at, to_finish in @to_finish {
    name = purpose_name(at)
    plan: Plan = match to_finish {
      some(cents) => :going_ahead(books.billed_for(name) + money.from_cents(cents))
      none => :canceled
    }

    books.purposes.push(Purpose { name, plan })
  }

  books.purposes.push(Purpose { name: "general", plan: :other_fund })
  for at, drawn in @wordings { books.wordings.push(drawn.wording("W{at}")) }
  for at, drawn in @gifts { books.gifts.push(drawn.gift("G{at}")) }

  for at, (cents, wording) in @pledges {
    books.pledges.push(Pledge {
      donor: "D{@pledgers[at]}",
      amount: money.from_cents(cents),
      wording: "W{wording}",
      made: date_of(@pledge_days[at]),
    })
  }

  books
}

fn DrawnReply.choice(self) -> Choice {
  to = @moves_to else return :refund
  if @up_to is some(cents) { :split(to.name, money.from_cents(cents)) } else { :transfer(to.name) }
}

pub fn Drawn.all_replies(self) -> List<Reply> {
  var replies = List<Reply>()
  for drawn in @replies {
    reply = drawn else continue
    donor = @gifts[reply.gift].donor else continue
    has_several = @gifts.count(gift => gift.donor == some(donor)) > 1
    is_named = reply.names_gift or (has_several and reply.choice() is :split(_, _))
    replies.push(Reply {
      donor: "D{donor}",
      choice: reply.choice(),
      gift: if is_named { "G{reply.gift}" } else { none },
    })
  }

  replies
}

pub fn Drawn.settled(self) -> Settlement { settle(@books(), @all_replies()) }

pub fn Drawn.allows(self, wording: Three, purpose: Int) -> Bool {
  @wordings[wording].first == purpose or @wordings[wording].names[purpose]
}

pub fn Drawn.could_pay(self, gift: DrawnGift, bill: DrawnBill) -> Bool {
  @allows(gift.wording, bill.purpose) and (gift.day else 0) <= (bill.day else 2)
}

// An appeal whose books are closed on its last day, and the entries that came after that. Each of
// those has the place at which it's inserted in its list.
pub data DrawnClosed {
  appeal: Drawn,
  later_gifts: [(DrawnGift, Five)?; 3],
  later_bills: [(DrawnBill, Three)?; 3],
  later_pledges: [(DrawnPledge, Three)?; 2],
}

fn later_date_of(day: Three?) -> time.Date? { time.Date.of(2026, 3, 4 + (day else 0)) }

// The books as they stood just before they were closed, with a date on every gift and bill.
pub fn DrawnClosed.open_books(self) -> Books {
  var books = @appeal.books()
  for edit gift in books.gifts { gift.received = gift.received else date_of(0) }
  for edit bill in books.bills { bill.paid = bill.paid else date_of(2) }
  books
}

pub fn DrawnClosed.books(self) -> Books {
  var books = Books { ..@open_books(), closed: date_of(2) }
  for at, drawn in @later_gifts {
    (gift, place) = drawn else continue
    books.gifts.insert(place, Gift { ..gift.gift("L{at}"), received: later_date_of(gift.day) })
  }

  for drawn in @later_bills {
    (bill, place) = drawn else continue
    books.bills.insert(place, Bill { ..bill.bill(), paid: later_date_of(bill.day) })
  }

  for drawn in @later_pledges {
    (pledge, place) = drawn else continue
    books.pledges.insert(place, Pledge {
      donor: "D{pledge.donor}",
      amount: money.from_cents(pledge.cents),
      wording: "W{pledge.wording}",
      made: later_date_of(pledge.day),
    })
  }

  books
}

// A reply from the donor of any gift, which may be a later one.
pub data DrawnLateReply { reply: DrawnReply, later_gift: Three?, is_final: Bool }

// A closed appeal that's finished on the last day that it can have an entry.
pub data DrawnFinished { closed: DrawnClosed, late_replies: [DrawnLateReply?; 8] }

pub fn DrawnFinished.books(self) -> Books {
  Books { ..@closed.books(), finished: later_date_of(2) }
}

pub fn DrawnFinished.replies(self) -> List<Reply> {
  var replies = @closed.appeal.all_replies()
  for drawn in @late_replies {
    DrawnLateReply { reply, later_gift, is_final } = drawn else continue
    id = if later_gift is some(at) { "L{at}" } else { "G{reply.gift}" }
    donor = @books().gifts.first_where(gift => gift.id == id)?.donor else continue
    has_one = @closed.open_books().gifts.count(gift => gift.donor == some(donor)) == 1
    is_named = reply.names_gift or ((not has_one or is_final) and reply.choice() is :split(_, _))
    replies.push(Reply {
      donor,
      choice: reply.choice(),
      gift: if is_named { id } else { none },
      is_final,
    })
  }

  replies
}

// Few appeals have a later gift that's left to its donor's general transfer, so this adds both.
// That donor may or may not have given before closing.
pub fn DrawnFinished.with_general_transfer(self, donor: Five) -> DrawnFinished {
  var drawn = self
  drawn.closed.appeal.wordings[0].moves_to = none
  drawn.closed.later_gifts[0] = (DrawnGift { cents: 200, wording: 0, day: none, donor }, 0)
  drawn.late_replies[0] = DrawnLateReply {
    reply: DrawnReply { gift: 0, names_gift: false, moves_to: :general, up_to: none },
    later_gift: 0,
    is_final: false,
  }

  drawn
}

pub fn DrawnFinished.settled(self) -> Settlement { settle(@books(), @replies()) }

// The settlement just before the appeal was finished.
pub fn DrawnFinished.unfinished(self) -> Settlement {
  settle(@closed.books(), @replies().filter(reply => not reply.is_final))
}

// A top-up of the gift at that place in the books, if there is one and its donor is known.
pub data DrawnTopUp { gift: Eight, purpose: Three, is_final: Bool }

// A finished appeal with top-ups, each of which replaces its account's replies that name its gift.
pub data DrawnToppedUp { drawn: DrawnFinished, top_ups: [DrawnTopUp; 8], is_as_drawn: Bool }

// Few appeals have both a shortfall and a donor with several unused gifts, so half are given them.
pub fn DrawnToppedUp.appeal(self) -> DrawnFinished {
  var finished = @drawn
  if @is_as_drawn { return finished }

  edit appeal = finished.closed.appeal
  appeal.to_finish = [some(100), appeal.to_finish[1], none]
  appeal.wordings[1] = DrawnWording { ..appeal.wordings[1], names: [false; 3], first: 2 }
  appeal.wordings[2] = DrawnWording { ..appeal.wordings[1], moves_to: none }
  appeal.wordings[1].moves_to = :roof
  for at in 0..3 {
    appeal.gifts[at] = DrawnGift { ..appeal.gifts[at], wording: 2, donor: 0 }
    appeal.gifts[at].cents = 40 + appeal.gifts[at].cents / 2
  }

  finished.closed.later_gifts[0] = (DrawnGift { ..appeal.gifts[0], cents: 200 }, 4)
  finished.closed.later_bills[0] = (DrawnBill { cents: 200, purpose: 0, day: none }, 0)
  finished
}

pub fn DrawnToppedUp.replies(self) -> List<Reply> {
  books = @appeal().books()
  var replies = @appeal().replies()
  for DrawnTopUp { gift: at, purpose, is_final } in @top_ups {
    gift = books.gifts.get(at) else continue
    donor = gift.donor else continue
    replies.retain(reply => reply.gift != some(gift.id) or reply.is_final != is_final)
    replies.push(Reply { donor, choice: :top_up(purpose_name(purpose)), gift: gift.id, is_final })
  }

  replies
}
