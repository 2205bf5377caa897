// Generated appeals with no mistakes in them, for the other modules' tests.
import time
import ./books { Bill, Books, Choice, Clause, Gift, Plan, Pledge, Purpose, Reply, Wording }
import ./money
import ./settlement { Settlement, settle }

pub type Small = Int where 0 <= it <= 200
pub type Three = Int where 0 <= it < 3
pub type Five = Int where 0 <= it < 5
pub type Eight = Int where 0 <= it < 8
pub type Destination = roof | ramp | kitchen | general

pub data DrawnWording {
  names: [Bool; 3],
  first: Three,
  promises_refund: Bool,
  moves_to: Destination?,
}

pub data DrawnGift { cents: Small, wording: Three, day: Three?, donor: Five? }
pub data DrawnBill { cents: Small, purpose: Three, day: Three? }
pub data DrawnPledge { cents: Small, wording: Three, day: Three?, donor: Three }

// A reply from the donor of `gift`, which may name that gift or be about all of theirs.
pub data DrawnReply { gift: Five, names_gift: Bool, moves_to: Destination?, up_to: Small? }

// A reply that came after closing, from the donor of any gift, which may be a later one.
pub data DrawnLateReply { reply: DrawnReply, later_gift: Three?, is_final: Bool }

// A top-up of the gift at that place in the books, if there is one and its donor is known.
pub data DrawnTopUp { gift: Eight, purpose: Three, is_final: Bool }

// The whole story of an appeal. Its methods give the books and the replies at each stage.
pub data Drawn {
  // What's entered while the books are open. `to_finish` is none for a purpose that's canceled.
  to_finish: [Small?; 3],
  wordings: [DrawnWording; 3],
  gifts: [DrawnGift; 5],
  bills: [DrawnBill; 3],
  pledges: [DrawnPledge; 2],
  replies: [DrawnReply?; 8],
  // What comes after closing. Each entry has the place at which it's inserted in its list.
  later_gifts: [(DrawnGift, Five)?; 3],
  later_bills: [(DrawnBill, Three)?; 3],
  later_pledges: [(DrawnPledge, Three)?; 2],
  late_replies: [DrawnLateReply?; 8],
  top_ups: [DrawnTopUp; 8],
}

fn purpose_name(at: Int) -> Text { Destination.all[at].name }

// The books are open for three days, and the appeal is finished after three more.
fn date_of(day: Three?) -> time.Date? { time.Date.of(2026, 3, 1 + (try day)) }
fn later_date_of(day: Three?) -> time.Date? { time.Date.of(2026, 3, 4 + (day else 0)) }

fn DrawnWording.wording(self, name: Str) -> Wording {
  var purposes: List<Text> = [purpose_name(@first)]
  for at in 0..3 {
    if @names[at] { purposes.push(purpose_name(at)) }
  }

  otherwise: Clause = if @promises_refund { :refund } else { :ask_donor }
  Wording {
    name,
    purposes,
    if_unused: if @moves_to is some(to) { :transfer(to.name) } else { otherwise },
  }
}

fn DrawnGift.gift(self, id: Str) -> Gift {
  Gift {
    id,
    donor: @donor.map(donor => "D{donor}"),
    amount: money.from_cents(@cents),
    wording: "W{@wording}",
    received: date_of(@day),
  }
}

fn DrawnBill.bill(self) -> Bill {
  Bill { purpose: purpose_name(@purpose), amount: money.from_cents(@cents), paid: date_of(@day) }
}

fn DrawnPledge.pledge(self) -> Pledge {
  Pledge {
    donor: "D{@donor}",
    amount: money.from_cents(@cents),
    wording: "W{@wording}",
    made: date_of(@day),
  }
}

fn DrawnReply.choice(self) -> Choice {
  to = @moves_to else return :refund
  if @up_to is some(cents) { :split(to.name, money.from_cents(cents)) } else { :transfer(to.name) }
}

pub fn Drawn.open_books(self) -> Books {
  var books = Books { purposes: [], wordings: [], gifts: [] }
  for drawn in @bills { books.bills.push(drawn.bill()) }

  for at, to_finish in @to_finish {
    name = purpose_name(at)
    plan: Plan = match to_finish {
      some(cents) => :going_ahead(books.billed_for(name) + money.from_cents(cents))
      none => :canceled
    }

    books.purposes.push(Purpose { name, plan })
  }

  books.purposes.push(Purpose { name: "general", plan: :other_fund })
  for at, drawn in @wordings { books.wordings.push(drawn.wording("W{at}")) }
  for at, drawn in @gifts { books.gifts.push(drawn.gift("G{at}")) }
  for drawn in @pledges { books.pledges.push(drawn.pledge()) }
  books
}

// The open books as they stood just before they were closed, with a date on every gift and bill.
pub fn Drawn.dated_books(self) -> Books {
  var books = @open_books()
  for edit gift in books.gifts { gift.received = gift.received else date_of(0) }
  for edit bill in books.bills { bill.paid = bill.paid else date_of(2) }
  books
}

pub fn Drawn.closed_books(self) -> Books {
  var books = Books { ..@dated_books(), closed: date_of(2) }
  for at, drawn in @later_gifts {
    (gift, place) = drawn else continue
    books.gifts.insert(place, Gift { ..gift.gift("L{at}"), received: later_date_of(gift.day) })
  }

  for drawn in @later_bills {
    (bill, place) = drawn else continue
    books.bills.insert(place, Bill { ..bill.bill(), paid: later_date_of(bill.day) })
  }

  for drawn in @later_pledges {
    (pledge, place) = drawn else continue
    books.pledges.insert(place, Pledge { ..pledge.pledge(), made: later_date_of(pledge.day) })
  }

  books
}

pub fn Drawn.finished_books(self) -> Books {
  Books { ..@closed_books(), finished: later_date_of(2) }
}

// The replies that the open books can take.
pub fn Drawn.early_replies(self) -> List<Reply> {
  var replies = List<Reply>()
  for drawn in @replies {
    reply = drawn else continue
    donor = @gifts[reply.gift].donor else continue
    has_several = @gifts.count(gift => gift.donor == some(donor)) > 1
    is_named = reply.names_gift or (has_several and reply.choice() is :split(_, _))
    replies.push(Reply {
      donor: "D{donor}",
      choice: reply.choice(),
      gift: if is_named { "G{reply.gift}" } else { none },
    })
  }

  replies
}

// The early replies and the late ones, some of which are final. None is a top-up.
pub fn Drawn.all_replies(self) -> List<Reply> {
  var replies = @early_replies()
  for drawn in @late_replies {
    DrawnLateReply { reply, later_gift, is_final } = drawn else continue
    id = if later_gift is some(at) { "L{at}" } else { "G{reply.gift}" }
    donor = @closed_books().gifts.first_where(gift => gift.id == id)?.donor else continue
    has_one = @open_books().gifts.count(gift => gift.donor == some(donor)) == 1
    is_named = reply.names_gift or ((not has_one or is_final) and reply.choice() is :split(_, _))
    replies.push(Reply {
      donor,
      choice: reply.choice(),
      gift: if is_named { id } else { none },
      is_final,
    })
  }

  replies
}

// Each top-up replaces its account's replies that name its gift.
pub fn Drawn.replies_with_top_ups(self) -> List<Reply> {
  books = @closed_books()
  var replies = @all_replies()
  for DrawnTopUp { gift: at, purpose, is_final } in @top_ups {
    gift = books.gifts.get(at) else continue
    donor = gift.donor else continue
    replies.retain(reply => reply.gift != some(gift.id) or reply.is_final != is_final)
    replies.push(Reply { donor, choice: :top_up(purpose_name(purpose)), gift: gift.id, is_final })
  }

  replies
}

pub fn Drawn.settled_open(self) -> Settlement { settle(@open_books(), @early_replies()) }

// The settlement just before the appeal was finished.
pub fn Drawn.settled_closed(self) -> Settlement {
  settle(@closed_books(), @all_replies().filter(reply => not reply.is_final))
}

pub fn Drawn.settled_finished(self) -> Settlement { settle(@finished_books(), @all_replies()) }

pub fn Drawn.allows(self, wording: Three, purpose: Int) -> Bool {
  @wordings[wording].first == purpose or @wordings[wording].names[purpose]
}

pub fn Drawn.could_pay(self, gift: DrawnGift, bill: DrawnBill) -> Bool {
  @allows(gift.wording, bill.purpose) and (gift.day else 0) <= (bill.day else 2)
}

// Few appeals have a later gift that's left to its donor's general transfer, so this adds both.
// That donor may or may not have given before closing.
pub fn Drawn.with_general_transfer(self, donor: Five) -> Drawn {
  var drawn = self
  drawn.wordings[0].moves_to = none
  drawn.later_gifts[0] = (DrawnGift { cents: 200, wording: 0, day: none, donor }, 0)
  drawn.late_replies[0] = DrawnLateReply {
    reply: DrawnReply { gift: 0, names_gift: false, moves_to: :general, up_to: none },
    later_gift: 0,
    is_final: false,
  }

  drawn
}

// Top-ups only meet where there's both a shortfall and a donor with several unused gifts. Few
// appeals have those, so this adds them to each account.
pub fn Drawn.with_shortfall(self) -> Drawn {
  (roof, kitchen): (Three, Three) = (0, 2)
  (moved_to_roof, left_to_donor): (Three, Three) = (1, 2)
  (roof_needs, smallest_gift, largest_amount): (Small, Small, Small) = (100, 40, 200)

  var drawn = self
  drawn.to_finish[roof] = roof_needs
  drawn.to_finish[kitchen] = none

  // Two wordings are only for the canceled kitchen. A top-up has to count what one of them moves.
  for_kitchen = DrawnWording { ..@wordings[moved_to_roof], names: [false; 3], first: kitchen }
  drawn.wordings[moved_to_roof] = DrawnWording { ..for_kitchen, moves_to: :roof }
  drawn.wordings[left_to_donor] = DrawnWording { ..for_kitchen, moves_to: none }

  // One donor has three gifts under the other, and each is of about as much as the roof needs.
  for edit gift in drawn.gifts[..3] {
    gift = DrawnGift {
      ..gift,
      cents: smallest_gift + gift.cents / 2,
      wording: left_to_donor,
      donor: 0,
    }
  }

  // After closing, they give again, and a bill takes the roof past its cost.
  drawn.later_gifts[0] = (DrawnGift { ..drawn.gifts[0], cents: largest_amount }, 4)
  drawn.later_bills[0] = (DrawnBill { cents: largest_amount, purpose: roof, day: none }, 0)
  drawn
}
