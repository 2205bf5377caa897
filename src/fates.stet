// Decides what becomes of one gift's unused part.
import ./answers { Answer }
import ./books { Books, Choice, Gift }
import ./money { Money }

pub data Fate {
  returned: Money = 0,
  transfer: Transfer? = none,
  wait: Wait? = none,
  is_top_up: Bool = false,  // A top-up decided it, so the donor's other replies can change it.
}

pub data Transfer { amount: Money, to: Text, allowed_by: Authority }
pub type Authority = wording | donor

pub data Wait { amount: Money, reason: Reason }

pub type Reason =
  | no_reply
  | donor_unknown
  | replies_disagree
  | destination_canceled(Text)
  | after_closing

pub fn Fate.transferred(self) -> Money { @transfer?.amount else 0 }
pub fn Fate.waiting(self) -> Money { @wait?.amount else 0 }
pub fn Fate.total(self) -> Money { @returned + @transferred() + @waiting() }

pub spec fn Fate.moved_by_wording(self) -> Transfer? {
  if @transfer?.allowed_by == some(:wording) { @transfer } else { none }
}

// `short` is the most that a top-up may move, so with 0 it's all refunded.
pub fn decide(books: Books, gift: Gift, unused: Money, answer: Answer, short: Money) -> Fate {
  claim result.returned + result.transferred() + result.waiting() == unused
  claim if result.wait is some(wait) and wait.reason == :no_reply { wait.amount == unused }

  if unused == 0 { return Fate {} }

  // No reply overrides this, or a donor who replied before the money moved would get more.
  clause = books.wording_named(gift.wording).if_unused
  if clause is :transfer(to) and not is_canceled(books, to) {
    return Fate { transfer: Transfer { amount: unused, to, allowed_by: :wording } }
  }

  if gift.donor is none { return waits(unused, :donor_unknown) }
  match answer {
    :chose(choice) => follow(books, choice, unused, short)
    :disagreeing => waits(unused, :replies_disagree)
    :silent => if clause is :refund { Fate { returned: unused } } else { waits(unused, :no_reply) }
  }
}

// All of a gift that came after the books were closed waits, whatever its wording or donor says.
pub fn after_closing(gift: Gift) -> Fate {
  if gift.amount == 0 { Fate {} } else { waits(gift.amount, :after_closing) }
}

fn follow(books: Books, choice: Choice, unused: Money, short: Money) -> Fate {
  match choice {
    :refund => Fate { returned: unused }
    :transfer(to) => moves(books, unused, to)
    :split(to, up_to) => divides(books, unused, to, up_to)
    :top_up(to) => Fate { ..divides(books, unused, to, short), is_top_up: true }
  }
}

fn divides(books: Books, unused: Money, to: Str, up_to: Money) -> Fate {
  moved = min(up_to, unused)
  Fate { ..moves(books, moved, to), returned: unused - moved }
}

// No transfer is limited by what other donors have moved, or they would race for the room.
fn moves(books: Books, amount: Money, to: Str) -> Fate {
  if amount == 0 { return Fate {} }
  if is_canceled(books, to) { return waits(amount, :destination_canceled(to)) }
  Fate { transfer: Transfer { amount, to, allowed_by: :donor } }
}

fn waits(amount: Money, take reason: Reason) -> Fate { Fate { wait: Wait { amount, reason } } }

fn is_canceled(books: Books, purpose: Str) -> Bool { books.plan_of(purpose) is some(:canceled) }
