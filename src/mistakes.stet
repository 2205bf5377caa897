// Finds entries that can't be right, so that nothing is worked out from a slip of the pen.
import time
import ./books { Books, Gift, Reply }
import ./fates { Transfer }
import ./money { Cents, Money }
import ./settlement { Account }
import ./terms/soundness {
  are_sound, costs_cover_bills, ends_in_order, has_needed_dates, has_unique_names, is_in_appeal,
  is_purpose, is_sound, is_wording, names_real_purposes, total_cents,
}

pub type EntryKind =
  | purpose
  | wording
  | gift
  | bill
  | pledge
  | reply
  | refunded
  | transferred
  | closed
  | finished

// `position` is the entry's place in the list of its kind, from 0.
pub data Mistake { kind: EntryKind, position: Size, problem: Problem }

pub type Problem =
  | repeated_name(Text)
  | unknown_purpose(Text)
  | unknown_wording(Text)
  | outside_appeal(purpose: Text)
  | no_purposes
  | needs_date
  | finished_while_open
  | finished_before_closing(closed: time.Date)
  | after_finishing(finished: time.Date)
  | cost_below_bills(billed: Money)
  | total_too_large
  | unknown_donor(Text)
  | not_donors_gift(Text)
  | split_needs_gift
  | later_split_needs_gift
  | final_split_needs_gift
  | top_up_needs_gift
  | top_up_to_fund(purpose: Text)
  | not_finished
  | unknown_gift(Text)
  | refund_changed(now: Money)
  | transfer_repeated(Transfer)
  | transfer_changed(now: Transfer?)
  | top_up_refund_changed(now: Money, account: Account)
  | top_up_transfer_changed(now: Transfer?, account: Account)
  | matches_final_refund
  | matches_final_transfer

pub fn Problem.message(self) -> Text {
  match self {
    :repeated_name(name) => "\"{name}\" has been entered already"
    :unknown_purpose(name) => "there's no purpose named \"{name}\""
    :unknown_wording(name) => "there's no wording named \"{name}\""
    :outside_appeal(name) => "\"{name}\" is outside the appeal, and can only receive transfers"
    :no_purposes => "a wording has to name a purpose"
    :needs_date => "the books are closed, so every gift and bill needs a date"
    :finished_while_open => "the books have to be closed before the appeal is finished"
    :finished_before_closing(day) => "the appeal can't finish before the closing day, {day}"
    :after_finishing(day) => "this is dated after the appeal was finished, on {day}"
    :cost_below_bills(billed) => "the whole cost can't be less than the bills so far, {billed}"
    :total_too_large => "the amounts add up to more than {Cents.units(Int.max_value())}"
    :unknown_donor(name) => "there's no gift from \"{name}\""
    :not_donors_gift(id) => "this donor has no gift \"{id}\""
    :split_needs_gift => "this donor has several gifts, so a split has to name one"
    :later_split_needs_gift =>
      "this donor has only given since the books were closed, so a split has to name the gift"
    :final_split_needs_gift => "a final split has to name its gift"
    :top_up_needs_gift => "a top-up has to name its gift"
    :top_up_to_fund(name) => "\"{name}\" is a fund, so it has no shortfall to top up"
    :not_finished => "the appeal isn't finished, so there's no final account yet"
    :unknown_gift(id) => "there's no gift \"{id}\""
    :refund_changed(now) => refund_advice(now)
    :transfer_repeated(transfer) =>
      "this gift's transfer of {described(transfer)} has been entered already"
    :transfer_changed(now) => transfer_advice(now)
    :top_up_refund_changed(now, account) => "{refund_advice(now)}. {split_advice(account)}"
    :top_up_transfer_changed(now, account) => "{transfer_advice(now)}. {split_advice(account)}"
    :matches_final_refund =>
      "this matches the gift's final refund. To record that, begin the row with final"
    :matches_final_transfer =>
      "this matches the gift's final transfer. To record that, begin the row with final"
  }
}

fn refund_advice(now: Money) -> Text {
  "this gift's refund now comes to {now}. Put back the entries that it was paid on, or settle the "
    + "difference with the donor and correct this amount"
}

fn transfer_advice(now: Transfer?) -> Text {
  change: Text = match now {
    some(transfer) => "this gift's transfer is now {described(transfer)}"
    none => "this gift now has no transfer"
  }

  "{change}. A transfer that has been made is final, so put back the entries that it was made on, "
    + "or correct this row if it's wrong"
}

// If a top-up decided the money, there's one more way to put its record right.
fn split_advice(account: Account) -> Text {
  advice = "You can also replace a paid top-up with a split of the amount that was moved"
  match account {
    :first => advice
    :final => "{advice}. Enter that as a final reply, and keep any ordinary one"
  }
}

fn described(transfer: Transfer) -> Text { "{transfer.amount} to {transfer.to}" }

// Fails with the first mistake that it finds.
pub fn check(books: Books, replies: [Reply]) fails Mistake {
  claim succeeds == (are_sound(books) and every reply in replies { is_sound(reply, books) })

  check_unique(:purpose, books.purposes.map(purpose => purpose.name))
  check_unique(:wording, books.wordings.map(wording => wording.name))
  check_unique(:gift, books.gifts.map(gift => gift.id))
  prove has_unique_names(books)
  check_total(books)

  check_each(:wording, books.wordings, wording => {
    if wording.purposes.is_empty() { fail Problem.no_purposes }
    for purpose in wording.purposes { check_in_appeal(books, purpose) }
    if wording.if_unused is :transfer(to) { check_purpose(books, to) }
  })

  prove every wording in books.wordings { names_real_purposes(wording, books) }
  check_each(:gift, books.gifts, gift => check_wording(books, gift.wording))
  check_each(:pledge, books.pledges, pledge => check_wording(books, pledge.wording))
  check_each(:bill, books.bills, bill => check_in_appeal(books, bill.purpose))

  // Summing up those loops keeps this proof quick.
  prove every gift in books.gifts { is_wording(gift.wording, books) }
  prove every pledge in books.pledges { is_wording(pledge.wording, books) }
  prove every bill in books.bills { is_in_appeal(bill.purpose, books) }

  check_dates(books)
  check_finishing(books)

  // Later bills may exceed a cost, since raising it would change the shares.
  check_costs(books.at_closing())

  // The books are sound by now, and saying so keeps this proof quick.
  prove are_sound(books)
  gifts_by_donor = books.gifts.group_by(gift => gift.donor)
  check_each(:reply, replies, reply => {
    if reply.is_final and books.finished is none { fail Problem.not_finished }
    gifts = gifts_by_donor.get(some(reply.donor)) else fail Problem.unknown_donor(reply.donor)
    check_reply(books, gifts, reply)
  })
}

// Fails with the first entry's problem, and says which entry that was.
pub fn check_each<T>(kind: EntryKind, entries: [T], check_entry: fn(T) fails Problem) {
  for position, entry in entries {
    check_entry(entry) catch problem { fail Mistake { kind, position, problem } }
  }
}

fn check_unique(kind: EntryKind, names: [Text]) {
  claim succeeds == names.all_distinct(name => name)

  var seen = Set<Text>()
  check_each(kind, names, name => if not seen.add(name) { fail Problem.repeated_name(name) })
}

// Every sum that's worked out later is no more than this one, so none of them can overflow.
fn check_total(books: Books) {
  claim succeeds == (total_cents(books) <= Int.max_value())

  var total: Cents = 0
  check_each(:gift, books.gifts, gift => add_to(edit total, gift.amount))
  check_each(:bill, books.bills, bill => add_to(edit total, bill.amount))
  check_each(:pledge, books.pledges, pledge => add_to(edit total, pledge.amount))
  check_each(:purpose, books.purposes, purpose => {
    if purpose.plan is :going_ahead(cost) { add_to(edit total, cost) }
  })
}

fn add_to(edit total: Cents, amount: Cents) {
  total = total.checked_add(amount) else fail Problem.total_too_large
}

fn check_dates(books: Books) {
  claim succeeds == has_needed_dates(books)

  if books.closed is none { return }
  check_each(:gift, books.gifts, gift => if gift.received is none { fail Problem.needs_date })
  check_each(:bill, books.bills, bill => if bill.paid is none { fail Problem.needs_date })
}

fn check_finishing(books: Books) {
  claim succeeds == ends_in_order(books)

  last_day = books.finished else return
  check_each(:finished, [last_day], day => {
    closed = books.closed else fail Problem.finished_while_open
    if day < closed { fail Problem.finished_before_closing(closed) }
  })

  check_each(:gift, books.gifts, gift => check_in_time(gift.received, last_day))
  check_each(:bill, books.bills, bill => check_in_time(bill.paid, last_day))
  check_each(:pledge, books.pledges, pledge => check_in_time(pledge.made, last_day))
}

fn check_in_time(date: time.Date?, last_day: time.Date) {
  if date is some(day) and day > last_day { fail Problem.after_finishing(last_day) }
}

// A cost that's out of date would have money refunded that the work still needs.
fn check_costs(books: Books) {
  claim succeeds == costs_cover_bills(books)

  check_each(:purpose, books.purposes, purpose => {
    billed = books.billed_for(purpose.name)
    if purpose.plan is :going_ahead(cost) and cost < billed {
      fail Problem.cost_below_bills(billed)
    }
  })
}

fn check_purpose(books: Books, name: Str) {
  claim succeeds == is_purpose(name, books)

  if books.plan_of(name) is none { fail Problem.unknown_purpose(name) }
}

fn check_in_appeal(books: Books, name: Str) {
  claim if has_unique_names(books) { succeeds == is_in_appeal(name, books) }

  check_purpose(books, name)
  if books.plan_of(name) is some(:other_fund) { fail Problem.outside_appeal(name) }
}

fn check_wording(books: Books, name: Str) {
  claim succeeds == is_wording(name, books)

  if not books.wordings.any(wording => wording.name == name) { fail Problem.unknown_wording(name) }
}

// `gifts` are those of the donor who replied.
fn check_reply(books: Books, gifts: [Gift], reply: Reply) {
  proved require gifts == books.gifts.filter(gift => gift.donor == some(reply.donor))
  proved require gifts.size > 0 and (not reply.is_final or books.finished is not none)
  proved require has_unique_names(books)
  claim succeeds == is_sound(reply, books)

  if reply.gift is some(id) and not gifts.any(gift => gift.id == id) {
    fail Problem.not_donors_gift(id)
  }

  match reply.choice {
    :refund => {}
    :transfer(to) => check_purpose(books, to)
    :split(to, _) => {
      check_purpose(books, to)
      if reply.gift is not none { return }
      if reply.is_final { fail Problem.final_split_needs_gift }

      // The amount would be taken from each gift up to the closing day, and from no later one.
      covered = gifts.count(gift => not books.is_after_closing(gift.received))
      if covered == 0 { fail Problem.later_split_needs_gift }
      if covered > 1 { fail Problem.split_needs_gift }
    }
    :top_up(to) => {
      check_purpose(books, to)
      if books.plan_of(to) is some(:other_fund) { fail Problem.top_up_to_fund(to) }
      if reply.gift is none { fail Problem.top_up_needs_gift }
    }
  }
}
