// Follows a pledge from its share of the work, which funding.stet works out, to the end. Later
// pledges join the others, later gifts pay them, and finishing releases what's still due.
import ./books { Books, Pledge }
import ./later_entries
import ./money { Money }
import ./terms/closing { as_closed, is_all_or_nothing, is_later }
import ./terms/payments {
  are_up_to_date, given_later, is_paid_in_turn, paid_on, shares_of, total_on, unasked, unpaid,
}
import ./terms/soundness { are_sound }

part proofs/pledges

// The donor is still asked for `due`, is let off `released`, and has `paid` the rest since the
// books were closed. `asked` is what was due before any of it was paid.
pub data PledgeOutcome {
  pledge: Pledge,
  asked: Money,
  due: Money,
  released: Money,
  paid: Money = 0,
}

pub fn PledgeOutcome.unpaid(take pledge: Pledge, asked: Money) -> PledgeOutcome {
  PledgeOutcome { asked, due: asked, released: pledge.amount - asked, pledge }
}

pub spec fn PledgeOutcome.is_unpaid(self) -> Bool {
  @paid == 0 and @due == @asked and @asked.units + @released.units == @pledge.amount.units
}

// Adds what came after the closing day. `counted` has the outcomes of the pledges up to then.
pub fn up_to_date(books: Books, counted: [PledgeOutcome]) -> List<PledgeOutcome> {
  proved require are_sound(books)
  proved require counted.map(each => each.pledge) == as_closed(books).pledges
  proved require every each in counted { each.is_unpaid() }
  claim are_up_to_date(result, books)
  claim shares_of(result, books) == counted.map(each => each.asked)

  all = with_later_pledges(books, counted)
  paid = with_payments(books, all)
  proof same_shares(paid, all, books)
  paid
}

// Nothing more is asked for once the appeal is finished.
pub fn PledgeOutcome.finished(self) -> PledgeOutcome {
  PledgeOutcome { ..self, due: 0, released: @released + @due }
}

// Puts each pledge that's dated after the closing day in its place among the others' outcomes.
fn with_later_pledges(books: Books, counted: [PledgeOutcome]) -> List<PledgeOutcome> {
  proved require are_sound(books)
  proved require counted.map(each => each.pledge) == as_closed(books).pledges
  claim result.map(each => each.pledge) == books.pledges
  claim result.filter(each => not is_later(each.pledge.made, books)) == counted
  claim every each in result {
    if is_later(each.pledge.made, books) {
      is_all_or_nothing(each, books) and each.is_unpaid()
    } else {
      counted.has(each)
    }
  }

  later_entries.put_back(
    books,
    books.pledges,
    counted,
    date_of: pledge => pledge.made,
    entry_of: outcome => outcome.pledge,
    later_outcome: pledge => later_pledge(books, pledge),
  )
}

// The work was shared out without this pledge, so it isn't reduced to a share.
fn later_pledge(books: Books, pledge: Pledge) -> PledgeOutcome {
  claim result.pledge == pledge and result.is_unpaid()
  claim if are_sound(books) { is_all_or_nothing(result, books) }

  purposes = books.wording_named(pledge.wording).purposes
  is_canceled = purposes.all(purpose => books.plan_of(purpose) is some(:canceled))
  PledgeOutcome.unpaid(pledge, if is_canceled { 0 } else { pledge.amount })
}

// Counts the later gifts toward their donors' pledges. A payment only changes its own pledge, so
// the need isn't shared out again.
fn with_payments(books: Books, pledges: [PledgeOutcome]) -> List<PledgeOutcome> {
  proved require every each in pledges { each.is_unpaid() }
  claim result.size == pledges.size and every at, each in result {
    each.pledge == pledges[at].pledge
      and each.asked == pledges[at].asked
      and is_paid_in_turn(at, result, books)
  }

  var left = later_totals(books)
  for_due = pay_in_turn(edit left, pledges, each => each.due)
  for_released = pay_in_turn(edit left, pledges, each => each.released)
  outcomes = List.filled_by(pledges.size, at => PledgeOutcome {
    ..pledges[at],
    due: pledges[at].due - for_due[at],
    released: pledges[at].released - for_released[at],
    paid: for_due[at] + for_released[at],
  })

  prove every at in 0..outcomes.size { is_paid_in_turn(at, outcomes, books) } by {
    spec key = (pledges[at].pledge.donor, pledges[at].pledge.wording)
    same_totals(key, pledges[..at], outcomes[..at])
    same_totals(key, pledges, outcomes)
  }

  outcomes
}

// Takes as much of one part of each pledge as is `left` of its donor's gifts under its wording.
fn pay_in_turn(
  edit left: Map<(Text, Text), Money>,
  pledges: [PledgeOutcome],
  part: fn(PledgeOutcome) -> Money,
) -> List<Money> {
  claim result.size == pledges.size
    and has_taken(old left, left, pledges, result, each => part(each).units)

  var payments = List<Money>()
  for done, outcome in pledges {
    invariant payments.size == done
      and has_taken(old left, left, pledges[..done], payments, each => part(each).units)

    edit given = left.get_or_insert((outcome.pledge.donor, outcome.pledge.wording), 0)
    paid = min(given, part(outcome))
    given -= paid
    payments.push(paid)
  }

  payments
}

// What each donor has given under each wording since the books were closed.
fn later_totals(books: Books) -> Map<(Text, Text), Money> {
  claim every key: (Text, Text) {
    (result.get(key) else 0).units == given_later(key, books.gifts, books)
  }

  var totals = Map<(Text, Text), Money>()
  for at, gift in books.gifts {
    invariant every key: (Text, Text) {
      (totals.get(key) else 0).units == given_later(key, books.gifts[..at], books)
    }

    if books.is_after_closing(gift.received) and gift.donor is some(donor) {
      totals.get_or_insert((donor, gift.wording), 0) += gift.amount
    }
  }

  totals
}
