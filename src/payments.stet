// Counts the gifts that came after the books were closed toward their donors' pledges.
import ./books { Books }
import ./funding { PledgeOutcome }
import ./money { Money }

// A payment only lowers what's due on its own pledge, so the need isn't shared out again.
pub fn apply(books: Books, pledges: [PledgeOutcome]) -> List<PledgeOutcome> {
  var left = later_totals(books), outcomes = List<PledgeOutcome>()
  for outcome in pledges {
    edit given = left.get_or_insert((outcome.pledge.donor, outcome.pledge.wording), 0)
    paid = min(given, outcome.due)
    given -= paid
    outcomes.push(PledgeOutcome { ..outcome, paid, due: outcome.due - paid })
  }

  outcomes
}

// What each donor has given under each wording since the books were closed.
fn later_totals(books: Books) -> Map<(Text, Text), Money> {
  var totals = Map<(Text, Text), Money>()
  for gift in books.gifts {
    if books.is_after_closing(gift.received) and gift.donor is some(donor) {
      totals.get_or_insert((donor, gift.wording), 0) += gift.amount
    }
  }

  totals
}
