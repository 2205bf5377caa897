// Adds the final account to the first, once the last bill and gift are in.
import ./answers { FinalReplies }
import ./books { Books, Reply }
import ./ending { final_spending, is_ending_of }
import ./fates { Fate }
import ./funding { PledgeOutcome, PurposeOutcome }
import ./money { Money }
import ./settlement { GiftOutcome, Settlement }
import ./sharing { Offer }
import ./soundness { has_unique_names }
import ./usage { offer_for_work }

// `first` is the books' first account.
pub fn finish(books: Books, first: Settlement, replies: [Reply]) -> Settlement {
  proved require has_unique_names(books)
  claim is_ending_of(first, result, books)

  // The sharing sees no reply and no transfer, so nobody's reply can change another's refund.
  needs = first.purposes.map(outcome => final_need(books, outcome))
  offers = first.gifts.map(each => offer_for_work(books, each.gift.wording, carried(books, each)))
  taken = sharing.share(needs, offers)

  standing = FinalReplies.of(replies)
  gifts = List.filled_by(first.gifts.size, at => {
    finish_gift(books, first.gifts[at], taken[at], standing)
  })

  spent = List.filled_by(offers.size, at => Offer { ..offers[at], amount: taken[at] })
  transfers = gifts.filter_map(each => each.fate.transfer)
    + gifts.filter_map(each => each.final_fate.transfer)
  purposes = funding.in_the_end(books, first.purposes, needs, spent, transfers)

  // Otherwise the parish would be told that it bears more or less than it does.
  if purposes.sum(each => each.spent_from_gifts) != gifts.sum(each => each.spent) {
    panic("the gifts pay the same total, whether it's counted by gift or by purpose")
  }

  last = Settlement {
    ..first,
    gifts,
    pledges: first.pledges.map(released),
    purposes,
    is_finished: true,
  }

  prove final_spending(first, last, books) == sharing.described(needs, offers, taken)
  last
}

fn final_need(books: Books, first: PurposeOutcome) -> Money {
  match first.purpose.plan {
    :going_ahead(_) => books.billed_for(first.purpose.name) - first.spent_from_gifts
    :canceled | :other_fund => 0
  }
}

// What waits for a reply in the first account isn't carried, even if the work ran over its cost.
fn carried(books: Books, first: GiftOutcome) -> Money {
  if books.is_after_closing(first.gift.received) { first.gift.amount } else { first.reserved }
}

fn finish_gift(
  books: Books,
  first: GiftOutcome,
  taken: Money,
  replies: FinalReplies,
) -> GiftOutcome {
  gift = first.gift
  is_later = books.is_after_closing(gift.received)
  fate = if is_later { Fate {} } else { first.fate }
  answer = replies.answer_about(gift, is_later, unused_before: fate.total())
  GiftOutcome {
    gift,
    spent: first.spent + taken,
    reserved: 0,
    fate,
    final_fate: fates.decide(books, gift, carried(books, first) - taken, answer),
  }
}

fn released(first: PledgeOutcome) -> PledgeOutcome {
  PledgeOutcome { ..first, due: 0, released: first.released + first.due }
}
