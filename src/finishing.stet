// Adds the final account to the first, once the last bill and gift are in.
import ./answers { GroupedReplies, is_answer }
import ./books { Books, Reply }
import ./budget { Budget }
import ./fates { Fate, Transfer }
import ./funding { PurposeOutcome, has_shortfalls }
import ./money { Money }
import ./proofs/decisions { decides_rightly }
import ./settlement { GiftOutcome, Settlement }
import ./sharing { Offer }
import ./terms/charges { purposes_payable }
import ./terms/closing
import ./terms/consent { has_final_reply, heard_finally }
import ./terms/final_account {
  carried_cents, final_spending, is_ending_of, is_finally_decided, needed_cents,
}
import ./terms/soundness { are_sound, has_unique_names, is_sound }
import ./topups { Draft }
import ./usage { offer_for_work }

part proofs/finishing

// `first` is the books' first account.
pub fn finish(books: Books, first: Settlement, replies: [Reply]) -> Settlement {
  proved require are_sound(books) and every reply in replies { is_sound(reply, books) }
  proved require every each in first.gifts { adds_up(each) }
  proved require first.purposes.map(each => each.purpose) == books.purposes
  claim is_ending_of(first, result, books, replies)
  claim is_finished_from(first, result, books, replies)

  // The sharing sees no reply and no transfer, so nobody's reply can change another's refund.
  needs = final_needs(books, first)
  offers = final_offers(books, first)
  taken = sharing.share(needs, offers)

  decided = final_fates(books, first, taken, replies)
  gifts = List.filled_by(first.gifts.size, at => GiftOutcome {
    gift: first.gifts[at].gift,
    spent: first.gifts[at].spent + taken[at],
    reserved: 0,
    fate: kept_fate(books, first.gifts[at]),
    final_fate: decided[at],
  })

  prove every at, each in gifts { is_finally_decided(first.gifts[at], each, books, replies) } by {
    follows_the_replies(books, first.gifts[at], each, taken[at], replies)
  }

  spent = spent_offers(offers, taken)
  transfers = all_transfers(gifts)
  purposes = funding.in_the_end(books, first.purposes, needs, spent, transfers)

  // Otherwise the parish would be told that it bears more or less than it does.
  if purposes.sum(each => each.spent_from_gifts) != gifts.sum(each => each.spent) {
    panic("the gifts pay the same total, whether it's counted by gift or by purpose")
  }

  last = Settlement {
    ..first,
    gifts,
    pledges: first.pledges.map(each => each.finished()),
    purposes,
    is_finished: true,
  }

  prove last.purposes.map(each => each.transferred_in) == funding.totals_moved(books, transfers)
  prove final_spending(first, last, books) == sharing.described(needs, offers, taken)
  last
}

pub fn final_needs(books: Books, first: Settlement) -> List<Money> {
  claim result.size == first.purposes.size
    and every at, need in result { need.units == needed_cents(first.purposes[at], books) }

  first.purposes.map(each => final_need(books, each))
}

fn final_need(books: Books, first: PurposeOutcome) -> Money {
  match first.purpose.plan {
    :going_ahead(_) => books.billed_for(first.purpose.name) - first.spent_from_gifts
    :canceled | :other_fund => 0
  }
}

pub fn final_offers(books: Books, first: Settlement) -> List<Offer> {
  claim result.size == first.gifts.size and every at, offer in result {
    offer.amount.units == carried_cents(first.gifts[at], books)
      and if has_unique_names(books) {
        offer.payable == purposes_payable(first.gifts[at].gift.wording, books)
      }
  }

  first.gifts.map(each => offer_for_work(books, each.gift.wording, carried(books, each)))
}

// What waits for a reply in the first account isn't carried, even if the work ran over its cost.
fn carried(books: Books, first: GiftOutcome) -> Money {
  if books.is_after_closing(first.gift.received) { first.gift.amount } else { first.reserved }
}

// A later gift only waited in the first account, and doesn't any more.
fn kept_fate(books: Books, first: GiftOutcome) -> Fate {
  if books.is_after_closing(first.gift.received) { Fate {} } else { first.fate }
}

fn spent_offers(offers: [Offer], taken: [Money]) -> List<Offer> {
  List.filled_by(offers.size, at => Offer { ..offers[at], amount: taken[at] })
}

fn all_transfers(gifts: [GiftOutcome]) -> List<Transfer> {
  gifts.filter_map(each => each.fate.transfer) + gifts.filter_map(each => each.final_fate.transfer)
}

// What becomes of the rest of each amount that's carried, once the last bills have `taken` theirs.
pub fn final_fates(
  books: Books,
  first: Settlement,
  taken: [Money],
  replies: [Reply],
) -> List<Fate> {
  proved require first.purposes.map(each => each.purpose) == books.purposes
  claim result.size == first.gifts.size and every at, fate in result {
    grouped = GroupedReplies.of(books, replies)
    at < taken.size
      and final_draft(books, first.gifts[at], taken[at], grouped) returns _
      and final_draft(books, first.gifts[at], taken[at], grouped).may_become(fate, books)
  }

  drafts = final_drafts(books, first, taken, replies)
  topups.decide_all(books, final_budget(books, first, taken), drafts)
}

pub fn final_budget(books: Books, first: Settlement, taken: [Money]) -> Budget {
  Budget.new(final_needs(books, first), spent_offers(final_offers(books, first), taken))
}

pub fn final_drafts(
  books: Books,
  first: Settlement,
  taken: [Money],
  replies: [Reply],
) -> List<Draft> {
  grouped = GroupedReplies.of(books, replies)
  List.filled_by(first.gifts.size, at => final_draft(books, first.gifts[at], taken[at], grouped))
}

pub fn final_draft(
  books: Books,
  first: GiftOutcome,
  taken: Money,
  grouped: GroupedReplies,
) -> Draft {
  gift = first.gift
  earlier = kept_fate(books, first)
  is_later = books.is_after_closing(gift.received)
  answer = grouped.final_answer(gift, is_later, unused_before: earlier.total())
  Draft { ..Draft.new(books, gift, carried(books, first) - taken, answer), earlier }
}

spec fn adds_up(first: GiftOutcome) -> Bool {
  first.spent.units + first.reserved.units + first.fate.total().units == first.gift.amount.units
}
