// What's promised of a top-up, in terms of the Shortfall that the report would show without it.
// This is rule 10 in NOTES.md. It's proved of `settle`, and never runs.
import ../answers { Answer, GroupedReplies, answer_about, ordinary_of }
import ../books { Books, Gift, Reply }
import ../budget { Budget }
import ../fates { Fate }
import ../finishing {
  final_budget, final_draft, final_drafts, final_fates, final_needs, final_offers, finish,
}
import ../funding { PurposeOutcome, cents_moved_to, has_shortfalls, short_cents }
import ../money { Money }
import ../proofs/independence { has_own_replies, start_alike }
import ../settlement {
  Account, GiftOutcome, Settlement, first_account, first_drafts, first_fates, settle,
}
import ../sharing
import ../terms/closing { as_closed, is_later }
import ../terms/consent { Decision, first_decision, is_rightly_decided, is_topped_up }
import ../terms/final_account { is_accounted_for, keeps_first_account }
import ../terms/soundness { has_unique_names }
import ../topups { Draft, cents_ahead, decide_all, has_no_canceled_needs, moves_what_is_short }
import ../usage { Usage, has_needs_of }
import ./donors { first_accounts_start_alike }

part proofs/top_ups

// In one account, the gift `at` tops up the purpose at `place`. `answers` has each gift's answer.
pub data TopUp { at: Size, place: Size, answers: List<Answer> }

spec fn TopUp.is_of(self, gifts: [Gift], books: Books) -> Bool {
  @answers.size == gifts.size
    and @at < gifts.size
    and @place < books.purposes.size
    and @answers[@at] is :chose(:top_up(to))
    and to == books.purposes[@place].name
}

// The top-up moves as much of its refund as its purpose is short, less the refunds of its donor's
// earlier top-ups to that purpose. `refunded` and `purposes` are the report's, without top-ups.
spec fn TopUp.is_followed(
  self,
  fate: Fate,
  account: Account,
  refunded: [GiftOutcome],
  purposes: [PurposeOutcome],
) -> Bool {
  @answers.size == refunded.size and @at < refunded.size and @place < purposes.size and {
    ahead = range_list(0, @at).sum(other => {
      is_alike =
        refunded[other].gift.donor == refunded[@at].gift.donor and @answers[other] == @answers[@at]
      if is_alike { refunded[other].fate_in(account).returned.units } else { 0 }
    })

    is_topped_up(
      fate,
      refunded[@at].fate_in(account),
      max(short_cents(purposes[@place]) - ahead, 0),
    )
  }
}

spec fn as_refund(answer: Answer) -> Answer {
  if answer is :chose(:top_up(_)) { :chose(:refund) } else { answer }
}

// `instead` has only this donor's replies, with refunds for their top-ups. Later gifts aren't
// counted in the positions.
pub proof fn first_top_up_moves_what_is_short(
  books: Books,
  replies: [Reply],
  instead: [Reply],
  top_up: TopUp,
) {
  spec gifts = as_closed(books).gifts

  require top_up.is_of(gifts, books)
  require every reply in instead { gifts[top_up.at].donor == some(reply.donor) }
  require every at, gift in gifts {
    if gift.donor == gifts[top_up.at].donor {
      answer_about(gift, ordinary_of(replies)) == top_up.answers[at]
        and answer_about(gift, ordinary_of(instead)) == as_refund(top_up.answers[at])
    }
  }

  claim if first_account(books, replies) returns settled
      and first_account(books, instead) returns refunded {
    top_up.is_followed(
      settled.counted(books)[top_up.at].fate,
      :first,
      refunded.counted(books),
      refunded.purposes,
    )
  }

  kept = as_closed(books)
  credited_first(books, instead)
  ordinary_are_from(gifts[top_up.at].donor, instead)
  if first_account(books, replies) returns settled
      and first_account(books, instead) returns refunded {
    used = usage.work_out(kept)
    outcomes = refunded.counted(books)
    prove first_fates(kept, used, ordinary_of(replies)) returns _
      and first_fates(kept, used, ordinary_of(instead)) returns _
    prove settled.counted(books)[top_up.at].fate
      == first_fates(kept, used, ordinary_of(replies))[top_up.at]

    follows_first(
      kept,
      used,
      ordinary_of(replies),
      ordinary_of(instead),
      top_up,
      outcomes,
      refunded.purposes,
    )
  }
}

// `instead` has only this donor's replies. The ordinary ones are the same, so that the gifts move
// the same in the first account, and final refunds take the place of the final account's top-ups.
pub proof fn final_top_up_moves_what_is_short(
  books: Books,
  replies: [Reply],
  instead: [Reply],
  top_up: TopUp,
) {
  require books.finished is not none, top_up.is_of(books.gifts, books)

  spec own = books.gifts[top_up.at]

  require every reply in instead { own.donor == some(reply.donor) }
  require has_own_replies(own, ordinary_of(replies), ordinary_of(instead)),
    has_own_replies(own, ordinary_of(instead), ordinary_of(replies))
  require every at, gift in books.gifts {
    if gift.donor == own.donor {
      is_finally_refunded(gift, top_up.answers[at], books, replies, instead)
    }
  }

  claim if settle(books, replies) returns settled and settle(books, instead) returns refunded {
    top_up.is_followed(
      settled.gifts[top_up.at].final_fate,
      :final,
      refunded.gifts,
      refunded.purposes,
    )
  }

  if first_account(books, replies) returns one
      and first_account(books, instead) returns two
      and finish(books, one, replies) returns settled
      and finish(books, two, instead) returns refunded {
    first_accounts_start_alike(books, replies, instead, own)
    others_are_silent(books, instead, own.donor)
    taken = sharing.share(final_needs(books, one), final_offers(books, one))
    credited_finally(books, refunded)
    follows_finally(books, one, two, taken, replies, instead, top_up, refunded)
    prove top_up.is_followed(
      settled.gifts[top_up.at].final_fate,
      :final,
      refunded.gifts,
      refunded.purposes,
    )
  }
}

// The final account has that answer from `replies`. From `instead` it has the same, or a refund in
// place of a top-up, however much of a split's limit has been used.
spec fn is_finally_refunded(
  gift: Gift,
  answer: Answer,
  books: Books,
  replies: [Reply],
  instead: [Reply],
) -> Bool {
  later = is_later(gift.received, books)
  GroupedReplies.of(books, replies).final_answer(gift, later, 0) == answer and every used: Money {
    GroupedReplies.of(books, instead).final_answer(gift, later, used)
      == as_refund(GroupedReplies.of(books, replies).final_answer(gift, later, used))
  }
}
