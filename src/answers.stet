// Finds what a donor has said about one gift.
import ./books { Books, Choice, Gift, Reply }
import ./money { Money }
import ./terms/closing

// Replies that disagree aren't settled by which came last, since then their timing would matter.
pub type Answer = silent | chose(Choice) | disagreeing

// The replies that the first account follows.
pub spec fn ordinary_of(replies: [Reply]) -> [Reply] { replies.filter(reply => not reply.is_final) }

// Whether a reply is the donor's own, and speaks for this gift. One that names the gift takes the
// place of any that name none.
pub spec fn speaks_for(reply: Reply, gift: Gift, replies: [Reply]) -> Bool {
  is_named = any other in replies { other.donor == reply.donor and other.gift == some(gift.id) }
  gift.donor == some(reply.donor) and reply.gift == if is_named { some(gift.id) } else { none }
}

// Whether an ordinary reply leaves its donor's later gifts out. A split that names no gift does,
// and so does such a transfer if its donor gave before closing.
pub spec fn skips_later_gifts(reply: Reply, books: Books) -> Bool {
  gave_before = any gift in books.gifts {
    gift.donor == some(reply.donor) and not closing.is_later(gift.received, books)
  }

  reply.gift is none
    and (reply.choice is :split(_, _) or (reply.choice is :transfer(_) and gave_before))
}

pub spec fn is_answer(answer: Answer, gift: Gift, replies: [Reply]) -> Bool {
  match answer {
    :silent => every reply in replies { not speaks_for(reply, gift, replies) }
    :chose(choice) => (any reply in replies { speaks_for(reply, gift, replies) })
      and every reply in replies {
        if speaks_for(reply, gift, replies) { reply.choice == choice }
      }
    :disagreeing => any a in replies {
      any b in replies {
        speaks_for(a, gift, replies) and speaks_for(b, gift, replies) and a.choice != b.choice
      }
    }
  }
}

pub fn answer_about(gift: Gift, replies: [Reply]) -> Answer {
  claim is_answer(result, gift, replies)

  own = replies.filter(reply => gift.donor == some(reply.donor))
  about = if own.any(reply => reply.gift == some(gift.id)) { some(gift.id) } else { none }
  standing = own.filter(reply => reply.gift == about)
  first = standing.first() else return :silent
  if standing.all(reply => reply.choice == first.choice) {
    :chose(first.choice)
  } else {
    :disagreeing
  }
}

// All of the replies, grouped once for all of the final account's gifts. A later gift hears only
// some of the ordinary ones.
pub type GroupedReplies {
  pub readonly final: List<Reply>,
  pub readonly ordinary: List<Reply>,
  pub readonly for_later_gifts: List<Reply>,
}

pub fn GroupedReplies.of(books: Books, replies: [Reply]) -> GroupedReplies {
  claim result.for_later_gifts
    == ordinary_of(replies).filter(reply => not skips_later_gifts(reply, books))

  gave_before = Set.of(books.at_closing().gifts.map(gift => gift.donor))
  ordinary = replies.filter(reply => not reply.is_final)
  prove every reply in ordinary {
    reaches_later_gifts(reply, gave_before.has(some(reply.donor)))
      == not skips_later_gifts(reply, books)
  }

  GroupedReplies {
    final: replies.filter(reply => reply.is_final),
    ordinary,
    for_later_gifts: ordinary.filter(
      reply => reaches_later_gifts(reply, gave_before.has(some(reply.donor)))
    ),
  }
}

// A general reply from someone who gave before closing may be older than their later gifts, so it
// can't give those away.
fn reaches_later_gifts(reply: Reply, gave_before: Bool) -> Bool {
  reply.gift is not none or match reply.choice {
    :transfer(_) => not gave_before
    :split(_, _) => false
    :refund | :top_up(_) => true
  }
}

// `unused_before` is what the first account left unused of the gift. An ordinary split's limit
// covers that first, and a final split's limit is its own.
pub fn GroupedReplies.final_answer(
  self,
  gift: Gift,
  is_later: Bool,
  unused_before: Money,
) -> Answer {
  final = answer_about(gift, @final)
  if final is not :silent { return final }

  answer_about(gift, if is_later { @for_later_gifts } else { @ordinary }).after_using(unused_before)
}

// Takes an amount off a split's limit.
pub fn Answer.after_using(self, amount: Money) -> Answer {
  :chose(:split(to, up_to)) = self else return self
  :chose(:split(to, up_to - min(up_to, amount)))
}
