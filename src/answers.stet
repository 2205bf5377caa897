// Finds what a donor has said about one gift.
import ./books { Choice, Gift, Reply }

// Replies that disagree aren't settled by which came last, since then their timing would matter.
pub type Answer = silent | chose(Choice) | disagreeing

// Whether a reply is the donor's own, and speaks for this gift. One that names the gift takes the
// place of any that name none.
pub spec fn speaks_for(reply: Reply, gift: Gift, replies: [Reply]) -> Bool {
  is_named = any other in replies { other.donor == reply.donor and other.gift == some(gift.id) }
  gift.donor == some(reply.donor) and reply.gift == if is_named { some(gift.id) } else { none }
}

pub spec fn is_answer(answer: Answer, gift: Gift, replies: [Reply]) -> Bool {
  match answer {
    :silent => every reply in replies { not speaks_for(reply, gift, replies) }
    :chose(choice) => (any reply in replies { speaks_for(reply, gift, replies) })
      and every reply in replies {
        if speaks_for(reply, gift, replies) { reply.choice == choice }
      }
    :disagreeing => any a in replies {
      any b in replies {
        speaks_for(a, gift, replies) and speaks_for(b, gift, replies) and a.choice != b.choice
      }
    }
  }
}

pub fn answer_about(gift: Gift, replies: [Reply]) -> Answer {
  claim is_answer(result, gift, replies)

  own = replies.filter(reply => gift.donor == some(reply.donor))
  about = if own.any(reply => reply.gift == some(gift.id)) { some(gift.id) } else { none }
  standing = own.filter(reply => reply.gift == about)
  first = standing.first() else return :silent
  if standing.all(reply => reply.choice == first.choice) {
    :chose(first.choice)
  } else {
    :disagreeing
  }
}
