// Follows the advice that's given when a record is refused, on generated appeals.
import ./appeals { DrawnToppedUp }
import ./books { Reply }
import ./refunds { RefundPaid }
import ./settlement { Account, GiftOutcome, Settlement, settle }
import ./transfers { TransferMade }

type Record = refunded(RefundPaid) | transferred(TransferMade)

// The rows that record what one account pays from a gift.
fn records_of(outcome: GiftOutcome, account: Account) -> List<Record> {
  gift = outcome.gift.id
  fate = outcome.fate_in(account)

  var records = List<Record>()
  if fate.returned > 0 {
    records.push(:refunded(RefundPaid { gift, amount: fate.returned, account }))
  }

  if fate.transfer is some(transfer) {
    records.push(:transferred(TransferMade {
      gift,
      amount: transfer.amount,
      to: transfer.to,
      account,
    }))
  }

  records
}

// This is none if the records are accepted.
fn refusal(settled: Settlement, records: [Record]) -> Text? {
  made = records.filter_map(each => if each is :transferred(record) { some(record) } else { none })
  paid = records.filter_map(each => if each is :refunded(record) { some(record) } else { none })
  _ = transfers.list(settled, made) catch e { return e.problem.message() }
  _ = refunds.list(settled, paid) catch e { return e.problem.message() }
  none
}

test "a paid top-up can be kept as a split, whatever else its donor replies" (
  drawn: DrawnToppedUp,
  account: Account,
) {
  is_final = account is :final
  books = if is_final { drawn.appeal().books() } else { drawn.appeal().closed.books() }
  replies = drawn.replies().filter(reply => is_final or not reply.is_final)
  settled = settle(books, replies)
  for top_up in replies {
    :top_up(to) = top_up.choice else continue
    at = books.gifts.find_where(gift => top_up.gift == some(gift.id))
      else panic("it names its gift")
    is_replaced = is_final and not top_up.is_final and replies.any(reply => {
      reply.is_final
        and reply.donor == top_up.donor
        and (reply.gift is none or reply.gift == top_up.gift)
    })

    if is_replaced { continue }

    // It was paid before any other reply came.
    paid = settle(books, [top_up]).gifts[at]
    records = records_of(paid, account)
    for record in records {
      message = refusal(settled, [record]) else continue
      expect message.contains("replace a paid top-up with a split")
      expect message.contains("final reply") == is_final
    }

    split = Reply { ..top_up, choice: :split(to, paid.fate_in(account).transferred()), is_final }
    kept = replies.filter(reply => reply != top_up or reply.is_final != is_final)
    expect refusal(settle(books, kept + [split]), records) is none
  }
}
