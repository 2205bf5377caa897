// Follows the advice that's given when a record is refused, on generated appeals.
import ./appeals { Drawn }
import ./books { Reply }
import ./refunds { RefundPaid }
import ./settlement { Account, GiftOutcome, Settlement, settle }
import ./transfers { TransferMade }

type Record = refunded(RefundPaid) | transferred(TransferMade)

// The rows that record what one account pays from a gift.
fn records_of(outcome: GiftOutcome, account: Account) -> List<Record> {
  gift = outcome.gift.id
  fate = outcome.fate_in(account)

  var records = List<Record>()
  if fate.returned > 0 {
    records.push(:refunded(RefundPaid { gift, amount: fate.returned, account }))
  }

  if fate.transfer is some(transfer) {
    records.push(:transferred(TransferMade {
      gift,
      amount: transfer.amount,
      to: transfer.to,
      account,
    }))
  }

  records
}

// This is none if the records are accepted.
fn refusal(settled: Settlement, records: [Record]) -> Text? {
  made = records.filter_map(each => if each is :transferred(record) { some(record) } else { none })
  paid = records.filter_map(each => if each is :refunded(record) { some(record) } else { none })
  _ = transfers.list(settled, made) catch e { return e.problem.message() }
  _ = refunds.list(settled, paid) catch e { return e.problem.message() }
  none
}

test "a paid top-up can be kept as a split, whatever else its donor replies" (
  appeal: Drawn,
  account: Account,
) {
  drawn = each(appeal, appeal.with_shortfall())
  is_final = account is :final
  books = if is_final { drawn.finished_books() } else { drawn.closed_books() }
  replies = drawn.replies_with_top_ups().filter(reply => is_final or not reply.is_final)
  settled = settle(books, replies)
  for top_up in replies {
    :top_up(to) = top_up.choice else continue
    at = books.gifts.find_where(gift => top_up.gift == some(gift.id))
      else panic("it names its gift")
    is_replaced = is_final and not top_up.is_final and replies.any(reply => {
      reply.is_final
        and reply.donor == top_up.donor
        and (reply.gift is none or reply.gift == top_up.gift)
    })

    if is_replaced { continue }

    // It was paid before any other reply came.
    paid = settle(books, [top_up]).gifts[at]
    records = records_of(paid, account)
    for record in records {
      message = refusal(settled, [record]) else continue
      expect message.contains("replace a paid top-up with a split")
      expect message.contains("final reply") == is_final
    }

    split = Reply { ..top_up, choice: :split(to, paid.fate_in(account).transferred()), is_final }
    kept = replies.filter(reply => reply != top_up or reply.is_final != is_final)
    expect refusal(settle(books, kept + [split]), records) is none
  }
}

fn Record.in_account(self, account: Account) -> Record {
  match self {
    :refunded(record) => :refunded(RefundPaid { ..record, account })
    :transferred(record) => :transferred(TransferMade { ..record, account })
  }
}

// The same row, and some that are nearly the same.
fn Record.with_slips(self) -> List<Record> {
  match self {
    :refunded(record) => [
      self,
      :refunded(RefundPaid { ..record, amount: record.amount + 0.01 }),
      :refunded(RefundPaid { ..record, amount: 0 }),
    ]
    :transferred(record) => [
      self,
      :transferred(TransferMade { ..record, amount: record.amount + 0.01 }),
      :transferred(TransferMade { ..record, to: "kitchen" }),
    ]
  }
}

test "a refused row is told to begin with final exactly if that makes it a final payment's" (
  appeal: Drawn,
  are_first_recorded: Bool,
) {
  drawn = each(appeal, appeal.with_shortfall())
  settled = settle(drawn.finished_books(), drawn.replies_with_top_ups())
  for outcome in settled.gifts {
    first = records_of(outcome, :first)
    final = records_of(outcome, :final)
    earlier: List<Record> = if are_first_recorded { first } else { [] }
    for record in (first + final).flat_map(each => each.with_slips()) {
      message = refusal(settled, earlier + [record.in_account(:first)]) else continue
      is_final = final.has(record.in_account(:final))
      expect message.ends_with("begin the row with final") == is_final
      if is_final {
        expect refusal(settled, earlier + [record.in_account(:final)]) is none
      }
    }

    // A row that begins with final already is just a repeat.
    for record in final {
      expect refusal(settled, [record, record]) is some(message)
        and message.ends_with("has been entered already")
    }
  }
}
