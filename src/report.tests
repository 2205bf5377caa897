// The treasurer acts on what's printed, so these tests read the report back.
import ./appeals { Drawn }
import ./refunds { RefundPaid }
import ./transfers { TransferMade }

// The first `count` words of each row under a title.
fn rows_under(title: Str, count: Size, report: Str) -> List<Text> {
  section = report.split_text("\n\n").first_where(part => part.starts_with(title))
    else panic("the report has every section")
  section.lines()[min(2, section.lines().size)..]
    .map(row => row.words().list().first_items(count).join(" "))
}

test "each amount is printed beside its own gift, in the right section" (
  drawn: Drawn,
  is_paid: [Bool; 5],
  is_made: [Bool; 5],
) {
  settled = drawn.settled_open()
  var paid = List<RefundPaid>(), made = List<TransferMade>(), gifts = List<Text>()
  var returned = List<Text>(), moved = List<Text>(), waiting = List<Text>()
  for at, each in settled.gifts {
    whose = "{each.gift.id} {each.gift.donor else "(anonymous)"}"
    gifts.push(
      "{whose} {each.gift.amount} {each.spent} {each.returned()} {each.transferred()} {each.held()}"
    )
    if each.fate.transfer is some(transfer) {
      status = if is_made[at] { "made" } else { "to make" }
      moved.push("{whose} {transfer.amount} {transfer.to} {status} the {transfer.allowed_by.name}")
      if is_made[at] {
        made.push(TransferMade { gift: each.gift.id, amount: transfer.amount, to: transfer.to })
      }
    }

    if each.fate.wait is some(wait) { waiting.push("{whose} {wait.amount}") }
    if each.returned() > 0 {
      returned.push("{whose} {each.returned()} {if is_paid[at] { "paid" } else { "to pay" }}")
      if is_paid[at] {
        paid.push(RefundPaid { gift: each.gift.id, amount: each.returned() })
      }
    }
  }

  report = text(settled, refunds.list(settled, paid), transfers.list(settled, made))
  expect rows_under("Gifts", 7, report)[..gifts.size] == gifts
  expect rows_under("Refunds", 5, report) == returned
  transfer_rows = rows_under("Transfers", 8, report)
  expect transfer_rows.size == moved.size
  for at, row in transfer_rows { expect row.starts_with(moved[at]) }
  expect rows_under("Waiting", 3, report) == waiting
}

test "each pledge and purpose is printed with its own figures" (drawn: Drawn) {
  settled = drawn.settled_open()
  report = text(settled, [], [])
  expect rows_under("Pledges", 5, report) == settled.pledges.map(each => {
    "{each.pledge.donor} {each.pledge.wording} {each.pledge.amount} {each.released} {each.due}"
  })

  rows = rows_under("Purposes", 8, report)
  expect rows.size == settled.purposes.size
  for at, each in settled.purposes {
    expect rows[at].starts_with(each.purpose.name)
      and rows[at].ends_with(
        " {each.billed} {each.spent_from_gifts} {each.transferred_in} {each.shortfall} {each.surplus}"
      )
  }
}
