// Lays a settlement out as plain text, for the treasurer to act on.
import unicode { Align }
import ./books { Bill, Gift }
import ./fates { Authority, Reason }
import ./funding { PurposeOutcome }
import ./money { Money }
import ./pledges { PledgeOutcome }
import ./refunds { Refund }
import ./settlement { Account, GiftOutcome, Settlement }
import ./transfers { ListedTransfer }

pub fn text(settled: Settlement, refunds: [Refund], transfers: [ListedTransfer]) -> Text {
  var sections: List<Text> = [section("Gifts", gift_columns, gift_rows(settled.gifts))]
  sections += lists_for(:first, settled, refunds, transfers)
  sections.push(pledge_section(settled))
  sections.push(section("Purposes", purpose_columns, settled.purposes.map(purpose_row)))
  if settled.later_bills is some(bills) {
    sections.push(section("Bills after closing", bill_columns, bills.map(bill_row)))
  }

  if settled.is_finished { sections += lists_for(:final, settled, refunds, transfers) }
  sections.join("\n")
}

table list_titles(account: Account) -> (Str, Str, Str) {
  :first => ("Refunds", "Transfers", "Waiting for a decision")
  :final => ("Final refunds", "Final transfers", "Waiting for a final decision")
}

fn lists_for(
  account: Account,
  settled: Settlement,
  refunds: [Refund],
  transfers: [ListedTransfer],
) -> List<Text> {
  (refunds_title, transfers_title, waits_title) = list_titles(account)
  refund_rows = refunds.filter(each => each.account == account).map(refund_row)
  transfer_rows = transfers.filter(each => each.account == account).map(transfer_row)
  wait_rows = settled.gifts.filter_map(each => wait_row(each, account))
  [
    section(refunds_title, refund_columns, refund_rows),
    section(transfers_title, transfer_columns, transfer_rows),
    section(waits_title, wait_columns, wait_rows),
  ]
}

data Column { heading: Text, align: Align }

fn words(heading: Str) -> Column { Column { heading, align: :left } }
fn figures(heading: Str) -> Column { Column { heading, align: :right } }

fn section(title: Str, columns: [Column], rows: [List<Text>]) -> Text {
  if rows.is_empty() { return "{title}: none\n" }
  headings: List<List<Text>> = [columns.map(column => column.heading)]
  "{title}\n" + unicode.format_table(headings + rows, columns.map(column => column.align))
}

fn shown(amount: Money) -> Text { amount.text().with_commas() }

fn donor_of(gift: Gift) -> Text { gift.donor else "(anonymous)" }

const gift_columns = [words("Gift"), words("Donor")]
  + ["Amount", "Spent", "Returned", "Transferred", "Held"].map(figures)

fn gift_rows(gifts: [GiftOutcome]) -> List<List<Text>> {
  var rows = List<List<Text>>(), totals = List.filled(5, money.from_cents(0))
  for outcome in gifts {
    gift = outcome.gift
    parts = [gift.amount, outcome.spent, outcome.returned(), outcome.transferred(), outcome.held()]
    rows.push([gift.id, donor_of(gift)] + parts.map(shown))
    for at, part in parts { totals[at] += part }
  }

  if not rows.is_empty() { rows.push(["Total", ""] + totals.map(shown)) }
  rows
}

const refund_columns = [words("Gift"), words("Donor"), figures("Amount"), words("Status")]

fn refund_row(refund: Refund) -> List<Text> {
  [refund.gift, refund.donor, shown(refund.amount), if refund.is_paid { "paid" } else { "to pay" }]
}

const transfer_columns = [
  words("Gift"),
  words("Donor"),
  figures("Amount"),
  words("To"),
  words("Status"),
  words("Why"),
]

fn transfer_row(listed: ListedTransfer) -> List<Text> {
  transfer = listed.transfer
  status = if listed.is_made { "made" } else { "to make" }
  why = permission(transfer.allowed_by)
  [listed.gift.id, donor_of(listed.gift), shown(transfer.amount), transfer.to, status, why]
}

table permission(authority: Authority) -> Str {
  :wording => "the wording says so, whatever the donor replies"
  :donor   => "the donor allows it"
}

const wait_columns = [words("Gift"), words("Donor"), figures("Amount"), words("Why")]

fn wait_row(outcome: GiftOutcome, account: Account) -> List<Text>? {
  wait = try outcome.fate_in(account).wait
  [outcome.gift.id, donor_of(outcome.gift), shown(wait.amount), explanation(wait.reason)]
}

fn explanation(reason: Reason) -> Text {
  match reason {
    :no_reply => "the donor hasn't replied"
    :donor_unknown => "the donor isn't known"
    :replies_disagree => "the donor's replies disagree"
    :destination_canceled(purpose) => "the donor chose {purpose}, which is canceled"
    :after_closing => "it came after the books were closed"
  }
}

const pledge_columns =
  [words("Donor"), words("Wording")] + ["Pledged", "Released", "Paid", "Still due"].map(figures)

fn pledge_section(settled: Settlement) -> Text {
  var columns = copy pledge_columns, rows = settled.pledges.map(pledge_row)

  // Only a later gift is counted as a payment, and open books have none.
  if not settled.is_closed() {
    paid_at = columns.find(figures("Paid")) else panic("pledges have that column")
    _ = columns.remove(paid_at)
    for edit row in rows { _ = row.remove(paid_at) }
  }

  section("Pledges", columns, rows)
}

fn pledge_row(outcome: PledgeOutcome) -> List<Text> {
  pledge = outcome.pledge
  amounts = [pledge.amount, outcome.released, outcome.paid, outcome.due]
  [pledge.donor, pledge.wording] + amounts.map(shown)
}

const purpose_columns = [words("Purpose")]
  + ["Cost", "Bills", "Paid by gifts", "Transfers in", "Shortfall", "Surplus"].map(figures)

fn purpose_row(outcome: PurposeOutcome) -> List<Text> {
  plan = match outcome.purpose.plan {
    :going_ahead(cost) => shown(cost)
    :canceled => "canceled"
    :other_fund => "other fund"
  }

  amounts = [
    outcome.billed,
    outcome.spent_from_gifts,
    outcome.transferred_in,
    outcome.shortfall,
    outcome.surplus,
  ]
  [outcome.purpose.name, plan] + amounts.map(shown)
}

const bill_columns = [words("Purpose"), words("Date"), figures("Amount")]

fn bill_row(bill: Bill) -> List<Text> {
  paid = bill.paid else panic("only its date makes a bill a later one")
  [bill.purpose, "{paid}", shown(bill.amount)]
}
