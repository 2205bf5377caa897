// Reads the treasurer's entries from a CSV sheet, in which each row's first cell says what it is.
import csv
import time
import unicode
import ./books { Bill, Books, Choice, Clause, Gift, Plan, Pledge, Purpose, Reply, Wording }
import ./mistakes { EntryKind, Mistake }
import ./money { Cents, Money }
import ./refunds { RefundPaid }
import ./settlement { Account }
import ./transfers { TransferMade }

pub type Sheet {
  pub readonly books: Books = Books { purposes: [], wordings: [], gifts: [] },
  pub readonly replies: List<Reply> = [],
  pub readonly refunds_paid: List<RefundPaid> = [],
  pub readonly transfers_made: List<TransferMade> = [],
  // The line that each entry came from.
  lines: Map<EntryKind, List<Size>> = Map(),
}

pub data BadLine { line: Size, message: Text }
data BadRow { message: Text }

table layout(kind: EntryKind) -> Str {
  :purpose     => "purpose,NAME,COST|canceled|fund"
  :wording     => "wording,NAME,PURPOSE;PURPOSE...,ask|refund|transfer[,PURPOSE]"
  :gift        => "gift,ID,[DONOR],AMOUNT,WORDING[,DATE]"
  :bill        => "bill,PURPOSE,AMOUNT[,DATE]"
  :pledge      => "pledge,DONOR,AMOUNT,WORDING[,DATE]"
  :reply       => "reply,DONOR,[GIFT],refund|transfer|split|topup[,PURPOSE[,AMOUNT]]"
  :refunded    => "refunded,GIFT,AMOUNT"
  :transferred => "transferred,GIFT,AMOUNT,PURPOSE"
  :closed      => "closed,DATE"
  :finished    => "finished,DATE"
}

// Each line is read by itself, so that a stray quote can't swallow the entries below it.
pub fn parse(text: Str) -> Sheet fails BadLine {
  var sheet = Sheet {}
  for at, row in text.lines() {
    line = at + 1
    sheet.add_row(cells_in(row), line) catch e { fail BadLine { line, message: e.message } }
  }

  sheet
}

// Says where a mistake in this sheet's entries is.
pub fn Sheet.locate(self, mistake: Mistake) -> BadLine {
  BadLine { line: @lines[mistake.kind][mistake.position], message: mistake.problem.message() }
}

pub fn Sheet.pays_from_open_books(self) -> Bool {
  @books.closed is none and not (@refunds_paid.is_empty() and @transfers_made.is_empty())
}

// A comment has no cells, since it needn't be valid CSV.
fn cells_in(row: Str) -> List<Text> fails BadRow {
  // An editor may show this as the end of a line, and then entries could be lost in a comment.
  if row.has('\r') { fail BadRow { message: "a CR isn't followed by an LF" } }
  if is_comment(row) { return [] }

  strict = csv.repair(row, ',', csv.Leniency { quotes: :allow_bare, trim_around_quotes: true })
  rows = csv.rows(strict, ',') catch e { fail BadRow { message: "{e.kind.message()}" } }
  rows.first() else []
}

fn is_comment(text: Str) -> Bool { unicode.trim(text).starts_with("#") }

fn Sheet.add_row(edit self, row: [Text], line: Size) {
  // A spreadsheet pads every row with empty cells, to the width of the longest.
  var cells = row.map(cell => unicode.trim(cell))
  while cells.last() is some("") { _ = cells.pop() }
  first = cells.first() else return
  if is_comment(first) { return }  // A spreadsheet may have put it in quotes.

  is_final = first.lower_ascii() == "final"
  kind = if is_final { final_kind_in(cells.get(1) else "") } else { kind_in(first) }
  if is_final { @add_entry(kind, cells[2..], :final) } else { @add_entry(kind, cells[1..], :first) }
  @lines.get_or_insert(kind, []).push(line)
}

fn kind_in(cell: Str) -> EntryKind {
  kinds = EntryKind.all.map(kind => kind.name).join(", ")
  EntryKind.from_name(cell.lower_ascii())
    else fail BadRow { message: "a row has to begin with # or one of: {kinds}, final" }
}

fn final_kind_in(cell: Str) -> EntryKind {
  match EntryKind.from_name(cell.lower_ascii()) {
    some(kind) if kind is :reply | :refunded | :transferred => kind
    else => fail BadRow { message: "only a reply, refunded or transferred row may follow final" }
  }
}

fn Sheet.add_entry(edit self, kind: EntryKind, cells: [Str], account: Account) {
  match (kind, cells) {
    (:purpose, [name, plan]) if name != "" =>
      @books.purposes.push(Purpose { name, plan: plan_in(plan) })
    (:wording, [name, purposes, _, ..]) if name != "" => @books.wordings.push(Wording {
      name,
      purposes: purposes.split(';').map(purpose => Text(unicode.trim(purpose))),
      if_unused: clause_in(cells[2..]),
    })
    (:gift, [id, donor, amount, wording, ..]) if id != "" and cells.size <= 5 => @books.gifts.push(
      Gift {
        id,
        donor: unless_blank(donor),
        amount: amount_in(amount),
        wording,
        received: cells.get(4).map(date_in),
      }
    )
    (:bill, [purpose, amount, ..]) if cells.size <= 3 => @books.bills.push(Bill {
      purpose,
      amount: amount_in(amount),
      paid: cells.get(2).map(date_in),
    })
    (:pledge, [donor, amount, wording, ..]) if donor != "" and cells.size <= 4 =>
      @books.pledges.push(Pledge {
        donor,
        amount: amount_in(amount),
        wording,
        made: cells.get(3).map(date_in),
      })
    (:reply, [donor, gift, _, ..]) => @replies.push(Reply {
      donor,
      gift: unless_blank(gift),
      choice: choice_in(cells[2..]),
      is_final: account is :final,
    })
    (:refunded, [gift, amount]) =>
      @refunds_paid.push(RefundPaid { gift, amount: amount_in(amount), account })
    (:transferred, [gift, amount, to]) =>
      @transfers_made.push(TransferMade { gift, amount: amount_in(amount), to, account })
    (:closed, [day]) => {
      if @books.closed is some(first) {
        fail BadRow { message: "the books have been closed already, on {first}" }
      }

      @books.closed = date_in(day)
    }
    (:finished, [day]) => {
      if @books.finished is some(first) {
        fail BadRow { message: "the appeal has been finished already, on {first}" }
      }

      @books.finished = date_in(day)
    }
    else => fail wrong_layout(kind)
  }
}

fn wrong_layout(kind: EntryKind) -> BadRow { BadRow { message: "expected {layout(kind)}" } }

fn unless_blank(cell: Str) -> Text? {
  if cell == "" { none } else { cell }
}

fn plan_in(cell: Str) -> Plan {
  match cell.lower_ascii() {
    "canceled" | "cancelled" => :canceled
    "fund" => :other_fund
    else => if cell[0].is_letter() {
      fail wrong_layout(:purpose)
    } else {
      :going_ahead(amount_in(cell))
    }
  }
}

fn clause_in(cells: [Str]) -> Clause {
  match (cells[0].lower_ascii(), cells[1..]) {
    ("ask", []) => :ask_donor
    ("refund", []) => :refund
    ("transfer", [to]) => :transfer(to)
    else => fail wrong_layout(:wording)
  }
}

fn choice_in(cells: [Str]) -> Choice {
  match (cells[0].lower_ascii(), cells[1..]) {
    ("refund", []) => :refund
    ("transfer", [to]) => :transfer(to)
    ("split", [to, up_to]) => :split(to, amount_in(up_to))
    ("topup", [to]) => :top_up(to)
    else => fail wrong_layout(:reply)
  }
}

// Three places are refused even if the last is 0, since to many people 1.200 is twelve hundred.
fn amount_in(cell: Str) -> Money {
  (whole, places) = cell.cut('.')
  cents = places else ""
  is_plain = cents.size <= 2 and (whole + cents).bytes.all(byte => byte.is_digit())
  if is_plain and Cents.read(cell) is some(amount) { return amount }
  fail BadRow { message: "\"{cell}\" isn't an amount such as 1200 or 1200.50" }
}

fn date_in(cell: Str) -> time.Date {
  time.Date.read(cell) else fail BadRow { message: "\"{cell}\" isn't a date such as 2026-03-31" }
}
