import ./appeals { Drawn }
import ./books { Reply }
import ./funding
import ./samples { closed_parish, finished_parish }
import ./settlement { settle }
import ./usage

fn made(gift: Str, amount: Money, to: Str) -> TransferMade { TransferMade { gift, amount, to } }

// Where the mistake is, and what it says, once Cy has let 400 of G3 go to the ramp.
fn found(records: [TransferMade]) -> Text {
  settled =
    settle(closed_parish(), [Reply { donor: "Cy", choice: :split("ramp", 400), gift: "G3" }])
  _ = list(settled, records) catch e {
    return "{e.kind.name} {e.position}: {e.problem.message().cut_text(". ").0}"
  }

  "nothing"
}

test "a transfer is made once, from a real gift" {
  record = made("G3", 400, "ramp")
  expect found([made("G6", 300, "general"), record]) == "nothing"
  expect found([made("G9", 400, "ramp")]) == `transferred 0: there's no gift "G9"`
  expect found([record, record])
    == "transferred 1: this gift's transfer of 400.00 to ramp has been entered already"
}

test "a record has to have its transfer's exact amount and purpose" {
  (amount, to): (Money, Str) = each((399.99, "ramp"), (400.01, "ramp"), (400, "roof"), (400, "x"))
  expect found([made("G3", amount, to)])
    == "transferred 0: this gift's transfer is now 400.00 to ramp"
}

test "a record permits nothing" {
  (gift, amount): (Str, Money) = each(("G4", 150), ("G4", 0), ("G5", 1200), ("G8", 100))
  expect found([made(gift, amount, "ramp")]) == "transferred 0: this gift now has no transfer"
}

// The treasurer's records, if they've made some of the transfers that were listed.
fn records_of(settled: Settlement, is_made: [Bool]) -> List<TransferMade> {
  var records = List<TransferMade>()
  for at, outcome in settled.gifts {
    if is_made[at] and outcome.fate.transfer is some(transfer) {
      records.push(TransferMade { gift: outcome.gift.id, amount: transfer.amount, to: transfer.to })
    }
  }

  records
}

fn is_accepted(settled: Settlement, records: [TransferMade]) -> Bool {
  _ = list(settled, records) catch _ { return false }
  true
}

test "any change to the entries is refused exactly if it alters a transfer that was made" (
  drawn: Drawn,
  other: Drawn,
  is_made: [Bool; 5],
) {
  changed = each(
    drawn,
    Drawn { ..drawn, replies: other.replies },
    Drawn { ..drawn, to_finish: other.to_finish },
    Drawn { ..drawn, bills: other.bills },
    Drawn { ..drawn, wordings: other.wordings },
    Drawn { ..drawn, gifts: other.gifts },
  )
  records = records_of(drawn.settled_open(), is_made)
  listed_now = records_of(changed.settled_open(), [true; 5])
  expect is_accepted(changed.settled_open(), records)
    == records.all(record => listed_now.has(record))
}

test "whatever is replied later, money that was moved stays moved and keeps the pledges down" (
  drawn: Drawn,
  other: Drawn,
  is_made: [Bool; 5],
) {
  before = drawn.settled_open()
  after = Drawn { ..drawn, replies: other.replies }.settled_open()
  if not is_accepted(after, records_of(before, is_made)) { return }

  var moved = List<Transfer>()
  for at, outcome in after.gifts {
    transfer = before.gifts[at].fate.transfer else continue
    if not is_made[at] { continue }
    moved.push(transfer)
    expect outcome.spent + outcome.returned() + outcome.held() + transfer.amount
      == outcome.gift.amount
  }

  // This is what those who pledged can be told, on the strength of the transfers that were made.
  told = funding.work_out(drawn.open_books(), usage.work_out(drawn.open_books()), moved)
  for at, each in after.purposes {
    expect each.transferred_in >= told.purposes[at].transferred_in
  }

  expect after.pledges.sum(each => each.due) <= told.pledges.sum(each => each.due)

  // A further transfer can move an odd cent from one pledge to another.
  for at, each in after.pledges { expect each.due <= told.pledges[at].due + 0.01 }
}

fn made_finally(gift: Str, amount: Money, to: Str) -> TransferMade {
  TransferMade { gift, amount, to, account: :final }
}

// Ann lets what's left of her gifts go to the general fund.
fn finished() -> Settlement {
  reply = Reply { donor: "Ann", choice: :transfer("general") }
  settle(finished_parish(), [reply, Reply { ..reply, gift: "G8" }])
}

test "a final transfer is listed after the first ones, with its own record" {
  listed = list(finished(), [made_finally("G1", 750, "general")])
  expect listed.map(each => (each.gift.id, each.account, each.transfer.amount, each.is_made))
    == [("G6", :first, 300, false), ("G1", :final, 750, true), ("G8", :final, 50, false)]
}

test "a record is checked against its own account" {
  record = each(
    made("G1", 750, "general"),
    made_finally("G6", 300, "general"),
    made_finally("G1", 750.01, "general"),
    made_finally("G1", 750, "roof"),
    made_finally("G8", 50, "general"),
    made_finally("G9", 50, "general"),
  )
  expect list(finished(), [made_finally("G8", 50, "general"), record]) fails Mistake {
    kind: :transferred,
    position: 1,
    ..,
  }
}

test "no final transfer is recorded before the appeal is finished" {
  expect found([made_finally("G3", 400, "ramp")])
    == "transferred 0: the appeal isn't finished, so there's no final account yet"
}
