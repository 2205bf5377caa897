import ./samples { closed_parish, finished_parish, parish }

// Where the mistake is, and what it says, once the sample books have been changed.
fn found_after(change: fn(edit Books)) -> Text {
  var books = parish()
  change(edit books)
  found(books, [])
}

fn found_in(take reply: Reply) -> Text { found(parish(), [reply]) }

fn found(books: Books, replies: [Reply]) -> Text {
  check(books, replies) catch e { return "{e.kind.name} {e.position}: {e.problem.message()}" }
  "nothing"
}

test "sound books pass, and so do empty ones" {
  expect found(parish(), []) == "nothing"
  expect found(Books { purposes: [], wordings: [], gifts: [] }, []) == "nothing"
}

test "a name can't be used twice" {
  expect found_after(books => books.purposes[1].name = "roof")
    == `purpose 1: "roof" has been entered already`
  expect found_after(books => books.wordings[3].name = "leaflet")
    == `wording 3: "leaflet" has been entered already`
  expect found_after(books => books.gifts[2].id = "G1") == `gift 2: "G1" has been entered already`
}

test "every name has to refer to something" {
  expect found_after(books => books.wordings[0].purposes.push("spire"))
    == `wording 0: there's no purpose named "spire"`
  expect found_after(books => books.wordings[1].if_unused = :transfer("spire"))
    == `wording 1: there's no purpose named "spire"`
  expect found_after(books => books.wordings[1].purposes.clear())
    == "wording 1: a wording has to name a purpose"
  expect found_after(books => books.bills[1].purpose = "Kitchen")
    == `bill 1: there's no purpose named "Kitchen"`
  expect found_after(books => books.gifts[4].wording = "x")
    == `gift 4: there's no wording named "x"`
  expect found_after(books => books.pledges[0].wording = "x")
    == `pledge 0: there's no wording named "x"`
}

test "another fund has no bills or gifts here" {
  message = `"general" is outside the appeal, and can only receive transfers`
  expect found_after(books => books.bills[0].purpose = "general") == "bill 0: {message}"
  expect found_after(books => books.wordings[0].purposes.push("general")) == "wording 0: {message}"
}

test "a cost includes the bills so far" {
  expect found_after(books => books.purposes[0].plan = :going_ahead(4500)) == "nothing"
  expect found_after(books => books.purposes[0].plan = :going_ahead(4499.99))
    == "purpose 0: the whole cost can't be less than the bills so far, 4500.00"
}

test "amounts that can't be added up are refused" {
  expect found_after(books => books.bills[1].amount = money.from_cents(Int.max_value()))
    == "bill 1: the amounts add up to more than 92233720368547758.07"
}

test "a reply has to be about the donor's own gift, and a real purpose" {
  expect found_in(Reply { donor: "Ed", choice: :refund }) == `reply 0: there's no gift from "Ed"`
  expect found_in(Reply { donor: "Bo", choice: :refund, gift: "G1" })
    == `reply 0: this donor has no gift "G1"`
  expect found_in(Reply { donor: "Bo", choice: each(:transfer("spire"), :split("spire", 5)) })
    == `reply 0: there's no purpose named "spire"`
}

test "a split has to be about just one gift" {
  expect found_in(Reply { donor: "Bo", choice: :split("roof", 5) }) == "nothing"
  expect found_in(Reply { donor: "Cy", choice: :split("roof", 5), gift: "G4" }) == "nothing"
  expect found_in(Reply { donor: "Cy", choice: :split("roof", 5) })
    == "reply 0: this donor has several gifts, so a split has to name one"
}

fn found_when_closed(change: fn(edit Books)) -> Text {
  var books = closed_parish()
  change(edit books)
  found(books, [])
}

test "in closed books, every gift and bill needs a date" {
  message = "the books are closed, so every gift and bill needs a date"
  expect found(closed_parish(), []) == "nothing"
  expect found_when_closed(books => books.gifts[3].received = none) == "gift 3: {message}"
  expect found_when_closed(books => books.bills[2].paid = none) == "bill 2: {message}"
}

test "later entries are checked like any others" {
  expect found_when_closed(books => books.gifts[7].id = "G1")
    == `gift 7: "G1" has been entered already`
  expect found_when_closed(books => books.gifts[7].wording = "x")
    == `gift 7: there's no wording named "x"`
  expect found_when_closed(books => books.bills[2].purpose = "x")
    == `bill 2: there's no purpose named "x"`
  expect found_when_closed(books => books.bills[2].purpose = "general")
    == `bill 2: "general" is outside the appeal, and can only receive transfers`
  expect found_when_closed(books => books.bills[2].amount = money.from_cents(Int.max_value()))
    == "bill 2: the amounts add up to more than 92233720368547758.07"
}

test "only a later bill may take a purpose past its cost" {
  expect found_when_closed(books => books.bills[2].amount = 20000) == "nothing"
  expect found_when_closed(books => books.bills[0].amount = 9000.01)
    == "purpose 0: the whole cost can't be less than the bills so far, 9000.01"
}

test "a later gift doesn't spoil its donor's split" {
  split = Reply { donor: "Ann", choice: :split("roof", 5) }
  var books = closed_parish()
  expect found(books, [split]) == "nothing"

  books.gifts[7].received = books.closed
  expect found(books, [split])
    == "reply 0: this donor has several gifts, so a split has to name one"
}

test "a split has to name one of its donor's gifts, if they're all later ones" {
  split = Reply { donor: "Ann", choice: :split("roof", 5) }
  var books = closed_parish()
  books.gifts[0].received = books.gifts[7].received
  expect found(books, [Reply { ..split, gift: "G8" }]) == "nothing"
  expect found(books, [split])
    == "reply 0: this donor has only given since the books were closed, so a split has to name the "
      + "gift"
}

test "an appeal can't finish in open books, or before its closing day" {
  expect found_after(books => books.finished = time.Date.of(2027, 3, 31))
    == "finished 0: the books have to be closed before the appeal is finished"
  expect found_when_closed(books => books.finished = time.Date.of(2026, 6, 29))
    == "finished 0: the appeal can't finish before the closing day, 2026-06-30"
}

test "an appeal may finish on its closing day" {
  closed = closed_parish().closed
  expect found(Books { ..closed_parish().at_closing(), closed, finished: closed }, []) == "nothing"
}

test "a gift or bill may be dated on the last day, but not after it" {
  message = "this is dated after the appeal was finished, on"
  expect found_when_closed(books => books.finished = time.Date.of(2026, 9, 1)) == "nothing"
  expect found_when_closed(books => books.finished = time.Date.of(2026, 8, 31))
    == "bill 2: {message} 2026-08-31"
  expect found_when_closed(books => books.finished = time.Date.of(2026, 8, 1))
    == "gift 7: {message} 2026-08-01"
}

test "a pledge may be dated on the last day, but not after it" {
  var books = finished_parish()
  books.pledges[1].made = books.finished
  expect found(books, []) == "nothing"

  books.pledges[1].made = time.Date.of(2027, 4, 1)
  expect found(books, []) == "pledge 1: this is dated after the appeal was finished, on 2027-03-31"
}

test "a final reply needs a finished appeal, and is checked like any other" {
  reply = Reply { donor: "Bo", choice: :refund, is_final: true }
  expect found(finished_parish(), [reply]) == "nothing"
  expect found(each(parish(), closed_parish()), [reply])
    == "reply 0: the appeal isn't finished, so there's no final account yet"
  expect found(finished_parish(), [Reply { ..reply, gift: "G1" }])
    == `reply 0: this donor has no gift "G1"`
}

test "a final split has to name its gift, even if the donor has only one" {
  split = Reply { donor: "Bo", choice: :split("roof", 5), is_final: true }
  expect found(finished_parish(), [split]) == "reply 0: a final split has to name its gift"
  expect found(finished_parish(), [Reply { ..split, gift: "G2" }]) == "nothing"
}

test "a top-up has to name its gift, and a purpose that isn't a fund" {
  top_up = Reply { donor: "Bo", choice: :top_up(each("roof", "kitchen")), gift: "G2" }
  expect found_in(top_up) == "nothing"
  expect found_in(Reply { ..top_up, gift: none }) == "reply 0: a top-up has to name its gift"
  expect found_in(Reply { ..top_up, choice: :top_up("general") })
    == `reply 0: "general" is a fund, so it has no shortfall to top up`
  expect found_in(Reply { ..top_up, choice: :top_up("spire") })
    == `reply 0: there's no purpose named "spire"`
}
