import ./appeals { Drawn }
import ./samples { closed_parish }

const kitchen: [u8] = embed "../examples/kitchen.csv"

fn refusal(text: Str) -> Text {
  _ = parse(text) catch e { return "{e.line}: {e.message}" }
  "none"
}

test "the example is read as the sample books, with its replies and records" {
  sheet = parse(kitchen.utf8_lossy())
  expect sheet.books == closed_parish()
  expect sheet.replies == [
    Reply { donor: "Bo", choice: :refund },
    Reply { donor: "Cy", choice: :split("ramp", 400), gift: "G3" },
  ]
  expect sheet.refunds_paid == [RefundPaid { gift: "G2", amount: 750 }]
  expect sheet.transfers_made == [TransferMade { gift: "G3", amount: 400, to: "ramp" }]
}

test "what a spreadsheet or a typist adds is accepted" {
  sheet = parse(
    "\u{feff}Gift, G1 , \"Lee, Ann\" ,12.5,card,2026-03-31,,\r\n,,,\r\n# It said \"help\".\r\n"
      + "Bill,roof,7,2026-04-01\r\nReply,Bo,,Transfer,roof\r\nPurpose,hall,Cancelled"
  )
  received = time.Date.of(2026, 3, 31)
  expect sheet.books.gifts
    == [Gift { id: "G1", donor: "Lee, Ann", amount: 12.50, wording: "card", received }]
  expect sheet.books.bills == [Bill { purpose: "roof", amount: 7, paid: time.Date.of(2026, 4, 1) }]
  expect sheet.books.purposes == [Purpose { name: "hall", plan: :canceled }]
  expect sheet.replies == [Reply { donor: "Bo", choice: :transfer("roof") }]
}

test "an amount that could be misread is refused" {
  amount = each("-5", "1.200", "1.005", "1e3", "1,200", "$5", ".", "92233720368547758.08")
  expect refusal("bill,roof,\"{amount}\"")
    == "1: \"{amount}\" isn't an amount such as 1200 or 1200.50"
}

test "a comma in an amount can't shift the cells unnoticed" {
  expect refusal("bill,roof,4,500") == `1: "500" isn't a date such as 2026-03-31`
  expect refusal("gift,G1,Ann,1,000,card") == `1: "card" isn't a date such as 2026-03-31`
  expect refusal("pledge,Ed,5,000,card") == `1: "card" isn't a date such as 2026-03-31`
}

test "a row with the wrong cells is shown its layout" {
  (kind, cells): (EntryKind, Str) = each(
    (:purpose, "roof,9,000"),
    (:purpose, "roof,paused"),
    (:purpose, ",5"),
    (:wording, "card,roof"),
    (:wording, "card,roof,transfer"),
    (:gift, ",Ann,5,card"),
    (:gift, "G1,Ann,5,card,2026-03-31,x"),
    (:bill, "roof"),
    (:pledge, "Ed,5"),
    (:pledge, "Ed,5,000,card,2026-03-31"),
    (:reply, "Bo,refund"),
    (:reply, "Bo,,refund,5"),
    (:reply, "Bo,G1,topup"),
    (:reply, "Bo,G1,topup,roof,5"),
    (:refunded, "G1"),
    (:transferred, "G1,400"),
    (:transferred, "G1,1,400,ramp"),
    (:closed, ""),
    (:closed, "2026-06-30,2026-07-31"),
    (:finished, ""),
    (:finished, "2027-03-31,2027-04-30"),
  )
  expect refusal("\n{kind.name},{cells}") == "2: expected {layout(kind)}"
}

test "no row is silently skipped" {
  expect refusal(each("gifts,G1,Ann,5,card", ",gift,G1,Ann,5,card"))
    == "1: a row has to begin with # or one of: purpose, wording, gift, bill, pledge, reply, "
      + "refunded, transferred, closed, finished, final"
  expect parse("# so,\"far\nbill,roof,5\n# good\"").books.bills
    == [Bill { purpose: "roof", amount: 5 }]
  expect refusal("gift,G1,\"Ann\nbill,roof,5\nLee\",5,card") == "1: a quote isn't closed"
  expect refusal("\nbill,\"roof,5") == "2: a quote isn't closed"
}

test "the books are closed once, on a real day" {
  expect parse("bill,roof,5\nClosed,2026-06-30").books.closed == time.Date.of(2026, 6, 30)
  expect refusal("closed,2026-06-31") == `1: "2026-06-31" isn't a date such as 2026-03-31`
  expect refusal("closed,2026-06-30\n\nclosed,{each("2026-06-30", "2026-07-31")}")
    == "3: the books have been closed already, on 2026-06-30"
}

test "the appeal is finished once, on a real day" {
  expect parse("Finished,2027-03-31\nbill,roof,5").books.finished == time.Date.of(2027, 3, 31)
  expect refusal("finished,2027-02-29") == `1: "2027-02-29" isn't a date such as 2026-03-31`
  expect refusal("finished,2027-03-31\n\nfinished,{each("2027-03-31", "2027-04-30")}")
    == "3: the appeal has been finished already, on 2027-03-31"
}

test "a reply or a record may be final" {
  sheet = parse("Final,Reply,Ann,,refund\nfinal,refunded,G1,150,,\nfinal,transferred,G2,5,roof")
  expect sheet.replies == [Reply { donor: "Ann", choice: :refund, is_final: true }]
  expect sheet.refunds_paid == [RefundPaid { gift: "G1", amount: 150, account: :final }]
  expect sheet.transfers_made
    == [TransferMade { gift: "G2", amount: 5, to: "roof", account: :final }]
  expect refusal("final,refunded,G1") == "1: expected refunded,GIFT,AMOUNT"
}

test "no other row may be final" {
  rest = each("", ",bill,roof,5", ",finished,2027-03-31", ",final,refunded,G1,5", ",,refunded,G1,5")
  expect refusal("final{rest}") == "1: only a reply, refunded or transferred row may follow final"
}

test "a comment may quote a donor" {
  comment = each(
    `# Bo wrote, "keep it".`,
    `"# Bo wrote, ""keep it"".",,`,
    "# Bo wrote, \"keep it\n# for the roof\"",
  )
  expect parse("{comment}\nbill,roof,5").books.bills == [Bill { purpose: "roof", amount: 5 }]
}

test "a comment can't hide the rows after a lone CR" {
  expect refusal(each("# so,\"far\rbill,roof,5\r# good\"", "# so far\rbill,roof,5"))
    == "1: a CR isn't followed by an LF"
}

test "a mistake is traced to its line" {
  mistake = Mistake { kind: :bill, position: 1, problem: :unknown_purpose("x") }
  expect parse("bill,roof,5\n\npurpose,roof,9\nbill,x,5").locate(mistake)
    == BadLine { line: 4, message: `there's no purpose named "x"` }
}

fn date_cell(date: time.Date?) -> Text {
  if date is some(day) { "{day}" } else { "" }
}

fn written(books: Books, replies: [Reply]) -> Text {
  var rows = List<Text>()
  for purpose in books.purposes {
    plan = match purpose.plan {
      :going_ahead(cost) => cost.text()
      :canceled => "canceled"
      :other_fund => "fund"
    }

    rows.push("purpose,{purpose.name},{plan}")
  }

  for wording in books.wordings {
    clause: Text = match wording.if_unused {
      :ask_donor => "ask"
      :refund => "refund"
      :transfer(to) => "transfer,{to}"
    }

    rows.push("wording,{wording.name},{wording.purposes.join(";")},{clause}")
  }

  for gift in books.gifts {
    donor = gift.donor else ""
    rows.push("gift,{gift.id},{donor},{gift.amount},{gift.wording},{date_cell(gift.received)}")
  }

  for bill in books.bills {
    rows.push("bill,{bill.purpose},{bill.amount},{date_cell(bill.paid)}")
  }

  for each in books.pledges {
    rows.push("pledge,{each.donor},{each.amount},{each.wording},{date_cell(each.made)}")
  }

  for reply in replies {
    choice: Text = match reply.choice {
      :refund => "refund"
      :transfer(to) => "transfer,{to}"
      :split(to, up_to) => "split,{to},{up_to}"
      :top_up(to) => "topup,{to}"
    }

    rows.push("reply,{reply.donor},{reply.gift else ""},{choice}")
  }

  rows.join("\n")
}

test "an appeal reads back as it was written" (drawn: Drawn) {
  sheet = parse(written(drawn.open_books(), drawn.early_replies()))
  expect sheet.books == drawn.open_books()
  expect sheet.replies == drawn.early_replies()
}

table Piece | text: Str {
  word      | "roof"
  space     | " "
  comma     | ","
  quote     | "\""
  hash      | "#"
  entry     | "bill,roof,5"
}

test "no comment changes what's read, whatever it says" (drawn: Drawn, comments: [List<Piece>; 3]) {
  var rows = written(drawn.open_books(), drawn.early_replies()).lines().map(row => Text(row))
  for at, pieces in comments {
    rows.insert(at * 5, "#" + pieces.map(piece => piece.text).join(""))
  }

  sheet = parse(rows.join(each("\n", "\r\n")))
  expect sheet.books == drawn.open_books()
  expect sheet.replies == drawn.early_replies()
}
