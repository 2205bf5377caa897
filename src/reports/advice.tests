// What the treasurer is told when a record is refused.
import ../sheet { BadLine }
import ./sheets { one_unused_gift, report_for, short_roof, with_final_replies }

test "a refund that's recorded twice is refused" {
  rows = """
    reply,Ann,,refund
    refunded,G1,500
    refunded,G1,500

    """
  expect report_for(short_roof + rows) fails BadLine {
    line: 11,
    message: `"G1" has been entered already`,
  }
}

test "a refund's mistake doesn't advise paying money that has been moved" {
  rows = "reply,Cy,,refund\nrefunded,G1,50\ntransferred,G1,400,general\n"
  expect report_for(one_unused_gift + rows) fails BadLine { line: 7, .. }
}

test "a repeated transfer is named before a refund's mistake" {
  rows = """
    reply,Ann,,transfer,roof
    refunded,G2,10
    transferred,G1,500,roof
    transferred,G1,200,roof

    """
  expect report_for(short_roof + rows) fails BadLine {
    line: 12,
    message: "this gift's transfer of 500.00 to roof has been entered already",
  }
}

test "a paid top-up that its donor's next reply changes can be replaced with a split" {
  rows = """
    gift,G4,Ann,100,card,2026-03-01
    reply,Ann,G1,topup,roof
    transferred,G1,300,roof
    refunded,G1,200
    reply,Ann,G4,transfer,roof

    """
  expect report_for(short_roof + rows) fails BadLine {
    line: 11,
    message: "this gift's transfer is now 200.00 to roof. A transfer that has been made is final, "
      + "so put back the entries that it was made on, or correct this row if it's wrong. You can "
      + "also replace a paid top-up with a split of the amount that was moved",
  }

  expect report_for(short_roof + rows.replace("topup,roof", "split,roof,300"))
    .contains("G1    Ann    300.00  roof  made")
}

test "a paid final top-up that has changed is told to enter the split as a final reply" {
  rows = """
    gift,G4,Ann,400,card,2026-08-01
    bill,roof,1000,2026-09-01
    finished,2026-12-31
    final,reply,Ann,G4,topup,roof
    final,refunded,G4,100
    reply,Ann,G1,split,roof,120

    """
  expect report_for(short_roof + rows) fails BadLine {
    line: 13,
    message: "this gift's refund now comes to 220.00. Put back the entries that it was paid on, or "
      + "settle the difference with the donor and correct this amount. You can also replace a paid "
      + "top-up with a split of the amount that was moved. Enter that as a final reply, and keep "
      + "any ordinary one",
  }
}

test "a final refund that's recorded as an ordinary one is told to begin with final" {
  rows = """
    bill,roof,600,2026-08-01
    finished,2026-12-31
    reply,Cy,,refund
    refunded,G3,100

    """
  expect report_for(short_roof + rows) fails BadLine {
    line: 12,
    message: "this matches the gift's final refund. To record that, begin the row with final",
  }

  expect report_for(short_roof + rows.replace("refunded", "final,refunded"))
    .contains("G3    Cy     100.00  paid")
}

test "a final transfer that's recorded as an ordinary one is told to begin with final" {
  rows = """
    bill,roof,600,2026-09-01
    finished,2026-12-31
    reply,Cy,,transfer,roof
    transferred,G3,100,roof

    """
  expect report_for(short_roof + rows) fails BadLine {
    line: 12,
    message: "this matches the gift's final transfer. To record that, begin the row with final",
  }
}

test "a final transfer gets that advice, even if the first account's has been recorded" {
  expect report_for(with_final_replies + "transferred,G4,20,general\n") fails BadLine {
    line: 21,
    message: "this matches the gift's final transfer. To record that, begin the row with final",
  }
}
