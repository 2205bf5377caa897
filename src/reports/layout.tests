// What any report shows.
import ./sheets { kitchen_before_transfer, kitchen_sheet, report_for }

test "an empty sheet has nothing to list" {
  expect report_for("")
    == "Gifts: none\n\nRefunds: none\n\nTransfers: none\n\n"
      + "Waiting for a decision: none\n\nPledges: none\n\nPurposes: none\n"
}

test "the report says why each amount waits" {
  output =
    report_for(kitchen_before_transfer() + "reply,Cy,G4,transfer,kitchen\nreply,Cy,G3,refund\n")
  expect output.contains("450.00  the donor's replies disagree")
  expect output.contains("150.00  the donor chose kitchen, which is canceled")
}

test "a name can't send commands to the terminal" {
  expect not report_for(kitchen_sheet.utf8_lossy().replace("Ann", "\u{1b}[2J")).has('\u{1b}')
}
