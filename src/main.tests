// These tests run the real main on a simulated machine.
import server/scenarios { CommandResult, run_command }

const kitchen_sheet: [u8] = embed "../examples/kitchen.csv"
const kitchen_report: [u8] = embed "../examples/kitchen.txt"

// The example before Cy's transfer was made, so that it can still be changed.
fn kitchen_before_transfer() -> Text {
  kitchen_sheet.utf8_lossy().replace("transferred,G3,400,ramp", "")
}

fn report_for(text: Str) -> Text { report_on(sheet.parse(text)) }

fn with_tool(scene: fn()) { scenarios.run(main, autostart: false, scene) }

fn refused(exit_code: u8, message: Str) -> CommandResult {
  CommandResult { exit_code, stderr: "reclaim: {message}\n" }
}

test "the example is settled, from a file or from standard input" with scenarios {
  with_tool(() => {
    expected = CommandResult { stdout: kitchen_report.utf8_lossy() }
    scenarios.write_file("kitchen.csv", kitchen_sheet)
    expect run_command("kitchen.csv") == expected
    expect run_command("", input: kitchen_sheet.utf8_lossy()) == expected
  })
}

test "a mistake is reported with its line, and nothing is settled" with scenarios {
  with_tool(() => {
    sheet = kitchen_before_transfer()
    expect run_command("", input: sheet + "bill,roof\n")
      == refused(1, "line 35: expected bill,PURPOSE,AMOUNT[,DATE]")
    expect run_command("", input: sheet + "reply,Cyd,,refund\n")
      == refused(1, `line 35: there's no gift from "Cyd"`)
    expect run_command("", input: sheet + "bill,kitchen,1000,2026-06-30\n") == refused(
      1,
      "line 30: this gift's refund now comes to 500.00. Put back the entries that it was paid on, "
        + "or settle the difference with the donor and correct this amount",
    )
  })
}

test "a sheet that can't be read" with scenarios {
  with_tool(() => {
    expect run_command("x") == refused(2, `"x": no such file or folder`)
    scenarios.write_file("latin.csv", [u8(0xe9)])
    expect run_command("latin.csv")
      == refused(2, `the sheet isn't UTF-8, so save it as "CSV UTF-8"`)
  })
}

test "the report says why each amount waits" {
  output =
    report_for(kitchen_before_transfer() + "reply,Cy,G4,transfer,kitchen\nreply,Cy,G3,refund\n")
  expect output.contains("450.00  the donor's replies disagree")
  expect output.contains("150.00  the donor chose kitchen, which is canceled")
}

test "an empty sheet has nothing to list" {
  expect report_for("")
    == "Gifts: none\n\nRefunds: none\n\nTransfers: none\n\n"
      + "Waiting for a decision: none\n\nPledges: none\n\nPurposes: none\n"
}

test "a name can't send commands to the terminal" {
  expect not report_for(kitchen_sheet.utf8_lossy().replace("Ann", "\u{1b}[2J")).has('\u{1b}')
}

test "a late replier keeps their refund when a planned bill is entered" {
  sheet = """
    purpose,roof,1000
    purpose,kitchen,canceled
    purpose,organ,canceled
    wording,leaflet,roof;kitchen,ask
    wording,card,kitchen,ask
    wording,pipes,organ,ask
    gift,G1,Ann,1000,leaflet,2026-03-01
    gift,G2,Cy,1000,card,2026-03-01
    gift,G3,Bo,200,pipes,2026-03-01
    bill,kitchen,1000,2026-04-01
    closed,2026-06-30
    reply,Bo,,refund
    refunded,G3,200
    bill,roof,1000,2026-09-01
    reply,Cy,,refund

    """
  expect report_for(sheet) == """
    Gifts
    Gift   Donor    Amount     Spent  Returned  Transferred    Held
    G1     Ann    1,000.00    500.00      0.00         0.00  500.00
    G2     Cy     1,000.00    500.00    500.00         0.00    0.00
    G3     Bo       200.00      0.00    200.00         0.00    0.00
    Total         2,200.00  1,000.00    700.00         0.00  500.00

    Refunds
    Gift  Donor  Amount  Status
    G2    Cy     500.00  to pay
    G3    Bo     200.00  paid

    Transfers: none

    Waiting for a decision: none

    Pledges: none

    Purposes
    Purpose      Cost     Bills  Paid by gifts  Transfers in  Shortfall  Surplus
    roof     1,000.00      0.00           0.00          0.00     500.00     0.00
    kitchen  canceled  1,000.00       1,000.00          0.00       0.00     0.00
    organ    canceled      0.00           0.00          0.00       0.00     0.00

    Bills after closing
    Purpose  Date          Amount
    roof     2026-09-01  1,000.00

    """
}

test "the closing day counts, and later bills are listed even if they pass the cost" {
  sheet = """
    closed,2026-06-30
    purpose,roof,800
    purpose,kitchen,canceled
    wording,slate,roof,refund
    wording,card,kitchen,refund
    bill,roof,1250.50,2026-11-02
    gift,G1,Ann,600,slate,2026-03-01
    gift,G2,Bo,400,slate,2026-06-30
    gift,G3,Cy,300,card,2026-03-01
    bill,roof,500,2026-06-30
    bill,kitchen,90,2026-07-01

    """
  expect report_for(sheet) == """
    Gifts
    Gift   Donor    Amount   Spent  Returned  Transferred    Held
    G1     Ann      600.00  300.00    120.00         0.00  180.00
    G2     Bo       400.00  200.00     80.00         0.00  120.00
    G3     Cy       300.00    0.00    300.00         0.00    0.00
    Total         1,300.00  500.00    500.00         0.00  300.00

    Refunds
    Gift  Donor  Amount  Status
    G1    Ann    120.00  to pay
    G2    Bo      80.00  to pay
    G3    Cy     300.00  to pay

    Transfers: none

    Waiting for a decision: none

    Pledges: none

    Purposes
    Purpose      Cost   Bills  Paid by gifts  Transfers in  Shortfall  Surplus
    roof       800.00  500.00         500.00          0.00       0.00     0.00
    kitchen  canceled    0.00           0.00          0.00       0.00     0.00

    Bills after closing
    Purpose  Date          Amount
    roof     2026-11-02  1,250.50
    kitchen  2026-07-01     90.00

    """
}

test "a later gift waits, whatever its wording or donor says" {
  sheet = """
    purpose,roof,1000
    purpose,kitchen,canceled
    purpose,general,fund
    wording,slate,roof,ask
    wording,grant,kitchen,refund
    wording,supper,kitchen,transfer,general
    gift,G1,Ann,50,grant,2026-07-01
    gift,G2,Ann,300,grant,2026-03-01
    gift,G3,Bo,400,slate,2026-03-01
    gift,G4,,80,supper,2026-08-01
    gift,G5,Di,250,slate,2026-08-01
    bill,kitchen,100,2026-04-01
    pledge,Ed,700,slate
    reply,Ann,,refund
    reply,Di,,transfer,general
    closed,2026-06-30

    """
  expect report_for(sheet) == """
    Gifts
    Gift   Donor          Amount   Spent  Returned  Transferred    Held
    G1     Ann             50.00    0.00      0.00         0.00   50.00
    G2     Ann            300.00  100.00    200.00         0.00    0.00
    G3     Bo             400.00    0.00      0.00         0.00  400.00
    G4     (anonymous)     80.00    0.00      0.00         0.00   80.00
    G5     Di             250.00    0.00      0.00         0.00  250.00
    Total               1,080.00  100.00    200.00         0.00  780.00

    Refunds
    Gift  Donor  Amount  Status
    G2    Ann    200.00  to pay

    Transfers: none

    Waiting for a decision
    Gift  Donor        Amount  Why
    G1    Ann           50.00  it came after the books were closed
    G4    (anonymous)   80.00  it came after the books were closed
    G5    Di           250.00  it came after the books were closed

    Pledges
    Donor  Wording  Pledged  Released  Paid  Still due
    Ed     slate     700.00    100.00  0.00     600.00

    Purposes
    Purpose        Cost   Bills  Paid by gifts  Transfers in  Shortfall  Surplus
    roof       1,000.00    0.00           0.00          0.00       0.00     0.00
    kitchen    canceled  100.00         100.00          0.00       0.00     0.00
    general  other fund    0.00           0.00          0.00       0.00     0.00

    Bills after closing: none

    """
}

test "a missing date and a second closing day are reported with their lines" with scenarios {
  with_tool(() => {
    sheet = "purpose,roof,1000\nwording,slate,roof,ask\ngift,G1,Ann,1200,slate,2026-03-01\n"
    expect run_command("", input: sheet + "bill,roof,400\nclosed,2026-06-30\n")
      == refused(1, "line 4: the books are closed, so every gift and bill needs a date")
    expect run_command("", input: sheet + "closed,2026-06-30\nclosed,2026-06-30\n")
      == refused(1, "line 5: the books have been closed already, on 2026-06-30")
  })
}

test "a reply that would undo a recorded transfer is refused" with scenarios {
  (reply, now) = each(
    ("refund", "this gift now has no transfer"),
    ("split,general,400", "this gift's transfer is now 400.00 to general"),
  )
  sheet = """
    purpose,ramp,1500
    purpose,kitchen,canceled
    purpose,general,fund
    wording,rail,ramp,ask
    wording,card,kitchen,ask
    wording,supper,kitchen,transfer,general
    gift,G1,Cy,600,card,2026-03-01
    gift,G2,Di,400,supper,2026-03-01
    bill,kitchen,250,2026-04-01
    pledge,Ed,1500,rail
    reply,Cy,G1,{reply}
    transferred,G1,400,ramp
    closed,2026-06-30

    """
  with_tool(() => {
    expect run_command("", input: sheet) == refused(
      1,
      "line 12: {now}. A transfer that has been made is final, so put back the entries that it "
        + "was made on, or correct this row if it's wrong",
    )
  })
}

test "a refund's mistake doesn't advise paying money that has been moved" {
  sheet = "purpose,kitchen,canceled\npurpose,general,fund\nwording,card,kitchen,ask\n"
    + "gift,G1,Cy,450,card\nreply,Cy,,refund\nrefunded,G1,50\ntransferred,G1,400,general\n"
  expect report_for(sheet) fails BadLine { line: 7, .. }
}

const warning = "reclaim: warning: the books aren't closed, so a new gift or bill can change the "
  + "shares. Add a row such as closed,2026-06-30 before you pay or move anything more\n"

test "a transfer from open books is listed as made, with a warning" with scenarios {
  sheet = """
    purpose,ramp,1500
    purpose,kitchen,canceled
    purpose,general,fund
    wording,rail,ramp,ask
    wording,card,kitchen,ask
    wording,supper,kitchen,transfer,general
    gift,G1,Cy,600,card
    gift,G2,Di,400,supper
    bill,kitchen,250
    pledge,Ed,1500,rail
    reply,Cy,G1,split,ramp,400
    transferred,G1,400,ramp

    """
  stdout = """
    Gifts
    Gift   Donor    Amount   Spent  Returned  Transferred  Held
    G1     Cy       600.00  150.00     50.00       400.00  0.00
    G2     Di       400.00  100.00      0.00       300.00  0.00
    Total         1,000.00  250.00     50.00       700.00  0.00

    Refunds
    Gift  Donor  Amount  Status
    G1    Cy      50.00  to pay

    Transfers
    Gift  Donor  Amount  To       Status   Why
    G1    Cy     400.00  ramp     made     the donor allows it
    G2    Di     300.00  general  to make  the wording says so, whatever the donor replies

    Waiting for a decision: none

    Pledges
    Donor  Wording   Pledged  Released  Still due
    Ed     rail     1,500.00    400.00   1,100.00

    Purposes
    Purpose        Cost   Bills  Paid by gifts  Transfers in  Shortfall  Surplus
    ramp       1,500.00    0.00           0.00        400.00       0.00     0.00
    kitchen    canceled  250.00         250.00          0.00       0.00     0.00
    general  other fund    0.00           0.00        300.00       0.00     0.00

    """
  with_tool(() => {
    expect run_command("", input: sheet) == CommandResult { stdout, stderr: warning }
  })
}

test "there's a warning only if something has been paid or moved, and the books are open"
    with scenarios {
  (rows, stderr): (Str, Str) = each(
    ("", ""),
    ("refunded,G1,50", warning),
    ("transferred,G1,400,general", warning),
    ("refunded,G1,50\ntransferred,G1,400,general", warning),
    ("refunded,G1,50\ntransferred,G1,400,general\nclosed,2026-06-30", ""),
  )
  sheet = "purpose,kitchen,canceled\npurpose,general,fund\nwording,card,kitchen,ask\n"
    + "gift,G1,Cy,450,card,2026-03-01\nreply,Cy,,split,general,400\n{rows}"
  with_tool(() => {
    expect run_command("", input: sheet) == CommandResult { stdout: report_for(sheet), stderr }
  })
}

test "a later gift pays its donor's pledges under the same wording, in order" {
  sheet = """
    purpose,roof,2000
    wording,slate,roof,ask
    wording,leaflet,roof,ask
    gift,G1,Ed,400,slate,2026-03-01
    pledge,Ed,1000,slate
    pledge,Ed,500,slate
    pledge,Flo,250,slate
    pledge,Gus,250,slate
    closed,2026-06-30
    gift,G2,Ed,600,slate,2026-08-01
    gift,G3,Ed,300,slate,2026-09-01
    gift,G4,Flo,250,slate,2026-09-01
    gift,G5,Gus,50,leaflet,2026-09-01

    """
  expect report_for(sheet) == """
    Gifts
    Gift   Donor    Amount  Spent  Returned  Transferred      Held
    G1     Ed       400.00   0.00      0.00         0.00    400.00
    G2     Ed       600.00   0.00      0.00         0.00    600.00
    G3     Ed       300.00   0.00      0.00         0.00    300.00
    G4     Flo      250.00   0.00      0.00         0.00    250.00
    G5     Gus       50.00   0.00      0.00         0.00     50.00
    Total         1,600.00   0.00      0.00         0.00  1,600.00

    Refunds: none

    Transfers: none

    Waiting for a decision
    Gift  Donor  Amount  Why
    G2    Ed     600.00  it came after the books were closed
    G3    Ed     300.00  it came after the books were closed
    G4    Flo    250.00  it came after the books were closed
    G5    Gus     50.00  it came after the books were closed

    Pledges
    Donor  Wording   Pledged  Released    Paid  Still due
    Ed     slate    1,000.00    200.00  800.00       0.00
    Ed     slate      500.00    100.00  100.00     300.00
    Flo    slate      250.00      0.00  250.00       0.00
    Gus    slate      250.00     50.00    0.00     200.00

    Purposes
    Purpose      Cost  Bills  Paid by gifts  Transfers in  Shortfall  Surplus
    roof     2,000.00   0.00           0.00          0.00       0.00     0.00

    Bills after closing: none

    """
}

test "an overrun falls on the parish, and later gifts follow their wordings" {
  sheet = """
    finished,2026-12-31
    purpose,roof,1000
    purpose,ramp,500
    purpose,kitchen,canceled
    purpose,general,fund
    wording,slate,roof,ask
    wording,rail,ramp,ask
    wording,grant,kitchen,refund
    wording,supper,kitchen,transfer,general
    gift,G1,Ann,900,slate,2026-03-01
    gift,G2,Bo,600,slate,2026-03-01
    gift,G3,Trust,200,grant,2026-03-01
    bill,ramp,200,2026-04-01
    pledge,Ed,500,rail
    closed,2026-06-30
    reply,Ann,,refund
    gift,G4,Ed,350,rail,2026-08-01
    gift,G5,Trust,70,grant,2026-08-01
    gift,G6,,30,supper,2026-08-01
    gift,G7,,20,grant,2026-08-01
    bill,roof,1400,2026-10-01
    bill,ramp,300,2026-10-01
    bill,kitchen,90,2026-12-31

    """
  expect report_for(sheet) == """
    Gifts
    Gift   Donor          Amount     Spent  Returned  Transferred    Held
    G1     Ann            900.00    600.00    300.00         0.00    0.00
    G2     Bo             600.00    400.00      0.00         0.00  200.00
    G3     Trust          200.00      0.00    200.00         0.00    0.00
    G4     Ed             350.00    350.00      0.00         0.00    0.00
    G5     Trust           70.00      0.00     70.00         0.00    0.00
    G6     (anonymous)     30.00      0.00      0.00        30.00    0.00
    G7     (anonymous)     20.00      0.00      0.00         0.00   20.00
    Total               2,170.00  1,350.00    570.00        30.00  220.00

    Refunds
    Gift  Donor  Amount  Status
    G1    Ann    300.00  to pay
    G3    Trust  200.00  to pay

    Transfers: none

    Waiting for a decision
    Gift  Donor  Amount  Why
    G2    Bo     200.00  the donor hasn't replied

    Pledges
    Donor  Wording  Pledged  Released    Paid  Still due
    Ed     rail      500.00    150.00  350.00       0.00

    Purposes
    Purpose        Cost     Bills  Paid by gifts  Transfers in  Shortfall  Surplus
    roof       1,000.00  1,400.00       1,000.00          0.00     400.00     0.00
    ramp         500.00    500.00         350.00          0.00     150.00     0.00
    kitchen    canceled     90.00           0.00          0.00      90.00     0.00
    general  other fund      0.00           0.00         30.00       0.00     0.00

    Bills after closing
    Purpose  Date          Amount
    roof     2026-10-01  1,400.00
    ramp     2026-10-01    300.00
    kitchen  2026-12-31     90.00

    Final refunds
    Gift  Donor  Amount  Status
    G5    Trust   70.00  to pay

    Final transfers
    Gift  Donor        Amount  To       Status   Why
    G6    (anonymous)   30.00  general  to make  the wording says so, whatever the donor replies

    Waiting for a final decision
    Gift  Donor        Amount  Why
    G7    (anonymous)   20.00  the donor isn't known

    """
}

test "a split's limit covers both accounts, and a general one skips later gifts" {
  sheet = """
    purpose,roof,900
    purpose,general,fund
    wording,slate,roof,ask
    gift,G1,Ann,600,slate,2026-03-01
    gift,G2,Bo,600,slate,2026-03-01
    closed,2026-06-30
    reply,Ann,,split,general,200
    reply,Bo,G2,split,general,100
    transferred,G1,150,general
    gift,G3,Ann,450,slate,2026-08-01
    bill,roof,1000,2026-09-01
    finished,2026-12-31

    """
  expect report_for(sheet) == """
    Gifts
    Gift   Donor    Amount     Spent  Returned  Transferred    Held
    G1     Ann      600.00    333.34     66.66       200.00    0.00
    G2     Bo       600.00    333.33    166.67       100.00    0.00
    G3     Ann      450.00    333.33      0.00         0.00  116.67
    Total         1,650.00  1,000.00    233.33       300.00  116.67

    Refunds
    Gift  Donor  Amount  Status
    G2    Bo      50.00  to pay

    Transfers
    Gift  Donor  Amount  To       Status   Why
    G1    Ann    150.00  general  made     the donor allows it
    G2    Bo     100.00  general  to make  the donor allows it

    Waiting for a decision: none

    Pledges: none

    Purposes
    Purpose        Cost     Bills  Paid by gifts  Transfers in  Shortfall  Surplus
    roof         900.00  1,000.00       1,000.00          0.00       0.00     0.00
    general  other fund      0.00           0.00        300.00       0.00     0.00

    Bills after closing
    Purpose  Date          Amount
    roof     2026-09-01  1,000.00

    Final refunds
    Gift  Donor  Amount  Status
    G1    Ann     66.66  to pay
    G2    Bo     116.67  to pay

    Final transfers
    Gift  Donor  Amount  To       Status   Why
    G1    Ann     50.00  general  to make  the donor allows it

    Waiting for a final decision
    Gift  Donor  Amount  Why
    G3    Ann    116.67  the donor hasn't replied

    """
}

const under_cost = """
    purpose,roof,2000
    purpose,kitchen,canceled
    wording,slate,roof,ask
    wording,card,kitchen,ask
    gift,G1,Ann,1200,slate,2026-03-01
    gift,G2,Bo,300,slate,2026-03-01
    gift,G3,Cy,400,card,2026-03-01
    bill,roof,500,2026-05-01
    bill,kitchen,100,2026-05-01
    pledge,Ed,800,slate
    closed,2026-06-30
    reply,Cy,,refund
    refunded,G3,300
    bill,roof,1200,2026-09-01
    gift,G4,Ed,500,slate,2027-03-31
    finished,2027-03-31
    reply,Ann,,refund
    reply,Ed,,refund
    final,refunded,G1,160

    """

test "work that ends under its cost leaves final refunds" {
  expect report_for(under_cost) == """
    Gifts
    Gift   Donor    Amount     Spent  Returned  Transferred   Held
    G1     Ann    1,200.00  1,040.00    160.00         0.00   0.00
    G2     Bo       300.00    260.00      0.00         0.00  40.00
    G3     Cy       400.00    100.00    300.00         0.00   0.00
    G4     Ed       500.00    400.00    100.00         0.00   0.00
    Total         2,400.00  1,800.00    560.00         0.00  40.00

    Refunds
    Gift  Donor  Amount  Status
    G3    Cy     300.00  paid

    Transfers: none

    Waiting for a decision: none

    Pledges
    Donor  Wording  Pledged  Released    Paid  Still due
    Ed     slate     800.00    300.00  500.00       0.00

    Purposes
    Purpose      Cost     Bills  Paid by gifts  Transfers in  Shortfall  Surplus
    roof     2,000.00  1,700.00       1,700.00          0.00       0.00     0.00
    kitchen  canceled    100.00         100.00          0.00       0.00     0.00

    Bills after closing
    Purpose  Date          Amount
    roof     2026-09-01  1,200.00

    Final refunds
    Gift  Donor  Amount  Status
    G1    Ann    160.00  paid
    G4    Ed     100.00  to pay

    Final transfers: none

    Waiting for a final decision
    Gift  Donor  Amount  Why
    G2    Bo      40.00  the donor hasn't replied

    """
}

test "a gift after the last day, and a final row too soon, are reported with their lines"
    with scenarios {
  with_tool(() => {
    expect run_command("", input: under_cost.replace("finished,2027-03-31", "finished,2027-03-30"))
      == refused(1, "line 15: this is dated after the appeal was finished, on 2027-03-30")
    expect run_command("", input: under_cost.replace("finished,2027-03-31\n", ""))
      == refused(1, "line 18: the appeal isn't finished, so there's no final account yet")
    expect run_command("", input: under_cost.replace("closed,2026-06-30", ""))
      == refused(1, "line 16: the books have to be closed before the appeal is finished")
  })
}

const with_final_replies = """
    purpose,roof,1000
    purpose,ramp,600
    purpose,general,fund
    wording,slate,roof,ask
    wording,rail,ramp,ask
    gift,G1,Ann,1000,slate,2026-03-01
    gift,G2,Bo,500,rail,2026-03-01
    gift,G3,Bo,250,rail,2026-03-01
    gift,G4,Cy,250,rail,2026-03-01
    closed,2026-06-30
    reply,Bo,,refund
    reply,Cy,,split,roof,100
    refunded,G2,200
    transferred,G4,100,roof
    bill,roof,1150,2026-09-01
    bill,ramp,400,2026-09-01
    finished,2026-12-31
    final,reply,Bo,G2,transfer,roof
    final,reply,Cy,G4,split,general,20
    final,transferred,G2,100,roof

    """

test "final replies decide the final account, and leave the first alone" {
  expect report_for(with_final_replies) == """
    Gifts
    Gift   Donor    Amount     Spent  Returned  Transferred  Held
    G1     Ann    1,000.00  1,000.00      0.00         0.00  0.00
    G2     Bo       500.00    200.00    200.00       100.00  0.00
    G3     Bo       250.00    100.00    150.00         0.00  0.00
    G4     Cy       250.00    100.00     30.00       120.00  0.00
    Total         2,000.00  1,400.00    380.00       220.00  0.00

    Refunds
    Gift  Donor  Amount  Status
    G2    Bo     200.00  paid
    G3    Bo     100.00  to pay

    Transfers
    Gift  Donor  Amount  To    Status  Why
    G4    Cy     100.00  roof  made    the donor allows it

    Waiting for a decision: none

    Pledges: none

    Purposes
    Purpose        Cost     Bills  Paid by gifts  Transfers in  Shortfall  Surplus
    roof       1,000.00  1,150.00       1,000.00        200.00       0.00    50.00
    ramp         600.00    400.00         400.00          0.00       0.00     0.00
    general  other fund      0.00           0.00         20.00       0.00     0.00

    Bills after closing
    Purpose  Date          Amount
    roof     2026-09-01  1,150.00
    ramp     2026-09-01    400.00

    Final refunds
    Gift  Donor  Amount  Status
    G3    Bo      50.00  to pay
    G4    Cy      30.00  to pay

    Final transfers
    Gift  Donor  Amount  To       Status   Why
    G2    Bo     100.00  roof     made     the donor allows it
    G4    Cy      20.00  general  to make  the donor allows it

    Waiting for a final decision: none

    """
}

test "a recorded final transfer can't be undone" with scenarios {
  sheet = with_final_replies.replace("final,reply,Bo,G2,transfer,roof\n", "")
  with_tool(() => {
    expect run_command("", input: sheet) == refused(
      1,
      "line 19: this gift now has no transfer. A transfer that has been made is final, so put back "
        + "the entries that it was made on, or correct this row if it's wrong",
    )
  })
}

test "a top-up is listed and recorded as a split is" {
  entries = """
    purpose,roof,1000
    purpose,kitchen,canceled
    purpose,general,fund
    wording,slate,roof,ask
    wording,card,kitchen,ask
    gift,G1,Ann,1000,card,2026-03-01
    gift,G2,Bo,700,slate,2026-03-01
    bill,kitchen,200,2026-05-01
    closed,2026-06-30
    reply,Ann,G1,topup,roof
    transferred,G1,300,roof
    refunded,G1,500
    """
  expect report_for(entries) == """
    Gifts
    Gift   Donor    Amount   Spent  Returned  Transferred    Held
    G1     Ann    1,000.00  200.00    500.00       300.00    0.00
    G2     Bo       700.00    0.00      0.00         0.00  700.00
    Total         1,700.00  200.00    500.00       300.00  700.00

    Refunds
    Gift  Donor  Amount  Status
    G1    Ann    500.00  paid

    Transfers
    Gift  Donor  Amount  To    Status  Why
    G1    Ann    300.00  roof  made    the donor allows it

    Waiting for a decision: none

    Pledges: none

    Purposes
    Purpose        Cost   Bills  Paid by gifts  Transfers in  Shortfall  Surplus
    roof       1,000.00    0.00           0.00        300.00       0.00     0.00
    kitchen    canceled  200.00         200.00          0.00       0.00     0.00
    general  other fund    0.00           0.00          0.00       0.00     0.00

    Bills after closing: none

    """
}

test "a top-up that's less than the shortfall all moves" {
  entries = """
    purpose,roof,1000
    purpose,kitchen,canceled
    purpose,general,fund
    wording,slate,roof,ask
    wording,card,kitchen,ask
    gift,G1,Ann,200,card
    gift,G2,Bo,700,slate
    gift,G3,Ann,600,card
    bill,kitchen,200
    reply,Ann,,refund
    reply,Ann,G1,topup,roof
    """
  expect report_for(entries) == """
    Gifts
    Gift   Donor    Amount   Spent  Returned  Transferred    Held
    G1     Ann      200.00   50.00      0.00       150.00    0.00
    G2     Bo       700.00    0.00      0.00         0.00  700.00
    G3     Ann      600.00  150.00    450.00         0.00    0.00
    Total         1,500.00  200.00    450.00       150.00  700.00

    Refunds
    Gift  Donor  Amount  Status
    G3    Ann    450.00  to pay

    Transfers
    Gift  Donor  Amount  To    Status   Why
    G1    Ann    150.00  roof  to make  the donor allows it

    Waiting for a decision: none

    Pledges: none

    Purposes
    Purpose        Cost   Bills  Paid by gifts  Transfers in  Shortfall  Surplus
    roof       1,000.00    0.00           0.00        150.00     150.00     0.00
    kitchen    canceled  200.00         200.00          0.00       0.00     0.00
    general  other fund    0.00           0.00          0.00       0.00     0.00

    """
}

test "a top-up comes after pledges and a wording's transfers" {
  entries = """
    purpose,roof,1000
    purpose,kitchen,canceled
    purpose,general,fund
    wording,slate,roof,ask
    wording,card,kitchen,ask
    wording,supper,kitchen,transfer,roof
    gift,G1,Ann,500,card
    gift,G2,Bo,400,slate
    gift,G3,Cy,100.25,supper
    pledge,Ed,250,slate
    reply,Ann,G1,topup,roof
    """
  expect report_for(entries) == """
    Gifts
    Gift   Donor    Amount  Spent  Returned  Transferred    Held
    G1     Ann      500.00   0.00    250.25       249.75    0.00
    G2     Bo       400.00   0.00      0.00         0.00  400.00
    G3     Cy       100.25   0.00      0.00       100.25    0.00
    Total         1,000.25   0.00    250.25       350.00  400.00

    Refunds
    Gift  Donor  Amount  Status
    G1    Ann    250.25  to pay

    Transfers
    Gift  Donor  Amount  To    Status   Why
    G1    Ann    249.75  roof  to make  the donor allows it
    G3    Cy     100.25  roof  to make  the wording says so, whatever the donor replies

    Waiting for a decision: none

    Pledges
    Donor  Wording  Pledged  Released  Still due
    Ed     slate     250.00      0.00     250.00

    Purposes
    Purpose        Cost  Bills  Paid by gifts  Transfers in  Shortfall  Surplus
    roof       1,000.00   0.00           0.00        350.00       0.00     0.00
    kitchen    canceled   0.00           0.00          0.00       0.00     0.00
    general  other fund   0.00           0.00          0.00       0.00     0.00

    """
}

test "a top-up is refunded if nothing is short, and is otherwise like any reply" {
  entries = """
    purpose,roof,1000
    purpose,kitchen,canceled
    purpose,general,fund
    wording,slate,roof,ask
    wording,card,kitchen,ask
    wording,supper,kitchen,transfer,general
    gift,G1,Ann,500,card
    gift,G2,Bo,1000,slate
    gift,G3,Cy,100,card
    gift,G4,Di,60,supper
    gift,G5,Flo,40,card
    reply,Ann,G1,topup,roof
    reply,Cy,G3,topup,kitchen
    reply,Di,G4,topup,roof
    reply,Flo,G5,topup,roof
    reply,Flo,G5,refund
    """
  expect report_for(entries) == """
    Gifts
    Gift   Donor    Amount  Spent  Returned  Transferred      Held
    G1     Ann      500.00   0.00    500.00         0.00      0.00
    G2     Bo     1,000.00   0.00      0.00         0.00  1,000.00
    G3     Cy       100.00   0.00    100.00         0.00      0.00
    G4     Di        60.00   0.00      0.00        60.00      0.00
    G5     Flo       40.00   0.00      0.00         0.00     40.00
    Total         1,700.00   0.00    600.00        60.00  1,040.00

    Refunds
    Gift  Donor  Amount  Status
    G1    Ann    500.00  to pay
    G3    Cy     100.00  to pay

    Transfers
    Gift  Donor  Amount  To       Status   Why
    G4    Di      60.00  general  to make  the wording says so, whatever the donor replies

    Waiting for a decision
    Gift  Donor  Amount  Why
    G5    Flo     40.00  the donor's replies disagree

    Pledges: none

    Purposes
    Purpose        Cost  Bills  Paid by gifts  Transfers in  Shortfall  Surplus
    roof       1,000.00   0.00           0.00          0.00       0.00     0.00
    kitchen    canceled   0.00           0.00          0.00       0.00     0.00
    general  other fund   0.00           0.00         60.00       0.00     0.00

    """
}

test "a top-up serves both accounts" {
  entries = """
    purpose,roof,1000
    purpose,ramp,1000
    wording,slate,roof,ask
    wording,access,ramp,ask
    gift,G1,Ann,2000,access,2026-03-01
    gift,G2,Bo,700,slate,2026-03-01
    closed,2026-06-30
    reply,Ann,G1,topup,roof
    transferred,G1,300,roof
    bill,roof,1150,2026-10-01
    bill,ramp,600,2026-11-01
    finished,2027-03-31
    """
  expect report_for(entries) == """
    Gifts
    Gift   Donor    Amount     Spent  Returned  Transferred  Held
    G1     Ann    2,000.00    600.00    950.00       450.00  0.00
    G2     Bo       700.00    700.00      0.00         0.00  0.00
    Total         2,700.00  1,300.00    950.00       450.00  0.00

    Refunds
    Gift  Donor  Amount  Status
    G1    Ann    700.00  to pay

    Transfers
    Gift  Donor  Amount  To    Status  Why
    G1    Ann    300.00  roof  made    the donor allows it

    Waiting for a decision: none

    Pledges: none

    Purposes
    Purpose      Cost     Bills  Paid by gifts  Transfers in  Shortfall  Surplus
    roof     1,000.00  1,150.00         700.00        450.00       0.00     0.00
    ramp     1,000.00    600.00         600.00          0.00       0.00     0.00

    Bills after closing
    Purpose  Date          Amount
    roof     2026-10-01  1,150.00
    ramp     2026-11-01    600.00

    Final refunds
    Gift  Donor  Amount  Status
    G1    Ann    250.00  to pay

    Final transfers
    Gift  Donor  Amount  To    Status   Why
    G1    Ann    150.00  roof  to make  the donor allows it

    Waiting for a final decision: none

    """
}

test "a top-up may be final" {
  entries = """
    purpose,roof,1000
    purpose,kitchen,canceled
    purpose,general,fund
    wording,slate,roof,ask
    wording,card,kitchen,ask
    gift,G1,Ann,300,card,2026-03-01
    gift,G2,Bo,1000,slate,2026-03-01
    closed,2026-06-30
    gift,G3,Ann,200,card,2026-08-01
    bill,roof,1080.50,2026-10-01
    finished,2027-03-31
    reply,Ann,,refund
    final,reply,Ann,G3,topup,roof
    final,transferred,G3,80.50,roof
    """
  expect report_for(entries) == """
    Gifts
    Gift   Donor    Amount     Spent  Returned  Transferred  Held
    G1     Ann      300.00      0.00    300.00         0.00  0.00
    G2     Bo     1,000.00  1,000.00      0.00         0.00  0.00
    G3     Ann      200.00      0.00    119.50        80.50  0.00
    Total         1,500.00  1,000.00    419.50        80.50  0.00

    Refunds
    Gift  Donor  Amount  Status
    G1    Ann    300.00  to pay

    Transfers: none

    Waiting for a decision: none

    Pledges: none

    Purposes
    Purpose        Cost     Bills  Paid by gifts  Transfers in  Shortfall  Surplus
    roof       1,000.00  1,080.50       1,000.00         80.50       0.00     0.00
    kitchen    canceled      0.00           0.00          0.00       0.00     0.00
    general  other fund      0.00           0.00          0.00       0.00     0.00

    Bills after closing
    Purpose  Date          Amount
    roof     2026-10-01  1,080.50

    Final refunds
    Gift  Donor  Amount  Status
    G3    Ann    119.50  to pay

    Final transfers
    Gift  Donor  Amount  To    Status  Why
    G3    Ann     80.50  roof  made    the donor allows it

    Waiting for a final decision: none

    """
}

test "a top-up's mistake is reported on its line" with scenarios {
  start = """
    purpose,roof,1000
    purpose,kitchen,canceled
    purpose,general,fund
    wording,slate,roof,ask
    wording,card,kitchen,ask

    """
  gift = "gift,G1,Ann,500,card\n"
  with_tool(() => {
    expect run_command("", input: start + gift + "reply,Ann,,topup,roof\n")
      == refused(1, "line 7: a top-up has to name its gift")
    expect run_command("", input: start + "reply,Ann,G1,topup,general\n" + gift)
      == refused(1, `line 6: "general" is a fund, so it has no shortfall to top up`)
    expect run_command("", input: start + gift + "reply,Ann,G1,topup,roof,100\n") == refused(
      1,
      "line 7: expected reply,DONOR,[GIFT],refund|transfer|split|topup[,PURPOSE[,AMOUNT]]",
    )
  })
}

// The books are closed, and the roof is 300 short.
const short_roof = """
    purpose,roof,1000
    purpose,kitchen,canceled
    wording,slate,roof,ask
    wording,card,kitchen,ask
    gift,G1,Ann,500,card,2026-03-01
    gift,G2,Bo,500,card,2026-03-01
    gift,G3,Cy,700,slate,2026-03-01
    closed,2026-06-30

    """

test "a general transfer leaves a later gift to its wording, if its donor gave before closing" {
  rows = """
    reply,Ann,,transfer,roof
    wording,promise,roof,refund
    gift,G4,Ann,2000,promise,2026-09-01
    bill,roof,1000,2026-10-01
    finished,2026-12-31

    """
  expect report_for(short_roof + rows) == """
    Gifts
    Gift   Donor    Amount     Spent  Returned  Transferred    Held
    G1     Ann      500.00      0.00      0.00       500.00    0.00
    G2     Bo       500.00      0.00      0.00         0.00  500.00
    G3     Cy       700.00    259.26      0.00         0.00  440.74
    G4     Ann    2,000.00    740.74  1,259.26         0.00    0.00
    Total         3,700.00  1,000.00  1,259.26       500.00  940.74

    Refunds: none

    Transfers
    Gift  Donor  Amount  To    Status   Why
    G1    Ann    500.00  roof  to make  the donor allows it

    Waiting for a decision
    Gift  Donor  Amount  Why
    G2    Bo     500.00  the donor hasn't replied

    Pledges: none

    Purposes
    Purpose      Cost     Bills  Paid by gifts  Transfers in  Shortfall  Surplus
    roof     1,000.00  1,000.00       1,000.00        500.00       0.00   500.00
    kitchen  canceled      0.00           0.00          0.00       0.00     0.00

    Bills after closing
    Purpose  Date          Amount
    roof     2026-10-01  1,000.00

    Final refunds
    Gift  Donor    Amount  Status
    G4    Ann    1,259.26  to pay

    Final transfers: none

    Waiting for a final decision
    Gift  Donor  Amount  Why
    G3    Cy     440.74  the donor hasn't replied

    """
}

test "a pledge that's dated after closing leaves a paid top-up alone" {
  rows = """
    reply,Ann,G1,topup,roof
    transferred,G1,300,roof
    refunded,G1,200
    pledge,Bo,300,slate,2026-07-10

    """
  expect report_for(short_roof + rows) == """
    Gifts
    Gift   Donor    Amount  Spent  Returned  Transferred      Held
    G1     Ann      500.00   0.00    200.00       300.00      0.00
    G2     Bo       500.00   0.00      0.00         0.00    500.00
    G3     Cy       700.00   0.00      0.00         0.00    700.00
    Total         1,700.00   0.00    200.00       300.00  1,200.00

    Refunds
    Gift  Donor  Amount  Status
    G1    Ann    200.00  paid

    Transfers
    Gift  Donor  Amount  To    Status  Why
    G1    Ann    300.00  roof  made    the donor allows it

    Waiting for a decision
    Gift  Donor  Amount  Why
    G2    Bo     500.00  the donor hasn't replied

    Pledges
    Donor  Wording  Pledged  Released  Paid  Still due
    Bo     slate     300.00      0.00  0.00     300.00

    Purposes
    Purpose      Cost  Bills  Paid by gifts  Transfers in  Shortfall  Surplus
    roof     1,000.00   0.00           0.00        300.00       0.00     0.00
    kitchen  canceled   0.00           0.00          0.00       0.00     0.00

    Bills after closing: none

    """
}

test "a top-up's refund is the same if the new pledge came first" {
  rows = "pledge,Bo,300,slate,2026-07-10\nreply,Ann,G1,topup,roof\n"
  expect report_for(short_roof + rows).contains("G1    Ann    200.00  to pay")
}

test "a later pledge is released on finishing, and general transfers reach the right gifts" {
  rows = """
    purpose,general,fund
    gift,G4,Ann,100,slate,2026-07-01
    gift,G5,Bo,100,slate,2026-07-01
    gift,G6,Ed,100,slate,2026-07-01
    pledge,Ed,250,slate,2026-07-01
    reply,Ann,,transfer,general
    reply,Bo,,transfer,general
    final,reply,Bo,,transfer,general
    reply,Ed,,transfer,general
    bill,roof,800,2026-08-01
    finished,2026-12-31

    """
  expect report_for(short_roof + rows) == """
    Gifts
    Gift   Donor    Amount   Spent  Returned  Transferred    Held
    G1     Ann      500.00    0.00      0.00       500.00    0.00
    G2     Bo       500.00    0.00      0.00       500.00    0.00
    G3     Cy       700.00  560.00      0.00         0.00  140.00
    G4     Ann      100.00   80.00      0.00         0.00   20.00
    G5     Bo       100.00   80.00      0.00        20.00    0.00
    G6     Ed       100.00   80.00      0.00        20.00    0.00
    Total         2,000.00  800.00      0.00     1,040.00  160.00

    Refunds: none

    Transfers
    Gift  Donor  Amount  To       Status   Why
    G1    Ann    500.00  general  to make  the donor allows it
    G2    Bo     500.00  general  to make  the donor allows it

    Waiting for a decision: none

    Pledges
    Donor  Wording  Pledged  Released    Paid  Still due
    Ed     slate     250.00    150.00  100.00       0.00

    Purposes
    Purpose        Cost   Bills  Paid by gifts  Transfers in  Shortfall  Surplus
    roof       1,000.00  800.00         800.00          0.00       0.00     0.00
    kitchen    canceled    0.00           0.00          0.00       0.00     0.00
    general  other fund    0.00           0.00      1,040.00       0.00     0.00

    Bills after closing
    Purpose  Date        Amount
    roof     2026-08-01  800.00

    Final refunds: none

    Final transfers
    Gift  Donor  Amount  To       Status   Why
    G5    Bo      20.00  general  to make  the donor allows it
    G6    Ed      20.00  general  to make  the donor allows it

    Waiting for a final decision
    Gift  Donor  Amount  Why
    G3    Cy     140.00  the donor hasn't replied
    G4    Ann     20.00  the donor hasn't replied

    """
}

test "a pledge after the last day is reported with its line" {
  expect report_for(
    short_roof + "pledge,Bo,300,slate,2027-01-01\nfinished,2026-12-31\n"
  ) fails BadLine { line: 9, message: "this is dated after the appeal was finished, on 2026-12-31" }
}

test "a split has to name its gift, if its donor has only later ones" {
  rows = """
    wording,promise,kitchen,refund
    gift,G4,Di,400,promise,2026-09-01
    reply,Di,,split,roof,300
    bill,roof,1000,2026-08-01
    finished,2026-12-31

    """
  expect report_for(
    short_roof + each(rows, rows.replace("finished,2026-12-31", ""))
  ) fails BadLine {
    line: 11,
    message: "this donor has only given since the books were closed, so a split has to name the "
      + "gift",
  }

  expect report_for(short_roof + rows.replace("Di,,", "Di,G4,"))
    .contains("G4     Di       400.00    0.00    100.00       300.00")
}

test "a pledge that was paid stays paid when a transfer reduces it" {
  rows = """
    pledge,Ed,300,slate
    gift,G4,Ed,300,slate,2026-07-01
    reply,Bo,G2,split,roof,300
    bill,roof,1000,2026-08-01
    finished,2026-12-31

    """
  expect report_for(short_roof + rows) == """
    Gifts
    Gift   Donor    Amount     Spent  Returned  Transferred    Held
    G1     Ann      500.00      0.00      0.00         0.00  500.00
    G2     Bo       500.00      0.00    200.00       300.00    0.00
    G3     Cy       700.00    700.00      0.00         0.00    0.00
    G4     Ed       300.00    300.00      0.00         0.00    0.00
    Total         2,000.00  1,000.00    200.00       300.00  500.00

    Refunds
    Gift  Donor  Amount  Status
    G2    Bo     200.00  to pay

    Transfers
    Gift  Donor  Amount  To    Status   Why
    G2    Bo     300.00  roof  to make  the donor allows it

    Waiting for a decision
    Gift  Donor  Amount  Why
    G1    Ann    500.00  the donor hasn't replied

    Pledges
    Donor  Wording  Pledged  Released    Paid  Still due
    Ed     slate     300.00      0.00  300.00       0.00

    Purposes
    Purpose      Cost     Bills  Paid by gifts  Transfers in  Shortfall  Surplus
    roof     1,000.00  1,000.00       1,000.00        300.00       0.00   300.00
    kitchen  canceled      0.00           0.00          0.00       0.00     0.00

    Bills after closing
    Purpose  Date          Amount
    roof     2026-08-01  1,000.00

    Final refunds: none

    Final transfers: none

    Waiting for a final decision: none

    """
}

test "later gifts pay what's due on all of their donor's pledges before what's released" {
  rows = """
    pledge,Ed,400,slate,2026-06-30
    pledge,Ed,200,slate
    pledge,Flo,250,slate,2026-07-01
    pledge,Gus,80,card,2026-07-01
    gift,G4,Ed,350,slate,2026-08-01
    gift,G5,Flo,100,slate,2026-08-01

    """
  expect report_for(short_roof + rows) == """
    Gifts
    Gift   Donor    Amount  Spent  Returned  Transferred      Held
    G1     Ann      500.00   0.00      0.00         0.00    500.00
    G2     Bo       500.00   0.00      0.00         0.00    500.00
    G3     Cy       700.00   0.00      0.00         0.00    700.00
    G4     Ed       350.00   0.00      0.00         0.00    350.00
    G5     Flo      100.00   0.00      0.00         0.00    100.00
    Total         2,150.00   0.00      0.00         0.00  2,150.00

    Refunds: none

    Transfers: none

    Waiting for a decision
    Gift  Donor  Amount  Why
    G1    Ann    500.00  the donor hasn't replied
    G2    Bo     500.00  the donor hasn't replied
    G4    Ed     350.00  it came after the books were closed
    G5    Flo    100.00  it came after the books were closed

    Pledges
    Donor  Wording  Pledged  Released    Paid  Still due
    Ed     slate     400.00    150.00  250.00       0.00
    Ed     slate     200.00    100.00  100.00       0.00
    Flo    slate     250.00      0.00  100.00     150.00
    Gus    card       80.00     80.00    0.00       0.00

    Purposes
    Purpose      Cost  Bills  Paid by gifts  Transfers in  Shortfall  Surplus
    roof     1,000.00   0.00           0.00          0.00       0.00     0.00
    kitchen  canceled   0.00           0.00          0.00       0.00     0.00

    Bills after closing: none

    """
}

test "a paid top-up that its donor's next reply changes can be replaced with a split" {
  rows = """
    gift,G4,Ann,100,card,2026-03-01
    reply,Ann,G1,topup,roof
    transferred,G1,300,roof
    refunded,G1,200
    reply,Ann,G4,transfer,roof

    """
  expect report_for(short_roof + rows) fails BadLine {
    line: 11,
    message: "this gift's transfer is now 200.00 to roof. A transfer that has been made is final, "
      + "so put back the entries that it was made on, or correct this row if it's wrong. You can "
      + "also replace a paid top-up with a split of the amount that was moved",
  }

  expect report_for(short_roof + rows.replace("topup,roof", "split,roof,300"))
    .contains("G1    Ann    300.00  roof  made")
}

test "a final refund that's recorded as an ordinary one is told to begin with final" {
  rows = """
    bill,roof,600,2026-08-01
    finished,2026-12-31
    reply,Cy,,refund
    refunded,G3,100

    """
  expect report_for(short_roof + rows) fails BadLine {
    line: 12,
    message: "this matches the gift's final refund. To record that, begin the row with final",
  }

  expect report_for(short_roof + rows.replace("refunded", "final,refunded"))
    .contains("G3    Cy     100.00  paid")
}

test "a final transfer gets that advice, even if the first account's has been recorded" {
  expect report_for(with_final_replies + "transferred,G4,20,general\n") fails BadLine {
    line: 21,
    message: "this matches the gift's final transfer. To record that, begin the row with final",
  }
}

test "a sheet that a spreadsheet saved is settled" with scenarios {
  rows = [
    `"# Saved from a spreadsheet, with padding",,,,`,
    "Purpose,kitchen,Cancelled,,",
    "Wording,card,kitchen,Ask,",
    ",,,,",
    `Gift,G1,"Lee, Ann",100,card`,
    "Gift, G2 , Bo ,100.0,card",
    "Gift,G3,,100.00,card",
    "Bill,kitchen,100,,",
    `Reply,"Lee, Ann",,Refund,`,
  ]
  stdout = """
    Gifts
    Gift   Donor        Amount   Spent  Returned  Transferred    Held
    G1     Lee, Ann     100.00   33.34     66.66         0.00    0.00
    G2     Bo           100.00   33.33      0.00         0.00   66.67
    G3     (anonymous)  100.00   33.33      0.00         0.00   66.67
    Total               300.00  100.00     66.66         0.00  133.34

    Refunds
    Gift  Donor     Amount  Status
    G1    Lee, Ann   66.66  to pay

    Transfers: none

    Waiting for a decision
    Gift  Donor        Amount  Why
    G2    Bo            66.67  the donor hasn't replied
    G3    (anonymous)   66.67  the donor isn't known

    Pledges: none

    Purposes
    Purpose      Cost   Bills  Paid by gifts  Transfers in  Shortfall  Surplus
    kitchen  canceled  100.00         100.00          0.00       0.00     0.00

    """
  with_tool(() => {
    scenarios.write_file("appeal.csv", "\u{feff}{rows.join("\r\n")}\r\n")
    expect run_command("appeal.csv") == CommandResult { stdout }
  })
}

test "a gift shares only the bills from after it came" {
  sheet = """
    purpose,roof,1000
    purpose,kitchen,canceled
    wording,leaflet,roof;kitchen,ask
    wording,card,kitchen,ask
    gift,G1,Ann,1000,leaflet,2026-03-01
    gift,G2,Bo,400,card,2026-03-01
    gift,G3,Cy,400,card,2026-05-01
    bill,kitchen,50,2026-02-01
    bill,roof,800,2026-04-01
    bill,kitchen,100,2026-04-01
    closed,2026-06-30
    reply,Bo,,refund
    reply,Cy,,refund

    """
  expect report_for(sheet) == """
    Gifts
    Gift   Donor    Amount   Spent  Returned  Transferred    Held
    G1     Ann    1,000.00  800.00      0.00         0.00  200.00
    G2     Bo       400.00  100.00    300.00         0.00    0.00
    G3     Cy       400.00    0.00    400.00         0.00    0.00
    Total         1,800.00  900.00    700.00         0.00  200.00

    Refunds
    Gift  Donor  Amount  Status
    G2    Bo     300.00  to pay
    G3    Cy     400.00  to pay

    Transfers: none

    Waiting for a decision: none

    Pledges: none

    Purposes
    Purpose      Cost   Bills  Paid by gifts  Transfers in  Shortfall  Surplus
    roof     1,000.00  800.00         800.00          0.00       0.00     0.00
    kitchen  canceled  150.00         100.00          0.00       0.00     0.00

    Bills after closing: none

    """
}

test "one donor's top-ups share a shortfall, and another's doesn't count them" {
  sheet = """
    purpose,roof,1000
    purpose,kitchen,canceled
    wording,slate,roof,ask
    wording,card,kitchen,ask
    gift,G1,Ann,200,card,2026-03-01
    gift,G2,Bo,500,card,2026-03-01
    gift,G3,Cy,700,slate,2026-03-01
    closed,2026-06-30
    gift,G4,Ann,500,card,2026-03-01
    reply,Ann,G4,topup,roof
    reply,Ann,G1,topup,roof
    reply,Bo,G2,topup,roof
    transferred,G2,300,roof
    refunded,G4,400
    refunded,G1,0

    """
  expect report_for(sheet) == """
    Gifts
    Gift   Donor    Amount  Spent  Returned  Transferred    Held
    G1     Ann      200.00   0.00      0.00       200.00    0.00
    G2     Bo       500.00   0.00    200.00       300.00    0.00
    G3     Cy       700.00   0.00      0.00         0.00  700.00
    G4     Ann      500.00   0.00    400.00       100.00    0.00
    Total         1,900.00   0.00    600.00       600.00  700.00

    Refunds
    Gift  Donor  Amount  Status
    G2    Bo     200.00  to pay
    G4    Ann    400.00  paid

    Transfers
    Gift  Donor  Amount  To    Status   Why
    G1    Ann    200.00  roof  to make  the donor allows it
    G2    Bo     300.00  roof  made     the donor allows it
    G4    Ann    100.00  roof  to make  the donor allows it

    Waiting for a decision: none

    Pledges: none

    Purposes
    Purpose      Cost  Bills  Paid by gifts  Transfers in  Shortfall  Surplus
    roof     1,000.00   0.00           0.00        600.00       0.00   300.00
    kitchen  canceled   0.00           0.00          0.00       0.00     0.00

    Bills after closing: none

    """
}

test "money waits in each account for canceled work, and for final replies that disagree" {
  sheet = """
    purpose,roof,900
    purpose,kitchen,canceled
    purpose,organ,canceled
    wording,slate,roof,ask
    wording,supper,kitchen,transfer,organ
    gift,G1,Ann,600,slate,2026-03-01
    gift,G2,Bo,600,slate,2026-03-01
    gift,G3,Cy,80,supper,2026-03-01
    closed,2026-06-30
    reply,Ann,G1,split,kitchen,200
    reply,Bo,,refund
    bill,roof,700,2026-09-01
    finished,2026-12-31
    final,reply,Bo,,refund
    final,reply,Bo,,transfer,roof

    """
  expect report_for(sheet) == """
    Gifts
    Gift   Donor    Amount   Spent  Returned  Transferred    Held
    G1     Ann      600.00  350.00     50.00         0.00  200.00
    G2     Bo       600.00  350.00    150.00         0.00  100.00
    G3     Cy        80.00    0.00      0.00         0.00   80.00
    Total         1,280.00  700.00    200.00         0.00  380.00

    Refunds
    Gift  Donor  Amount  Status
    G2    Bo     150.00  to pay

    Transfers: none

    Waiting for a decision
    Gift  Donor  Amount  Why
    G1    Ann    150.00  the donor chose kitchen, which is canceled
    G3    Cy      80.00  the donor hasn't replied

    Pledges: none

    Purposes
    Purpose      Cost   Bills  Paid by gifts  Transfers in  Shortfall  Surplus
    roof       900.00  700.00         700.00          0.00       0.00     0.00
    kitchen  canceled    0.00           0.00          0.00       0.00     0.00
    organ    canceled    0.00           0.00          0.00       0.00     0.00

    Bills after closing
    Purpose  Date        Amount
    roof     2026-09-01  700.00

    Final refunds
    Gift  Donor  Amount  Status
    G1    Ann     50.00  to pay

    Final transfers: none

    Waiting for a final decision
    Gift  Donor  Amount  Why
    G1    Ann     50.00  the donor chose kitchen, which is canceled
    G2    Bo     100.00  the donor's replies disagree

    """
}

test "a refund that's recorded twice is refused" {
  rows = """
    reply,Ann,,refund
    refunded,G1,500
    refunded,G1,500

    """
  expect report_for(short_roof + rows) fails BadLine {
    line: 11,
    message: `"G1" has been entered already`,
  }
}

test "a repeated transfer is named before a refund's mistake" {
  rows = """
    reply,Ann,,transfer,roof
    refunded,G2,10
    transferred,G1,500,roof
    transferred,G1,200,roof

    """
  expect report_for(short_roof + rows) fails BadLine {
    line: 12,
    message: "this gift's transfer of 500.00 to roof has been entered already",
  }
}

test "a paid final top-up that has changed is told to enter the split as a final reply" {
  rows = """
    gift,G4,Ann,400,card,2026-08-01
    bill,roof,1000,2026-09-01
    finished,2026-12-31
    final,reply,Ann,G4,topup,roof
    final,refunded,G4,100
    reply,Ann,G1,split,roof,120

    """
  expect report_for(short_roof + rows) fails BadLine {
    line: 13,
    message: "this gift's refund now comes to 220.00. Put back the entries that it was paid on, or "
      + "settle the difference with the donor and correct this amount. You can also replace a paid "
      + "top-up with a split of the amount that was moved. Enter that as a final reply, and keep "
      + "any ordinary one",
  }
}

test "a final transfer that's recorded as an ordinary one is told to begin with final" {
  rows = """
    bill,roof,600,2026-09-01
    finished,2026-12-31
    reply,Cy,,transfer,roof
    transferred,G3,100,roof

    """
  expect report_for(short_roof + rows) fails BadLine {
    line: 12,
    message: "this matches the gift's final transfer. To record that, begin the row with final",
  }
}
