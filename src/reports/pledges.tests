// Whole reports on pledges that are paid or made after closing.
import ../sheet { BadLine }
import ./sheets { report_for, short_roof }

test "a later gift pays its donor's pledges under the same wording, in order" {
  sheet = """
    purpose,roof,2000
    wording,slate,roof,ask
    wording,leaflet,roof,ask
    gift,G1,Ed,400,slate,2026-03-01
    pledge,Ed,1000,slate
    pledge,Ed,500,slate
    pledge,Flo,250,slate
    pledge,Gus,250,slate
    closed,2026-06-30
    gift,G2,Ed,600,slate,2026-08-01
    gift,G3,Ed,300,slate,2026-09-01
    gift,G4,Flo,250,slate,2026-09-01
    gift,G5,Gus,50,leaflet,2026-09-01

    """
  expect report_for(sheet) == """
    Gifts
    Gift   Donor    Amount  Spent  Returned  Transferred      Held
    G1     Ed       400.00   0.00      0.00         0.00    400.00
    G2     Ed       600.00   0.00      0.00         0.00    600.00
    G3     Ed       300.00   0.00      0.00         0.00    300.00
    G4     Flo      250.00   0.00      0.00         0.00    250.00
    G5     Gus       50.00   0.00      0.00         0.00     50.00
    Total         1,600.00   0.00      0.00         0.00  1,600.00

    Refunds: none

    Transfers: none

    Waiting for a decision
    Gift  Donor  Amount  Why
    G2    Ed     600.00  it came after the books were closed
    G3    Ed     300.00  it came after the books were closed
    G4    Flo    250.00  it came after the books were closed
    G5    Gus     50.00  it came after the books were closed

    Pledges
    Donor  Wording   Pledged  Released    Paid  Still due
    Ed     slate    1,000.00    200.00  800.00       0.00
    Ed     slate      500.00    100.00  100.00     300.00
    Flo    slate      250.00      0.00  250.00       0.00
    Gus    slate      250.00     50.00    0.00     200.00

    Purposes
    Purpose      Cost  Bills  Paid by gifts  Transfers in  Shortfall  Surplus
    roof     2,000.00   0.00           0.00          0.00       0.00     0.00

    Bills after closing: none

    """
}

test "later gifts pay what's due on all of their donor's pledges before what's released" {
  rows = """
    pledge,Ed,400,slate,2026-06-30
    pledge,Ed,200,slate
    pledge,Flo,250,slate,2026-07-01
    pledge,Gus,80,card,2026-07-01
    gift,G4,Ed,350,slate,2026-08-01
    gift,G5,Flo,100,slate,2026-08-01

    """
  expect report_for(short_roof + rows) == """
    Gifts
    Gift   Donor    Amount  Spent  Returned  Transferred      Held
    G1     Ann      500.00   0.00      0.00         0.00    500.00
    G2     Bo       500.00   0.00      0.00         0.00    500.00
    G3     Cy       700.00   0.00      0.00         0.00    700.00
    G4     Ed       350.00   0.00      0.00         0.00    350.00
    G5     Flo      100.00   0.00      0.00         0.00    100.00
    Total         2,150.00   0.00      0.00         0.00  2,150.00

    Refunds: none

    Transfers: none

    Waiting for a decision
    Gift  Donor  Amount  Why
    G1    Ann    500.00  the donor hasn't replied
    G2    Bo     500.00  the donor hasn't replied
    G4    Ed     350.00  it came after the books were closed
    G5    Flo    100.00  it came after the books were closed

    Pledges
    Donor  Wording  Pledged  Released    Paid  Still due
    Ed     slate     400.00    150.00  250.00       0.00
    Ed     slate     200.00    100.00  100.00       0.00
    Flo    slate     250.00      0.00  100.00     150.00
    Gus    card       80.00     80.00    0.00       0.00

    Purposes
    Purpose      Cost  Bills  Paid by gifts  Transfers in  Shortfall  Surplus
    roof     1,000.00   0.00           0.00          0.00       0.00     0.00
    kitchen  canceled   0.00           0.00          0.00       0.00     0.00

    Bills after closing: none

    """
}

test "a pledge that was paid stays paid when a transfer reduces it" {
  rows = """
    pledge,Ed,300,slate
    gift,G4,Ed,300,slate,2026-07-01
    reply,Bo,G2,split,roof,300
    bill,roof,1000,2026-08-01
    finished,2026-12-31

    """
  expect report_for(short_roof + rows) == """
    Gifts
    Gift   Donor    Amount     Spent  Returned  Transferred    Held
    G1     Ann      500.00      0.00      0.00         0.00  500.00
    G2     Bo       500.00      0.00    200.00       300.00    0.00
    G3     Cy       700.00    700.00      0.00         0.00    0.00
    G4     Ed       300.00    300.00      0.00         0.00    0.00
    Total         2,000.00  1,000.00    200.00       300.00  500.00

    Refunds
    Gift  Donor  Amount  Status
    G2    Bo     200.00  to pay

    Transfers
    Gift  Donor  Amount  To    Status   Why
    G2    Bo     300.00  roof  to make  the donor allows it

    Waiting for a decision
    Gift  Donor  Amount  Why
    G1    Ann    500.00  the donor hasn't replied

    Pledges
    Donor  Wording  Pledged  Released    Paid  Still due
    Ed     slate     300.00      0.00  300.00       0.00

    Purposes
    Purpose      Cost     Bills  Paid by gifts  Transfers in  Shortfall  Surplus
    roof     1,000.00  1,000.00       1,000.00        300.00       0.00   300.00
    kitchen  canceled      0.00           0.00          0.00       0.00     0.00

    Bills after closing
    Purpose  Date          Amount
    roof     2026-08-01  1,000.00

    Final refunds: none

    Final transfers: none

    Waiting for a final decision: none

    """
}

test "a pledge that's dated after closing leaves a paid top-up alone" {
  rows = """
    reply,Ann,G1,topup,roof
    transferred,G1,300,roof
    refunded,G1,200
    pledge,Bo,300,slate,2026-07-10

    """
  expect report_for(short_roof + rows) == """
    Gifts
    Gift   Donor    Amount  Spent  Returned  Transferred      Held
    G1     Ann      500.00   0.00    200.00       300.00      0.00
    G2     Bo       500.00   0.00      0.00         0.00    500.00
    G3     Cy       700.00   0.00      0.00         0.00    700.00
    Total         1,700.00   0.00    200.00       300.00  1,200.00

    Refunds
    Gift  Donor  Amount  Status
    G1    Ann    200.00  paid

    Transfers
    Gift  Donor  Amount  To    Status  Why
    G1    Ann    300.00  roof  made    the donor allows it

    Waiting for a decision
    Gift  Donor  Amount  Why
    G2    Bo     500.00  the donor hasn't replied

    Pledges
    Donor  Wording  Pledged  Released  Paid  Still due
    Bo     slate     300.00      0.00  0.00     300.00

    Purposes
    Purpose      Cost  Bills  Paid by gifts  Transfers in  Shortfall  Surplus
    roof     1,000.00   0.00           0.00        300.00       0.00     0.00
    kitchen  canceled   0.00           0.00          0.00       0.00     0.00

    Bills after closing: none

    """
}

test "a top-up's refund is the same if the new pledge came first" {
  rows = "pledge,Bo,300,slate,2026-07-10\nreply,Ann,G1,topup,roof\n"
  expect report_for(short_roof + rows).contains("G1    Ann    200.00  to pay")
}

test "a later pledge is released on finishing, and general transfers reach the right gifts" {
  rows = """
    purpose,general,fund
    gift,G4,Ann,100,slate,2026-07-01
    gift,G5,Bo,100,slate,2026-07-01
    gift,G6,Ed,100,slate,2026-07-01
    pledge,Ed,250,slate,2026-07-01
    reply,Ann,,transfer,general
    reply,Bo,,transfer,general
    final,reply,Bo,,transfer,general
    reply,Ed,,transfer,general
    bill,roof,800,2026-08-01
    finished,2026-12-31

    """
  expect report_for(short_roof + rows) == """
    Gifts
    Gift   Donor    Amount   Spent  Returned  Transferred    Held
    G1     Ann      500.00    0.00      0.00       500.00    0.00
    G2     Bo       500.00    0.00      0.00       500.00    0.00
    G3     Cy       700.00  560.00      0.00         0.00  140.00
    G4     Ann      100.00   80.00      0.00         0.00   20.00
    G5     Bo       100.00   80.00      0.00        20.00    0.00
    G6     Ed       100.00   80.00      0.00        20.00    0.00
    Total         2,000.00  800.00      0.00     1,040.00  160.00

    Refunds: none

    Transfers
    Gift  Donor  Amount  To       Status   Why
    G1    Ann    500.00  general  to make  the donor allows it
    G2    Bo     500.00  general  to make  the donor allows it

    Waiting for a decision: none

    Pledges
    Donor  Wording  Pledged  Released    Paid  Still due
    Ed     slate     250.00    150.00  100.00       0.00

    Purposes
    Purpose        Cost   Bills  Paid by gifts  Transfers in  Shortfall  Surplus
    roof       1,000.00  800.00         800.00          0.00       0.00     0.00
    kitchen    canceled    0.00           0.00          0.00       0.00     0.00
    general  other fund    0.00           0.00      1,040.00       0.00     0.00

    Bills after closing
    Purpose  Date        Amount
    roof     2026-08-01  800.00

    Final refunds: none

    Final transfers
    Gift  Donor  Amount  To       Status   Why
    G5    Bo      20.00  general  to make  the donor allows it
    G6    Ed      20.00  general  to make  the donor allows it

    Waiting for a final decision
    Gift  Donor  Amount  Why
    G3    Cy     140.00  the donor hasn't replied
    G4    Ann     20.00  the donor hasn't replied

    """
}

test "a pledge after the last day is reported with its line" {
  expect report_for(
    short_roof + "pledge,Bo,300,slate,2027-01-01\nfinished,2026-12-31\n"
  ) fails BadLine { line: 9, message: "this is dated after the appeal was finished, on 2026-12-31" }
}
