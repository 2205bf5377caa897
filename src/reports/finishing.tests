// Whole reports on finished appeals, and on the replies that their final accounts follow.
import ../sheet { BadLine }
import ./sheets { report_for, short_roof, under_cost, with_final_replies }

test "work that ends under its cost leaves final refunds" {
  expect report_for(under_cost) == """
    Gifts
    Gift   Donor    Amount     Spent  Returned  Transferred   Held
    G1     Ann    1,200.00  1,040.00    160.00         0.00   0.00
    G2     Bo       300.00    260.00      0.00         0.00  40.00
    G3     Cy       400.00    100.00    300.00         0.00   0.00
    G4     Ed       500.00    400.00    100.00         0.00   0.00
    Total         2,400.00  1,800.00    560.00         0.00  40.00

    Refunds
    Gift  Donor  Amount  Status
    G3    Cy     300.00  paid

    Transfers: none

    Waiting for a decision: none

    Pledges
    Donor  Wording  Pledged  Released    Paid  Still due
    Ed     slate     800.00    300.00  500.00       0.00

    Purposes
    Purpose      Cost     Bills  Paid by gifts  Transfers in  Shortfall  Surplus
    roof     2,000.00  1,700.00       1,700.00          0.00       0.00     0.00
    kitchen  canceled    100.00         100.00          0.00       0.00     0.00

    Bills after closing
    Purpose  Date          Amount
    roof     2026-09-01  1,200.00

    Final refunds
    Gift  Donor  Amount  Status
    G1    Ann    160.00  paid
    G4    Ed     100.00  to pay

    Final transfers: none

    Waiting for a final decision
    Gift  Donor  Amount  Why
    G2    Bo      40.00  the donor hasn't replied

    """
}

test "an overrun falls on the parish, and later gifts follow their wordings" {
  sheet = """
    finished,2026-12-31
    purpose,roof,1000
    purpose,ramp,500
    purpose,kitchen,canceled
    purpose,general,fund
    wording,slate,roof,ask
    wording,rail,ramp,ask
    wording,grant,kitchen,refund
    wording,supper,kitchen,transfer,general
    gift,G1,Ann,900,slate,2026-03-01
    gift,G2,Bo,600,slate,2026-03-01
    gift,G3,Trust,200,grant,2026-03-01
    bill,ramp,200,2026-04-01
    pledge,Ed,500,rail
    closed,2026-06-30
    reply,Ann,,refund
    gift,G4,Ed,350,rail,2026-08-01
    gift,G5,Trust,70,grant,2026-08-01
    gift,G6,,30,supper,2026-08-01
    gift,G7,,20,grant,2026-08-01
    bill,roof,1400,2026-10-01
    bill,ramp,300,2026-10-01
    bill,kitchen,90,2026-12-31

    """
  expect report_for(sheet) == """
    Gifts
    Gift   Donor          Amount     Spent  Returned  Transferred    Held
    G1     Ann            900.00    600.00    300.00         0.00    0.00
    G2     Bo             600.00    400.00      0.00         0.00  200.00
    G3     Trust          200.00      0.00    200.00         0.00    0.00
    G4     Ed             350.00    350.00      0.00         0.00    0.00
    G5     Trust           70.00      0.00     70.00         0.00    0.00
    G6     (anonymous)     30.00      0.00      0.00        30.00    0.00
    G7     (anonymous)     20.00      0.00      0.00         0.00   20.00
    Total               2,170.00  1,350.00    570.00        30.00  220.00

    Refunds
    Gift  Donor  Amount  Status
    G1    Ann    300.00  to pay
    G3    Trust  200.00  to pay

    Transfers: none

    Waiting for a decision
    Gift  Donor  Amount  Why
    G2    Bo     200.00  the donor hasn't replied

    Pledges
    Donor  Wording  Pledged  Released    Paid  Still due
    Ed     rail      500.00    150.00  350.00       0.00

    Purposes
    Purpose        Cost     Bills  Paid by gifts  Transfers in  Shortfall  Surplus
    roof       1,000.00  1,400.00       1,000.00          0.00     400.00     0.00
    ramp         500.00    500.00         350.00          0.00     150.00     0.00
    kitchen    canceled     90.00           0.00          0.00      90.00     0.00
    general  other fund      0.00           0.00         30.00       0.00     0.00

    Bills after closing
    Purpose  Date          Amount
    roof     2026-10-01  1,400.00
    ramp     2026-10-01    300.00
    kitchen  2026-12-31     90.00

    Final refunds
    Gift  Donor  Amount  Status
    G5    Trust   70.00  to pay

    Final transfers
    Gift  Donor        Amount  To       Status   Why
    G6    (anonymous)   30.00  general  to make  the wording says so, whatever the donor replies

    Waiting for a final decision
    Gift  Donor        Amount  Why
    G7    (anonymous)   20.00  the donor isn't known

    """
}

test "final replies decide the final account, and leave the first alone" {
  expect report_for(with_final_replies) == """
    Gifts
    Gift   Donor    Amount     Spent  Returned  Transferred  Held
    G1     Ann    1,000.00  1,000.00      0.00         0.00  0.00
    G2     Bo       500.00    200.00    200.00       100.00  0.00
    G3     Bo       250.00    100.00    150.00         0.00  0.00
    G4     Cy       250.00    100.00     30.00       120.00  0.00
    Total         2,000.00  1,400.00    380.00       220.00  0.00

    Refunds
    Gift  Donor  Amount  Status
    G2    Bo     200.00  paid
    G3    Bo     100.00  to pay

    Transfers
    Gift  Donor  Amount  To    Status  Why
    G4    Cy     100.00  roof  made    the donor allows it

    Waiting for a decision: none

    Pledges: none

    Purposes
    Purpose        Cost     Bills  Paid by gifts  Transfers in  Shortfall  Surplus
    roof       1,000.00  1,150.00       1,000.00        200.00       0.00    50.00
    ramp         600.00    400.00         400.00          0.00       0.00     0.00
    general  other fund      0.00           0.00         20.00       0.00     0.00

    Bills after closing
    Purpose  Date          Amount
    roof     2026-09-01  1,150.00
    ramp     2026-09-01    400.00

    Final refunds
    Gift  Donor  Amount  Status
    G3    Bo      50.00  to pay
    G4    Cy      30.00  to pay

    Final transfers
    Gift  Donor  Amount  To       Status   Why
    G2    Bo     100.00  roof     made     the donor allows it
    G4    Cy      20.00  general  to make  the donor allows it

    Waiting for a final decision: none

    """
}

test "money waits in each account for canceled work, and for final replies that disagree" {
  sheet = """
    purpose,roof,900
    purpose,kitchen,canceled
    purpose,organ,canceled
    wording,slate,roof,ask
    wording,supper,kitchen,transfer,organ
    gift,G1,Ann,600,slate,2026-03-01
    gift,G2,Bo,600,slate,2026-03-01
    gift,G3,Cy,80,supper,2026-03-01
    closed,2026-06-30
    reply,Ann,G1,split,kitchen,200
    reply,Bo,,refund
    bill,roof,700,2026-09-01
    finished,2026-12-31
    final,reply,Bo,,refund
    final,reply,Bo,,transfer,roof

    """
  expect report_for(sheet) == """
    Gifts
    Gift   Donor    Amount   Spent  Returned  Transferred    Held
    G1     Ann      600.00  350.00     50.00         0.00  200.00
    G2     Bo       600.00  350.00    150.00         0.00  100.00
    G3     Cy        80.00    0.00      0.00         0.00   80.00
    Total         1,280.00  700.00    200.00         0.00  380.00

    Refunds
    Gift  Donor  Amount  Status
    G2    Bo     150.00  to pay

    Transfers: none

    Waiting for a decision
    Gift  Donor  Amount  Why
    G1    Ann    150.00  the donor chose kitchen, which is canceled
    G3    Cy      80.00  the donor hasn't replied

    Pledges: none

    Purposes
    Purpose      Cost   Bills  Paid by gifts  Transfers in  Shortfall  Surplus
    roof       900.00  700.00         700.00          0.00       0.00     0.00
    kitchen  canceled    0.00           0.00          0.00       0.00     0.00
    organ    canceled    0.00           0.00          0.00       0.00     0.00

    Bills after closing
    Purpose  Date        Amount
    roof     2026-09-01  700.00

    Final refunds
    Gift  Donor  Amount  Status
    G1    Ann     50.00  to pay

    Final transfers: none

    Waiting for a final decision
    Gift  Donor  Amount  Why
    G1    Ann     50.00  the donor chose kitchen, which is canceled
    G2    Bo     100.00  the donor's replies disagree

    """
}

test "a split's limit covers both accounts, and a general one skips later gifts" {
  sheet = """
    purpose,roof,900
    purpose,general,fund
    wording,slate,roof,ask
    gift,G1,Ann,600,slate,2026-03-01
    gift,G2,Bo,600,slate,2026-03-01
    closed,2026-06-30
    reply,Ann,,split,general,200
    reply,Bo,G2,split,general,100
    transferred,G1,150,general
    gift,G3,Ann,450,slate,2026-08-01
    bill,roof,1000,2026-09-01
    finished,2026-12-31

    """
  expect report_for(sheet) == """
    Gifts
    Gift   Donor    Amount     Spent  Returned  Transferred    Held
    G1     Ann      600.00    333.34     66.66       200.00    0.00
    G2     Bo       600.00    333.33    166.67       100.00    0.00
    G3     Ann      450.00    333.33      0.00         0.00  116.67
    Total         1,650.00  1,000.00    233.33       300.00  116.67

    Refunds
    Gift  Donor  Amount  Status
    G2    Bo      50.00  to pay

    Transfers
    Gift  Donor  Amount  To       Status   Why
    G1    Ann    150.00  general  made     the donor allows it
    G2    Bo     100.00  general  to make  the donor allows it

    Waiting for a decision: none

    Pledges: none

    Purposes
    Purpose        Cost     Bills  Paid by gifts  Transfers in  Shortfall  Surplus
    roof         900.00  1,000.00       1,000.00          0.00       0.00     0.00
    general  other fund      0.00           0.00        300.00       0.00     0.00

    Bills after closing
    Purpose  Date          Amount
    roof     2026-09-01  1,000.00

    Final refunds
    Gift  Donor  Amount  Status
    G1    Ann     66.66  to pay
    G2    Bo     116.67  to pay

    Final transfers
    Gift  Donor  Amount  To       Status   Why
    G1    Ann     50.00  general  to make  the donor allows it

    Waiting for a final decision
    Gift  Donor  Amount  Why
    G3    Ann    116.67  the donor hasn't replied

    """
}

test "a split has to name its gift, if its donor has only later ones" {
  rows = """
    wording,promise,kitchen,refund
    gift,G4,Di,400,promise,2026-09-01
    reply,Di,,split,roof,300
    bill,roof,1000,2026-08-01
    finished,2026-12-31

    """
  expect report_for(
    short_roof + each(rows, rows.replace("finished,2026-12-31", ""))
  ) fails BadLine {
    line: 11,
    message: "this donor has only given since the books were closed, so a split has to name the "
      + "gift",
  }

  expect report_for(short_roof + rows.replace("Di,,", "Di,G4,"))
    .contains("G4     Di       400.00    0.00    100.00       300.00")
}

test "a general transfer leaves a later gift to its wording, if its donor gave before closing" {
  rows = """
    reply,Ann,,transfer,roof
    wording,promise,roof,refund
    gift,G4,Ann,2000,promise,2026-09-01
    bill,roof,1000,2026-10-01
    finished,2026-12-31

    """
  expect report_for(short_roof + rows) == """
    Gifts
    Gift   Donor    Amount     Spent  Returned  Transferred    Held
    G1     Ann      500.00      0.00      0.00       500.00    0.00
    G2     Bo       500.00      0.00      0.00         0.00  500.00
    G3     Cy       700.00    259.26      0.00         0.00  440.74
    G4     Ann    2,000.00    740.74  1,259.26         0.00    0.00
    Total         3,700.00  1,000.00  1,259.26       500.00  940.74

    Refunds: none

    Transfers
    Gift  Donor  Amount  To    Status   Why
    G1    Ann    500.00  roof  to make  the donor allows it

    Waiting for a decision
    Gift  Donor  Amount  Why
    G2    Bo     500.00  the donor hasn't replied

    Pledges: none

    Purposes
    Purpose      Cost     Bills  Paid by gifts  Transfers in  Shortfall  Surplus
    roof     1,000.00  1,000.00       1,000.00        500.00       0.00   500.00
    kitchen  canceled      0.00           0.00          0.00       0.00     0.00

    Bills after closing
    Purpose  Date          Amount
    roof     2026-10-01  1,000.00

    Final refunds
    Gift  Donor    Amount  Status
    G4    Ann    1,259.26  to pay

    Final transfers: none

    Waiting for a final decision
    Gift  Donor  Amount  Why
    G3    Cy     440.74  the donor hasn't replied

    """
}
