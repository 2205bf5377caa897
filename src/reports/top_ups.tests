// Whole reports on top-ups.
import ./sheets { report_for, roof_and_kitchen }

test "a top-up is listed and recorded as a split is" {
  rows = """
    gift,G1,Ann,1000,card,2026-03-01
    gift,G2,Bo,700,slate,2026-03-01
    bill,kitchen,200,2026-05-01
    closed,2026-06-30
    reply,Ann,G1,topup,roof
    transferred,G1,300,roof
    refunded,G1,500
    """
  expect report_for(roof_and_kitchen + rows) == """
    Gifts
    Gift   Donor    Amount   Spent  Returned  Transferred    Held
    G1     Ann    1,000.00  200.00    500.00       300.00    0.00
    G2     Bo       700.00    0.00      0.00         0.00  700.00
    Total         1,700.00  200.00    500.00       300.00  700.00

    Refunds
    Gift  Donor  Amount  Status
    G1    Ann    500.00  paid

    Transfers
    Gift  Donor  Amount  To    Status  Why
    G1    Ann    300.00  roof  made    the donor allows it

    Waiting for a decision: none

    Pledges: none

    Purposes
    Purpose        Cost   Bills  Paid by gifts  Transfers in  Shortfall  Surplus
    roof       1,000.00    0.00           0.00        300.00       0.00     0.00
    kitchen    canceled  200.00         200.00          0.00       0.00     0.00
    general  other fund    0.00           0.00          0.00       0.00     0.00

    Bills after closing: none

    """
}

test "a top-up that's less than the shortfall all moves" {
  rows = """
    gift,G1,Ann,200,card
    gift,G2,Bo,700,slate
    gift,G3,Ann,600,card
    bill,kitchen,200
    reply,Ann,,refund
    reply,Ann,G1,topup,roof
    """
  expect report_for(roof_and_kitchen + rows) == """
    Gifts
    Gift   Donor    Amount   Spent  Returned  Transferred    Held
    G1     Ann      200.00   50.00      0.00       150.00    0.00
    G2     Bo       700.00    0.00      0.00         0.00  700.00
    G3     Ann      600.00  150.00    450.00         0.00    0.00
    Total         1,500.00  200.00    450.00       150.00  700.00

    Refunds
    Gift  Donor  Amount  Status
    G3    Ann    450.00  to pay

    Transfers
    Gift  Donor  Amount  To    Status   Why
    G1    Ann    150.00  roof  to make  the donor allows it

    Waiting for a decision: none

    Pledges: none

    Purposes
    Purpose        Cost   Bills  Paid by gifts  Transfers in  Shortfall  Surplus
    roof       1,000.00    0.00           0.00        150.00     150.00     0.00
    kitchen    canceled  200.00         200.00          0.00       0.00     0.00
    general  other fund    0.00           0.00          0.00       0.00     0.00

    """
}

test "a top-up comes after pledges and a wording's transfers" {
  rows = """
    wording,supper,kitchen,transfer,roof
    gift,G1,Ann,500,card
    gift,G2,Bo,400,slate
    gift,G3,Cy,100.25,supper
    pledge,Ed,250,slate
    reply,Ann,G1,topup,roof
    """
  expect report_for(roof_and_kitchen + rows) == """
    Gifts
    Gift   Donor    Amount  Spent  Returned  Transferred    Held
    G1     Ann      500.00   0.00    250.25       249.75    0.00
    G2     Bo       400.00   0.00      0.00         0.00  400.00
    G3     Cy       100.25   0.00      0.00       100.25    0.00
    Total         1,000.25   0.00    250.25       350.00  400.00

    Refunds
    Gift  Donor  Amount  Status
    G1    Ann    250.25  to pay

    Transfers
    Gift  Donor  Amount  To    Status   Why
    G1    Ann    249.75  roof  to make  the donor allows it
    G3    Cy     100.25  roof  to make  the wording says so, whatever the donor replies

    Waiting for a decision: none

    Pledges
    Donor  Wording  Pledged  Released  Still due
    Ed     slate     250.00      0.00     250.00

    Purposes
    Purpose        Cost  Bills  Paid by gifts  Transfers in  Shortfall  Surplus
    roof       1,000.00   0.00           0.00        350.00       0.00     0.00
    kitchen    canceled   0.00           0.00          0.00       0.00     0.00
    general  other fund   0.00           0.00          0.00       0.00     0.00

    """
}

test "a top-up is refunded if nothing is short, and is otherwise like any reply" {
  rows = """
    wording,supper,kitchen,transfer,general
    gift,G1,Ann,500,card
    gift,G2,Bo,1000,slate
    gift,G3,Cy,100,card
    gift,G4,Di,60,supper
    gift,G5,Flo,40,card
    reply,Ann,G1,topup,roof
    reply,Cy,G3,topup,kitchen
    reply,Di,G4,topup,roof
    reply,Flo,G5,topup,roof
    reply,Flo,G5,refund
    """
  expect report_for(roof_and_kitchen + rows) == """
    Gifts
    Gift   Donor    Amount  Spent  Returned  Transferred      Held
    G1     Ann      500.00   0.00    500.00         0.00      0.00
    G2     Bo     1,000.00   0.00      0.00         0.00  1,000.00
    G3     Cy       100.00   0.00    100.00         0.00      0.00
    G4     Di        60.00   0.00      0.00        60.00      0.00
    G5     Flo       40.00   0.00      0.00         0.00     40.00
    Total         1,700.00   0.00    600.00        60.00  1,040.00

    Refunds
    Gift  Donor  Amount  Status
    G1    Ann    500.00  to pay
    G3    Cy     100.00  to pay

    Transfers
    Gift  Donor  Amount  To       Status   Why
    G4    Di      60.00  general  to make  the wording says so, whatever the donor replies

    Waiting for a decision
    Gift  Donor  Amount  Why
    G5    Flo     40.00  the donor's replies disagree

    Pledges: none

    Purposes
    Purpose        Cost  Bills  Paid by gifts  Transfers in  Shortfall  Surplus
    roof       1,000.00   0.00           0.00          0.00       0.00     0.00
    kitchen    canceled   0.00           0.00          0.00       0.00     0.00
    general  other fund   0.00           0.00         60.00       0.00     0.00

    """
}

test "one donor's top-ups share a shortfall, and another's doesn't count them" {
  sheet = """
    purpose,roof,1000
    purpose,kitchen,canceled
    wording,slate,roof,ask
    wording,card,kitchen,ask
    gift,G1,Ann,200,card,2026-03-01
    gift,G2,Bo,500,card,2026-03-01
    gift,G3,Cy,700,slate,2026-03-01
    closed,2026-06-30
    gift,G4,Ann,500,card,2026-03-01
    reply,Ann,G4,topup,roof
    reply,Ann,G1,topup,roof
    reply,Bo,G2,topup,roof
    transferred,G2,300,roof
    refunded,G4,400
    refunded,G1,0

    """
  expect report_for(sheet) == """
    Gifts
    Gift   Donor    Amount  Spent  Returned  Transferred    Held
    G1     Ann      200.00   0.00      0.00       200.00    0.00
    G2     Bo       500.00   0.00    200.00       300.00    0.00
    G3     Cy       700.00   0.00      0.00         0.00  700.00
    G4     Ann      500.00   0.00    400.00       100.00    0.00
    Total         1,900.00   0.00    600.00       600.00  700.00

    Refunds
    Gift  Donor  Amount  Status
    G2    Bo     200.00  to pay
    G4    Ann    400.00  paid

    Transfers
    Gift  Donor  Amount  To    Status   Why
    G1    Ann    200.00  roof  to make  the donor allows it
    G2    Bo     300.00  roof  made     the donor allows it
    G4    Ann    100.00  roof  to make  the donor allows it

    Waiting for a decision: none

    Pledges: none

    Purposes
    Purpose      Cost  Bills  Paid by gifts  Transfers in  Shortfall  Surplus
    roof     1,000.00   0.00           0.00        600.00       0.00   300.00
    kitchen  canceled   0.00           0.00          0.00       0.00     0.00

    Bills after closing: none

    """
}

test "a top-up serves both accounts" {
  sheet = """
    purpose,roof,1000
    purpose,ramp,1000
    wording,slate,roof,ask
    wording,access,ramp,ask
    gift,G1,Ann,2000,access,2026-03-01
    gift,G2,Bo,700,slate,2026-03-01
    closed,2026-06-30
    reply,Ann,G1,topup,roof
    transferred,G1,300,roof
    bill,roof,1150,2026-10-01
    bill,ramp,600,2026-11-01
    finished,2027-03-31
    """
  expect report_for(sheet) == """
    Gifts
    Gift   Donor    Amount     Spent  Returned  Transferred  Held
    G1     Ann    2,000.00    600.00    950.00       450.00  0.00
    G2     Bo       700.00    700.00      0.00         0.00  0.00
    Total         2,700.00  1,300.00    950.00       450.00  0.00

    Refunds
    Gift  Donor  Amount  Status
    G1    Ann    700.00  to pay

    Transfers
    Gift  Donor  Amount  To    Status  Why
    G1    Ann    300.00  roof  made    the donor allows it

    Waiting for a decision: none

    Pledges: none

    Purposes
    Purpose      Cost     Bills  Paid by gifts  Transfers in  Shortfall  Surplus
    roof     1,000.00  1,150.00         700.00        450.00       0.00     0.00
    ramp     1,000.00    600.00         600.00          0.00       0.00     0.00

    Bills after closing
    Purpose  Date          Amount
    roof     2026-10-01  1,150.00
    ramp     2026-11-01    600.00

    Final refunds
    Gift  Donor  Amount  Status
    G1    Ann    250.00  to pay

    Final transfers
    Gift  Donor  Amount  To    Status   Why
    G1    Ann    150.00  roof  to make  the donor allows it

    Waiting for a final decision: none

    """
}

test "a top-up may be final" {
  rows = """
    gift,G1,Ann,300,card,2026-03-01
    gift,G2,Bo,1000,slate,2026-03-01
    closed,2026-06-30
    gift,G3,Ann,200,card,2026-08-01
    bill,roof,1080.50,2026-10-01
    finished,2027-03-31
    reply,Ann,,refund
    final,reply,Ann,G3,topup,roof
    final,transferred,G3,80.50,roof
    """
  expect report_for(roof_and_kitchen + rows) == """
    Gifts
    Gift   Donor    Amount     Spent  Returned  Transferred  Held
    G1     Ann      300.00      0.00    300.00         0.00  0.00
    G2     Bo     1,000.00  1,000.00      0.00         0.00  0.00
    G3     Ann      200.00      0.00    119.50        80.50  0.00
    Total         1,500.00  1,000.00    419.50        80.50  0.00

    Refunds
    Gift  Donor  Amount  Status
    G1    Ann    300.00  to pay

    Transfers: none

    Waiting for a decision: none

    Pledges: none

    Purposes
    Purpose        Cost     Bills  Paid by gifts  Transfers in  Shortfall  Surplus
    roof       1,000.00  1,080.50       1,000.00         80.50       0.00     0.00
    kitchen    canceled      0.00           0.00          0.00       0.00     0.00
    general  other fund      0.00           0.00          0.00       0.00     0.00

    Bills after closing
    Purpose  Date          Amount
    roof     2026-10-01  1,080.50

    Final refunds
    Gift  Donor  Amount  Status
    G3    Ann    119.50  to pay

    Final transfers
    Gift  Donor  Amount  To    Status  Why
    G3    Ann     80.50  roof  made    the donor allows it

    Waiting for a final decision: none

    """
}
