// Whole reports on closed books.
import ./sheets { report_for }

test "a gift shares only the bills from after it came" {
  sheet = """
    purpose,roof,1000
    purpose,kitchen,canceled
    wording,leaflet,roof;kitchen,ask
    wording,card,kitchen,ask
    gift,G1,Ann,1000,leaflet,2026-03-01
    gift,G2,Bo,400,card,2026-03-01
    gift,G3,Cy,400,card,2026-05-01
    bill,kitchen,50,2026-02-01
    bill,roof,800,2026-04-01
    bill,kitchen,100,2026-04-01
    closed,2026-06-30
    reply,Bo,,refund
    reply,Cy,,refund

    """
  expect report_for(sheet) == """
    Gifts
    Gift   Donor    Amount   Spent  Returned  Transferred    Held
    G1     Ann    1,000.00  800.00      0.00         0.00  200.00
    G2     Bo       400.00  100.00    300.00         0.00    0.00
    G3     Cy       400.00    0.00    400.00         0.00    0.00
    Total         1,800.00  900.00    700.00         0.00  200.00

    Refunds
    Gift  Donor  Amount  Status
    G2    Bo     300.00  to pay
    G3    Cy     400.00  to pay

    Transfers: none

    Waiting for a decision: none

    Pledges: none

    Purposes
    Purpose      Cost   Bills  Paid by gifts  Transfers in  Shortfall  Surplus
    roof     1,000.00  800.00         800.00          0.00       0.00     0.00
    kitchen  canceled  150.00         100.00          0.00       0.00     0.00

    Bills after closing: none

    """
}

test "the closing day counts, and later bills are listed even if they pass the cost" {
  sheet = """
    closed,2026-06-30
    purpose,roof,800
    purpose,kitchen,canceled
    wording,slate,roof,refund
    wording,card,kitchen,refund
    bill,roof,1250.50,2026-11-02
    gift,G1,Ann,600,slate,2026-03-01
    gift,G2,Bo,400,slate,2026-06-30
    gift,G3,Cy,300,card,2026-03-01
    bill,roof,500,2026-06-30
    bill,kitchen,90,2026-07-01

    """
  expect report_for(sheet) == """
    Gifts
    Gift   Donor    Amount   Spent  Returned  Transferred    Held
    G1     Ann      600.00  300.00    120.00         0.00  180.00
    G2     Bo       400.00  200.00     80.00         0.00  120.00
    G3     Cy       300.00    0.00    300.00         0.00    0.00
    Total         1,300.00  500.00    500.00         0.00  300.00

    Refunds
    Gift  Donor  Amount  Status
    G1    Ann    120.00  to pay
    G2    Bo      80.00  to pay
    G3    Cy     300.00  to pay

    Transfers: none

    Waiting for a decision: none

    Pledges: none

    Purposes
    Purpose      Cost   Bills  Paid by gifts  Transfers in  Shortfall  Surplus
    roof       800.00  500.00         500.00          0.00       0.00     0.00
    kitchen  canceled    0.00           0.00          0.00       0.00     0.00

    Bills after closing
    Purpose  Date          Amount
    roof     2026-11-02  1,250.50
    kitchen  2026-07-01     90.00

    """
}

test "a late replier keeps their refund when a planned bill is entered" {
  sheet = """
    purpose,roof,1000
    purpose,kitchen,canceled
    purpose,organ,canceled
    wording,leaflet,roof;kitchen,ask
    wording,card,kitchen,ask
    wording,pipes,organ,ask
    gift,G1,Ann,1000,leaflet,2026-03-01
    gift,G2,Cy,1000,card,2026-03-01
    gift,G3,Bo,200,pipes,2026-03-01
    bill,kitchen,1000,2026-04-01
    closed,2026-06-30
    reply,Bo,,refund
    refunded,G3,200
    bill,roof,1000,2026-09-01
    reply,Cy,,refund

    """
  expect report_for(sheet) == """
    Gifts
    Gift   Donor    Amount     Spent  Returned  Transferred    Held
    G1     Ann    1,000.00    500.00      0.00         0.00  500.00
    G2     Cy     1,000.00    500.00    500.00         0.00    0.00
    G3     Bo       200.00      0.00    200.00         0.00    0.00
    Total         2,200.00  1,000.00    700.00         0.00  500.00

    Refunds
    Gift  Donor  Amount  Status
    G2    Cy     500.00  to pay
    G3    Bo     200.00  paid

    Transfers: none

    Waiting for a decision: none

    Pledges: none

    Purposes
    Purpose      Cost     Bills  Paid by gifts  Transfers in  Shortfall  Surplus
    roof     1,000.00      0.00           0.00          0.00     500.00     0.00
    kitchen  canceled  1,000.00       1,000.00          0.00       0.00     0.00
    organ    canceled      0.00           0.00          0.00       0.00     0.00

    Bills after closing
    Purpose  Date          Amount
    roof     2026-09-01  1,000.00

    """
}

test "a later gift waits, whatever its wording or donor says" {
  sheet = """
    purpose,roof,1000
    purpose,kitchen,canceled
    purpose,general,fund
    wording,slate,roof,ask
    wording,grant,kitchen,refund
    wording,supper,kitchen,transfer,general
    gift,G1,Ann,50,grant,2026-07-01
    gift,G2,Ann,300,grant,2026-03-01
    gift,G3,Bo,400,slate,2026-03-01
    gift,G4,,80,supper,2026-08-01
    gift,G5,Di,250,slate,2026-08-01
    bill,kitchen,100,2026-04-01
    pledge,Ed,700,slate
    reply,Ann,,refund
    reply,Di,,transfer,general
    closed,2026-06-30

    """
  expect report_for(sheet) == """
    Gifts
    Gift   Donor          Amount   Spent  Returned  Transferred    Held
    G1     Ann             50.00    0.00      0.00         0.00   50.00
    G2     Ann            300.00  100.00    200.00         0.00    0.00
    G3     Bo             400.00    0.00      0.00         0.00  400.00
    G4     (anonymous)     80.00    0.00      0.00         0.00   80.00
    G5     Di             250.00    0.00      0.00         0.00  250.00
    Total               1,080.00  100.00    200.00         0.00  780.00

    Refunds
    Gift  Donor  Amount  Status
    G2    Ann    200.00  to pay

    Transfers: none

    Waiting for a decision
    Gift  Donor        Amount  Why
    G1    Ann           50.00  it came after the books were closed
    G4    (anonymous)   80.00  it came after the books were closed
    G5    Di           250.00  it came after the books were closed

    Pledges
    Donor  Wording  Pledged  Released  Paid  Still due
    Ed     slate     700.00    100.00  0.00     600.00

    Purposes
    Purpose        Cost   Bills  Paid by gifts  Transfers in  Shortfall  Surplus
    roof       1,000.00    0.00           0.00          0.00       0.00     0.00
    kitchen    canceled  100.00         100.00          0.00       0.00     0.00
    general  other fund    0.00           0.00          0.00       0.00     0.00

    Bills after closing: none

    """
}
