Gifts
Gift   Donor           Amount     Spent  Returned  Transferred      Held
G1     Ann           6,000.00  5,625.00    375.00         0.00      0.00
G2     Bo            1,000.00    250.00    750.00         0.00      0.00
G3     Cy              600.00    150.00     50.00       400.00      0.00
G4     Cy              200.00     50.00      0.00         0.00    150.00
G5     Trust         1,600.00    400.00  1,200.00         0.00      0.00
G6     Di              400.00    100.00      0.00       300.00      0.00
G7     (anonymous)     200.00     50.00      0.00         0.00    150.00
G8     Ann             100.00     75.00      0.00        25.00      0.00
G9     Ed            4,000.00  3,000.00      0.00         0.00  1,000.00
Total               14,100.00  9,700.00  2,375.00       725.00  1,300.00

Refunds
Gift  Donor    Amount  Status
G2    Bo       750.00  paid
G3    Cy        50.00  to pay
G5    Trust  1,200.00  to pay

Transfers
Gift  Donor  Amount  To       Status   Why
G3    Cy     400.00  ramp     made     the donor allows it
G6    Di     300.00  general  to make  the wording says so, whatever the donor replies

Waiting for a decision
Gift  Donor        Amount  Why
G4    Cy           150.00  the donor hasn't replied
G7    (anonymous)  150.00  the donor isn't known

Pledges
Donor  Wording        Pledged  Released      Paid  Still due
Ed     leaflet       5,000.00  1,000.00  4,000.00       0.00
Bo     kitchen card    300.00    300.00      0.00       0.00

Purposes
Purpose        Cost     Bills  Paid by gifts  Transfers in  Shortfall  Surplus
roof       9,000.00  7,500.00       7,500.00          0.00       0.00     0.00
ramp       1,500.00  1,200.00       1,200.00        400.00       0.00   400.00
kitchen    canceled  1,000.00       1,000.00          0.00       0.00     0.00
general  other fund      0.00           0.00        325.00       0.00     0.00

Bills after closing
Purpose  Date          Amount
roof     2026-09-01  2,000.00
roof     2027-01-15  1,000.00
ramp     2027-02-20  1,200.00

Final refunds
Gift  Donor  Amount  Status
G1    Ann    375.00  paid

Final transfers
Gift  Donor  Amount  To       Status   Why
G8    Ann     25.00  general  to make  the donor allows it

Waiting for a final decision
Gift  Donor    Amount  Why
G9    Ed     1,000.00  the donor hasn't replied
