Agreement acme-2026, 2026-01-01 to 2026-12-31

Company         Volume  Last year
acme         60,000.00       0.00
bolt         10,000.00       0.00
Whole group  70,000.00       0.00

Quarter     Bought  Returned     Volume  Last year  Advanced
Q1            0.00      0.00       0.00       0.00      0.00
Q2            0.00      0.00       0.00       0.00      0.00
Q3       70,000.00      0.00  70,000.00       0.00    500.00
Q4            0.00      0.00       0.00       0.00      0.00

Threshold  Rate      Needed     Actual  Outcome
Tier 1       1%        0.00  70,000.00  met by 70,000.00
Tier 2       3%  100,000.00  70,000.00  missed by 30,000.00

For volume  700.00
For growth    0.00
For mix       0.00
Earned      700.00
Advanced    500.00
Top-up      200.00

Step                   Volume  Like for like  Growth base  Overall change    Earned   Effect
Purchases           60,000.00      60,000.00         0.00       60,000.00    600.00   100.00
Ownership          110,000.00     110,000.00         0.00      110,000.00  1,300.00   700.00
Reclassifications   70,000.00      70,000.00         0.00      110,000.00    700.00  -600.00
Returns             70,000.00      70,000.00         0.00       95,000.00    700.00     0.00

Step               Threshold  Outcome
Ownership          Tier 2     now met
Reclassifications  Tier 2     now missed

Step               Cause      Volume  Like for like  Growth base  Overall change
Ownership          bolt    50,000.00      50,000.00         0.00       50,000.00
Reclassifications  drill  -40,000.00     -40,000.00         0.00            0.00
Returns            R1           0.00           0.00         0.00      -15,000.00


Agreement acme-july, 2026-07-01 to 2027-06-30

Company         Volume  Last year
acme         60,000.00       0.00
bolt         35,000.00       0.00
Whole group  95,000.00       0.00

Quarter      Bought   Returned     Volume  Last year  Advanced
Q1       110,000.00  15,000.00  95,000.00       0.00      0.00
Q2             0.00       0.00       0.00       0.00      0.00
Q3             0.00       0.00       0.00       0.00      0.00
Q4             0.00       0.00       0.00       0.00      0.00

Threshold  Rate  Needed     Actual  Outcome
Tier 1       1%    0.00  95,000.00  met by 95,000.00

For volume  950.00
For growth    0.00
For mix       0.00
Earned      950.00
Advanced      0.00
Top-up      950.00

Step                   Volume  Like for like  Growth base  Overall change    Earned    Effect
Purchases          110,000.00     110,000.00         0.00      110,000.00  1,100.00  1,100.00
Ownership          110,000.00     110,000.00         0.00      110,000.00  1,100.00      0.00
Reclassifications  110,000.00     110,000.00         0.00      110,000.00  1,100.00      0.00
Returns             95,000.00      95,000.00         0.00       95,000.00    950.00   -150.00

Step     Cause      Volume  Like for like  Growth base  Overall change
Returns  R1     -15,000.00     -15,000.00         0.00      -15,000.00
