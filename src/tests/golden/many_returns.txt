Agreement acme-2026, 2026-01-01 to 2026-12-31

Company          Volume  Last year
acme         102,549.50  96,000.00
Whole group  102,549.50  96,000.00
Growth          6.8223%

Quarter      Bought  Returned      Volume  Last year  Advanced
Q1       104,000.00  1,450.50  102,549.50       0.00      0.00
Q2             0.00      0.00        0.00       0.00      0.00
Q3             0.00      0.00        0.00       0.00      0.00
Q4             0.00      0.00        0.00  96,000.00  2,080.00

Threshold     Rate      Needed      Actual  Outcome
Tier 1          1%        0.00  102,549.50  met by 102,549.50
Tier 2          2%  103,000.00  102,549.50  missed by 450.50
Growth of 5%    5%  100,800.00  102,549.50  met by 1,749.50

For volume  1,025.50
For growth    327.48
For mix         0.00
Earned      1,352.98
Advanced    2,080.00
Clawback      727.02

Step                   Volume  Like for like  Growth base  Overall change    Earned   Effect
Purchases          104,000.00     104,000.00   100,000.00        4,000.00  2,080.00     0.00
Ownership          104,000.00     104,000.00   100,000.00        4,000.00  2,080.00     0.00
Reclassifications  104,000.00     104,000.00   100,000.00        4,000.00  2,080.00     0.00
Returns            102,549.50     102,549.50    96,000.00        6,549.50  1,352.98  -727.02

Step     Threshold     Outcome
Returns  Tier 2        now missed
Returns  Growth of 5%  now met

Step     Cause    Volume  Like for like  Growth base  Overall change
Returns  R3         0.00           0.00    -4,000.00        4,000.00
Returns  R5      -500.00        -500.00         0.00         -500.00
Returns  R10     -300.00        -300.00         0.00         -300.00
Returns  R2      -300.00        -300.00         0.00         -300.00
Returns  R8      -200.00        -200.00         0.00         -200.00
Returns  2 more  -150.50        -150.50         0.00         -150.50
