Agreement acme-2026, 2026-01-01 to 2026-12-31

Company             Volume   Last year
acme            140,000.00  100,000.00
bolt                  0.00        0.00
Whole group     140,000.00  100,000.00
Overall change    9,500.00
Growth                9.5%

Quarter      Bought  Returned      Volume   Last year  Advanced
Q1       140,000.00      0.00  140,000.00  100,000.00      0.00
Q2             0.00      0.00        0.00        0.00      0.00
Q3             0.00      0.00        0.00        0.00  2,000.00
Q4             0.00      0.00        0.00        0.00      0.00

Threshold      Rate      Needed      Actual  Outcome
Tier 1           1%        0.00  140,000.00  met by 140,000.00
Growth of 5%     3%  105,000.00  109,500.00  met by 4,500.00
Growth of 10%    5%  110,000.00  109,500.00  missed by 500.00

For volume  1,400.00
For growth    285.00
For mix         0.00
Earned      1,685.00
Advanced    2,000.00
Clawback      315.00

Step                   Volume  Like for like  Growth base  Overall change    Earned   Effect
Purchases          145,000.00     145,000.00   130,000.00       15,000.00  2,200.00   200.00
Ownership          145,000.00     145,000.00   130,000.00       11,000.00  1,780.00  -420.00
Reclassifications  140,000.00     140,000.00   100,000.00       11,000.00  1,950.00   170.00
Returns            140,000.00     140,000.00   100,000.00        9,500.00  1,685.00  -265.00

Step               Threshold      Outcome
Ownership          Growth of 10%  now missed
Reclassifications  Growth of 10%  now met
Returns            Growth of 10%  now missed

Step               Cause     Volume  Like for like  Growth base  Overall change
Ownership          bolt        0.00           0.00         0.00       -4,000.00
Reclassifications  drill  -5,000.00      -5,000.00   -30,000.00            0.00
Returns            R1          0.00           0.00         0.00       -1,500.00
