Agreement acme-2025, 2025-01-01 to 2025-12-31

Company           Volume  Last year
acme            1,100.00   1,060.00
bolt                0.00     200.00
Whole group     1,100.00   1,260.00
Like for like   1,100.00   1,000.00
Overall change     10.00
Growth                1%

Quarter    Bought  Returned    Volume  Last year  Advanced
Q1       1,100.00      0.00  1,100.00   1,260.00      0.00
Q2           0.00      0.00      0.00       0.00      0.00
Q3           0.00      0.00      0.00       0.00      0.00
Q4           0.00      0.00      0.00       0.00      0.00

Threshold     Rate    Needed    Actual  Outcome
Tier 1          1%      0.00  1,100.00  met by 1,100.00
Growth of 5%    5%  1,050.00  1,010.00  missed by 40.00

For volume  11.00
For growth   0.00
For mix      0.00
Earned      11.00
Advanced     0.00
Top-up      11.00

Step                 Volume  Like for like  Growth base  Overall change  Earned  Effect
Purchases          1,100.00       1,100.00     1,600.00         -500.00   11.00   11.00
Ownership          1,100.00       1,100.00     1,000.00          100.00   16.00    5.00
Reclassifications  1,100.00       1,100.00     1,000.00           10.00   11.00   -5.00
Returns            1,100.00       1,100.00     1,000.00           10.00   11.00    0.00

Step               Threshold     Outcome
Ownership          Growth of 5%  now met
Reclassifications  Growth of 5%  now missed

Step               Cause  Volume  Like for like  Growth base  Overall change
Ownership          bolt     0.00           0.00      -600.00          600.00
Reclassifications  hose     0.00           0.00         0.00          -90.00
