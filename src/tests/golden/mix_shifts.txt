Agreement acme-2026, 2026-04-01 to 2027-03-31

Company            Volume  Last year
acme           100,000.00  80,000.00
Whole group    100,000.00  80,000.00
Like for like   77,000.00  75,000.00
Growth            2.6666%

Quarter     Bought  Returned     Volume  Last year  Advanced
Q1       85,000.00      0.00  85,000.00  65,000.00      0.00
Q2            0.00      0.00       0.00       0.00  1,500.00
Q3       15,000.00      0.00  15,000.00  15,000.00      0.00
Q4            0.00      0.00       0.00       0.00      0.00

Threshold          Rate     Needed      Actual  Outcome
Tier 1               1%       0.00  100,000.00  met by 100,000.00
Growth of 5%         5%  78,750.00   77,000.00  missed by 1,750.00
25% in garden  required  25,000.00   12,000.00  missed by 13,000.00 (17,333.34 more would meet it)
80% in tools       0.5%  80,000.00   88,000.00  met by 8,000.00

For volume         1,000.00
For growth             0.00
For mix              500.00
Forfeited on mix  -1,500.00
Earned                 0.00
Advanced           1,500.00
Clawback           1,500.00

Step                   Volume  Like for like  Growth base  Overall change  In garden   In tools    Earned     Effect
Purchases          100,000.00     100,000.00    80,000.00       20,000.00  27,000.00  73,000.00  2,000.00     500.00
Ownership          100,000.00     100,000.00    80,000.00       20,000.00  27,000.00  73,000.00  2,000.00       0.00
Reclassifications  100,000.00      77,000.00    75,000.00       20,000.00  12,000.00  88,000.00      0.00  -2,000.00
Returns            100,000.00      77,000.00    75,000.00       20,000.00  12,000.00  88,000.00      0.00       0.00

Step               Threshold      Outcome
Reclassifications  Growth of 5%   now missed
Reclassifications  25% in garden  now missed
Reclassifications  80% in tools   now met

Step               Cause   Volume  Like for like  Growth base  Overall change   In garden   In tools
Reclassifications  drill     0.00     -23,000.00    -5,000.00            0.00        0.00       0.00
Reclassifications  shears    0.00           0.00         0.00            0.00  -15,000.00  15,000.00
