Agreement acme-2026, 2026-01-01 to 2026-12-31

Company          Volume  Last year
acme         100,000.00       0.00
Whole group  100,000.00       0.00

Quarter      Bought  Returned      Volume  Last year  Advanced
Q1       100,000.00      0.00  100,000.00       0.00      0.00
Q2             0.00      0.00        0.00       0.00      0.00
Q3             0.00      0.00        0.00       0.00      0.00
Q4             0.00      0.00        0.00       0.00      0.00

Threshold           Rate      Needed      Actual  Outcome
Tier 1                1%        0.00  100,000.00  met by 100,000.00
25% in garden         1%   25,000.00   10,000.00  missed by 15,000.00 (20,000.00 more would meet it)
30% in garden   required   30,000.00   10,000.00  missed by 20,000.00 (28,571.43 more would meet it)
10% in garden         2%   10,000.00   10,000.00  met exactly
100% in garden        3%  100,000.00   10,000.00  missed by 90,000.00

For volume          1,000.00
For growth              0.00
For mix             2,000.00
Forfeited on mix   -3,000.00
Earned                  0.00
Advanced                0.00
Nothing to settle       0.00
