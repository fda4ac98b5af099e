Agreement acme-2026, 2026-04-01 to 2027-03-31

Company           Volume  Last year
acme           69,300.00  63,000.00
Whole group    69,300.00  63,000.00
Like for like   7,700.00   7,000.00
Growth               10%

Quarter     Bought  Returned     Volume  Last year  Advanced
Q1       69,300.00      0.00  69,300.00  63,000.00      0.00
Q2            0.00      0.00       0.00       0.00      0.00
Q3            0.00      0.00       0.00       0.00      0.00
Q4            0.00      0.00       0.00       0.00      0.00

Threshold      Rate    Needed     Actual  Outcome
Tier 1           1%      0.00  69,300.00  met by 69,300.00
Growth of 10%    2%  7,700.00   7,700.00  met exactly

For volume    693.00
For growth  1,386.00
For mix         0.00
Earned      2,079.00
Advanced        0.00
Top-up      2,079.00
