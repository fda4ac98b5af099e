Agreement acme-2026, 2026-01-01 to 2026-12-31

Company          Volume  Last year
acme         100,000.00       0.00
Whole group  100,000.00       0.00

Quarter     Bought  Returned     Volume  Last year  Advanced
Q1       60,000.00      0.00  60,000.00       0.00    600.00
Q2       40,000.00      0.00  40,000.00       0.00    200.00
Q3            0.00      0.00       0.00       0.00      0.00
Q4            0.00      0.00       0.00       0.00      0.00

Threshold          Rate     Needed      Actual  Outcome
Tier 1               1%       0.00  100,000.00  met by 100,000.00
25% in garden  required  25,000.00   40,000.00  met by 15,000.00
25% in garden      0.5%  25,000.00   40,000.00  met by 15,000.00
40% in garden      0.5%  40,000.00   40,000.00  met exactly

For volume  1,000.00
For growth      0.00
For mix     1,000.00
Earned      2,000.00
Advanced      800.00
Top-up      1,200.00


Agreement acme-tools, 2026-01-01 to 2026-12-31

Company         Volume  Last year
acme         60,000.00       0.00
Whole group  60,000.00       0.00

Quarter     Bought  Returned     Volume  Last year  Advanced
Q1       60,000.00      0.00  60,000.00       0.00    200.00
Q2            0.00      0.00       0.00       0.00    200.00
Q3            0.00      0.00       0.00       0.00      0.00
Q4            0.00      0.00       0.00       0.00      0.00

Threshold  Rate  Needed     Actual  Outcome
Tier 1       1%    0.00  60,000.00  met by 60,000.00

For volume  600.00
For growth    0.00
For mix       0.00
Earned      600.00
Advanced    400.00
Top-up      200.00
