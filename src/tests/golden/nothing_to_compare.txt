Agreement acme-2026, 2026-01-01 to 2026-12-31

Company           Volume  Last year
acme           35,000.00  20,000.00
Whole group    35,000.00  20,000.00
Like for like   5,000.00       0.00

Quarter     Bought  Returned     Volume  Last year  Advanced
Q1            0.00      0.00       0.00       0.00      0.00
Q2       35,000.00      0.00  35,000.00  20,000.00      0.00
Q3            0.00      0.00       0.00       0.00      0.00
Q4            0.00      0.00       0.00       0.00      0.00

Threshold     Rate  Needed     Actual  Outcome
Tier 1          1%    0.00  35,000.00  met by 35,000.00
Growth of 5%    5%                     missed: no volume last year

For volume  350.00
For growth    0.00
For mix       0.00
Earned      350.00
Advanced      0.00
Top-up      350.00


Agreement acme-all, 2026-01-01 to 2026-12-31

Company         Volume  Last year
acme         35,000.00  20,000.00
Whole group  35,000.00  20,000.00
Growth             75%

Quarter     Bought  Returned     Volume  Last year  Advanced
Q1            0.00      0.00       0.00       0.00      0.00
Q2       35,000.00      0.00  35,000.00  20,000.00      0.00
Q3            0.00      0.00       0.00       0.00      0.00
Q4            0.00      0.00       0.00       0.00      0.00

Threshold     Rate     Needed     Actual  Outcome
Tier 1          1%       0.00  35,000.00  met by 35,000.00
Growth of 5%    5%  21,000.00  35,000.00  met by 14,000.00

For volume    350.00
For growth    750.00
For mix         0.00
Earned      1,100.00
Advanced        0.00
Top-up      1,100.00
