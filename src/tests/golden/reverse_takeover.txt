Agreement acme-2026, 2026-01-01 to 2026-12-31

Company         Volume  Last year
acme         30,000.00       0.00
bolt         20,000.00       0.00
cedar        10,000.00       0.00
dale              0.00       0.00
Whole group  60,000.00       0.00

Quarter     Bought  Returned     Volume  Last year  Advanced
Q1       30,000.00      0.00  30,000.00       0.00      0.00
Q2       20,000.00      0.00  20,000.00       0.00      0.00
Q3       10,000.00      0.00  10,000.00       0.00      0.00
Q4        5,000.00  5,000.00       0.00       0.00    600.00

Threshold  Rate  Needed     Actual  Outcome
Tier 1       1%    0.00  60,000.00  met by 60,000.00

For volume         600.00
For growth           0.00
For mix              0.00
Earned             600.00
Advanced           600.00
Nothing to settle    0.00
