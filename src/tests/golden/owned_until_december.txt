Agreement acme-2026, 2026-01-01 to 2026-12-31

Company            Volume  Last year
acme           200,000.00       0.00
bolt           295,000.00       0.00
bolt-north     105,000.00       0.00
Whole group    600,000.00       0.00
Like for like  200,000.00       0.00

Quarter      Bought  Returned      Volume  Last year   Advanced
Q1       200,000.00      0.00  200,000.00       0.00       0.00
Q2       300,000.00  5,000.00  295,000.00       0.00       0.00
Q3             0.00      0.00        0.00       0.00  12,000.00
Q4       105,000.00      0.00  105,000.00       0.00       0.00

Threshold  Rate      Needed      Actual  Outcome
Tier 1       1%  250,000.00  600,000.00  met by 350,000.00
Tier 2       2%  500,000.00  600,000.00  met by 100,000.00

For volume         12,000.00
For growth              0.00
For mix                 0.00
Earned             12,000.00
Advanced           12,000.00
Nothing to settle       0.00
