Agreement acme-2026, 2026-01-01 to 2026-12-31

Company          Volume  Last year
acme         100,000.00       0.00
Whole group  100,000.00       0.00

Quarter     Bought  Returned     Volume  Last year  Advanced
Q1       60,000.00      0.00  60,000.00       0.00    400.00
Q2       40,000.00      0.00  40,000.00       0.00      0.00
Q3            0.00      0.00       0.00       0.00      0.00
Q4            0.00      0.00       0.00       0.00      0.00

Threshold  Rate  Needed      Actual  Outcome
Tier 1       1%    0.00  100,000.00  met by 100,000.00

For volume  1,000.00
For growth      0.00
For mix         0.00
Earned      1,000.00
Advanced      400.00
Top-up        600.00

Step                   Volume  Like for like  Growth base  Overall change    Earned  Effect
Purchases          100,000.00     100,000.00         0.00      100,000.00  1,000.00  600.00
Ownership          100,000.00     100,000.00         0.00      100,000.00  1,000.00    0.00
Reclassifications  100,000.00     100,000.00         0.00      100,000.00  1,000.00    0.00
Returns            100,000.00     100,000.00         0.00      100,000.00  1,000.00    0.00
