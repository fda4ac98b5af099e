Agreement acme-2026, 2026-01-01 to 2026-12-31

Company                         Volume  Last year
acme         90,000,000,000,000,000.00       0.00
Whole group  90,000,000,000,000,000.00       0.00

Quarter                     Bought  Returned                     Volume  Last year  Advanced
Q1       90,000,000,000,000,000.00      0.00  90,000,000,000,000,000.00       0.00      0.00
Q2                            0.00      0.00                       0.00       0.00      0.00
Q3                            0.00      0.00                       0.00       0.00      0.00
Q4                            0.00      0.00                       0.00       0.00      0.00

Threshold      Rate                     Needed                     Actual  Outcome
Tier 1           1%                       0.00  90,000,000,000,000,000.00  met by 90,000,000,000,000,000.00
50% in garden    1%  45,000,000,000,000,000.00                       0.00  missed by 45,000,000,000,000,000.00 (90,000,000,000,000,000.00 more would meet it)
51% in garden    1%  45,900,000,000,000,000.00                       0.00  missed by 45,900,000,000,000,000.00

For volume  900,000,000,000,000.00
For growth                    0.00
For mix                       0.00
Earned      900,000,000,000,000.00
Advanced                      0.00
Top-up      900,000,000,000,000.00
