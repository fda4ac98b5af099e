Agreement acme-2026, 2026-01-01 to 2026-12-31

Company            Volume   Last year
acme           150,000.00  100,000.00
Whole group    150,000.00  100,000.00
Like for like  100,000.00  100,000.00
Growth                 0%

Quarter      Bought  Returned      Volume   Last year  Advanced
Q1       100,000.00      0.00  100,000.00  100,000.00      0.00
Q2             0.00      0.00        0.00        0.00      0.00
Q3        50,000.00      0.00   50,000.00        0.00      0.00
Q4             0.00      0.00        0.00        0.00      0.00

Threshold     Rate      Needed      Actual  Outcome
Tier 1          1%        0.00  150,000.00  met by 150,000.00
Growth of 5%    5%  105,000.00  100,000.00  missed by 5,000.00

For volume  1,500.00
For growth      0.00
For mix         0.00
Earned      1,500.00
Advanced        0.00
Top-up      1,500.00
