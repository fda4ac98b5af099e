Agreement acme-2026, 2026-01-01 to 2026-12-31

Company             Volume   Last year
acme            200,000.00  100,000.00
bolt                  0.00   60,000.00
Whole group     200,000.00  160,000.00
Like for like   200,000.00  100,000.00
Overall change        0.00
Growth                  0%

Quarter      Bought  Returned      Volume   Last year  Advanced
Q1             0.00      0.00        0.00  100,000.00      0.00
Q2             0.00      0.00        0.00        0.00      0.00
Q3       200,000.00      0.00  200,000.00   60,000.00      0.00
Q4             0.00      0.00        0.00        0.00      0.00

Threshold     Rate      Needed      Actual  Outcome
Tier 1          1%        0.00  200,000.00  met by 200,000.00
Growth of 5%    5%  105,000.00  100,000.00  missed by 5,000.00

For volume  2,000.00
For growth      0.00
For mix         0.00
Earned      2,000.00
Advanced        0.00
Top-up      2,000.00
