Agreement acme-2026, 2026-01-01 to 2026-12-31

Company             Volume   Last year
acme             20,000.00  100,000.00
bolt            130,000.00        0.00
Whole group     150,000.00  100,000.00
Like for like    20,000.00  100,000.00
Overall change        0.00
Growth                  0%

Quarter      Bought  Returned      Volume   Last year  Advanced
Q1             0.00      0.00        0.00        0.00      0.00
Q2             0.00      0.00        0.00        0.00      0.00
Q3       150,000.00      0.00  150,000.00  100,000.00      0.00
Q4             0.00      0.00        0.00        0.00      0.00

Threshold     Rate      Needed      Actual  Outcome
Tier 1          1%        0.00  150,000.00  met by 150,000.00
Growth of 5%    5%  105,000.00  100,000.00  missed by 5,000.00 (85,000.00 more would meet it)

For volume  1,500.00
For growth      0.00
For mix         0.00
Earned      1,500.00
Advanced        0.00
Top-up      1,500.00


Agreement cedar-2026, 2026-01-01 to 2026-12-31

Company             Volume  Last year
cedar            60,000.00  90,000.00
dale             20,000.00       0.00
Whole group      80,000.00  90,000.00
Like for like    60,000.00  90,000.00
Overall change  -10,000.00
Growth           -11.1112%

Quarter     Bought  Returned     Volume  Last year  Advanced
Q1            0.00      0.00       0.00       0.00      0.00
Q2            0.00      0.00       0.00       0.00      0.00
Q3       60,000.00      0.00  60,000.00  90,000.00      0.00
Q4       20,000.00      0.00  20,000.00       0.00      0.00

Threshold     Rate     Needed     Actual  Outcome
Tier 1          1%       0.00  80,000.00  met by 80,000.00
Growth of 5%    5%  94,500.00  80,000.00  missed by 14,500.00 (34,500.00 more would meet it)

For volume  800.00
For growth    0.00
For mix       0.00
Earned      800.00
Advanced      0.00
Top-up      800.00
