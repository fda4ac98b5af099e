Agreement acme-2026, 2026-01-01 to 2026-12-31

Company          Volume   Last year
acme         110,000.00  100,000.00
bolt               0.00        0.00
cedar              0.00        0.00
Whole group  110,000.00  100,000.00
Growth              10%

Quarter      Bought  Returned      Volume   Last year  Advanced
Q1       110,000.00      0.00  110,000.00  100,000.00      0.00
Q2             0.00      0.00        0.00        0.00      0.00
Q3             0.00      0.00        0.00        0.00      0.00
Q4             0.00      0.00        0.00        0.00      0.00

Threshold     Rate      Needed      Actual  Outcome
Tier 1          1%        0.00  110,000.00  met by 110,000.00
Growth of 5%    5%  105,000.00  110,000.00  met by 5,000.00

For volume  1,100.00
For growth    500.00
For mix         0.00
Earned      1,600.00
Advanced        0.00
Top-up      1,600.00
