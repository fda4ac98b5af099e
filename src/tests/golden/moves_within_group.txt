Agreement acme-2026, 2026-01-01 to 2026-12-31

Company          Volume   Last year
acme         172,000.00  170,000.00
cedar         42,000.00   40,000.00
elm           32,000.00   30,000.00
fir           22,000.00   20,000.00
holt               0.00        0.00
holt-east     12,000.00   10,000.00
Whole group  280,000.00  270,000.00
Growth          3.7037%

Quarter      Bought  Returned      Volume   Last year  Advanced
Q1       214,000.00      0.00  214,000.00  210,000.00      0.00
Q2             0.00      0.00        0.00        0.00  2,000.00
Q3        32,000.00      0.00   32,000.00   30,000.00      0.00
Q4        34,000.00      0.00   34,000.00   30,000.00      0.00

Threshold     Rate      Needed      Actual  Outcome
Tier 1          1%  250,000.00  280,000.00  met by 30,000.00
Tier 2          2%  500,000.00  280,000.00  missed by 220,000.00
Growth of 3%    5%  278,100.00  280,000.00  met by 1,900.00

For volume  2,800.00
For growth    500.00
For mix         0.00
Earned      3,300.00
Advanced    2,000.00
Top-up      1,300.00
