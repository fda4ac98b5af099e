Agreement acme-2026, 2026-01-01 to 2026-12-31

Company             Volume   Last year
acme            110,000.00  100,000.00
Whole group     110,000.00  100,000.00
Like for like    50,000.00  100,000.00
Overall change   10,000.00
Growth                  0%

Quarter      Bought  Returned      Volume   Last year  Advanced
Q1       110,000.00      0.00  110,000.00  100,000.00      0.00
Q2             0.00      0.00        0.00        0.00      0.00
Q3             0.00      0.00        0.00        0.00      0.00
Q4             0.00      0.00        0.00        0.00      0.00

Threshold       Rate      Needed      Actual  Outcome
Tier 1            1%        0.00  110,000.00  met by 110,000.00
Growth of -10%  0.5%   90,000.00  100,000.00  met by 10,000.00
Growth of 0%      1%  100,000.00  100,000.00  met exactly
Growth of 5%      2%  105,000.00  100,000.00  missed by 5,000.00 (55,000.00 more would meet it)

For volume  1,100.00
For growth  1,100.00
For mix         0.00
Earned      2,200.00
Advanced        0.00
Top-up      2,200.00
