Agreement acme-2026, 2026-01-01 to 2026-12-31

Company              Volume     Last year
acme             500,110.00  1,000,100.00
Whole group      500,110.00  1,000,100.00
Like for like        110.00        100.00
Overall change  -499,990.00
Growth                   0%

Quarter      Bought  Returned      Volume     Last year  Advanced
Q1             0.00      0.00        0.00          0.00      0.00
Q2             0.00      0.00        0.00          0.00      0.00
Q3       500,110.00      0.00  500,110.00  1,000,100.00      0.00
Q4             0.00      0.00        0.00          0.00      0.00

Threshold     Rate  Needed      Actual  Outcome
Tier 1          1%    0.00  500,110.00  met by 500,110.00
Growth of 5%    5%  105.00      100.00  missed by 5.00 (499,995.00 more would meet it)

For volume  5,001.10
For growth      0.00
For mix         0.00
Earned      5,001.10
Advanced        0.00
Top-up      5,001.10
