Agreement acme-2026, 2026-01-01 to 2026-12-31

Company        Volume  Last year
acme         1,050.50   1,000.00
Whole group  1,050.50   1,000.00
Growth          5.05%

Quarter  Bought  Returned  Volume  Last year  Advanced
Q1       750.50      0.00  750.50   1,000.00     60.00
Q2         0.00      0.00    0.00       0.00      0.00
Q3         0.00      0.00    0.00       0.00      0.00
Q4       300.00      0.00  300.00       0.00     -7.50

Threshold      Rate    Needed    Actual  Outcome
Tier 1           1%      0.00  1,050.50  met by 1,050.50
Tier 2           2%  1,000.30  1,050.50  met by 50.20
Growth of 5%     1%  1,050.00  1,050.50  met by 0.50
25% in garden    1%    262.63    300.00  met by 37.37
70% in tools     3%    735.35    750.50  met by 15.15

For volume  11.01
For growth   0.51
For mix     42.03
Earned      53.55
Advanced    52.50
Top-up       1.05
