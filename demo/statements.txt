Agreement acme-2026, 2026-01-01 to 2026-12-31

Company          Volume   Last year
acme         316,000.00  270,000.00
bolt         183,750.00  200,000.00
Whole group  499,750.00  470,000.00
Growth          6.3297%

Quarter      Bought  Returned      Volume   Last year  Advanced
Q1       190,000.00      0.00  190,000.00  180,000.00  3,000.00
Q2       126,000.00      0.00  126,000.00   90,000.00  3,000.00
Q3       150,000.00      0.00  150,000.00  200,000.00  3,000.00
Q4        40,000.00  6,250.00   33,750.00        0.00  3,000.00

Threshold      Rate      Needed      Actual  Outcome
Tier 1           1%  250,000.00  499,750.00  met by 249,750.00
Tier 2           2%  500,000.00  499,750.00  missed by 250.00
Growth of 5%     3%  493,500.00  499,750.00  met by 6,250.00
Growth of 10%    5%  517,000.00  499,750.00  missed by 17,250.00
25% in garden  0.5%  124,937.50  126,000.00  met by 1,062.50

For volume   4,997.50
For growth     892.50
For mix      2,498.75
Earned       8,388.75
Advanced    12,000.00
Clawback     3,611.25


Agreement cedar-2026, 2026-01-01 to 2026-12-31

Company         Volume  Last year
cedar        72,500.50       0.00
Whole group  72,500.50       0.00

Quarter     Bought  Returned     Volume  Last year  Advanced
Q1            0.00      0.00       0.00       0.00      0.00
Q2       72,500.50      0.00  72,500.50       0.00    300.00
Q3            0.00      0.00       0.00       0.00      0.00
Q4            0.00      0.00       0.00       0.00    300.00

Threshold          Rate     Needed     Actual  Outcome
Tier 1               1%       0.00  72,500.50  met by 72,500.50
Tier 2             2.5%  50,000.00  72,500.50  met by 22,500.50
Growth of 5%         1%                        missed: no volume last year
50% in garden  required  36,250.25  72,500.50  met by 36,250.25

For volume  1,062.51
For growth      0.00
For mix         0.00
Earned      1,062.51
Advanced      600.00
Top-up        462.51
