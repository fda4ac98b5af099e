Agreement acme-2026, 2026-01-01 to 2026-12-31

Company          Volume   Last year
acme         600,000.00  500,000.00
bolt               0.00        0.00
Whole group  600,000.00  500,000.00
Growth              20%

Quarter      Bought  Returned      Volume   Last year   Advanced
Q1       600,000.00      0.00  600,000.00  500,000.00       0.00
Q2             0.00      0.00        0.00        0.00       0.00
Q3             0.00      0.00        0.00        0.00       0.00
Q4             0.00      0.00        0.00        0.00  12,000.00

Threshold  Rate        Needed      Actual  Outcome
Tier 1       1%    250,000.00  600,000.00  met by 350,000.00
Tier 2       2%    500,000.00  600,000.00  met by 100,000.00
Tier 3       3%  1,000,000.00  600,000.00  missed by 400,000.00

For volume         12,000.00
For growth              0.00
For mix                 0.00
Earned             12,000.00
Advanced           12,000.00
Nothing to settle       0.00


Agreement bolt-2026, 2026-01-01 to 2026-12-31

Company          Volume   Last year
bolt         550,000.00  400,000.00
Whole group  550,000.00  400,000.00
Growth            37.5%

Quarter      Bought  Returned      Volume   Last year   Advanced
Q1             0.00      0.00        0.00        0.00       0.00
Q2       550,000.00      0.00  550,000.00  400,000.00       0.00
Q3             0.00      0.00        0.00        0.00       0.00
Q4             0.00      0.00        0.00        0.00  11,000.00

Threshold  Rate        Needed      Actual  Outcome
Tier 1       1%    250,000.00  550,000.00  met by 300,000.00
Tier 2       2%    500,000.00  550,000.00  met by 50,000.00
Tier 3       3%  1,000,000.00  550,000.00  missed by 450,000.00

For volume         11,000.00
For growth              0.00
For mix                 0.00
Earned             11,000.00
Advanced           11,000.00
Nothing to settle       0.00
