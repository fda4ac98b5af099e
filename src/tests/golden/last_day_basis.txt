Agreement acme-2026, 2026-01-01 to 2026-12-31

Company            Volume   Last year
acme           600,000.00  500,000.00
bolt           550,000.00  400,000.00
Whole group  1,150,000.00  900,000.00
Growth           27.7777%

Quarter      Bought  Returned      Volume   Last year   Advanced
Q1       600,000.00      0.00  600,000.00  500,000.00       0.00
Q2       550,000.00      0.00  550,000.00  400,000.00       0.00
Q3             0.00      0.00        0.00        0.00       0.00
Q4             0.00      0.00        0.00        0.00  12,000.00

Threshold  Rate        Needed        Actual  Outcome
Tier 1       1%    250,000.00  1,150,000.00  met by 900,000.00
Tier 2       2%    500,000.00  1,150,000.00  met by 650,000.00
Tier 3       3%  1,000,000.00  1,150,000.00  met by 150,000.00

For volume  34,500.00
For growth       0.00
For mix          0.00
Earned      34,500.00
Advanced    12,000.00
Top-up      22,500.00
