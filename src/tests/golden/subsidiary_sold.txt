Agreement acme-2026, 2026-01-01 to 2026-12-31

Company          Volume   Last year
acme         170,000.00        0.00
cedar         10,000.00        0.00
elm           10,000.00        0.00
fir           10,000.00        0.00
gale               0.00  150,000.00
idle               0.00        0.00
Whole group  200,000.00  150,000.00
Growth         33.3333%

Quarter      Bought  Returned      Volume   Last year   Advanced
Q1       170,000.00      0.00  170,000.00        0.00       0.00
Q2        30,000.00      0.00   30,000.00  150,000.00       0.00
Q3             0.00      0.00        0.00        0.00  12,000.00
Q4             0.00      0.00        0.00        0.00       0.00

Threshold  Rate      Needed      Actual  Outcome
Tier 1       1%  250,000.00  200,000.00  missed by 50,000.00
Tier 2       2%  500,000.00  200,000.00  missed by 300,000.00

For volume       0.00
For growth       0.00
For mix          0.00
Earned           0.00
Advanced    12,000.00
Clawback    12,000.00

Step                   Volume  Like for like  Growth base  Overall change     Earned      Effect
Purchases          600,000.00     600,000.00         0.00      600,000.00  12,000.00        0.00
Ownership          200,000.00     200,000.00   150,000.00       50,000.00       0.00  -12,000.00
Reclassifications  200,000.00     200,000.00   150,000.00       50,000.00       0.00        0.00
Returns            200,000.00     200,000.00   150,000.00       50,000.00       0.00        0.00

Step       Threshold  Outcome
Ownership  Tier 1     now missed
Ownership  Tier 2     now missed

Step       Cause            Volume  Like for like  Growth base  Overall change
Ownership  bolt        -300,000.00    -300,000.00         0.00     -300,000.00
Ownership  gale               0.00           0.00   150,000.00     -150,000.00
Ownership  bolt-north  -100,000.00    -100,000.00         0.00     -100,000.00
