Agreement acme-2026, 2026-01-01 to 2026-12-31

Company          Volume   Last year
acme         316,000.00  270,000.00
bolt         183,750.00  200,000.00
Whole group  499,750.00  470,000.00
Growth          6.3297%

Quarter      Bought  Returned      Volume   Last year  Advanced
Q1       190,000.00      0.00  190,000.00  180,000.00  3,000.00
Q2       126,000.00      0.00  126,000.00   90,000.00  3,000.00
Q3       150,000.00      0.00  150,000.00  200,000.00  3,000.00
Q4        40,000.00  6,250.00   33,750.00        0.00  3,000.00

Threshold      Rate      Needed      Actual  Outcome
Tier 1           1%  250,000.00  499,750.00  met by 249,750.00
Tier 2           2%  500,000.00  499,750.00  missed by 250.00
Growth of 5%     3%  493,500.00  499,750.00  met by 6,250.00
Growth of 10%    5%  517,000.00  499,750.00  missed by 17,250.00
25% in garden  0.5%  124,937.50  126,000.00  met by 1,062.50

For volume   4,997.50
For growth     892.50
For mix      2,498.75
Earned       8,388.75
Advanced    12,000.00
Clawback     3,611.25

Step                   Volume  Like for like  Growth base  Overall change   In garden     Earned     Effect
Purchases          346,000.00     346,000.00   295,000.00       51,000.00  126,000.00   7,740.00  -4,260.00
Ownership          536,000.00     536,000.00   495,000.00       41,000.00  126,000.00  11,950.00   4,210.00
Reclassifications  506,000.00     506,000.00   470,000.00       41,000.00  126,000.00  11,200.00    -750.00
Returns            499,750.00     499,750.00   470,000.00       34,750.00  126,000.00   8,388.75  -2,811.25

Step       Threshold      Outcome
Ownership  Tier 2         now met
Ownership  Growth of 10%  now missed
Ownership  25% in garden  now missed
Returns    Tier 2         now missed
Returns    25% in garden  now met

Step               Cause      Volume  Like for like  Growth base  Overall change  In garden
Ownership          bolt   190,000.00     190,000.00   200,000.00      -10,000.00       0.00
Reclassifications  drill  -30,000.00     -30,000.00   -25,000.00            0.00       0.00
Returns            R1      -6,250.00      -6,250.00         0.00       -6,250.00       0.00
