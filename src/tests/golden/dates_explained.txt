Agreement acme-2026, 2026-01-01 to 2026-12-31

Company          Volume  Last year
acme         265,000.00       0.00
bolt               0.00       0.00
cedar              0.00       0.00
Whole group  265,000.00       0.00

Quarter      Bought  Returned      Volume  Last year  Advanced
Q1       270,000.00  5,000.00  265,000.00       0.00  3,000.00
Q2             0.00      0.00        0.00       0.00      0.00
Q3             0.00      0.00        0.00       0.00      0.00
Q4             0.00      0.00        0.00       0.00      0.00

Threshold  Rate      Needed      Actual  Outcome
Tier 1       1%  250,000.00  265,000.00  met by 15,000.00
Tier 2       2%  500,000.00  265,000.00  missed by 235,000.00

For volume  2,650.00
For growth      0.00
For mix         0.00
Earned      2,650.00
Advanced    3,000.00
Clawback      350.00

Step                   Volume  Like for like  Growth base  Overall change     Earned     Effect
Purchases          570,000.00     570,000.00         0.00      570,000.00  11,400.00   8,400.00
Ownership          270,000.00     270,000.00         0.00      550,000.00   2,700.00  -8,700.00
Reclassifications  270,000.00     270,000.00         0.00      550,000.00   2,700.00       0.00
Returns            265,000.00     265,000.00         0.00      537,000.00   2,650.00     -50.00

Step       Threshold  Outcome
Ownership  Tier 2     now missed

Step       Cause       Volume  Like for like  Growth base  Overall change
Ownership  bolt   -300,000.00    -300,000.00         0.00     -300,000.00
Ownership  cedar         0.00           0.00         0.00      280,000.00
Returns    R2            0.00           0.00         0.00       -8,000.00
Returns    R1       -5,000.00      -5,000.00         0.00       -5,000.00
