Agreement acme-2026, 2026-01-01 to 2026-12-31

Company           Volume  Last year
acme            9,000.00   8,000.00
Whole group     9,000.00   8,000.00
Like for like   9,000.00       0.00
Overall change  1,000.00

Quarter    Bought  Returned    Volume  Last year  Advanced
Q1           0.00      0.00      0.00       0.00      0.00
Q2       9,000.00      0.00  9,000.00   8,000.00      0.00
Q3           0.00      0.00      0.00       0.00      0.00
Q4           0.00      0.00      0.00       0.00      0.00

Threshold      Rate  Needed    Actual  Outcome
Tier 1           1%    0.00  9,000.00  met by 9,000.00
Growth of 5%     5%                    missed: no volume last year
10% in garden    1%  900.00      0.00  missed by 900.00 (1,000.00 more would meet it)

For volume  90.00
For growth   0.00
For mix      0.00
Earned      90.00
Advanced     0.00
Top-up      90.00
