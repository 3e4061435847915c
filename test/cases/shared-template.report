Combinations: 2.

Full production        5,000  bbl/d
Average production  4,500.00  bbl/d
Average loss          500.00  bbl/d

Level (bbl/d)    Chance  This or more
        5,000  90.0000%      90.0000%
            0  10.0000%     100.0000%

Bottleneck     Chance  And below full
Well        100.0000%        10.0000%

Rank  Upgrade    Gain (bbl/d)  New average
   1  East well          0.00     4,500.00
   1  West well          0.00     4,500.00
   1  Offer #2           0.00     4,500.00
   4  Offer #1        -225.00     4,275.00

Budget             125
Cost of plan       105
Gain          3,670.00  bbl/d
New average   8,170.00  bbl/d

In the plan  Cost  Lost without it (bbl/d)
Offer #1       40                 3,670.00
East well      30                 1,520.00
West well      35                 1,615.00

Cost  Gain (bbl/d)  Best plan
   0          0.00  nothing
  50      2,000.00  "East well", "Offer #2"
  70      2,055.00  "Offer #1", "East well"
  75      2,150.00  "Offer #1", "West well"
  85      2,350.00  "East well", "West well", "Offer #2"
 105      3,670.00  "Offer #1", "East well", "West well"
