Combinations: 2.

Full production        8,000  bbl/d
Average production  7,600.00  bbl/d
Average loss          400.00  bbl/d

Level (bbl/d)    Chance  This or more
        8,000  90.0000%      90.0000%
        4,000  10.0000%     100.0000%

Bottleneck     Chance  And below full
Well        100.0000%        10.0000%

Rank  Upgrade             Gain (bbl/d)  New average
   1  Work over the well      1,150.00     8,750.00
   2  Second riser                0.00     7,600.00
   3  Derate the riser         -900.00     6,700.00

Budget             600
Cost of plan       550
Gain           -750.00  bbl/d
New average   6,850.00  bbl/d

In the plan         Cost  Lost without it (bbl/d)
Work over the well   500                   150.00
Derate the riser      50                -1,900.00

Cost  Gain (bbl/d)  Best plan
  50       -900.00  "Derate the riser"
 550       -750.00  "Work over the well", "Derate the riser"
