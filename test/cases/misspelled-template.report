Combinations: 1.

Full production        5,000  bbl/d
Average production  5,000.00  bbl/d
Average loss            0.00  bbl/d

Level (bbl/d)     Chance  This or more
        5,000  100.0000%     100.0000%

Bottleneck     Chance  And below full
Well        100.0000%         0.0000%

Rank  Upgrade          Gain (bbl/d)  New average
   1  Satellite well           0.00     5,000.00
   1  Lay a 600# line          0.00     5,000.00

Budget           1,000
Cost of plan         0
Gain              0.00  bbl/d
New average   5,000.00  bbl/d

Cost  Gain (bbl/d)  Best plan
   0          0.00  nothing
