Combinations: 2.

Full production      10  bbl/d
Average production  9.9  bbl/d
Average loss        0.1  bbl/d

Level (bbl/d)  Chance  This or more
           10     99%           99%
            0      1%          100%

Bottleneck  Chance  And below full
Pump           99%              0%
Well            1%              1%

Rank  Upgrade          Gain (bbl/d)  New average
   1  Dear booster              9.9         19.8
   1  Cheap booster             9.9         19.8
   3  Half booster 1           4.95        14.85
   3  Half booster 2           4.95        14.85
   5  Open the bypass    0.00000099   9.90000099
   6  Paint the deck              0          9.9

Budget                0.3
Cost of plan          0.3
Gain          14.85000099  bbl/d
New average   24.75000099  bbl/d

In the plan      Cost  Lost without it (bbl/d)
Half booster 1    0.1                     4.95
Cheap booster     0.2                      9.9
Open the bypass     0               0.00000099

Cost  Gain (bbl/d)  Best plan
   0    0.00000099  "Open the bypass"
 0.1    4.95000099  "Half booster 1", "Open the bypass"
 0.2    9.90000099  "Cheap booster", "Open the bypass"
 0.3   14.85000099  "Half booster 1", "Cheap booster", "Open the bypass"
