Combinations: 2.

Full production        900  bbl/d
Average production  810.00  bbl/d
Average loss         90.00  bbl/d

Level (bbl/d)    Chance  This or more
          900  90.0000%      90.0000%
            0  10.0000%     100.0000%

Bottleneck     Chance  And below full
Well 1      100.0000%        10.0000%

Rank  Upgrade                Gain (bbl/d)  New average
   1  Drill the satellite            0.00       810.00
   1  Lay the line                   0.00       810.00
   3  Bigger but worse well        -90.00       720.00

Budget           100
Cost of plan       0
Gain            0.00  bbl/d
New average   810.00  bbl/d

Cost  Gain (bbl/d)  Best plan
   0          0.00  nothing
