Combinations: 4.

Full production        900  m3/d
Average production  801.00  m3/d
Average loss         99.00  m3/d

Level (m3/d)    Chance  This or more
         900  85.5000%      85.5000%
         700   4.5000%      90.0000%
           0  10.0000%     100.0000%

Bottleneck    Chance  And below full
Well 1      95.5000%        10.0000%
Separator    4.5000%         4.5000%

Rank  Upgrade              Gain (m3/d)  New average
   1  Second platform         2,000.00     2,801.00
   2  Work over well 1          134.75       935.75
   3  Drill the satellite         0.00       801.00
   3  Small flowline              0.00       801.00
   3  Large flowline              0.00       801.00

Budget              70
Cost of plan        60
Gain            472.73  m3/d
New average   1,273.73  m3/d

In the plan          Cost  Lost without it (m3/d)
Drill the satellite    40                  472.73
Large flowline         20                  472.73

Cost  Gain (m3/d)  Best plan
   0         0.00  nothing
  25       134.75  "Work over well 1"
52.5       257.85  "Drill the satellite", "Small flowline"
  60       472.73  "Drill the satellite", "Large flowline"
