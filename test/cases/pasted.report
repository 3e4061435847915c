Combinations: 4.

Full production      1,000  m3/d
Average production  900.00  m3/d
Average loss        100.00  m3/d

Level (m3/d)    Chance  This or more
       1,000  75.0000%      75.0000%
         600  25.0000%     100.0000%

Bottleneck          Chance  And below full
Well              25.0000%        25.0000%
(no single item)  75.0000%         0.0000%

Budget         1,500
Cost of plan       0
Gain            0.00  m3/d
New average   900.00  m3/d

Cost  Gain (m3/d)  Best plan
   0         0.00  nothing
