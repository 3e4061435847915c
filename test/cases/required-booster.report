Combinations: 708,588.

Full production        50,000  bbl/d
Average production  42,782.33  bbl/d
Average loss         7,217.67  bbl/d

Level (bbl/d)    Chance  This or more
       50,000  33.0542%      33.0542%
       49,000   3.0049%      36.0591%
       48,000   2.8209%      38.8800%
       47,000   8.1015%      46.9815%
       45,000   9.7577%      56.7393%
       43,000   0.3579%      57.0971%
       42,000   4.9929%      62.0900%
       41,000   2.1586%      64.2486%
       40,000   4.3491%      68.5977%
       39,000   2.0816%      70.6793%
       38,000   8.3364%      79.0158%
       37,000   0.1173%      79.1330%
       36,000   9.3300%      88.4630%
       35,000   0.4732%      88.9363%
       34,000   0.0428%      88.9791%
       33,000   0.1960%      89.1751%
       32,000   0.1156%      89.2907%
       31,000   0.1997%      89.4905%
       30,000   0.6503%      90.1408%
       29,000   1.1415%      91.2822%
       28,000   0.4412%      91.7234%
       27,000   1.1221%      92.8456%
       26,000   3.7026%      96.5482%
       24,000   2.1708%      98.7190%
       23,000   0.0097%      98.7287%
       22,000   0.0381%      98.7668%
       21,000   0.0112%      98.7780%
       20,000   0.0871%      98.8651%
       19,000   0.0029%      98.8680%
       18,000   0.4437%      99.3117%
       17,000   0.0003%      99.3120%
       16,000   0.1741%      99.4861%
       15,000   0.1847%      99.6708%
       14,000   0.0028%      99.6735%
       13,000   0.0001%      99.6736%
       12,000   0.1754%      99.8490%
       11,000   0.0294%      99.8784%
        9,000   0.0163%      99.8947%
        8,000   0.0001%      99.8949%
        7,000   0.0001%      99.8949%
        6,000   0.0001%      99.8950%
            0   0.1050%     100.0000%

Bottleneck          Chance  And below full
HP separator B    48.9626%        15.9085%
LP separator A    47.1008%        14.0466%
Export pump A     29.4663%        29.4663%
Export pump B     29.4663%        29.4663%
Export pump C     29.4663%        29.4663%
Well 1            17.2737%        17.2737%
Well 2            17.2737%        17.2737%
Well 3            17.2737%        17.2737%
Well 4            10.4701%        10.4701%
Subsea booster     6.7202%         6.7202%
HP separator A     5.0354%         5.0354%
LP separator B     3.1586%         3.1586%
Metering           0.4497%         0.4497%
(no single item)   0.6593%         0.6593%

Rank  Upgrade           Gain (bbl/d)  New average
   1  Spare pump            2,161.51    44,943.84
   2  Replace pump C        1,863.71    44,646.04
   3  HP B internals        1,665.55    44,447.88
   4  Overhaul pump C       1,264.50    44,046.83
   5  LP A internals          984.18    43,766.51
   6  Crossover               920.69    43,703.03
   7  Infill well             844.97    43,627.30
   8  Work over well 2        467.09    43,249.42
   9  Overhaul pump A         358.66    43,140.99
  10  New booster             210.28    42,992.61
  11  Second meter             66.20    42,848.53
  12  Wider pipeline            0.00    42,782.33

Budget            8,000
Cost of plan      7,800
Gain           4,879.22  bbl/d
New average   47,661.55  bbl/d

In the plan       Cost  Lost without it (bbl/d)
Overhaul pump C  1,500                 1,837.91
HP B internals   2,000                 2,010.95
LP A internals   1,300                 1,236.59
New booster      2,600                   454.12
Second meter       400                    88.52

 Cost  Gain (bbl/d)  Best plan
2,600        210.28  "New booster"
3,000        277.49  "New booster", "Second meter"
3,500        576.71  "Overhaul pump A", "New booster"
3,700      1,199.69  "Crossover", "New booster"
3,900      1,266.28  "LP A internals", "New booster"
4,100      1,510.42  "Overhaul pump C", "New booster"
4,500      1,583.69  "Overhaul pump C", "New booster", "Second meter"
4,600      1,961.69  "HP B internals", "New booster"
5,000      2,036.76  "HP B internals", "New booster", "Second meter"
5,200      2,708.90  "Overhaul pump C", "Crossover", "New booster"
5,400      2,789.05  "Overhaul pump C", "LP A internals", "New booster"
5,800      2,868.26  "Overhaul pump C", "LP A internals", "New booster", "Second meter"
5,900      2,961.46  "HP B internals", "LP A internals", "New booster"
6,100      3,560.04  "Overhaul pump C", "HP B internals", "New booster"
6,500      3,642.63  "Overhaul pump C", "HP B internals", "New booster", "Second meter"
7,000      3,965.72  "Overhaul pump C", "Overhaul pump A", "HP B internals", "New booster"
7,400      4,790.70  "Overhaul pump C", "HP B internals", "LP A internals", "New booster"
7,800      4,879.22  "Overhaul pump C", "HP B internals", "LP A internals", "New booster", "Second meter"
