Combinations: 12.

Full production       10,000  bbl/d
Average production  8,574.00  bbl/d
Average loss        1,426.00  bbl/d

Level (bbl/d)    Chance  This or more
       10,000  64.8000%      64.8000%
        8,000   8.1000%      72.9000%
        6,000  16.1000%      89.0000%
        5,000   9.0000%      98.0000%
        3,000   1.0000%      99.0000%
            0   1.0000%     100.0000%

Bottleneck          Chance  And below full
Separator         72.9000%         8.1000%
Pump A            26.3000%        26.3000%
Pump B            26.3000%        26.3000%
(no single item)   0.8000%         0.8000%

Rank  Upgrade           Gain (bbl/d)  New average
   1  Spare pump              865.80     9,439.80
   2  Overhaul pump A         666.00     9,240.00
   3  Recertify pump B         77.20     8,651.20

Budget           1,000
Cost of plan       700
Gain            738.00  bbl/d
New average   9,312.00  bbl/d

In the plan       Cost  Lost without it (bbl/d)
Recertify pump B   400                    72.00
Overhaul pump A    300                   660.80

Cost  Gain (bbl/d)  Best plan
 400         77.20  "Recertify pump B"
 700        738.00  "Recertify pump B", "Overhaul pump A"
