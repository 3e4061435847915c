Combinations: 12.

Full production       10,000  bbl/d
Average production  8,574.00  bbl/d
Average loss        1,426.00  bbl/d

Level (bbl/d)    Chance  This or more
       10,000  64.8000%      64.8000%
        8,000   8.1000%      72.9000%
        6,000  16.1000%      89.0000%
        5,000   9.0000%      98.0000%
        3,000   1.0000%      99.0000%
            0   1.0000%     100.0000%

Bottleneck          Chance  And below full
Separator         72.9000%         8.1000%
Pump A            26.3000%        26.3000%
Pump B            26.3000%        26.3000%
(no single item)   0.8000%         0.8000%

Rank  Upgrade   Gain (bbl/d)  New average
   1  Offer #2        775.80     9,349.80
   2  Offer #1        621.00     9,195.00

Budget           1,000
Cost of plan       700
Gain            948.87  bbl/d
New average   9,522.87  bbl/d

In the plan  Cost  Lost without it (bbl/d)
Offer #1      300                   173.07
Offer #2      400                   327.87

Cost  Gain (bbl/d)  Best plan
   0          0.00  nothing
 300        621.00  "Offer #1"
 400        775.80  "Offer #2"
 700        948.87  "Offer #1", "Offer #2"
