Combinations: 536,870,912.

Full production       100,000  bbl/d
Average production  96,102.68  bbl/d
Average loss         3,897.32  bbl/d

Level (bbl/d)    Chance  This or more
      100,000  62.5110%      62.5110%
       96,000  14.6990%      77.2099%
       92,000   7.8394%      85.0494%
       88,000   3.3390%      88.3884%
       84,000   1.1660%      89.5544%
       80,000  10.3284%      99.8828%
       76,000   0.0933%      99.9761%
       72,000   0.0197%      99.9958%
       68,000   0.0036%      99.9993%
       64,000   0.0006%      99.9999%
       60,000   0.0001%     >99.9999%
       56,000  <0.0001%     >99.9999%
       52,000  <0.0001%     >99.9999%
       48,000  <0.0001%     >99.9999%
       44,000  <0.0001%     >99.9999%
       40,000  <0.0001%     >99.9999%
       36,000  <0.0001%     >99.9999%
       32,000  <0.0001%     >99.9999%
       28,000  <0.0001%     >99.9999%
       24,000  <0.0001%     >99.9999%
       20,000  <0.0001%     >99.9999%
       16,000  <0.0001%     >99.9999%
       12,000  <0.0001%     >99.9999%
        8,000  <0.0001%     >99.9999%
        4,000  <0.0001%     >99.9999%
            0  <0.0001%     100.0000%

Bottleneck          Chance  And below full
Separator         51.2950%         9.9505%
Pump 1            27.5008%        27.5008%
Pump 2            27.5008%        27.5008%
Pump 3            27.5008%        27.5008%
Pump 4            27.5008%        27.5008%
Pump 5            27.5008%        27.5008%
Pump 6            27.5008%        27.5008%
Pump 7            27.5008%        27.5008%
Pump 8            27.5008%        27.5008%
Pump 9            27.5008%        27.5008%
Pump 10           27.5008%        27.5008%
Pump 11           27.5008%        27.5008%
Pump 12           27.5008%        27.5008%
Pump 13           27.5008%        27.5008%
Pump 14           27.5008%        27.5008%
Pump 15           27.5008%        27.5008%
Pump 16           27.5008%        27.5008%
Pump 17           27.5008%        27.5008%
Pump 18           27.5008%        27.5008%
Pump 19           27.5008%        27.5008%
Pump 20           27.5008%        27.5008%
Pump 21           27.5008%        27.5008%
Pump 22           27.5008%        27.5008%
Pump 23           27.5008%        27.5008%
Pump 24           27.5008%        27.5008%
Pump 25           27.5008%        27.5008%
Pump 26           27.5008%        27.5008%
Pump 27           27.5008%        27.5008%
Pump 28           27.5008%        27.5008%
(no single item)  21.2043%         0.0378%

Rank  Upgrade           Gain (bbl/d)  New average
   1  Bigger separator      4,697.32   100,800.00
