Combinations: 94,143,178,827.

Full production        110,000  bbl/d
Average production  101,239.00  bbl/d
Average loss          8,761.00  bbl/d

Level (bbl/d)    Chance  This or more
      110,000   9.3553%       9.3553%
      108,000  16.0080%      25.3633%
      106,000  13.0732%      38.4365%
      105,000   6.8606%      45.2971%
      104,000   6.7787%      52.0758%
      103,000  11.2056%      63.2814%
      102,000   2.5044%      65.7857%
      101,000   8.7155%      74.5012%
      100,000   3.1024%      77.6036%
       99,000   4.2932%      81.8968%
       98,000   3.8897%      85.7865%
       97,000   1.5026%      87.2891%
       96,000   2.7874%      90.0765%
       95,000   0.9310%      91.0075%
       94,000   1.2920%      92.2994%
       93,000   0.8710%      93.1704%
       92,000   0.4262%      93.5966%
       91,000   0.5657%      94.1623%
       90,000   0.1905%      94.3528%
       89,000   0.2451%      94.5980%
       88,000   0.1389%      94.7368%
       87,000   0.0759%      94.8127%
       86,000   0.0814%      94.8941%
       85,000   0.0278%      94.9220%
       84,000   0.0328%      94.9548%
       83,000   0.0166%      94.9714%
       82,000   0.0095%      94.9809%
       81,000   0.0088%      94.9897%
       80,000   0.0030%      94.9927%
       79,000   0.0033%      94.9960%
       78,000   0.0015%      94.9976%
       77,000   0.0009%      94.9985%
       76,000   0.0007%      94.9992%
       75,000   0.0003%      94.9995%
       74,000   0.0003%      94.9997%
       73,000   0.0001%      94.9998%
       72,000   0.0001%      94.9999%
       71,000  <0.0001%      95.0000%
       70,000   4.0000%      99.0000%
       69,000  <0.0001%      99.0000%
       68,000  <0.0001%      99.0000%
       67,000  <0.0001%      99.0000%
       66,000  <0.0001%      99.0000%
       65,000  <0.0001%      99.0000%
       64,000  <0.0001%      99.0000%
       63,000  <0.0001%      99.0000%
       62,000  <0.0001%      99.0000%
       61,000  <0.0001%      99.0000%
       60,000  <0.0001%      99.0000%
       59,000  <0.0001%      99.0000%
       58,000  <0.0001%      99.0000%
       57,000  <0.0001%      99.0000%
       56,000  <0.0001%      99.0000%
       55,000  <0.0001%      99.0000%
       54,000  <0.0001%      99.0000%
       53,000  <0.0001%      99.0000%
       52,000  <0.0001%      99.0000%
       51,000  <0.0001%      99.0000%
       50,000  <0.0001%      99.0000%
       49,000  <0.0001%      99.0000%
       48,000  <0.0001%      99.0000%
       47,000  <0.0001%      99.0000%
       46,000  <0.0001%      99.0000%
       45,000  <0.0001%      99.0000%
       44,000  <0.0001%      99.0000%
       43,000  <0.0001%      99.0000%
       42,000  <0.0001%      99.0000%
       41,000  <0.0001%      99.0000%
       40,000  <0.0001%      99.0000%
       39,000  <0.0001%      99.0000%
       38,000  <0.0001%      99.0000%
       37,000  <0.0001%      99.0000%
       36,000  <0.0001%      99.0000%
       35,000  <0.0001%      99.0000%
       34,000  <0.0001%      99.0000%
       33,000  <0.0001%      99.0000%
       32,000  <0.0001%      99.0000%
       31,000  <0.0001%      99.0000%
       30,000  <0.0001%      99.0000%
       29,000  <0.0001%      99.0000%
       28,000  <0.0001%      99.0000%
       27,000  <0.0001%      99.0000%
       26,000  <0.0001%      99.0000%
       25,000  <0.0001%      99.0000%
       24,000  <0.0001%      99.0000%
       23,000  <0.0001%      99.0000%
       22,000  <0.0001%      99.0000%
       21,000  <0.0001%      99.0000%
       20,000  <0.0001%      99.0000%
       19,000  <0.0001%      99.0000%
       18,000  <0.0001%      99.0000%
       17,000  <0.0001%      99.0000%
       16,000  <0.0001%      99.0000%
       15,000  <0.0001%      99.0000%
       14,000  <0.0001%      99.0000%
       13,000  <0.0001%      99.0000%
       12,000  <0.0001%      99.0000%
       11,000  <0.0001%      99.0000%
       10,000  <0.0001%      99.0000%
        9,000  <0.0001%      99.0000%
        8,000  <0.0001%      99.0000%
        6,000  <0.0001%      99.0000%
        5,000  <0.0001%      99.0000%
        3,000  <0.0001%      99.0000%
            0   1.0000%     100.0000%

Bottleneck          Chance  And below full
Well 1            95.0000%        85.6447%
Well 2            95.0000%        85.6447%
Well 3            95.0000%        85.6447%
Well 4            95.0000%        85.6447%
Well 5            95.0000%        85.6447%
Well 6            95.0000%        85.6447%
Well 7            95.0000%        85.6447%
Well 8            95.0000%        85.6447%
Well 9            95.0000%        85.6447%
Well 10           95.0000%        85.6447%
Well 11           95.0000%        85.6447%
Well 12           95.0000%        85.6447%
Well 13           95.0000%        85.6447%
Well 14           95.0000%        85.6447%
Well 15           95.0000%        85.6447%
Well 16           95.0000%        85.6447%
Well 17           95.0000%        85.6447%
Well 18           95.0000%        85.6447%
Well 19           95.0000%        85.6447%
Well 20           95.0000%        85.6447%
West well         95.0000%        85.6447%
East well          9.5000%         9.5000%
Separator          5.0000%         5.0000%
(no single item)  <0.0001%        <0.0001%

Rank  Upgrade                   Gain (bbl/d)  New average
   1  Work over the west well         855.00   102,094.00
   2  Derate the west flowline       -855.00   100,384.00
   3  Derate header 2              -2,428.20    98,810.80
