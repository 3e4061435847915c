Combinations: 258,280,326.

Full production        60,000  bbl/d
Average production  56,999.67  bbl/d
Average loss         3,000.33  bbl/d

Level (bbl/d)    Chance  This or more
       60,000  94.9855%      94.9855%
       59,000   0.0063%      94.9918%
       58,000   0.0040%      94.9958%
       57,000   0.0012%      94.9970%
       56,000   0.0016%      94.9987%
       55,000   0.0004%      94.9991%
       54,000   0.0004%      94.9995%
       53,000   0.0002%      94.9998%
       52,000   0.0001%      94.9998%
       51,000   0.0001%      94.9999%
       50,000  <0.0001%      95.0000%
       49,000  <0.0001%      95.0000%
       48,000  <0.0001%      95.0000%
       47,000  <0.0001%      95.0000%
       46,000  <0.0001%      95.0000%
       45,000  <0.0001%      95.0000%
       44,000  <0.0001%      95.0000%
       43,000  <0.0001%      95.0000%
       42,000  <0.0001%      95.0000%
       41,000  <0.0001%      95.0000%
       40,000  <0.0001%      95.0000%
       39,000  <0.0001%      95.0000%
       38,000  <0.0001%      95.0000%
       37,000  <0.0001%      95.0000%
       36,000  <0.0001%      95.0000%
       35,000  <0.0001%      95.0000%
       34,000  <0.0001%      95.0000%
       33,000  <0.0001%      95.0000%
       32,000  <0.0001%      95.0000%
       31,000  <0.0001%      95.0000%
       30,000  <0.0001%      95.0000%
       29,000  <0.0001%      95.0000%
       28,000  <0.0001%      95.0000%
       27,000  <0.0001%      95.0000%
       26,000  <0.0001%      95.0000%
       25,000  <0.0001%      95.0000%
       24,000  <0.0001%      95.0000%
       23,000  <0.0001%      95.0000%
       22,000  <0.0001%      95.0000%
       21,000  <0.0001%      95.0000%
       20,000  <0.0001%      95.0000%
       19,000  <0.0001%      95.0000%
       18,000  <0.0001%      95.0000%
       17,000  <0.0001%      95.0000%
       16,000  <0.0001%      95.0000%
       15,000  <0.0001%      95.0000%
       14,000  <0.0001%      95.0000%
       13,000  <0.0001%      95.0000%
       12,000  <0.0001%      95.0000%
       11,000  <0.0001%      95.0000%
       10,000  <0.0001%      95.0000%
        9,000  <0.0001%      95.0000%
        8,000  <0.0001%      95.0000%
        6,000  <0.0001%      95.0000%
        5,000  <0.0001%      95.0000%
        3,000  <0.0001%      95.0000%
            0   5.0000%     100.0000%

Bottleneck          Chance  And below full
Separator         99.9792%         5.0000%
Well 1             0.0145%         0.0145%
Well 2             0.0145%         0.0145%
Well 3             0.0145%         0.0145%
Well 4             0.0145%         0.0145%
Well 5             0.0145%         0.0145%
Well 6             0.0145%         0.0145%
Well 7             0.0145%         0.0145%
Well 8             0.0145%         0.0145%
Well 9             0.0145%         0.0145%
Well 10            0.0145%         0.0145%
Well 11            0.0145%         0.0145%
Well 12            0.0145%         0.0145%
Well 13            0.0145%         0.0145%
Well 14            0.0145%         0.0145%
Well 15            0.0145%         0.0145%
Well 16            0.0145%         0.0145%
Well 17            0.0145%         0.0145%
(no single item)   0.0063%        <0.0001%
