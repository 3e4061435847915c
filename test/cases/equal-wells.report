Combinations: 282,429,536,481.

Full production        120,000  bbl/d
Average production  113,040.00  bbl/d
Average loss          6,960.00  bbl/d

Level (bbl/d)    Chance  This or more
      120,000   7.9766%       7.9766%
      118,000  14.8897%      22.8664%
      116,000  13.3180%      36.1844%
      115,000   6.3813%      42.5657%
      114,000   7.5962%      50.1620%
      113,000  11.4155%      61.5774%
      112,000   3.1018%      64.6792%
      111,000   9.7666%      74.4458%
      110,000   3.4112%      77.8569%
      109,000   5.3174%      83.1743%
      108,000   4.4233%      87.5976%
      107,000   2.0679%      89.6655%
      106,000   3.4658%      93.1313%
      105,000   1.2091%      94.3405%
      104,000   1.7803%      96.1208%
      103,000   1.1193%      97.2400%
      102,000   0.6559%      97.8959%
      101,000   0.7866%      98.6825%
      100,000   0.2881%      98.9706%
       99,000   0.3784%      99.3490%
       98,000   0.2032%      99.5522%
       97,000   0.1315%      99.6837%
       96,000   0.1275%      99.8111%
       95,000   0.0486%      99.8598%
       94,000   0.0572%      99.9170%
       93,000   0.0278%      99.9448%
       92,000   0.0187%      99.9634%
       91,000   0.0156%      99.9791%
       90,000   0.0061%      99.9852%
       89,000   0.0065%      99.9917%
       88,000   0.0030%      99.9947%
       87,000   0.0020%      99.9967%
       86,000   0.0015%      99.9982%
       85,000   0.0006%      99.9988%
       84,000   0.0006%      99.9993%
       83,000   0.0003%      99.9996%
       82,000   0.0002%      99.9998%
       81,000   0.0001%      99.9999%
       80,000  <0.0001%      99.9999%
       79,000  <0.0001%     >99.9999%
       78,000  <0.0001%     >99.9999%
       77,000  <0.0001%     >99.9999%
       76,000  <0.0001%     >99.9999%
       75,000  <0.0001%     >99.9999%
       74,000  <0.0001%     >99.9999%
       73,000  <0.0001%     >99.9999%
       72,000  <0.0001%     >99.9999%
       71,000  <0.0001%     >99.9999%
       70,000  <0.0001%     >99.9999%
       69,000  <0.0001%     >99.9999%
       68,000  <0.0001%     >99.9999%
       67,000  <0.0001%     >99.9999%
       66,000  <0.0001%     >99.9999%
       65,000  <0.0001%     >99.9999%
       64,000  <0.0001%     >99.9999%
       63,000  <0.0001%     >99.9999%
       62,000  <0.0001%     >99.9999%
       61,000  <0.0001%     >99.9999%
       60,000  <0.0001%     >99.9999%
       59,000  <0.0001%     >99.9999%
       58,000  <0.0001%     >99.9999%
       57,000  <0.0001%     >99.9999%
       56,000  <0.0001%     >99.9999%
       55,000  <0.0001%     >99.9999%
       54,000  <0.0001%     >99.9999%
       53,000  <0.0001%     >99.9999%
       52,000  <0.0001%     >99.9999%
       51,000  <0.0001%     >99.9999%
       50,000  <0.0001%     >99.9999%
       49,000  <0.0001%     >99.9999%
       48,000  <0.0001%     >99.9999%
       47,000  <0.0001%     >99.9999%
       46,000  <0.0001%     >99.9999%
       45,000  <0.0001%     >99.9999%
       44,000  <0.0001%     >99.9999%
       43,000  <0.0001%     >99.9999%
       42,000  <0.0001%     >99.9999%
       41,000  <0.0001%     >99.9999%
       40,000  <0.0001%     >99.9999%
       39,000  <0.0001%     >99.9999%
       38,000  <0.0001%     >99.9999%
       37,000  <0.0001%     >99.9999%
       36,000  <0.0001%     >99.9999%
       35,000  <0.0001%     >99.9999%
       34,000  <0.0001%     >99.9999%
       33,000  <0.0001%     >99.9999%
       32,000  <0.0001%     >99.9999%
       31,000  <0.0001%     >99.9999%
       30,000  <0.0001%     >99.9999%
       29,000  <0.0001%     >99.9999%
       28,000  <0.0001%     >99.9999%
       27,000  <0.0001%     >99.9999%
       26,000  <0.0001%     >99.9999%
       25,000  <0.0001%     >99.9999%
       24,000  <0.0001%     >99.9999%
       23,000  <0.0001%     >99.9999%
       22,000  <0.0001%     >99.9999%
       21,000  <0.0001%     >99.9999%
       20,000  <0.0001%     >99.9999%
       19,000  <0.0001%     >99.9999%
       18,000  <0.0001%     >99.9999%
       17,000  <0.0001%     >99.9999%
       16,000  <0.0001%     >99.9999%
       15,000  <0.0001%     >99.9999%
       14,000  <0.0001%     >99.9999%
       13,000  <0.0001%     >99.9999%
       12,000  <0.0001%     >99.9999%
       11,000  <0.0001%     >99.9999%
       10,000  <0.0001%     >99.9999%
        9,000  <0.0001%     >99.9999%
        8,000  <0.0001%     >99.9999%
        6,000  <0.0001%     >99.9999%
        5,000  <0.0001%     >99.9999%
        3,000  <0.0001%     >99.9999%
            0  <0.0001%     100.0000%

Bottleneck     Chance  And below full
Well 1      100.0000%        92.0234%
Well 2      100.0000%        92.0234%
Well 3      100.0000%        92.0234%
Well 4      100.0000%        92.0234%
Well 5      100.0000%        92.0234%
Well 6      100.0000%        92.0234%
Well 7      100.0000%        92.0234%
Well 8      100.0000%        92.0234%
Well 9      100.0000%        92.0234%
Well 10     100.0000%        92.0234%
Well 11     100.0000%        92.0234%
Well 12     100.0000%        92.0234%
Well 13     100.0000%        92.0234%
Well 14     100.0000%        92.0234%
Well 15     100.0000%        92.0234%
Well 16     100.0000%        92.0234%
Well 17     100.0000%        92.0234%
Well 18     100.0000%        92.0234%
Well 19     100.0000%        92.0234%
Well 20     100.0000%        92.0234%
Well 21     100.0000%        92.0234%
Well 22     100.0000%        92.0234%
Well 23     100.0000%        92.0234%
Well 24     100.0000%        92.0234%
