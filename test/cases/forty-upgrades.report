Combinations: 2,097,152.

Full production        60,000  bbl/d
Average production  50,833.48  bbl/d
Average loss         9,166.52  bbl/d

Level (bbl/d)    Chance  This or more
       60,000   6.0134%       6.0134%
       59,000   2.8672%       8.8807%
       58,000   4.3755%      13.2562%
       57,000   5.1800%      18.4362%
       56,000   5.7958%      24.2319%
       55,000   9.2305%      33.4624%
       54,000   6.3275%      39.7899%
       53,000   7.1843%      46.9742%
       52,000   6.8989%      53.8732%
       51,000   6.7689%      60.6420%
       50,000   6.4954%      67.1374%
       49,000   5.0399%      72.1773%
       48,000   4.7257%      76.9031%
       47,000   3.9266%      80.8297%
       46,000   3.3880%      84.2177%
       45,000   2.6524%      86.8701%
       44,000   2.0635%      88.9336%
       43,000   1.6636%      90.5972%
       42,000   1.2440%      91.8412%
       41,000   0.9498%      92.7910%
       40,000   0.6718%      93.4628%
       39,000   0.4918%      93.9545%
       38,000   0.3482%      94.3028%
       37,000   0.2393%      94.5421%
       36,000   0.1630%      94.7051%
       35,000   0.1071%      94.8122%
       34,000   0.0714%      94.8836%
       33,000   0.0451%      94.9287%
       32,000   0.0286%      94.9573%
       31,000   0.0175%      94.9749%
       30,000   5.0099%      99.9847%
       29,000   0.0067%      99.9914%
       28,000   0.0038%      99.9952%
       27,000   0.0022%      99.9974%
       26,000   0.0012%      99.9986%
       25,000   0.0007%      99.9993%
       24,000   0.0004%      99.9996%
       23,000   0.0002%      99.9998%
       22,000   0.0001%      99.9999%
       21,000  <0.0001%     >99.9999%
       20,000  <0.0001%     >99.9999%
       19,000  <0.0001%     >99.9999%
       18,000  <0.0001%     >99.9999%
       17,000  <0.0001%     >99.9999%
       16,000  <0.0001%     >99.9999%
       15,000  <0.0001%     >99.9999%
       14,000  <0.0001%     >99.9999%
       13,000  <0.0001%     >99.9999%
       12,000  <0.0001%     >99.9999%
       11,000  <0.0001%     >99.9999%
       10,000  <0.0001%     >99.9999%
        9,000  <0.0001%     >99.9999%
        8,000  <0.0001%     >99.9999%
        7,000  <0.0001%     >99.9999%
        6,000  <0.0001%     >99.9999%
        5,000  <0.0001%     >99.9999%
        4,000  <0.0001%     >99.9999%
        3,000  <0.0001%     >99.9999%
        2,000  <0.0001%     >99.9999%
        1,000  <0.0001%     >99.9999%
            0  <0.0001%     100.0000%

Bottleneck          Chance  And below full
Well 1            88.9873%        88.9873%
Well 2            88.9873%        88.9873%
Well 3            88.9873%        88.9873%
Well 4            88.9873%        88.9873%
Well 5            88.9873%        88.9873%
Well 6            88.9873%        88.9873%
Well 7            88.9873%        88.9873%
Well 8            88.9873%        88.9873%
Well 9            88.9873%        88.9873%
Well 10           88.9873%        88.9873%
Well 11           88.9873%        88.9873%
Well 12           88.9873%        88.9873%
Well 13           88.9873%        88.9873%
Well 14           88.9873%        88.9873%
Well 15           88.9873%        88.9873%
Well 16           88.9873%        88.9873%
Well 17           88.9873%        88.9873%
Well 18           88.9873%        88.9873%
Well 19           88.9873%        88.9873%
Well 20           88.9873%        88.9873%
Separator          4.9987%         4.9987%
(no single item)   6.0140%         0.0006%

Rank  Upgrade       Gain (bbl/d)  New average
   1  Sidetrack 18      1,262.36    52,095.84
   2  Sidetrack 13      1,169.01    52,002.49
   3  Sidetrack 8       1,075.58    51,909.06
   4  Sidetrack 7       1,044.69    51,878.17
   5  Sidetrack 2         989.30    51,822.78
   6  Sidetrack 3         982.07    51,815.56
   7  Sidetrack 20        944.07    51,777.56
   8  Sidetrack 19        922.80    51,756.28
   9  Repair 18           902.51    51,736.00
  10  Sidetrack 14        886.33    51,719.82
  11  Sidetrack 1         882.36    51,715.84
  12  Sidetrack 15        869.50    51,702.99
  13  Sidetrack 9         849.80    51,683.28
  14  Sidetrack 4         813.20    51,646.68
  15  Repair 13           807.51    51,641.00
  16  Sidetrack 10        794.87    51,628.35
  17  Sidetrack 16        786.03    51,619.52
  18  Sidetrack 11        768.31    51,601.79
  19  Sidetrack 6         750.54    51,584.02
  20  Sidetrack 5         720.18    51,553.66
  21  Repair 8            712.51    51,546.00
  22  Sidetrack 17        683.43    51,516.91
  23  Sidetrack 12        627.63    51,461.11
  24  Repair 3            617.51    51,450.99
  25  Repair 7            513.01    51,346.49
  26  Repair 20           494.01    51,327.49
  27  Repair 2            456.01    51,289.49
  28  Repair 15           418.01    51,251.49
  29  Repair 10           342.01    51,175.49
  30  Repair 19           304.00    51,137.49
  31  Repair 5            266.01    51,099.49
  32  Repair 14           266.00    51,099.49
  33  Repair 9            228.00    51,061.49
  34  Repair 4            190.00    51,023.49
  35  Repair 1            180.50    51,013.99
  36  Repair 17           142.50    50,975.99
  37  Repair 12            85.50    50,918.98
  38  Repair 16            76.00    50,909.48
  39  Repair 11            57.00    50,890.48
  40  Repair 6             38.00    50,871.48

Budget              399
Cost of plan        388
Gain           3,060.77  bbl/d
New average   53,894.25  bbl/d

In the plan   Cost  Lost without it (bbl/d)
Sidetrack 8    147                 1,004.93
Sidetrack 13   138                 1,097.99
Repair 18      103                   860.91

Cost  Gain (bbl/d)  Best plan
   0          0.00  nothing
 100        180.50  "Repair 1"
 102        494.01  "Repair 20"
 103        902.51  "Repair 18"
 134      1,044.69  "Sidetrack 7"
 138      1,169.01  "Sidetrack 13"
 166      1,262.36  "Sidetrack 18"
 205      1,396.52  "Repair 18", "Repair 20"
 211      1,615.02  "Repair 8", "Repair 18"
 220      1,710.02  "Repair 13", "Repair 18"
 233      1,768.80  "Sidetrack 1", "Repair 18"
 237      1,931.33  "Sidetrack 7", "Repair 18"
 241      2,055.84  "Sidetrack 13", "Repair 18"
 272      2,164.88  "Sidetrack 7", "Sidetrack 13"
 285      2,199.86  "Sidetrack 8", "Sidetrack 13"
 300      2,255.34  "Sidetrack 7", "Sidetrack 18"
 304      2,381.11  "Sidetrack 13", "Sidetrack 18"
 328      2,422.52  "Repair 8", "Repair 13", "Repair 18"
 341      2,466.35  "Sidetrack 1", "Repair 8", "Repair 18"
 343      2,537.49  "Sidetrack 13", "Repair 18", "Repair 20"
 345      2,629.07  "Sidetrack 7", "Repair 8", "Repair 18"
 349      2,753.76  "Repair 8", "Sidetrack 13", "Repair 18"
 367      2,756.88  "Sidetrack 1", "Sidetrack 7", "Repair 18"
 371      2,882.90  "Sidetrack 1", "Sidetrack 13", "Repair 18"
 375      3,024.24  "Sidetrack 7", "Sidetrack 13", "Repair 18"
 388      3,060.77  "Sidetrack 8", "Sidetrack 13", "Repair 18"
