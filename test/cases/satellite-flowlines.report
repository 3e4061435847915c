Combinations: 900,567,811,781,994,726.

Full production        180,000  bbl/d
Average production  162,734.46  bbl/d
Average loss         17,265.54  bbl/d

Level (bbl/d)    Chance  This or more
      180,000   5.9768%       5.9768%
      179,000   0.7897%       6.7665%
      178,500   1.5794%       8.3459%
      178,000   1.6062%       9.9521%
      177,500   1.5818%      11.5339%
      177,000   2.0341%      13.5679%
      176,500   1.8503%      15.4183%
      176,000   2.3090%      17.7272%
      175,500   2.1090%      19.8362%
      175,000   2.4385%      22.2746%
      174,500   1.8293%      24.1039%
      174,000   1.9746%      26.0785%
      173,500   2.1348%      28.2133%
      173,000   1.9095%      30.1228%
      172,500   2.1540%      32.2769%
      172,000   2.1490%      34.4259%
      171,500   1.9223%      36.3482%
      171,000   2.1334%      38.4815%
      170,500   2.1364%      40.6179%
      170,000   6.5530%      47.1709%
      169,500   1.9107%      49.0816%
      169,000   1.9442%      51.0258%
      168,500   1.9168%      52.9426%
      168,000   1.8289%      54.7714%
      167,500   1.7988%      56.5703%
      167,000   1.7160%      58.2863%
      166,500   1.6077%      59.8940%
      166,000   1.5733%      61.4673%
      165,500   1.4455%      62.9127%
      165,000   1.3451%      64.2578%
      164,500   1.2782%      65.5360%
      164,000   1.1991%      66.7350%
      163,500   1.1374%      67.8724%
      163,000   1.0654%      68.9378%
      162,500   1.0092%      69.9470%
      162,000   0.9282%      70.8752%
      161,500   0.8674%      71.7426%
      161,000   0.8091%      72.5517%
      160,500   0.7491%      73.3008%
      160,000   0.6795%      73.9803%
      159,500   0.6313%      74.6116%
      159,000   0.5819%      75.1935%
      158,500   0.5382%      75.7318%
      158,000   0.4941%      76.2259%
      157,500   0.4535%      76.6794%
      157,000   0.4125%      77.0919%
      156,500   0.3774%      77.4693%
      156,000   0.3434%      77.8127%
      155,500   0.3107%      78.1234%
      155,000   5.1832%      83.3066%
      154,500   0.2735%      83.5801%
      154,000   0.2474%      83.8275%
      153,500   0.2243%      84.0518%
      153,000   0.2468%      84.2986%
      152,500   0.1825%      84.4811%
      152,000   7.0821%      91.5632%
      151,500   0.1598%      91.7230%
      151,000   0.1429%      91.8658%
      150,500   0.1280%      91.9939%
      150,000   0.1146%      92.1084%
      149,500   0.1025%      92.2109%
      149,000   0.0914%      92.3024%
      148,500   0.0816%      92.3840%
      148,000   0.0725%      92.4565%
      147,500   0.0644%      92.5209%
      147,000   0.0571%      92.5781%
      146,500   0.0507%      92.6287%
      146,000   0.0448%      92.6735%
      145,500   0.0396%      92.7132%
      145,000   0.0351%      92.7482%
      144,500   0.0309%      92.7791%
      144,000   0.0272%      92.8063%
      143,500   0.0239%      92.8303%
      143,000   0.0210%      92.8513%
      142,500   0.0184%      92.8697%
      142,000   0.0162%      92.8859%
      141,500   0.0141%      92.9000%
      141,000   0.0124%      92.9124%
      140,500   0.0108%      92.9232%
      140,000   0.0094%      92.9327%
      139,500   0.0082%      92.9409%
      139,000   0.0072%      92.9480%
      138,500   0.0062%      92.9542%
      138,000   0.0054%      92.9596%
      137,500   0.0047%      92.9643%
      137,000   0.0041%      92.9684%
      136,500   0.0035%      92.9719%
      136,000   1.6098%      94.5817%
      135,500   0.0027%      94.5844%
      135,000   0.0023%      94.5867%
      134,500   0.0020%      94.5887%
      134,000   0.0017%      94.5904%
      133,500   0.0015%      94.5918%
      133,000   0.0013%      94.5931%
      132,500   0.0011%      94.5942%
      132,000   0.0009%      94.5951%
      131,500   0.0008%      94.5959%
      131,000   0.0007%      94.5966%
      130,500   0.0006%      94.5972%
      130,000   0.0005%      94.5977%
      129,500   0.0004%      94.5981%
      129,000   0.0004%      94.5984%
      128,500   0.0003%      94.5987%
      128,000   0.0003%      94.5990%
      127,500   0.0002%      94.5992%
      127,000   0.0002%      94.5994%
      126,500   0.0002%      94.5996%
      126,000   0.0001%      94.5997%
      125,500   0.0001%      94.5998%
      125,000   0.0001%      94.5999%
      124,500   0.0001%      94.6000%
      124,000   0.0001%      94.6001%
      123,500   0.0001%      94.6001%
      123,000  <0.0001%      94.6002%
      122,500  <0.0001%      94.6002%
      122,000  <0.0001%      94.6002%
      121,500  <0.0001%      94.6003%
      121,000  <0.0001%      94.6003%
      120,500  <0.0001%      94.6003%
      120,000   0.0804%      94.6807%
      119,500  <0.0001%      94.6807%
      119,000  <0.0001%      94.6807%
      118,500  <0.0001%      94.6808%
      118,000  <0.0001%      94.6808%
      117,500  <0.0001%      94.6808%
      117,000   0.2234%      94.9041%
      116,500  <0.0001%      94.9041%
      116,000  <0.0001%      94.9041%
      115,500  <0.0001%      94.9042%
      115,000  <0.0001%      94.9042%
      114,500  <0.0001%      94.9042%
      114,000   0.1552%      95.0593%
      113,500  <0.0001%      95.0593%
      113,000  <0.0001%      95.0593%
      112,500  <0.0001%      95.0593%
      112,000  <0.0001%      95.0593%
      111,500  <0.0001%      95.0593%
      111,000  <0.0001%      95.0593%
      110,500  <0.0001%      95.0593%
      110,000  <0.0001%      95.0593%
      109,500  <0.0001%      95.0594%
      109,000  <0.0001%      95.0594%
      108,500  <0.0001%      95.0594%
      108,000  <0.0001%      95.0594%
      107,500  <0.0001%      95.0594%
      107,000  <0.0001%      95.0594%
      106,500  <0.0001%      95.0594%
      106,000  <0.0001%      95.0594%
      105,500  <0.0001%      95.0594%
      105,000  <0.0001%      95.0594%
      104,500  <0.0001%      95.0594%
      104,000  <0.0001%      95.0594%
      103,500  <0.0001%      95.0594%
      103,000  <0.0001%      95.0594%
      102,500  <0.0001%      95.0594%
      102,000   0.0734%      95.1328%
      101,500  <0.0001%      95.1328%
      101,000  <0.0001%      95.1328%
      100,500  <0.0001%      95.1328%
      100,000  <0.0001%      95.1328%
       99,500  <0.0001%      95.1328%
       99,000  <0.0001%      95.1328%
       98,500  <0.0001%      95.1328%
       98,000  <0.0001%      95.1328%
       97,500  <0.0001%      95.1328%
       97,000  <0.0001%      95.1328%
       96,500  <0.0001%      95.1328%
       96,000  <0.0001%      95.1328%
       95,500  <0.0001%      95.1328%
       95,000   3.5947%      98.7275%
       94,500  <0.0001%      98.7275%
       94,000  <0.0001%      98.7275%
       93,500  <0.0001%      98.7275%
       93,000  <0.0001%      98.7275%
       92,500  <0.0001%      98.7275%
       92,000  <0.0001%      98.7275%
       91,500  <0.0001%      98.7275%
       91,000  <0.0001%      98.7275%
       90,500  <0.0001%      98.7275%
       90,000  <0.0001%      98.7275%
       89,500  <0.0001%      98.7275%
       89,000  <0.0001%      98.7275%
       88,500  <0.0001%      98.7275%
       88,000  <0.0001%      98.7275%
       87,500  <0.0001%      98.7275%
       87,000  <0.0001%      98.7275%
       86,500  <0.0001%      98.7275%
       86,000  <0.0001%      98.7275%
       85,500  <0.0001%      98.7275%
       85,000   0.4190%      99.1465%
       84,500  <0.0001%      99.1465%
       84,000  <0.0001%      99.1465%
       83,500  <0.0001%      99.1465%
       83,000  <0.0001%      99.1465%
       82,500  <0.0001%      99.1465%
       82,000  <0.0001%      99.1465%
       81,500  <0.0001%      99.1465%
       81,000  <0.0001%      99.1465%
       80,500  <0.0001%      99.1465%
       80,000  <0.0001%      99.1465%
       79,500  <0.0001%      99.1465%
       79,000  <0.0001%      99.1465%
       78,500  <0.0001%      99.1465%
       78,000  <0.0001%      99.1465%
       77,500  <0.0001%      99.1465%
       77,000  <0.0001%      99.1465%
       76,500  <0.0001%      99.1465%
       76,000  <0.0001%      99.1465%
       75,500  <0.0001%      99.1465%
       75,000  <0.0001%      99.1465%
       74,500  <0.0001%      99.1465%
       74,000  <0.0001%      99.1465%
       73,500  <0.0001%      99.1465%
       73,000  <0.0001%      99.1465%
       72,500  <0.0001%      99.1465%
       72,000  <0.0001%      99.1465%
       71,500  <0.0001%      99.1465%
       71,000  <0.0001%      99.1465%
       70,500  <0.0001%      99.1465%
       70,000  <0.0001%      99.1465%
       69,500  <0.0001%      99.1465%
       69,000  <0.0001%      99.1465%
       68,500  <0.0001%      99.1465%
       68,000  <0.0001%      99.1465%
       67,500  <0.0001%      99.1465%
       67,000  <0.0001%      99.1465%
       66,500  <0.0001%      99.1465%
       66,000  <0.0001%      99.1465%
       65,500  <0.0001%      99.1465%
       65,000  <0.0001%      99.1465%
       64,500  <0.0001%      99.1465%
       64,000  <0.0001%      99.1465%
       63,500  <0.0001%      99.1465%
       63,000  <0.0001%      99.1465%
       62,500  <0.0001%      99.1465%
       62,000  <0.0001%      99.1465%
       61,500  <0.0001%      99.1465%
       61,000  <0.0001%      99.1465%
       60,500  <0.0001%      99.1465%
       60,000   0.1128%      99.2593%
       59,500  <0.0001%      99.2593%
       59,000  <0.0001%      99.2593%
       58,500  <0.0001%      99.2593%
       58,000  <0.0001%      99.2593%
       57,500  <0.0001%      99.2593%
       57,000   0.1567%      99.4160%
       56,500  <0.0001%      99.4160%
       56,000  <0.0001%      99.4160%
       55,500  <0.0001%      99.4160%
       55,000  <0.0001%      99.4160%
       54,500  <0.0001%      99.4160%
       54,000  <0.0001%      99.4160%
       53,500  <0.0001%      99.4160%
       53,000  <0.0001%      99.4160%
       52,500  <0.0001%      99.4160%
       52,000  <0.0001%      99.4160%
       51,500  <0.0001%      99.4160%
       51,000   0.0382%      99.4542%
       50,500  <0.0001%      99.4542%
       50,000  <0.0001%      99.4542%
       49,500  <0.0001%      99.4542%
       49,000  <0.0001%      99.4542%
       48,500  <0.0001%      99.4542%
       48,000  <0.0001%      99.4542%
       47,500  <0.0001%      99.4542%
       47,000  <0.0001%      99.4542%
       46,500  <0.0001%      99.4542%
       46,000  <0.0001%      99.4542%
       45,500  <0.0001%      99.4542%
       45,000  <0.0001%      99.4542%
       44,500  <0.0001%      99.4542%
       44,000  <0.0001%      99.4542%
       43,500  <0.0001%      99.4542%
       43,000  <0.0001%      99.4542%
       42,500  <0.0001%      99.4542%
       42,000  <0.0001%      99.4542%
       41,500  <0.0001%      99.4542%
       41,000  <0.0001%      99.4542%
       40,500  <0.0001%      99.4542%
       40,000  <0.0001%      99.4542%
       39,500  <0.0001%      99.4542%
       39,000  <0.0001%      99.4542%
       38,500  <0.0001%      99.4542%
       38,000  <0.0001%      99.4542%
       37,500  <0.0001%      99.4542%
       37,000  <0.0001%      99.4542%
       36,500  <0.0001%      99.4542%
       36,000  <0.0001%      99.4542%
       35,500  <0.0001%      99.4542%
       35,000  <0.0001%      99.4542%
       34,500  <0.0001%      99.4542%
       34,000  <0.0001%      99.4542%
       33,500  <0.0001%      99.4542%
       33,000  <0.0001%      99.4542%
       32,500  <0.0001%      99.4542%
       32,000  <0.0001%      99.4542%
       31,500  <0.0001%      99.4542%
       31,000  <0.0001%      99.4542%
       30,500  <0.0001%      99.4542%
       30,000  <0.0001%      99.4542%
       29,500  <0.0001%      99.4542%
       29,000  <0.0001%      99.4542%
       28,500  <0.0001%      99.4542%
       28,000  <0.0001%      99.4542%
       27,500  <0.0001%      99.4542%
       27,000  <0.0001%      99.4542%
       26,500  <0.0001%      99.4542%
       26,000  <0.0001%      99.4542%
       25,500  <0.0001%      99.4542%
       25,000  <0.0001%      99.4542%
       24,500  <0.0001%      99.4542%
       24,000  <0.0001%      99.4542%
       23,500  <0.0001%      99.4542%
       23,000  <0.0001%      99.4542%
       22,500  <0.0001%      99.4542%
       22,000  <0.0001%      99.4542%
       21,500  <0.0001%      99.4542%
       21,000  <0.0001%      99.4542%
       20,500  <0.0001%      99.4542%
       20,000  <0.0001%      99.4542%
       19,500  <0.0001%      99.4542%
       19,000  <0.0001%      99.4542%
       18,500  <0.0001%      99.4542%
       18,000  <0.0001%      99.4542%
       17,500  <0.0001%      99.4542%
       17,000  <0.0001%      99.4542%
       16,500  <0.0001%      99.4542%
       16,000  <0.0001%      99.4542%
       15,500  <0.0001%      99.4542%
       15,000  <0.0001%      99.4542%
       14,500  <0.0001%      99.4542%
       14,000  <0.0001%      99.4542%
       13,500  <0.0001%      99.4542%
       13,000  <0.0001%      99.4542%
       12,500  <0.0001%      99.4542%
       12,000  <0.0001%      99.4542%
       11,500  <0.0001%      99.4542%
       11,000  <0.0001%      99.4542%
       10,500  <0.0001%      99.4542%
       10,000  <0.0001%      99.4542%
        9,500  <0.0001%      99.4542%
        9,000  <0.0001%      99.4542%
        8,500  <0.0001%      99.4542%
        8,000  <0.0001%      99.4542%
        7,500  <0.0001%      99.4542%
        7,000  <0.0001%      99.4542%
        6,500  <0.0001%      99.4542%
        6,000  <0.0001%      99.4542%
        5,500  <0.0001%      99.4542%
        5,000  <0.0001%      99.4542%
        4,500  <0.0001%      99.4542%
        4,000  <0.0001%      99.4542%
        3,500  <0.0001%      99.4542%
        3,000  <0.0001%      99.4542%
        2,500  <0.0001%      99.4542%
        2,000  <0.0001%      99.4542%
        1,500  <0.0001%      99.4542%
        1,000  <0.0001%      99.4542%
            0   0.5458%     100.0000%

Bottleneck          Chance  And below full
Well 1            76.6448%        70.6679%
Well 2            76.6448%        70.6679%
Well 3            76.6448%        70.6679%
Well 4            76.6448%        70.6679%
Well 5            76.6448%        70.6679%
Well 6            76.6448%        70.6679%
Well 7            76.6448%        70.6679%
Well 8            76.6448%        70.6679%
Well 9            76.6448%        70.6679%
Well 10           76.6448%        70.6679%
Well 11           76.6448%        70.6679%
Well 12           76.6448%        70.6679%
Well 13           76.6448%        70.6679%
Well 14           76.6448%        70.6679%
Well 15           76.6448%        70.6679%
Well 16           76.6448%        70.6679%
Well 17           76.6448%        70.6679%
Well 18           76.6448%        70.6679%
Well 19           76.6448%        70.6679%
Well 20           76.6448%        70.6679%
Well 21           76.6448%        70.6679%
Well 22           76.6448%        70.6679%
Well 23           76.6448%        70.6679%
Well 24           76.6448%        70.6679%
Well 25           76.6448%        70.6679%
Well 26           76.6448%        70.6679%
Well 27           76.6448%        70.6679%
Well 28           76.6448%        70.6679%
Well 29           76.6448%        70.6679%
Well 30           76.6448%        70.6679%
Pump A             6.4565%         6.4565%
Pump B             6.4565%         6.4565%
Pump C             6.4565%         6.4565%
HP A               4.7785%         4.7785%
HP B               4.7785%         4.7785%
LP A               3.6706%         3.6706%
LP B               3.6706%         3.6706%
Metering           0.4998%         0.4998%
(no single item)   0.2667%         0.2667%

Rank  Upgrade      Gain (bbl/d)  New average
   1  Satellite 1      3,569.18   166,303.64
   1  Satellite 2      3,569.18   166,303.64
   1  Satellite 3      3,569.18   166,303.64
   1  Satellite 4      3,569.18   166,303.64
   1  Satellite 5      3,569.18   166,303.64
   1  Satellite 6      3,569.18   166,303.64
   1  Satellite 7      3,569.18   166,303.64
   1  Satellite 8      3,569.18   166,303.64
   1  Satellite 9      3,569.18   166,303.64

Budget             1,000
Cost of plan         900
Gain           14,638.43  bbl/d
New average   177,372.89  bbl/d

In the plan  Cost  Lost without it (bbl/d)
Satellite 1   100                    44.97
Satellite 2   100                    44.97
Satellite 3   100                    44.97
Satellite 4   100                    44.97
Satellite 5   100                    44.97
Satellite 6   100                    44.97
Satellite 7   100                    44.97
Satellite 8   100                    44.97
Satellite 9   100                    44.97

Cost  Gain (bbl/d)  Best plan
   0          0.00  nothing
 100      3,569.18  "Satellite 1"
 200      7,070.54  "Satellite 1", "Satellite 2"
 300     10,070.67  "Satellite 1", "Satellite 2", "Satellite 3"
 400     12,214.47  "Satellite 1", "Satellite 2", "Satellite 3", "Satellite 4"
 500     13,502.64  "Satellite 1", "Satellite 2", "Satellite 3", "Satellite 4", "Satellite 5"
 600     14,168.57  "Satellite 1", "Satellite 2", "Satellite 3", "Satellite 4", "Satellite 5", "Satellite 6"
 700     14,470.89  "Satellite 1", "Satellite 2", "Satellite 3", "Satellite 4", "Satellite 5", "Satellite 6", "Satellite 7"
 800     14,593.47  "Satellite 1", "Satellite 2", "Satellite 3", "Satellite 4", "Satellite 5", "Satellite 6", "Satellite 7", "Satellite 8"
 900     14,638.43  "Satellite 1", "Satellite 2", "Satellite 3", "Satellite 4", "Satellite 5", "Satellite 6", "Satellite 7", "Satellite 8", "Satellite 9"
