Combinations: 12.

Full production        6,000  bbl/d
Average production  5,100.00  bbl/d
Average loss          900.00  bbl/d

Level (bbl/d)    Chance  This or more
        6,000  80.0000%      80.0000%
        3,000  10.0000%      90.0000%
            0  10.0000%     100.0000%

Bottleneck          Chance  And below full
Pump A            92.0000%        20.0000%
(no single item)   8.0000%         0.0000%
