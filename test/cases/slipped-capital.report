Combinations: 1.

Full production        4,000  bbl/d
Average production  4,000.00  bbl/d
Average loss            0.00  bbl/d

Level (bbl/d)     Chance  This or more
        4,000  100.0000%     100.0000%

Bottleneck     Chance  And below full
Well 2      100.0000%         0.0000%
Pump 1      100.0000%         0.0000%
