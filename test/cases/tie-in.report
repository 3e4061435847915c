Combinations: 1.

Full production        6,000  bbl/d
Average production  6,000.00  bbl/d
Average loss            0.00  bbl/d

Level (bbl/d)     Chance  This or more
        6,000  100.0000%     100.0000%

Bottleneck     Chance  And below full
Pump        100.0000%         0.0000%

Rank  Upgrade  Gain (bbl/d)  New average
   1  Tie-in       3,000.00     9,000.00
