Combinations: 2.

Full production        5,000  bbl/d
Average production  5,000.00  bbl/d
Average loss           <0.01  bbl/d

Level (bbl/d)     Chance  This or more
        5,000  >99.9999%     >99.9999%
            0   <0.0001%     100.0000%

Bottleneck     Chance  And below full
Pump        100.0000%        <0.0001%

Rank  Upgrade   Gain (bbl/d)  New average
   1  Overhaul         <0.01     5,000.00
   1  Bypass           <0.01     5,000.00
   3  Paint             0.00     5,000.00
   4  Retune          >-0.01     5,000.00
