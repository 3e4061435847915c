Combinations: 24.

Full production        6  bbl/d
Average production  4.05  bbl/d
Average loss        1.95  bbl/d

Level (bbl/d)  Chance  This or more
            6     40%           40%
            4   22.5%         62.5%
            2   37.5%          100%

Bottleneck        Chance  And below full
A                  47.5%           47.5%
B                  47.5%           47.5%
Out                  20%             10%
(no single item)   32.5%            2.5%
