Combinations: 2.

Full production       10  m3/h
Average production  8.75  m3/h
Average loss        1.25  m3/h

Level (m3/h)  Chance  This or more
          10     75%           75%
           5     25%          100%

Bottleneck  Chance  And below full
Well          100%             25%

Rank  Upgrade           Gain (m3/h)  New average
   1  Open the choke           0.75          9.5
   2  Lay the flowline            0         8.75
   2  Drill east                  0         8.75
   2  Drill west                  0         8.75
   5  Reline               -0.00875      8.74125

Budget             20
Cost of plan     8.75
Gain           4.7365  m3/h
New average   13.4865  m3/h

In the plan       Cost  Lost without it (m3/h)
Open the choke       0                 0.74925
Lay the flowline   2.5                   3.996
Drill east           6                   3.996
Reline            0.25                 -0.0135

Cost  Gain (m3/h)  Best plan
2.75       0.7405  "Open the choke", "Lay the flowline", "Reline"
8.75       4.7365  "Open the choke", "Lay the flowline", "Drill east", "Reline"
