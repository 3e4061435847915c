unit m3/h
item Well: reservoir -> deck: 10 at 75%, 5 at 25%
item Line: deck -> export: 30

upgrade Open the choke
  cost 0
  change Well: 11 at 75%, 5 at 25%

upgrade Lay the flowline
  required
  cost 2.5
  add Flowline: satellite -> deck: 4

upgrade Drill east
  cost 6
  add East well: reservoir -> satellite: 4

upgrade Drill west
  cost 6
  add West well: reservoir -> satellite: 4

upgrade Reline
  cost 0.25
  required
  change Line: 30 at 99.9%, 0 at 0.1%
