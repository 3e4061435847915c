item Well: reservoir -> deck: 8000 at 90%, 4000 at 10%
item Riser: deck -> export: 9000
upgrade Work over well #3
  cost 500
  change Well: 9000 at 95%, 4000 at 5%
upgrade Derate the riser # required
  cost 50
  change Riser: 7000
