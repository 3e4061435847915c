item Well: reservoir -> deck: 8000 at 90%, 4000 at 10%
item Riser: deck -> export: 9000

upgrade Work over the well
  cost 500
  change Well: 9000 at 95%, 4000 at 5%

upgrade Derate the riser
  change Riser: 7000
  cost 50
  required

upgrade Second riser
  cost 900
  add Riser B: deck -> export: 3000 at 99%, 0 at 1%
