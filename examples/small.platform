# One separator feeds two export pumps.
item Separator: reservoir -> header: 10000 at 90%, 6000 at 10%
item Pump A: header -> export: 6000 at 80%, 3000 at 10%, 0 at 10%
item Pump B: header -> export: 5000 at 90%, 0 at 10%

upgrade Overhaul pump A
  cost 300
  change Pump A: 6000

upgrade Spare pump
  cost 700
  add Pump C: header -> export: 5000 at 90%, 0 at 10%

upgrade Bigger export pumps
  cost 250
  change Pump A: 9000 at 80%, 4500 at 10%, 0 at 10%
  change Pump B: 7500 at 90%, 0 at 10%
