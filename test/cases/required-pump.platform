item Separator: reservoir -> header: 10000 at 90%, 6000 at 10%
item Pump A: header -> export: 6000 at 80%, 3000 at 10%, 0 at 10%
item Pump B: header -> export: 5000 at 90%, 0 at 10%

upgrade Spare pump
  cost 700
  add Pump C: header -> export: 5000 at 90%, 0 at 10%

upgrade Recertify pump B
  cost 400
  required
  change Pump B: 5000 at 92%, 0 at 8%

upgrade Overhaul pump A
  cost 300
  change Pump A: 6000
