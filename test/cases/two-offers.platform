item Separator: reservoir -> header: 10000 at 90%, 6000 at 10%
item Pump A: header -> export: 6000 at 80%, 3000 at 10%, 0 at 10%
item Pump B: header -> export: 5000 at 90%, 0 at 10%
upgrade Offer #1
  cost 300
  add Pump C: header -> export: 3000 at 90%, 0 at 10%
upgrade Offer #2
  cost 400
  add pump C: header -> export: 4000 at 90%, 0 at 10%
