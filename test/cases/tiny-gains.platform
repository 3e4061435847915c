item Pump: reservoir -> export: 5000 at 99.99999%, 0 at 0.00001%
upgrade Retune
  change Pump: 4999.999
upgrade Overhaul
  change Pump: 5000
upgrade Bypass
  add Bypass: reservoir -> export: 0.0005
upgrade Paint
  change Pump: 5000 at 99.99999%, 0 at 0.00001%
