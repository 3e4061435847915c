item Well: reservoir -> header: 30 at 99%, 0 at 1%
item Pump: header -> export: 10

upgrade Paint the deck
  cost 0
  change Well: 40 at 99%, 0 at 1%

upgrade Dear booster
  cost 0.25
  add Booster: header -> export: 10

upgrade Half booster 1
  cost 0.1
  add Half 1: header -> export: 5

upgrade Half booster 2
  cost 0.1
  add Half 2: header -> export: 5

upgrade Cheap booster
  cost 0.2
  add Booster: header -> export: 10

upgrade Open the bypass
  cost 0
  add Bypass: header -> export: 0.000001
