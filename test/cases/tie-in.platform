item Well: reservoir -> header: 10000
item Pump: header -> export: 6000
upgrade Tie-in
  add New well: reservoir -> Header: 3000
  add New pump: Header -> export: 5000
