item Well: reservoir -> deck: 5000
item Riser: deck -> export: 9000
upgrade Satellite well
  cost 800
  add Satellite: reservoir -> template: 3000
upgrade Lay a 600# line
  cost 200
  add Flowline: templat -> deck: 4000
