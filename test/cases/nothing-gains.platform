item Well 1: reservoir -> manifold: 900 at 90%, 0 at 10%
item Separator: manifold -> export: 1500

upgrade Drill the satellite
  cost 40
  add Well 2: reservoir -> Template: 800

upgrade Lay the line
  cost 20
  add Flowline: template -> manifold: 550

upgrade Bigger but worse well
  cost 5
  change Well 1: 1200 at 60%, 0 at 40%
