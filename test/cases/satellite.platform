unit m3/d
item Well 1: reservoir -> manifold: 900 at 90%, 0 at 10%
item Separator: manifold -> export: 1500 at 95%, 700 at 5%

upgrade Drill the satellite
  cost 40
  add Well 2: reservoir -> template: 800 at 90%, 0 at 10%

upgrade Work over well 1
  cost 25
  change Well 1: 1000 at 95%, 0 at 5%

upgrade Small flowline
  cost 12.5
  add Flowline: template -> manifold: 300

upgrade Large flowline
  cost 20
  add Flowline: template -> manifold: 550

upgrade Second platform
  cost 1e3
  add Platform 2: reservoir -> export: 2000
