item Well: reservoir -> deck: 5000 at 90%, 0 at 10%
item Riser: deck -> export: 8000
upgrade Offer #1
  cost 40
  add Spool: base -> deck: 9000
  change Riser: 12000 at 95%, 0 at 5%
  add Flowline: template -> base: 5000
upgrade East well
  cost 30
  add East: reservoir -> template: 3000 at 80%, 0 at 20%
upgrade West well
  add Jumper: tree -> template: 4500
  add West: reservoir -> tree: 4000 at 50%, 1000 at 50%
  cost 35
upgrade Offer #2
  cost 20
  add Flowline: template -> deck: 2500
