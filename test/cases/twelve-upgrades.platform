# Four wells, two trains of separators, and three export pumps. Costs are in thousands.
item Well 1: reservoir -> manifold: 16000 at 93%, 9000 at 5%, 0 at 2%
item Well 2: reservoir -> manifold: 14000 at 93%, 8000 at 5%, 0 at 2%
item Well 3: reservoir -> manifold: 12000 at 95%, 6000 at 3%, 0 at 2%
item Well 4: reservoir -> subsea: 12000 at 97%, 0 at 3%
item Subsea booster: subsea -> manifold: 14000 at 88%, 7000 at 8%, 0 at 4%
item HP separator A: manifold -> train A: 28000 at 94%, 16000 at 4.5%, 0 at 1.5%
item LP separator A: train A -> suction: 26000 at 96%, 15000 at 3%, 0 at 1%
item HP separator B: manifold -> train B: 24000 at 90%, 12000 at 7%, 0 at 3%
item LP separator B: train B -> suction: 26000 at 96%, 15000 at 3%, 0 at 1%
item Export pump A: suction -> discharge: 18000 at 90%, 11000 at 7%, 0 at 3%
item Export pump B: suction -> discharge: 18000 at 90%, 11000 at 7%, 0 at 3%
item Export pump C: suction -> discharge: 18000 at 75%, 9000 at 18%, 0 at 7%
item Metering: discharge -> riser: 60000 at 99.5%, 30000 at 0.5%
item Pipeline: riser -> export: 55000

upgrade Spare pump
  cost 4200
  add Export pump D: suction -> discharge: 18000 at 90%, 11000 at 7%, 0 at 3%
upgrade Overhaul pump C
  cost 1500
  change Export pump C: 18000 at 95%, 11000 at 4%, 0 at 1%
upgrade Replace pump C
  cost 3100
  change Export pump C: 24000 at 96%, 14000 at 3%, 0 at 1%
upgrade Overhaul pump A
  cost 900
  change Export pump A: 18000 at 96%, 11000 at 3%, 0 at 1%
upgrade Crossover
  cost 1100
  add Crossover: train A -> train B: 15000
upgrade HP B internals
  cost 2000
  change HP separator B: 28000 at 96%, 16000 at 3%, 0 at 1%
upgrade LP A internals
  cost 1300
  change LP separator A: 30000 at 97%, 17000 at 2%, 0 at 1%
upgrade Wider pipeline
  cost 6000
  change Pipeline: 80000
upgrade Infill well
  cost 5200
  add Well 5: reservoir -> manifold: 10000 at 93%, 6000 at 5%, 0 at 2%
upgrade Work over well 2
  cost 1700
  change Well 2: 17000 at 96%, 10000 at 3%, 0 at 1%
upgrade New booster
  cost 2600
  change Subsea booster: 14000 at 97%, 7000 at 2%, 0 at 1%
upgrade Second meter
  cost 400
  add Metering B: discharge -> riser: 30000 at 99%, 0 at 1%
