# Four wells, two trains of separators, and three export pumps.
unit bbl/d

item Well 1: reservoir -> manifold: 16000 at 93%, 9000 at 5%, 0 at 2%
item Well 2: reservoir -> manifold: 14000 at 93%, 8000 at 5%, 0 at 2%
item Well 3: reservoir -> manifold: 12000 at 95%, 6000 at 3%, 0 at 2%
item Well 4: reservoir -> subsea: 12000 at 97%, 0 at 3%
item Subsea booster: subsea -> manifold: 14000 at 88%, 7000 at 8%, 0 at 4%

item HP separator A: manifold -> train A: 28000 at 94%, 16000 at 4.5%, 0 at 1.5%
item LP separator A: train A -> suction: 26000 at 96%, 15000 at 3%, 0 at 1%
item HP separator B: manifold -> train B: 24000 at 90%, 12000 at 7%, 0 at 3%
item LP separator B: train B -> suction: 26000 at 96%, 15000 at 3%, 0 at 1%

item Export pump A: suction -> discharge: 18000 at 90%, 11000 at 7%, 0 at 3%
item Export pump B: suction -> discharge: 18000 at 90%, 11000 at 7%, 0 at 3%
item Export pump C: suction -> discharge: 18000 at 75%, 9000 at 18%, 0 at 7%
item Metering: discharge -> riser: 60000 at 99.5%, 30000 at 0.5%
item Pipeline: riser -> export: 55000

upgrade Spare export pump
  add Export pump D: suction -> discharge: 18000 at 90%, 11000 at 7%, 0 at 3%

upgrade Overhaul pump C
  change Export pump C: 18000 at 95%, 11000 at 4%, 0 at 1%

upgrade Crossover from train A to B
  add Crossover: train A -> train B: 15000

upgrade New internals for HP separator B
  change HP separator B: 28000 at 96%, 16000 at 3%, 0 at 1%

upgrade Wider pipeline
  change Pipeline: 80000
