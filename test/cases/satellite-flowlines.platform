item Well 1: reservoir -> manifold: 2000 at 90%, 1000 at 7%, 0 at 3%
item Well 2: reservoir -> manifold: 5500 at 91%, 2500 at 6%, 0 at 3%
item Well 3: reservoir -> manifold: 9000 at 92%, 4500 at 5%, 0 at 3%
item Well 4: reservoir -> manifold: 4000 at 93%, 2000 at 4%, 0 at 3%
item Well 5: reservoir -> manifold: 7500 at 94%, 3500 at 3%, 0 at 3%
item Well 6: reservoir -> manifold: 2500 at 90%, 1000 at 7%, 0 at 3%
item Well 7: reservoir -> manifold: 6000 at 91%, 3000 at 6%, 0 at 3%
item Well 8: reservoir -> manifold: 9500 at 92%, 4500 at 5%, 0 at 3%
item Well 9: reservoir -> manifold: 4500 at 93%, 2000 at 4%, 0 at 3%
item Well 10: reservoir -> manifold: 8000 at 94%, 4000 at 3%, 0 at 3%
item Well 11: reservoir -> manifold: 3000 at 90%, 1500 at 7%, 0 at 3%
item Well 12: reservoir -> manifold: 6500 at 91%, 3000 at 6%, 0 at 3%
item Well 13: reservoir -> manifold: 10000 at 92%, 5000 at 5%, 0 at 3%
item Well 14: reservoir -> manifold: 5000 at 93%, 2500 at 4%, 0 at 3%
item Well 15: reservoir -> manifold: 8500 at 94%, 4000 at 3%, 0 at 3%
item Well 16: reservoir -> manifold: 3500 at 90%, 1500 at 7%, 0 at 3%
item Well 17: reservoir -> manifold: 7000 at 91%, 3500 at 6%, 0 at 3%
item Well 18: reservoir -> manifold: 2000 at 92%, 1000 at 5%, 0 at 3%
item Well 19: reservoir -> manifold: 5500 at 93%, 2500 at 4%, 0 at 3%
item Well 20: reservoir -> manifold: 9000 at 94%, 4500 at 3%, 0 at 3%
item Well 21: reservoir -> manifold: 4000 at 90%, 2000 at 7%, 0 at 3%
item Well 22: reservoir -> manifold: 7500 at 91%, 3500 at 6%, 0 at 3%
item Well 23: reservoir -> manifold: 2500 at 92%, 1000 at 5%, 0 at 3%
item Well 24: reservoir -> manifold: 6000 at 93%, 3000 at 4%, 0 at 3%
item Well 25: reservoir -> manifold: 9500 at 94%, 4500 at 3%, 0 at 3%
item Well 26: reservoir -> manifold: 4500 at 90%, 2000 at 7%, 0 at 3%
item Well 27: reservoir -> manifold: 8000 at 91%, 4000 at 6%, 0 at 3%
item Well 28: reservoir -> manifold: 3000 at 92%, 1500 at 5%, 0 at 3%
item Well 29: reservoir -> manifold: 6500 at 93%, 3000 at 4%, 0 at 3%
item Well 30: reservoir -> manifold: 10000 at 94%, 5000 at 3%, 0 at 3%
item HP A: manifold -> train A: 95000 at 95%, 57000 at 4%, 0 at 1%
item LP A: train A -> suction: 95000 at 96%, 60000 at 3%, 0 at 1%
item HP B: manifold -> train B: 95000 at 95%, 57000 at 4%, 0 at 1%
item LP B: train B -> suction: 95000 at 96%, 60000 at 3%, 0 at 1%
item Pump A: suction -> discharge: 85000 at 88%, 51000 at 8%, 0 at 4%
item Pump B: suction -> discharge: 85000 at 88%, 51000 at 8%, 0 at 4%
item Pump C: suction -> discharge: 85000 at 88%, 51000 at 8%, 0 at 4%
item Metering: discharge -> export: 250000 at 99.5%, 0 at 0.5%
upgrade Satellite 1
  cost 100
  add Sat 1: reservoir -> head 1: 5000 at 90%, 3000 at 7%, 0 at 3%
  add Line 1: head 1 -> manifold: 6000
upgrade Satellite 2
  cost 100
  add Sat 2: reservoir -> head 2: 5000 at 90%, 3000 at 7%, 0 at 3%
  add Line 2: head 2 -> manifold: 6000
upgrade Satellite 3
  cost 100
  add Sat 3: reservoir -> head 3: 5000 at 90%, 3000 at 7%, 0 at 3%
  add Line 3: head 3 -> manifold: 6000
upgrade Satellite 4
  cost 100
  add Sat 4: reservoir -> head 4: 5000 at 90%, 3000 at 7%, 0 at 3%
  add Line 4: head 4 -> manifold: 6000
upgrade Satellite 5
  cost 100
  add Sat 5: reservoir -> head 5: 5000 at 90%, 3000 at 7%, 0 at 3%
  add Line 5: head 5 -> manifold: 6000
upgrade Satellite 6
  cost 100
  add Sat 6: reservoir -> head 6: 5000 at 90%, 3000 at 7%, 0 at 3%
  add Line 6: head 6 -> manifold: 6000
upgrade Satellite 7
  cost 100
  add Sat 7: reservoir -> head 7: 5000 at 90%, 3000 at 7%, 0 at 3%
  add Line 7: head 7 -> manifold: 6000
upgrade Satellite 8
  cost 100
  add Sat 8: reservoir -> head 8: 5000 at 90%, 3000 at 7%, 0 at 3%
  add Line 8: head 8 -> manifold: 6000
upgrade Satellite 9
  cost 100
  add Sat 9: reservoir -> head 9: 5000 at 90%, 3000 at 7%, 0 at 3%
  add Line 9: head 9 -> manifold: 6000
