item Well 1: reservoir -> tee 1: 5000 at 90%, 3000 at 7%, 0 at 3%
item Header 1: tee 1 -> tee 2: 120000
item Well 2: reservoir -> tee 2: 5000 at 90%, 3000 at 7%, 0 at 3%
item Header 2: tee 2 -> tee 3: 120000
item Well 3: reservoir -> tee 3: 5000 at 90%, 3000 at 7%, 0 at 3%
item Header 3: tee 3 -> tee 4: 120000
item Well 4: reservoir -> tee 4: 5000 at 90%, 3000 at 7%, 0 at 3%
item Header 4: tee 4 -> tee 5: 120000
item Well 5: reservoir -> tee 5: 5000 at 90%, 3000 at 7%, 0 at 3%
item Header 5: tee 5 -> tee 6: 120000
item Well 6: reservoir -> tee 6: 5000 at 90%, 3000 at 7%, 0 at 3%
item Header 6: tee 6 -> tee 7: 120000
item Well 7: reservoir -> tee 7: 5000 at 90%, 3000 at 7%, 0 at 3%
item Header 7: tee 7 -> tee 8: 120000
item Well 8: reservoir -> tee 8: 5000 at 90%, 3000 at 7%, 0 at 3%
item Header 8: tee 8 -> tee 9: 120000
item Well 9: reservoir -> tee 9: 5000 at 90%, 3000 at 7%, 0 at 3%
item Header 9: tee 9 -> tee 10: 120000
item Well 10: reservoir -> tee 10: 5000 at 90%, 3000 at 7%, 0 at 3%
item Header 10: tee 10 -> tee 11: 120000
item Well 11: reservoir -> tee 11: 5000 at 90%, 3000 at 7%, 0 at 3%
item Header 11: tee 11 -> tee 12: 120000
item Well 12: reservoir -> tee 12: 5000 at 90%, 3000 at 7%, 0 at 3%
item Header 12: tee 12 -> tee 13: 120000
item Well 13: reservoir -> tee 13: 5000 at 90%, 3000 at 7%, 0 at 3%
item Header 13: tee 13 -> tee 14: 120000
item Well 14: reservoir -> tee 14: 5000 at 90%, 3000 at 7%, 0 at 3%
item Header 14: tee 14 -> tee 15: 120000
item Well 15: reservoir -> tee 15: 5000 at 90%, 3000 at 7%, 0 at 3%
item Header 15: tee 15 -> tee 16: 120000
item Well 16: reservoir -> tee 16: 5000 at 90%, 3000 at 7%, 0 at 3%
item Header 16: tee 16 -> tee 17: 120000
item Well 17: reservoir -> tee 17: 5000 at 90%, 3000 at 7%, 0 at 3%
item Header 17: tee 17 -> tee 18: 120000
item Well 18: reservoir -> tee 18: 5000 at 90%, 3000 at 7%, 0 at 3%
item Header 18: tee 18 -> tee 19: 120000
item Well 19: reservoir -> tee 19: 5000 at 90%, 3000 at 7%, 0 at 3%
item Header 19: tee 19 -> tee 20: 120000
item Well 20: reservoir -> tee 20: 5000 at 90%, 3000 at 7%, 0 at 3%
item Header 20: tee 20 -> manifold: 120000
item East well: reservoir -> east head: 5000 at 90%, 3000 at 7%, 0 at 3%
item East flowline: east head -> manifold: 5000
item West well: reservoir -> west head: 5000 at 90%, 3000 at 7%, 0 at 3%
item West flowline: west head -> manifold: 6000
item Separator: manifold -> export: 120000 at 95%, 70000 at 4%, 0 at 1%
upgrade Work over the west well
  change West well: 9000 at 90%, 3000 at 7%, 0 at 3%
upgrade Derate the west flowline
  change West flowline: 4000
upgrade Derate header 2
  change Header 2: 7000
