item Separator: reservoir -> header: 100000 at 90%, 80000 at 10%
item Pump 1: header -> export: 4000 at 90%, 0 at 10%
item Pump 2: header -> export: 4000 at 90%, 0 at 10%
item Pump 3: header -> export: 4000 at 90%, 0 at 10%
item Pump 4: header -> export: 4000 at 90%, 0 at 10%
item Pump 5: header -> export: 4000 at 90%, 0 at 10%
item Pump 6: header -> export: 4000 at 90%, 0 at 10%
item Pump 7: header -> export: 4000 at 90%, 0 at 10%
item Pump 8: header -> export: 4000 at 90%, 0 at 10%
item Pump 9: header -> export: 4000 at 90%, 0 at 10%
item Pump 10: header -> export: 4000 at 90%, 0 at 10%
item Pump 11: header -> export: 4000 at 90%, 0 at 10%
item Pump 12: header -> export: 4000 at 90%, 0 at 10%
item Pump 13: header -> export: 4000 at 90%, 0 at 10%
item Pump 14: header -> export: 4000 at 90%, 0 at 10%
item Pump 15: header -> export: 4000 at 90%, 0 at 10%
item Pump 16: header -> export: 4000 at 90%, 0 at 10%
item Pump 17: header -> export: 4000 at 90%, 0 at 10%
item Pump 18: header -> export: 4000 at 90%, 0 at 10%
item Pump 19: header -> export: 4000 at 90%, 0 at 10%
item Pump 20: header -> export: 4000 at 90%, 0 at 10%
item Pump 21: header -> export: 4000 at 90%, 0 at 10%
item Pump 22: header -> export: 4000 at 90%, 0 at 10%
item Pump 23: header -> export: 4000 at 90%, 0 at 10%
item Pump 24: header -> export: 4000 at 90%, 0 at 10%
item Pump 25: header -> export: 4000 at 90%, 0 at 10%
item Pump 26: header -> export: 4000 at 90%, 0 at 10%
item Pump 27: header -> export: 4000 at 90%, 0 at 10%
item Pump 28: header -> export: 4000 at 90%, 0 at 10%
upgrade Bigger separator
  change Separator: 200000 at 90%, 160000 at 10%
