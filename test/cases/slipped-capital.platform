item Well 1: reservoir -> train A: 10000
item Well 2: reservoir -> Train A: 2000
item Pump 1: train A -> export: 2000
item Pump 2: Train A -> export: 10000
