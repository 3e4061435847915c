item Separator: reservoir -> header: 10000 at 90%, 6000 at 10%
item Pump A: header -> export: 6000 at 80%, 3000 at 10%, 0 at 10%
item Pump B: export -> header: 5000 at 90%, 0 at 10%
