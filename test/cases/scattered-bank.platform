item A: reservoir -> h: 4 at 50%, 0 at 50%
item Back: h -> reservoir: 7 at 50%, 1 at 50%
item Out: h -> export: 6 at 80%, 4 at 20%
item B: reservoir -> h: 4 at 25%, 2 at 50%, 2 at 25%
