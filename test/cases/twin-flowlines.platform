item Well 1: reservoir -> head 1: 4100 at 90%, 2000 at 7%, 0 at 3%
item Line 1A: head 1 -> manifold: 3100
item Line 1B: head 1 -> manifold: 3100
item Well 2: reservoir -> head 2: 4200 at 90%, 2000 at 7%, 0 at 3%
item Line 2A: head 2 -> manifold: 3100
item Line 2B: head 2 -> manifold: 3100
item Well 3: reservoir -> head 3: 4300 at 90%, 2000 at 7%, 0 at 3%
item Line 3A: head 3 -> manifold: 3100
item Line 3B: head 3 -> manifold: 3100
item Well 4: reservoir -> head 4: 4400 at 90%, 2000 at 7%, 0 at 3%
item Line 4A: head 4 -> manifold: 3100
item Line 4B: head 4 -> manifold: 3100
item Well 5: reservoir -> head 5: 4500 at 90%, 2000 at 7%, 0 at 3%
item Line 5A: head 5 -> manifold: 3100
item Line 5B: head 5 -> manifold: 3100
item Well 6: reservoir -> head 6: 4600 at 90%, 2000 at 7%, 0 at 3%
item Line 6A: head 6 -> manifold: 3100
item Line 6B: head 6 -> manifold: 3100
item Well 7: reservoir -> head 7: 4700 at 90%, 2000 at 7%, 0 at 3%
item Line 7A: head 7 -> manifold: 3100
item Line 7B: head 7 -> manifold: 3100
item Well 8: reservoir -> head 8: 4800 at 90%, 2000 at 7%, 0 at 3%
item Line 8A: head 8 -> manifold: 3100
item Line 8B: head 8 -> manifold: 3100
item Well 9: reservoir -> head 9: 4900 at 90%, 2000 at 7%, 0 at 3%
item Line 9A: head 9 -> manifold: 3100
item Line 9B: head 9 -> manifold: 3100
item Well 10: reservoir -> head 10: 5000 at 90%, 2000 at 7%, 0 at 3%
item Line 10A: head 10 -> manifold: 3100
item Line 10B: head 10 -> manifold: 3100
item Well 11: reservoir -> head 11: 5100 at 90%, 2000 at 7%, 0 at 3%
item Line 11A: head 11 -> manifold: 3100
item Line 11B: head 11 -> manifold: 3100
item Well 12: reservoir -> head 12: 5200 at 90%, 2000 at 7%, 0 at 3%
item Line 12A: head 12 -> manifold: 3100
item Line 12B: head 12 -> manifold: 3100
item Well 13: reservoir -> head 13: 5300 at 90%, 2000 at 7%, 0 at 3%
item Line 13A: head 13 -> manifold: 3100
item Line 13B: head 13 -> manifold: 3100
item Well 14: reservoir -> head 14: 5400 at 90%, 2000 at 7%, 0 at 3%
item Line 14A: head 14 -> manifold: 3100
item Line 14B: head 14 -> manifold: 3100
item Well 15: reservoir -> head 15: 5500 at 90%, 2000 at 7%, 0 at 3%
item Line 15A: head 15 -> manifold: 3100
item Line 15B: head 15 -> manifold: 3100
item Well 16: reservoir -> head 16: 5600 at 90%, 2000 at 7%, 0 at 3%
item Line 16A: head 16 -> manifold: 3100
item Line 16B: head 16 -> manifold: 3100
item Well 17: reservoir -> head 17: 5700 at 90%, 2000 at 7%, 0 at 3%
item Line 17A: head 17 -> manifold: 3100
item Line 17B: head 17 -> manifold: 3100
item Well 18: reservoir -> head 18: 5800 at 90%, 2000 at 7%, 0 at 3%
item Line 18A: head 18 -> manifold: 3100
item Line 18B: head 18 -> manifold: 3100
item Well 19: reservoir -> head 19: 5900 at 90%, 2000 at 7%, 0 at 3%
item Line 19A: head 19 -> manifold: 3100
item Line 19B: head 19 -> manifold: 3100
item Well 20: reservoir -> head 20: 6000 at 90%, 2000 at 7%, 0 at 3%
item Line 20A: head 20 -> manifold: 3100
item Line 20B: head 20 -> manifold: 3100
item Drain: head 1 -> sump: 9000
item Separator: manifold -> export: 40000 at 95%, 0 at 5%
