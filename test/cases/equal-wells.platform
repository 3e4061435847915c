item Well 1: reservoir -> export: 5000 at 90%, 3000 at 7%, 0 at 3%
item Well 2: reservoir -> export: 5000 at 90%, 3000 at 7%, 0 at 3%
item Well 3: reservoir -> export: 5000 at 90%, 3000 at 7%, 0 at 3%
item Well 4: reservoir -> export: 5000 at 90%, 3000 at 7%, 0 at 3%
item Well 5: reservoir -> export: 5000 at 90%, 3000 at 7%, 0 at 3%
item Well 6: reservoir -> export: 5000 at 90%, 3000 at 7%, 0 at 3%
item Well 7: reservoir -> export: 5000 at 90%, 3000 at 7%, 0 at 3%
item Well 8: reservoir -> export: 5000 at 90%, 3000 at 7%, 0 at 3%
item Well 9: reservoir -> export: 5000 at 90%, 3000 at 7%, 0 at 3%
item Well 10: reservoir -> export: 5000 at 90%, 3000 at 7%, 0 at 3%
item Well 11: reservoir -> export: 5000 at 90%, 3000 at 7%, 0 at 3%
item Well 12: reservoir -> export: 5000 at 90%, 3000 at 7%, 0 at 3%
item Well 13: reservoir -> export: 5000 at 90%, 3000 at 7%, 0 at 3%
item Well 14: reservoir -> export: 5000 at 90%, 3000 at 7%, 0 at 3%
item Well 15: reservoir -> export: 5000 at 90%, 3000 at 7%, 0 at 3%
item Well 16: reservoir -> export: 5000 at 90%, 3000 at 7%, 0 at 3%
item Well 17: reservoir -> export: 5000 at 90%, 3000 at 7%, 0 at 3%
item Well 18: reservoir -> export: 5000 at 90%, 3000 at 7%, 0 at 3%
item Well 19: reservoir -> export: 5000 at 90%, 3000 at 7%, 0 at 3%
item Well 20: reservoir -> export: 5000 at 90%, 3000 at 7%, 0 at 3%
item Well 21: reservoir -> export: 5000 at 90%, 3000 at 7%, 0 at 3%
item Well 22: reservoir -> export: 5000 at 90%, 3000 at 7%, 0 at 3%
item Well 23: reservoir -> export: 5000 at 90%, 3000 at 7%, 0 at 3%
item Well 24: reservoir -> export: 5000 at 90%, 3000 at 7%, 0 at 3%
