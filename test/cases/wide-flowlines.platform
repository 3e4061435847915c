item Well 1: reservoir -> head 1: 5000 at 90%, 3000 at 7%, 0 at 3%
item Flowline 1: head 1 -> manifold: 6000
item Well 2: reservoir -> head 2: 5000 at 90%, 3000 at 7%, 0 at 3%
item Flowline 2: head 2 -> manifold: 6000
item Well 3: reservoir -> head 3: 5000 at 90%, 3000 at 7%, 0 at 3%
item Flowline 3: head 3 -> manifold: 6000
item Well 4: reservoir -> head 4: 5000 at 90%, 3000 at 7%, 0 at 3%
item Flowline 4: head 4 -> manifold: 6000
item Well 5: reservoir -> head 5: 5000 at 90%, 3000 at 7%, 0 at 3%
item Flowline 5: head 5 -> manifold: 6000
item Well 6: reservoir -> head 6: 5000 at 90%, 3000 at 7%, 0 at 3%
item Flowline 6: head 6 -> manifold: 6000
item Well 7: reservoir -> head 7: 5000 at 90%, 3000 at 7%, 0 at 3%
item Flowline 7: head 7 -> manifold: 6000
item Well 8: reservoir -> head 8: 5000 at 90%, 3000 at 7%, 0 at 3%
item Flowline 8: head 8 -> manifold: 6000
item Well 9: reservoir -> head 9: 5000 at 90%, 3000 at 7%, 0 at 3%
item Flowline 9: head 9 -> manifold: 6000
item Well 10: reservoir -> head 10: 5000 at 90%, 3000 at 7%, 0 at 3%
item Flowline 10: head 10 -> manifold: 6000
item Well 11: reservoir -> head 11: 5000 at 90%, 3000 at 7%, 0 at 3%
item Flowline 11: head 11 -> manifold: 6000
item Well 12: reservoir -> head 12: 5000 at 90%, 3000 at 7%, 0 at 3%
item Flowline 12: head 12 -> manifold: 6000
item Well 13: reservoir -> head 13: 5000 at 90%, 3000 at 7%, 0 at 3%
item Flowline 13: head 13 -> manifold: 6000
item Well 14: reservoir -> head 14: 5000 at 90%, 3000 at 7%, 0 at 3%
item Flowline 14: head 14 -> manifold: 6000
item Well 15: reservoir -> head 15: 5000 at 90%, 3000 at 7%, 0 at 3%
item Flowline 15: head 15 -> manifold: 6000
item Well 16: reservoir -> head 16: 5000 at 90%, 3000 at 7%, 0 at 3%
item Flowline 16: head 16 -> manifold: 6000
item Well 17: reservoir -> head 17: 5000 at 90%, 3000 at 7%, 0 at 3%
item Flowline 17: head 17 -> manifold: 6000
item Separator: manifold -> export: 60000 at 95%, 0 at 5%
