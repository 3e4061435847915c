item Well: reservoir -> deck: 8000
item Riser: deck -> export: 9000
upgrade Derate the riser
  required
  cost 50
  change Riser: 7000
upgrade New safety valve
  required
  cost 75
  change Well: 7900
