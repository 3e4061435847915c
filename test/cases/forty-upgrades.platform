item Well 1: reservoir -> manifold: 1000 at 80%, 0 at 20%
item Well 2: reservoir -> manifold: 3000 at 83%, 0 at 17%
item Well 3: reservoir -> manifold: 5000 at 86%, 0 at 14%
item Well 4: reservoir -> manifold: 2000 at 89%, 0 at 11%
item Well 5: reservoir -> manifold: 4000 at 92%, 0 at 8%
item Well 6: reservoir -> manifold: 1000 at 95%, 0 at 5%
item Well 7: reservoir -> manifold: 3000 at 81%, 0 at 19%
item Well 8: reservoir -> manifold: 5000 at 84%, 0 at 16%
item Well 9: reservoir -> manifold: 2000 at 87%, 0 at 13%
item Well 10: reservoir -> manifold: 4000 at 90%, 0 at 10%
item Well 11: reservoir -> manifold: 1000 at 93%, 0 at 7%
item Well 12: reservoir -> manifold: 3000 at 96%, 0 at 4%
item Well 13: reservoir -> manifold: 5000 at 82%, 0 at 18%
item Well 14: reservoir -> manifold: 2000 at 85%, 0 at 15%
item Well 15: reservoir -> manifold: 4000 at 88%, 0 at 12%
item Well 16: reservoir -> manifold: 1000 at 91%, 0 at 9%
item Well 17: reservoir -> manifold: 3000 at 94%, 0 at 6%
item Well 18: reservoir -> manifold: 5000 at 80%, 0 at 20%
item Well 19: reservoir -> manifold: 2000 at 83%, 0 at 17%
item Well 20: reservoir -> manifold: 4000 at 86%, 0 at 14%
item Separator: manifold -> export: 60000 at 95%, 30000 at 5%
upgrade Repair 1
  cost 100
  change Well 1: 1000 at 99%, 0 at 1%
upgrade Sidetrack 1
  cost 130
  change Well 1: 2000 at 90%, 0 at 10%
upgrade Repair 2
  cost 111
  change Well 2: 3000 at 99%, 0 at 1%
upgrade Sidetrack 2
  cost 143
  change Well 2: 4000 at 90%, 0 at 10%
upgrade Repair 3
  cost 122
  change Well 3: 5000 at 99%, 0 at 1%
upgrade Sidetrack 3
  cost 156
  change Well 3: 6000 at 90%, 0 at 10%
upgrade Repair 4
  cost 110
  change Well 4: 2000 at 99%, 0 at 1%
upgrade Sidetrack 4
  cost 132
  change Well 4: 3000 at 90%, 0 at 10%
upgrade Repair 5
  cost 121
  change Well 5: 4000 at 99%, 0 at 1%
upgrade Sidetrack 5
  cost 145
  change Well 5: 5000 at 90%, 0 at 10%
upgrade Repair 6
  cost 109
  change Well 6: 1000 at 99%, 0 at 1%
upgrade Sidetrack 6
  cost 158
  change Well 6: 2000 at 90%, 0 at 10%
upgrade Repair 7
  cost 120
  change Well 7: 3000 at 99%, 0 at 1%
upgrade Sidetrack 7
  cost 134
  change Well 7: 4000 at 90%, 0 at 10%
upgrade Repair 8
  cost 108
  change Well 8: 5000 at 99%, 0 at 1%
upgrade Sidetrack 8
  cost 147
  change Well 8: 6000 at 90%, 0 at 10%
upgrade Repair 9
  cost 119
  change Well 9: 2000 at 99%, 0 at 1%
upgrade Sidetrack 9
  cost 160
  change Well 9: 3000 at 90%, 0 at 10%
upgrade Repair 10
  cost 107
  change Well 10: 4000 at 99%, 0 at 1%
upgrade Sidetrack 10
  cost 136
  change Well 10: 5000 at 90%, 0 at 10%
upgrade Repair 11
  cost 118
  change Well 11: 1000 at 99%, 0 at 1%
upgrade Sidetrack 11
  cost 149
  change Well 11: 2000 at 90%, 0 at 10%
upgrade Repair 12
  cost 106
  change Well 12: 3000 at 99%, 0 at 1%
upgrade Sidetrack 12
  cost 162
  change Well 12: 4000 at 90%, 0 at 10%
upgrade Repair 13
  cost 117
  change Well 13: 5000 at 99%, 0 at 1%
upgrade Sidetrack 13
  cost 138
  change Well 13: 6000 at 90%, 0 at 10%
upgrade Repair 14
  cost 105
  change Well 14: 2000 at 99%, 0 at 1%
upgrade Sidetrack 14
  cost 151
  change Well 14: 3000 at 90%, 0 at 10%
upgrade Repair 15
  cost 116
  change Well 15: 4000 at 99%, 0 at 1%
upgrade Sidetrack 15
  cost 164
  change Well 15: 5000 at 90%, 0 at 10%
upgrade Repair 16
  cost 104
  change Well 16: 1000 at 99%, 0 at 1%
upgrade Sidetrack 16
  cost 140
  change Well 16: 2000 at 90%, 0 at 10%
upgrade Repair 17
  cost 115
  change Well 17: 3000 at 99%, 0 at 1%
upgrade Sidetrack 17
  cost 153
  change Well 17: 4000 at 90%, 0 at 10%
upgrade Repair 18
  cost 103
  change Well 18: 5000 at 99%, 0 at 1%
upgrade Sidetrack 18
  cost 166
  change Well 18: 6000 at 90%, 0 at 10%
upgrade Repair 19
  cost 114
  change Well 19: 2000 at 99%, 0 at 1%
upgrade Sidetrack 19
  cost 142
  change Well 19: 3000 at 90%, 0 at 10%
upgrade Repair 20
  cost 102
  change Well 20: 4000 at 99%, 0 at 1%
upgrade Sidetrack 20
  cost 155
  change Well 20: 5000 at 90%, 0 at 10%
