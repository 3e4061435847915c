unit m3/d
# Pasted from a spreadsheet.
item Well: reservoir -> sea bed: 1.2e3 at 75%, 600 at 25%, 9e3 at 0%
item Pump: sea  bed -> deck: 1000
item Recycle: deck -> sea bed: 300 at 50%, 0 at 50%
item Riser: deck -> export: 1e3
