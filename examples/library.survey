# Lengths are in millimeters. Voters go in at the front, and leave by the garden door.
site "Maple Street Library"

arrive    "van space"
check_in  lobby
vote      "reading room"

parking   "van space"     width=3350  aisle=1525   slope=1:60
junction  curb
landing   porch           width=1800  length=1800  slope=1:100
room      lobby           width=4000  length=5000  slope=0:1000
room      "reading room"  width=6000  length=9000  slope=0:1000
landing   patio           width=2400  length=2400  slope=1:50

path   sidewalk       "van space" curb      width=1500  rise=60   run=9000   cross_slope=1:60
steps  "front steps"  curb porch            width=2400  rise=450
ramp   "front ramp"   curb porch            width=1100  rise=450  run=5400   cross_slope=1:100
door   "front door"   porch lobby           width=900   threshold=10  voting_day=unlocked
door   "inner door"   lobby "reading room"  width=860   threshold=0   voting_day=one_way
door   "garden door"  "reading room" patio  width=860   threshold=12  voting_day=one_way
path   "garden path"  patio "van space"     width=1200  rise=510  run=24000  cross_slope=1:50
