site "Grange Hall"

arrive    lot
check_in  hall
vote      hall

parking   lot    width=2600  aisle=900    slope=1:50
landing   porch  width=1600  length=1600  slope=1:80
junction  bend
landing   dock   width=1600  length=1600  slope=1:80
room      hall   width=9000  length=15000 slope=0:1000

steps  "front step"  lot porch   width=1500  rise=150
door   "front door"  porch hall  width=790   threshold=?  voting_day=unlocked

ramp   "lower ramp"  lot bend    width=1000  rise=420  run=5039  cross_slope=1:50
ramp   "upper ramp"  bend dock   width=900   rise=400  run=4800  cross_slope=1:50
door   "back door"   dock hall   width=900   threshold=25  voting_day=locked
