site "Old Firehouse"

# Where voters arrive, check in and vote.
arrive    lot
check_in  hall
vote      hall

# The places. Lengths are in millimeters.
parking  lot    width=2600  aisle=1600   slope=1:50
landing  porch  width=1600  length=1600  slope=1.5%
room     hall   width=6000  length=9000  slope=0%

# The links. Each has a name, and then the two places that it joins.
steps  curb          lot porch   width=1500  rise=150
door   "front door"  porch hall  width=790   threshold=10  voting_day=unlocked
