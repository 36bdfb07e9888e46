# A ramp's run is the horizontal distance that it covers, which is a little less than its length.
ramp     "Threshold ramp"       width=915  run=305
ramp     "6 ft portable ramp"   width=915  run=1820
ramp     "12 ft portable ramp"  width=915  run=3640

unlock   "Unlock it, and post a worker there"

# These give how much is gained.
enlarge  "Offset hinges"               for=door     width=50
enlarge  "Cone off the next space"     for=parking  aisle=2440
enlarge  "Move the tables and chairs"  for=room     width=600  length=600
