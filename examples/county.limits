# Sample limits, in millimeters, close to those of the 2010 ADA Standards. Set your county's own.
parking  min_width=2440  min_aisle=1525   max_slope=1:48
landing  min_width=915   min_length=1525  max_slope=1:48
room     min_width=1525  min_length=1525  max_slope=1:48
path     min_width=915   max_slope=1:20   max_cross_slope=1:48
ramp     min_width=915   max_slope=1:12   max_cross_slope=1:48
door     min_width=815   max_threshold=13
rise     max_between_landings=760  exempt_up_to=1:20
