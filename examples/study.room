# In millimeters. Try it with --step 40 --margin 100.
east 900
south 300  # a niche
east 260
north 300
east 1250
north 1830
west 1500
south 4  # a step in the plaster
west 910
south 1826
