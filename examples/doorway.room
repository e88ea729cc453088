east 700
south 115
east 826 skip  # the door
north 115
east 884
north 1830
west 2410
south 1830
