# A hall with a bay to the south, a chimney breast to the north, and a niche to the west.
east 24
south 17
east 41
north 17
east 31
north 58
west 33
south 12
west 23
north 12
west 40
south 20
west 13
south 14
east 13
south 24
