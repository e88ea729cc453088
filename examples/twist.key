# An S, whose connectors run along the middle of the band.
+-------+
|       |
| +-----+
| |
+ +-----+ +-+
        | |
  +-----+ |
  |       |
  +-------+
