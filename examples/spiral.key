# The classic meander, which winds in and out again.
+-------+
|       |
| +---+ |
| |   | |
| | +-+ |
| | |   |
| | +---+
| |
+ +-------+
