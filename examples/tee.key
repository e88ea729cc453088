# A row of Ts.
+---------+
|         |
+---+ +---+
    | |
+---+ +-----+
