# A small single hook.
+-----+
|     |
| +-+ |
| | | |
| | +-+
| |
+ +-----+
