#!/bin/sh
# Tries the built program, $PROGRAM, on real files. It runs in an empty folder.
set -eu

printf 'east 40\nnorth 30\nwest 40\nsouth 30\n' > room
"$PROGRAM" room > printed.svg
"$PROGRAM" room -o saved.svg
cmp printed.svg saved.svg
grep -q '<path id="border"' saved.svg

code=0
"$PROGRAM" missing 2> err || code=$?
[ "$code" = 2 ]
grep -q 'no such file or folder' err

"$PROGRAM" --help | grep -q usage
