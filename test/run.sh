#!/bin/sh
# Tries the built program, $PROGRAM, on real files. It runs in an empty folder.
set -eu

printf '%s\n' '+-+' '| |' '+ +-+' > key
printf 'east 40\nnorth 30\nwest 40\nsouth 30\n' > room
"$PROGRAM" key room > printed.svg
"$PROGRAM" key room -o saved.svg
cmp printed.svg saved.svg
grep -q '<path id="border"' saved.svg

code=0
"$PROGRAM" key missing 2> err || code=$?
[ "$code" = 2 ]
grep -q 'no such file or folder' err

"$PROGRAM" --help | grep -q usage
