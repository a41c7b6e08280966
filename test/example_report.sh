#!/bin/sh
# Runs the built program on the example, and on a folder that isn't there.
. "$(dirname "$0")/helpers.sh"

"$PROGRAM" "$here/../example" > out
diff "$here/example.out" out

code=0
"$PROGRAM" missing 2> err || code=$?
test "$code" = 2
grep -q 'no such file or folder' err
