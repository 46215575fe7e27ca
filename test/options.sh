#!/bin/sh
# Tests the command line of the built program, $PROGRAM. It runs in an empty folder.
set -eu

"$PROGRAM" --help | grep -q watch

code=0
"$PROGRAM" watch --config missing.json --instruments in --state state 2> err || code=$?
test "$code" = 2
grep -q 'no such file or folder' err
