#!/bin/sh
# Checks the built program's help and its exit code for a missing folder.
set -eu

"$PROGRAM" --help | grep -q usage

code=0
"$PROGRAM" trace missing 2> err || code=$?
[ "$code" = 2 ]
grep -q 'no such file or folder' err
