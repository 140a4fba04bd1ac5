#!/bin/sh
# Runs the built program, $PROGRAM, on the example kitchen.
set -eu
cp "$(dirname "$0")/../examples/harbor.json" .

[ "$("$PROGRAM" check harbor.json)" = "ok: 5 dishes" ]

code=0
"$PROGRAM" check missing.json 2> err || code=$?
[ "$code" = 2 ]
grep -q 'no such file or folder' err
