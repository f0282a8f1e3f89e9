#!/bin/sh
# Runs the built program, $PROGRAM, in an empty folder.
set -eu

mkdir lab
echo '{"versions": ["A", "B"], "booths": ["b1"], "trials": 3}' > lab/study.json
"$PROGRAM" lab | grep -q '2 versions'
