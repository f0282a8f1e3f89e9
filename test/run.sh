#!/bin/sh
# Runs the built program, $PROGRAM, in an empty folder.
set -eu

mkdir -p lab/data lab/excluded
echo '{"versions": ["A", "B"], "booths": ["b1"], "trials": 3}' > lab/study.json
"$PROGRAM" lab --once | grep -q 'b1: free'
grep -q '"version"' lab/status/next/b1.json
