#!/bin/sh
# Runs the built program, $PROGRAM, four times on studies far larger than most. The first three runs
# have a million valid rows: with no plan, with a plan, and with end marks. The last has a million
# broken ones.
set -eu

# There are 2,000 sessions of 500 trials, every tenth of them copied, beside two recordings of 8 GB.
mkdir -p lab/data lab/excluded
echo '{"versions": ["A", "B"], "booths": ["b1"], "trials": 500}' > lab/study.json
echo t,x,y > lab/data/gaze.csv
truncate -s 8G lab/data/video.mp4 lab/data/gaze.csv
awk 'BEGIN {
  for (person = 1; person <= 2000; person++) {
    file = "lab/data/p" person ".csv"
    print "session,booth,ticket,version,time,trial,attention,stimulus,reaction_ms" > file
    for (trial = 1; trial <= 500; trial++) {
      version = person <= 1001 ? "A" : "B"
      print "p" person ",b1,," version "," 1800000000 + trial "," trial ",,\"a, b\",412" > file
    }
    close(file)
  }
}'
mkdir lab/data/backup
cp lab/data/p*0.csv lab/data/backup

timeout 60 "$PROGRAM" lab --once > tally
grep -qE '^A +1001 +0 +0 +1001$' tally
grep -qE '^B +999 +0 +1 +1000$' tally

# With a plan, the last of A's sessions by ID is spare, since all of them started together.
echo '{"versions": ["A", "B"], "booths": ["b1"], "trials": 500, "planned_per_version": 1000}' > lab/study.json
timeout 60 "$PROGRAM" lab --once > tally
grep -qx 'Plan: 1000 per version, open, 1 more to seat (A 0, B 1)' tally
[ "$(grep -c ',yes$' lab/status/sessions.csv)" = 1999 ]
[ "$(grep ',spare$' lab/status/sessions.csv)" = p999,A,complete,500,0,2027-01-15T08:00:01Z,spare ]

# The study allows more trials than anyone did, so the same rows are complete only if they're marked.
# All but the last of each person's rows say no.
echo '{"versions": ["A", "B"], "booths": ["b1"], "trials": 600}' > lab/study.json
sed -i -e '1s/$/,ends_session/' -e '2,500s/$/,no/' -e '501s/$/,yes/' lab/data/p*.csv
timeout 60 "$PROGRAM" lab --once > tally
[ "$(grep -c 'complete, counted: ended early, at trial 500 of 600' tally)" = 2000 ]

# A million rows, each of which is broken in a way that makes it take in all the later ones.
rm -r lab/data/* lab/status
awk 'BEGIN {
  print "session,booth,ticket,version,time,trial,attention,stimulus,answer"
  for (row = 1; row <= 500000; row++) print "\"ann\",\"b1\",\"t1\",\"A\",\"10"
  for (row = 1; row <= 500000; row++) print "ann\",b1,t1,A,100,1,,\"red"
  print "bob,b1,t2,B,200,1,,\"red, round\",\"one\ntwo\""
}' > lab/data/broken.csv
timeout 60 "$PROGRAM" lab --once > tally
grep -qx 'bob,B,running,1,0,1970-01-01T00:03:20Z,no' lab/status/sessions.csv
