#!/bin/sh
# booth.sh LAB BOOTH SESSION TRIALS [FAILED_TRIAL]
#
# Plays one participant, and shows all that an experiment's program has to do. It stops after TRIALS
# trials, and fails the attention check at FAILED_TRIAL. Run it again with the same SESSION to resume.
set -eu
lab=$1 booth=$2 session=$3 trials=$4 failed_trial=${5:-0}
file="$lab/data/$booth-$session.csv"

if [ -f "$file" ]; then
  # A resumed session keeps its ticket and its version.
  IFS=, read -r _ _ ticket version _ trial _ <<END
$(tail -n 1 "$file")
END
else
  tries=0
  until offer=$(cat "$lab/status/next/$booth.json" 2> /dev/null); do
    tries=$((tries + 1))
    [ "$tries" -le 300 ] || { echo "$booth has no assignment" >&2; exit 1; }
    sleep 0.1
  done
  ticket=$(echo "$offer" | sed 's/.*"ticket":"\([^"]*\)".*/\1/')
  version=$(echo "$offer" | sed 's/.*"version":"\([^"]*\)".*/\1/')

  echo "session,booth,ticket,version,time,trial,attention,reaction_ms" > "$file"
  echo "$session,$booth,$ticket,$version,$(date +%s.%N),,," >> "$file"
fi

trial=${trial:-0}
while [ "$trial" -lt "$trials" ]; do
  trial=$((trial + 1))
  sleep 0.2
  if [ "$trial" = "$failed_trial" ]; then attention=fail; else attention=pass; fi
  echo "$session,$booth,$ticket,$version,$(date +%s.%N),$trial,$attention,$((300 + trial))" >> "$file"
done

# A real participant takes longer to leave than the watcher does to withdraw the ticket.
tries=0
while grep -qs "$ticket" "$lab/status/next/$booth.json" && [ "$tries" -lt 300 ]; do
  tries=$((tries + 1))
  sleep 0.1
done
