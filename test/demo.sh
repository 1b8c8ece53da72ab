#!/bin/sh
# Runs the built dashboard against the built simulator, over a real socket.
set -e

work=$(mktemp -d)
trap 'kill $simulator || true; rm -r "$work"' EXIT
stet build demo/simulator.stet -o "$work/simulator"
stet build demo/dashboard.stet -o "$work/dashboard"

mkfifo "$work/greeting"
"$work/simulator" --port 0 --interval 1 --stop-after 60s > "$work/greeting" &
simulator=$!
read -r greeting < "$work/greeting"
hub=${greeting##* }

# A live start gets a batch or a rejection, depending on the swell.
"$work/dashboard" --hub "$hub" --batches 1 | grep -q 'kN\|batch rejected: frame [0-9]* is'

"$work/dashboard" --hub "$hub" --from 0 --batches 26 > "$work/out"

grep -v '|' "$work/out" > "$work/rejections"
diff - "$work/rejections" <<END
batch rejected: frame 21 is missing
batch rejected: frame 42 is damaged
batch rejected: rod 4 reads 254.164 kN in frame 83, above its proof load of 245.000 kN
starting a new run at frame 84
batch rejected: rod 3 reads 247.910 kN in frame 86, above its proof load of 245.000 kN
starting a new run at frame 88
batch rejected: rod 3 reads 247.664 kN in frame 90, above its proof load of 245.000 kN
starting a new run at frame 92
END

awk '/\|/ { print $1 }' "$work/out" > "$work/accepted"
{ seq 0 4 76; echo 92; } | diff - "$work/accepted"
