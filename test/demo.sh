#!/bin/sh
# Runs the built dashboard against the built simulator, over a real socket.
set -e

work=$(mktemp -d)
trap 'kill $simulator || true; rm -r "$work"' EXIT
stet build demo/simulator.stet -o "$work/simulator"
stet build demo/dashboard.stet -o "$work/dashboard"

mkfifo "$work/greeting"
"$work/simulator" --port 0 --interval 1 --stop-after 60s > "$work/greeting" &
simulator=$!
read -r greeting < "$work/greeting"
hub=${greeting##* }

# A live start shows a board, whatever the swell.
"$work/dashboard" --hub "$hub" --batches 1 | grep -q '| rod 4 .* kN'

"$work/dashboard" --hub "$hub" --from 0 --batches 26 > "$work/out"

# Frames 21 and 42 are spoiled only once, so nothing is lost.
grep -v '|' "$work/out" > "$work/events"
diff - "$work/events" <<END
rod 1 became normal at frame 0
rod 2 became normal at frame 1
rod 3 became normal at frame 2
rod 4 became normal at frame 3
rod 4 became warning at frame 51
rod 3 became warning at frame 54
rod 4 reads 254.164 kN in frame 83, above its proof load of 245.000 kN
rod 4 became overloaded at frame 83
rod 3 reads 247.910 kN in frame 86, above its proof load of 245.000 kN
rod 3 became overloaded at frame 86
rod 3 reads 247.664 kN in frame 90, above its proof load of 245.000 kN
END

awk '/\|/ { print $1 }' "$work/out" > "$work/boards"
seq 0 4 100 | diff - "$work/boards"
grep -q '^   84 | rod 1 185.213 kN  49% normal .* rod 4 244.647 kN  99% overloaded$' "$work/out"
