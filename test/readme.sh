#!/bin/sh
# Follows README.md's steps to keep a watch, and checks that its program prints what's shown there.
set -e

package=$(pwd)
work=$(mktemp -d)
trap 'kill $simulator || true; rm -rf "$work"' EXIT

# Prints README.md's first block of code in that language.
block() {
  awk -v fence="\`\`\`$1" 'inside && /^```/ { exit } inside; $0 == fence { inside = 1 }' \
    "$package/README.md"
}

stet build demo/simulator.stet -o "$work/simulator"
mkfifo "$work/greeting"
"$work/simulator" --port 0 --interval 1 --stop-after 5m > "$work/greeting" &
simulator=$!
read -r greeting < "$work/greeting"
port=${greeting##*:}

stet new "$work/program" tool empty
cd "$work/program"
stet add "$package" ship/tensiometer
awk -v port="$port" '
  { print }
  /^limits / { print "  may connect to 127.0.0.1:" port }
  /^package ship\/tensiometer/ { print "  may use network, tasks" }
' package.stet > "$work/granted"
mv "$work/granted" package.stet
block stet | sed "s/7411/$port/" > src/main.stet

stet run > "$work/out"
block text | diff - "$work/out"
