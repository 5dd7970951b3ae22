#!/bin/bash
# Runs README.md's example against the built server, and expects the replies that it shows.
# PROGRAM is the server, and PORT is a free port.
set -e
example=$(sed -n '/^```bash$/,/^```$/{/^```/!p}' "$(dirname "$0")/../README.md")
expected=$(sed -n 's/.*# -> //p' <<< "$example" | sed 's/, /\n/g')
[ -n "$expected" ] || { echo "README.md has no example"; exit 1; }

# If a reply never comes, timeout ends the server too.
script=$(sed 's|tmp/main|"$PROGRAM"|; s|\b9000\b|$PORT|' <<< "$example")
heard=$(timeout 60 bash -c "$script") || { echo "$heard"; echo "the example didn't finish"; exit 1; }
diff <(echo "$expected") <(echo "$heard")
