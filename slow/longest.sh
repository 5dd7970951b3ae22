#!/bin/bash
# Repairs a collection of 1,048,576 stripes through the built server. Its other fragments are damaged
# in 1,000 runs each, and one of them everywhere, so no stripe is workable. Each reply has to come
# within a second. Recording the checksums takes several minutes, so the gate doesn't run this.
#
#     stet build && PROGRAM=tmp/main PORT=9002 slow/longest.sh
set -e
stripes=1048576
last=$((stripes - 1))
data=$(mktemp -d)
trap 'kill "$server"; wait "$server"; rm -r "$data"' EXIT

# Library n keeps fragment n. All of them hold zeros, and the last is the parity of the rest.
libraries=(0 1 2 3 4 5 6 7)
members=$(for n in "${libraries[@]}" newcomer; do echo "$n:example-token-of-library-$n"; done | paste -sd,)
MEMBERS=$members "$PROGRAM" --listen "127.0.0.1:$PORT" --data "$data" > /dev/null &
server=$!
for _ in $(seq 100); do
  (: <> "/dev/tcp/127.0.0.1/$PORT") 2> /dev/null && break
  sleep 0.1
done

declare -A socket

# hear LIBRARY LINE
hear() {
  IFS= read -r -t 1 line <&"${socket[$1]}" || { echo "no reply in time: $2"; exit 1; }
  [ "$line" = "$2" ] || { echo "expected $2, but heard ${line:0:80}"; exit 1; }
}

# ask LIBRARY REQUEST REPLY
ask() {
  printf '%b\n' "$2" >&"${socket[$1]}"
  hear "$1" "$3"
}

sign_in() {
  exec {descriptor}<> "/dev/tcp/127.0.0.1/$PORT"
  socket[$1]=$descriptor
  ask "$1" "HELLO example-token-of-library-$1" "OK $1"
}

sign_in 0
ask 0 "REGISTER c $stripes 1 0@0 1@1 2@2 3@3 4@4 5@5 6@6 7@7=0^1^2^3^4^5^6" "OK $stripes"
zero=$(printf '\0' | sha256sum | cut -c1-64)
checksums=$(for _ in "${libraries[@]}"; do echo "$zero"; done | paste -sd' ')
seq 0 $last | sed "s/.*/SUMS c & $checksums/" >&"${socket[0]}" &
[ "$(head -n $stripes <&"${socket[0]}" | grep -cx OK)" = $stripes ]

ask 0 "DAMAGED c 0 0-$last" "OK $stripes"
ask 0 "DAMAGED c 1 0-$last" "OK $stripes"
for n in "${libraries[@]:2}"; do
  ask 0 "DAMAGED c $n $(seq $((2 * n)) 1000 999999 | paste -sd' ')" "OK 1000"
done

for n in "${libraries[@]:1}"; do
  sign_in "$n"
  ask "$n" "OFFER c 0 1" OK
done

ask 0 "STATUS c 0" "OK 0 0/$stripes unrecoverable"
ask 0 "GET c 0 $last" "ERR unrecoverable"
ask 0 "KEPT c 0" "ERR unrecoverable"
ask 0 "MISSING c 0" "OK 0-$last"
ask 0 "MISSING c 2" "OK $(seq 4 1000 999999 | paste -sd' ')"

# Now just the last stripe is workable.
ask 0 "CANCEL c 0" OK
ask 0 "CANCEL c 1" OK
ask 0 "DAMAGED c 1 0-$((last - 1))" "OK $last"
ask 0 "LOST c 0 0" OK
for n in "${libraries[@]:1}"; do
  hear "$n" DONE
  ask "$n" "OFFER c 0 1" OK
done

for n in "${libraries[@]:1}"; do
  hear "$n" "SEND $last 1"
  ask "$n" 'PIECE 1\n\0' OK
done

ask 0 "STATUS c 0" "OK 0 1/$stripes unrecoverable"
ask 0 "MISSING c 0" "OK 0-$((last - 1))"

ask 0 "REDIRECT c 0 newcomer" OK
ask 0 "STATUS c 0" "OK newcomer 1/$stripes unrecoverable"
ask 0 "GET c 0 $last" "ERR forbidden"
sign_in newcomer
ask newcomer "GET c 0 $last" "OK 1"
echo passed
