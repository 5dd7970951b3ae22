#!/bin/bash
# Plays README.md's example against the built server, and prints the conversation.
# PROGRAM is the server, and PORT is a free port.
set -e
data=$(mktemp -d)
trap 'kill "$server"; wait "$server"; rm -r "$data"' EXIT

token() { echo "example-token-of-$1"; }
members=$(for name in ann bo cy di ed fay; do echo "$name:$(token "$name")"; done | paste -sd,)
MEMBERS=$members "$PROGRAM" --listen "127.0.0.1:$PORT" --data "$data" > /dev/null &
server=$!
for _ in $(seq 100); do
  (: <> "/dev/tcp/127.0.0.1/$PORT") 2> /dev/null && break
  sleep 0.1
done

declare -A socket

# say LIBRARY LINE...
say() {
  for line in "${@:2}"; do
    printf '%-3s > %s\n' "$1" "$line"
    printf '%s\n' "$line" >&"${socket[$1]}"
  done
}

# hear LIBRARY LINE...: exits with an error unless those lines come next.
hear() {
  for expected in "${@:2}"; do
    IFS= read -r -t 20 line <&"${socket[$1]}"
    printf '%-3s < %s\n' "$1" "$line"
    [ "$line" = "$expected" ] || { echo "expected: $expected"; exit 1; }
  done
}

checksums() { for piece in "$@"; do printf %s "$piece" | sha256sum | cut -c1-64; done | paste -sd' '; }

for name in ann bo cy di ed fay; do
  exec {descriptor}<> "/dev/tcp/127.0.0.1/$PORT"
  socket[$name]=$descriptor
  say "$name" "HELLO $(token "$name")"; hear "$name" "OK $name"
done

# The contents are chosen so that the parities can be printed too.
say ann 'REGISTER atlas 4 4 a@ann b@bo c@cy p@di=a^b q@ed=a^b^c'; hear ann 'OK 1'
say ann "SUMS atlas 0 $(checksums maps 1234 0000 '\SCG' lcsw)"; hear ann OK
say ann 'LOST atlas a fay'; hear ann OK

say bo 'OFFER atlas a 1'; hear bo OK
say cy 'OFFER atlas a 2'; hear cy OK
say di 'OFFER atlas a 4'; hear di OK
say ed 'OFFER atlas a 8'; hear ed OK
hear bo 'SEND 0 4'
hear di 'SEND 0 4'
say bo 'PIECE 4' 1234; hear bo OK

echo 'di hangs up'
descriptor=${socket[di]}
exec {descriptor}>&-
hear cy 'SEND 0 4'
hear ed 'SEND 0 4'
say fay 'STATUS atlas a'; hear fay 'OK fay 0/1 collecting 10 b^c^q'
say cy 'PIECE 4' 0000; hear cy OK
say ed 'PIECE 4' lcsw; hear ed OK DONE

say fay 'GET atlas a 0'; hear fay 'OK 4' maps
say fay 'KEPT atlas a'; hear fay OK
