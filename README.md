# Repairs From Nearby Fragments

Libraries that preserve a collection together can each keep one part of it, called a *fragment*. Some
fragments are plain data. Others are *parities*, each of which is the exclusive-or of certain other
fragments. So when one library's fragment is lost, it can often be worked out from the rest. This
program is a TCP server that does that, with the cheapest uploads that are enough.

The library that registers a collection is its *curator*, and the one that holds a fragment is that
fragment's *keeper*. All of a collection's fragments are the same size, and are cut at the same places
into *stripes*. One fragment's share of a stripe is a *piece*. The curator records a checksum for every
piece in advance.

A *repair* begins when a fragment is reported lost or damaged. The other keepers call in as *helpers*,
and each says what an upload would cost it. The server chooses among them, collects their pieces one
stripe at a time, and checks each piece and each rebuilt stripe. If a helper drops out, the server
makes a new plan that reuses what has arrived. The library that's named as the *replacement* then
downloads the fragment, and becomes its keeper.

## An example

Five libraries keep a collection of one stripe, which is four bytes long. `ann` loses fragment `a`, and
`fay` replaces it, though one helper hangs up on the way.

Run `stet build`, which writes the server to tmp/main. Then run the rest in bash, version 4.1 or later,
from the same folder. It prints the replies that are shown here after the arrows. The server's log
goes to standard error, and begins with warnings about the empty folder and backups.

```bash
# Start the server with six members, and wait until it listens.
libraries='ann bo cy di ed fay'
members=$(for name in $libraries; do echo "$name:example-token-of-$name"; done | paste -sd, -)
data=$(mktemp -d)
MEMBERS=$members tmp/main --listen 127.0.0.1:9000 --data "$data" > /dev/null &
server=$!
until (: <> /dev/tcp/127.0.0.1/9000) 2> /dev/null; do sleep 0.1; done

# "hear" prints the next line that a library is sent. "say" sends some lines, and hears the reply.
declare -A socket
hear() { read -r line <&"${socket[$1]}"; echo "$line"; }
say() { printf '%s\n' "${@:2}" >&"${socket[$1]}"; hear "$1"; }

# Each library connects and signs in.
for name in $libraries; do
  exec {connection}<> /dev/tcp/127.0.0.1/9000
  socket[$name]=$connection
  say $name "HELLO example-token-of-$name"  # -> OK ann, OK bo, OK cy, OK di, OK ed, OK fay
done

# These are the fragments. The parity p is a^b, and q is a^b^c. A checksum is a piece's SHA-256.
a=maps b=1234 c=0000 p='\SCG' q=lcsw
checksum() { printf %s "$1" | sha256sum | cut -c1-64; }
checksums=$(for piece in $a $b $c $p $q; do checksum "$piece"; done | paste -sd' ' -)

# ann registers the collection, records the checksums of stripe 0, and later reports its loss.
say ann 'REGISTER atlas 4 4 a@ann b@bo c@cy p@di=a^b q@ed=a^b^c'  # -> OK 1
say ann "SUMS atlas 0 $checksums"                                 # -> OK
say ann 'LOST atlas a fay'                                        # -> OK

# The others call in with their costs. The cheapest way to get a is b^p, so bo and di are asked.
say bo 'OFFER atlas a 1'  # -> OK
say cy 'OFFER atlas a 2'  # -> OK
say di 'OFFER atlas a 4'  # -> OK
say ed 'OFFER atlas a 8'  # -> OK
hear bo                   # -> SEND 0 4
hear di                   # -> SEND 0 4
say bo 'PIECE 4' $b       # -> OK

# di hangs up. The new plan is b^c^q, and b has already arrived.
connection=${socket[di]}
exec {connection}>&-
hear cy                   # -> SEND 0 4
hear ed                   # -> SEND 0 4
say fay 'STATUS atlas a'  # -> OK fay 0/1 collecting 10 b^c^q
say cy 'PIECE 4' $c       # -> OK
say ed 'PIECE 4' $q       # -> OK
hear ed                   # -> DONE

# fay downloads the stripe, and is a's keeper from now on.
say fay 'GET atlas a 0'   # -> OK 4
hear fay                  # -> maps
say fay 'KEPT atlas a'    # -> OK

kill $server; wait $server; rm -r "$data"
```

## Running it

The variable `MEMBERS` lists each library's name and token, as in the example. Make real tokens from 16
random bytes. `--listen` is the address to listen at, and `--data` is the folder to save in, which is
`data` by default. `--call-in` is how long a helper waits for the others, which is `30s` by default.
Nothing is encrypted, so put the server behind a TLS proxy or on a private network.

The exit code is 2 for a bad setting, 3 if another server is using the folder, and 4 if the saved data
is corrupt.

## The protocol

A request is one line of words, and its reply is `OK …` or `ERR word`.
[src/rejection.stet](src/rejection.stet) explains the words, apart from `token` (a wrong one), `busy`
(try later) and `down` (the server can't use its disk or memory, and the request may or may not have
been saved). The server closes the connection after those three, after `syntax`, and after five idle
minutes.

| Request | Who | Reply |
|-|-|-|
| `HELLO token` | everyone, first | `OK library` |
| `REGISTER collection size stripe-size fragment…` | any member, who becomes its curator | `OK stripes` |
| `SUMS collection stripe sha256…` | the curator, for each stripe in order | `OK` |
| `SHOW collection` | any member | `OK curator size stripe-size recorded/stripes fragment…` |
| `LOST collection fragment replacement` | the curator, or that fragment's keeper | `OK` |
| `DAMAGED collection fragment run…` | the same, and the keeper is the replacement | `OK wanted` |
| `REDIRECT collection fragment replacement` | the curator, or whoever sent `LOST` | `OK` |
| `CANCEL collection fragment` | the curator, or whoever sent `LOST` or `DAMAGED` | `OK` |
| `REPAIRS` | any member | `OK n`, and a line `collection fragment` for each that involves them |
| `STATUS collection fragment` | any member | `OK replacement rebuilt/wanted progress` |
| `MISSING collection fragment` | any member | `OK run…`, the wanted stripes that aren't rebuilt, as in `OK 2 7-9` |
| `OFFER collection fragment cost` | the keeper of another fragment that isn't lost | `OK`, and then see below |
| `GET collection fragment stripe` | the replacement | `OK size`, that many bytes and a newline |
| `KEPT collection fragment` | the replacement, who becomes its keeper | `OK` |

In `REGISTER`, a data fragment is `name@keeper`, and a parity is `name@keeper=part^part…`, whose parts
are earlier fragments. `size` is the bytes in each fragment, so pad short ones with zeros. Stripes are
counted from 0, and the last may be short. `SUMS` has a hex SHA-256 for each fragment's piece of that
stripe, in the order they were registered. In the other requests, `fragment` is the one to repair.

A repair *wants* every stripe after `LOST`, and just those in the runs after `DAMAGED`. A run is `7` or
`3-5`, ends included, and runs may overlap, in any order. A damaged fragment's keeper can still help
with the collection's other repairs, but isn't asked for its damaged stripes until `KEPT` or `CANCEL`.
`KEPT` needs every wanted stripe to be rebuilt, but nothing checks that they were downloaded.

**Redirecting.** `REDIRECT` names a new replacement for a lost fragment, at any time before `KEPT` or
`CANCEL`. That library gets every stripe, including those that are already rebuilt, and the former one
is treated as if it had never been named. Helpers notice nothing. As with `LOST`, a library that keeps
or is replacing another of the collection's fragments is `ERR keeper`. A repair that `DAMAGED` opened
can't be redirected, and is `ERR forbidden`.

**Libraries that have left.** When none of the libraries that may send `LOST`, `REDIRECT` or `CANCEL`
for a fragment is still in `MEMBERS`, any member that keeps another fragment of that collection may
send it, even if its own is reported lost. Every other check stays, and the collection keeps its
curator's name.

**Helping.** After `OFFER`, the library stays connected and silent until the server sends:

- `SEND stripe size`. Within a minute, answer `PIECE size`, the bytes and a newline, or `SKIP` if that
  stripe can't be read. The reply is `OK`, `ERR checksum`, or `ERR late` if it's no longer needed.
- `DONE`. It's no longer needed, and can make other requests.

A library has one `SEND` at a time, and its minute starts when that's first sent. When the minute is up,
the server hangs up and replans. The library may then offer again, and has a new minute. One that skips
a stripe, or sends a bad piece of it, is passed over for just that stripe.

To leave, hang up. To change a cost, offer again on a new connection. A library that's chosen both just
before and just after that offer is sent its `SEND` again there, but has only the rest of its minute.

**Going on.** A wanted stripe that isn't rebuilt is *missing*, and it's *workable* if helpers can be
chosen for it. The server stays with a stripe until it's rebuilt or no longer workable, and then takes
the lowest workable one. One that it leaves unfinished is *set aside* with any pieces, failures and
skips, and a piece that was asked for is still accepted. A stripe that was never workable doesn't count
as set aside. A new offer clears that library's skips in every stripe.

The stripe that the server is working on is *in hand*. The progress in `STATUS` is one of these:

| Progress | Meaning |
|-|-|
| `calling` | It's waiting for libraries to call in. |
| `collecting cost a^b…` | Those fragments are chosen for the stripe in hand, and that's the cost of the rest of it. |
| `insufficient` | What's on offer can't determine the stripe. It goes on when enough call in. |
| `unrecoverable` | Nor could all of the surviving fragments that aren't damaged in it. That may not be final (NOTES.md). |
| `mismatch` | A set of helpers has failed, since its good pieces added up to the wrong checksum, and no other is left to try. It goes on when an offer makes another set possible. |
| `unreadable` | The server's disk has corrupted the stripe's checksums. It finds that when a piece arrives, which is `ERR late`. It then drops the stripe's pieces, and passes over it until a restart. |
| `rebuilt` | Every wanted stripe can be downloaded. Each can be as soon as it's rebuilt. |

With no stripe in hand, `STATUS` and `KEPT` give the lowest missing stripe's word. `GET` of a missing
stripe is `ERR pending` if it's workable, and otherwise gives its own word. An unwanted one is
`ERR range`. `GET` of a rebuilt stripe is `ERR mismatch` if the server's disk has corrupted it or its
checksum.

## Limits

- A collection has up to 64 fragments, of which 1 to 16 are parities, and up to 1,048,576 stripes of up
  to 1 MiB. A name is 1 to 64 letters, digits, `-`, `_` or `.`, and a cost is 0 to 10^12. `DAMAGED` takes
  up to 1,000 runs.
- A library can curate 1,000 collections, and have reported 100 repairs that are still open.
- The server takes one connection for each 4 MiB of its memory limit (`STET_MEMORY`) at most.
- Once 64 sets of helpers have failed for a stripe, the server only tries those that leave out a
  fragment that all the failed sets share. That gets past one wrong piece, but maybe not past two.
- While 16 stripes of a repair are set aside, the server begins no new one, except the lowest missing.
  If that one is unreadable, it begins none.
- A library that keeps timing out isn't passed over, since members are trusted. So two cheap ones that
  take turns can keep a third from being asked.
- Setting the machine's clock back can delay the erasure of a closed repair's stripes by days. A restart
  erases them.

## Memory

A repair's stripe in hand may hold a piece from every surviving fragment, so it needs up to
(fragments − 1) × stripe size, which is 63 MiB at most. Add that up over the repairs that have helpers
at the same time, and set `STET_MEMORY` to four times the sum, plus 64 MB. That leaves room for the
store and the connections. One repair of 20 fragments and stripes of 1 MiB comes to 140 MB. If the
stripes in hand don't fit, a piece is `ERR down`, or `ERR busy` if there's no room even to read it.

Stripes that are set aside use what's left. When memory is short, the server gives up their pieces, and
asks for them again when they're needed. So more memory only saves uploads.

## A damaged disk

The server's store checks what it reads, in blocks of about 4 KB. So one bad bit loses one large stripe,
or several small ones, or the checksums of several: about 16, with three fragments. The log names the
`.table` file that's corrupt, and the server goes on.

| What's corrupt | What happens | What libraries can do |
|-|-|-|
| A rebuilt stripe | Its `GET` is `ERR mismatch`. It still counts as rebuilt, and `KEPT` and `CANCEL` work. | `CANCEL`, and report the fragment again. |
| A rebuilt stripe's checksums | The same, and in a later repair that stripe is `unreadable`. | Download the rest. |
| A missing stripe's checksums | It's `unreadable`, and stays in `MISSING`. The others are rebuilt, but `KEPT` is refused. | Download the rest. The curator can register the collection under a new name, and repair that. |

Any other request that needs the corrupt data, such as a repeated `SUMS`, is `ERR down`. There are three
limits, which last until the file is replaced:

- **Some bytes aren't erased.** A closed repair with a corrupt stripe keeps that one and its later ones.
  The store can't rewrite a corrupt file either, so other closed repairs' stripes may stay on the disk,
  and the data folder keeps growing.
- **In the end the server may stop saving.** Requests that write are then `ERR down`, and the log says
  why. It still serves what it can read.
- **It may not start again.** The store reads a few blocks as it opens, such as those with a file's
  first and last checksums. If one of them is corrupt, the server exits with code 4, and logs the
  file's name.

So when the log names a file, the operator should act soon. Stop the server, copy the file of that name
from a backup to `DIR/store`, and start it. `stet deploy backup` writes a tool that makes backups.
Unreadable stripes are then tried again, and closed repairs are removed. With no backup, leave the
server running until the replacements have downloaded what they can. Then start it on an empty folder,
have the curators register their collections again, and destroy the old folder.

## What's proved

The proofs cover any layout and costs, and any order of offers, departures, reports and uploads. They
don't rule out a panic. They assume that the store gives back what was saved, and data from an older
build is mostly taken on trust. `stet prove --list-claims` gives the exact claims.

- **The plan is enough, and is the cheapest.** The chosen helpers determine the lost fragment under the
  registered layout, and none is redundant. No other such set that's available and hasn't failed costs
  less, until 64 have failed. If the parities were made properly, the chosen helpers' original pieces
  add up to the lost stripe.
- **A repair doesn't give up.** Once the wait for libraries is over, some helper is due to upload
  whenever a missing stripe is workable and the limit of 16 allows it. If just one helper's piece is
  wrong, the stripe's own checksum is right, and the others on offer determine it, there's always
  another set to try.
- **Nobody is asked for the wrong piece.** No helper is asked for a piece that the server holds, or for
  a stripe that's unwanted, rebuilt or reported damaged in its fragment. A good piece is kept until its
  stripe is rebuilt or found unreadable, the repair is canceled or the server restarts. Only a stripe
  that's set aside can give up its pieces sooner.
- **Offering again gains no time.** It doesn't put off the end of the wait while any library is waiting,
  or the deadline of a helper that stays chosen and still has some of its minute.
- **A repair's progress is told truly.** `insufficient`, `unrecoverable` and `mismatch` are said only
  when they're true. `STATUS` counts the right stripes, `MISSING` lists just the missing ones, and `KEPT`
  succeeds only if there are none.
- **What's saved stays right.** Layouts and recorded checksums never change. A stripe that's counted as
  rebuilt is saved, matches its checksum, and stays counted while its repair is open. A library keeps or
  replaces one fragment of a collection at most, and a fragment only passes to its replacement.
- **A redirect changes only the replacement,** and nothing else changes an open repair's replacement.
- **Only the right library can act.** `SUMS`, `LOST`, `DAMAGED`, `REDIRECT`, `CANCEL`, `OFFER`, `GET` and
  `KEPT` succeed only for the libraries that the protocol names. The replacement is never refused a
  rebuilt stripe.
- **A rebuilt stripe is private.** What any other library gets from `GET`, `STATUS`, `MISSING`, `SHOW` or
  `REPAIRS` doesn't depend on its bytes, though timing isn't covered. This keeps nothing from a curator
  that has no fragment, since it can name itself as the replacement.

Some rules are checked on every call, and the proof is that the check can't be skipped. A piece is used,
a stripe counts as rebuilt, and its bytes are served, only if they match their checksum. A new repair's
id is checked in the same way, to see that it isn't in use.

## What's only tested

- **The protocol:** parsing, signing in, who counts as a member, and that each request but `GET` is made
  in the name of the library that signed in. So are quotas, that a proper `REGISTER`, `SUMS`, `LOST`,
  `DAMAGED` or `KEPT` is accepted, and that `LOST` lets that fragment's keeper go from other repairs.
- **The replies:** their words and bytes, the cost and the names in `STATUS`, the list in `REPAIRS`, when
  `GET` and `KEPT` say `pending` or `range`, and that the other requests keep a stripe private.
- **Time:** that each connection reports its events and wakes when it's needed, and that the wait and each
  minute end on time. So is that a stripe with one wrong piece is rebuilt in the end, and that one whose
  every set fails is settled in good time.
- **Closing:** that a repair stays open until its own `KEPT` or `CANCEL`, and that its stripes are then
  removed.
- **Faults:** clients that act at the same time, a repair that an older build saved, and that confirmed
  writes survive a crash, a power failure or a full disk.
- **Memory and a damaged disk:** that pieces are given up just when memory is short, and all that the
  server does about a corrupt row, including which stripes it finds unreadable. No test goes on until a
  corrupt store stops saving.

The tests in [src/scenes](src/scenes) run the whole server on a simulated machine, and some compare it
with a plain model on generated layouts. The scripts in [test](test) run the built server on the example,
on the widest collection and with too little memory. `stet test --thorough --scripts` runs them all.
[slow/longest.sh](slow/longest.sh) times the replies on a million stripes, and is run by hand.
