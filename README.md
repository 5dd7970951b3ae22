# Repairs From Nearby Fragments

A TCP server that rebuilds a lost fragment of a preserved collection. Member libraries each keep one
fragment, which is plain data or the exclusive-or of other fragments. When one is lost, the others
call in with their upload costs. The server picks the cheapest sufficient helpers, collects and
checks their pieces stripe by stripe, replans if one drops out or a parity proves wrong, and serves
the result to the replacement library.

## Running it

    stet build
    MEMBERS=ann:example-token-of-ann,bo:example-token-of-bo tmp/main --listen 127.0.0.1:9000

`MEMBERS` lists each library's name and token. Make real tokens from 16 random bytes. `--data DIR` is
where it saves (`data` by default), and `--call-in 30s` is how long a helper waits for the others.
Nothing is encrypted, so put it behind a TLS proxy or on a private network.

To watch a whole repair, in which a helper hangs up:

    PROGRAM=tmp/main PORT=9001 test/demo.sh

This is the heart of what that prints. The parity `p` is `a^b`, and `q` is `a^b^c`.

    ann > LOST atlas a fay
    bo  > OFFER atlas a 1
    cy  > OFFER atlas a 2
    di  > OFFER atlas a 4
    ed  > OFFER atlas a 8
    bo  < SEND 0 4
    di  < SEND 0 4
    bo  > PIECE 4
    bo  > 1234
    di hangs up
    cy  < SEND 0 4
    ed  < SEND 0 4
    fay > STATUS atlas a
    fay < OK fay 0/1 collecting 10 b^c^q

## The protocol

A request is one line of words, and its reply is `OK …` or `ERR word`.
[src/rejection.stet](src/rejection.stet) explains the words, apart from `token` (a wrong one), `busy`
(try later) and `down` (the server can't use its disk or memory, and the request may or may not have
been saved). It closes the connection after those three, after `syntax`, and after five idle minutes.

| Request | Who | Reply |
|-|-|-|
| `HELLO token` | everyone, first | `OK library` |
| `REGISTER collection size stripe-size fragment…` | any member, who becomes its curator | `OK stripes` |
| `SUMS collection stripe sha256…` | the curator, for each stripe in order | `OK` |
| `SHOW collection` | any member | `OK curator size stripe-size recorded/stripes fragment…` |
| `LOST collection fragment replacement` | the curator, or that fragment's keeper | `OK` |
| `CANCEL collection fragment` | the curator, or whoever sent `LOST` | `OK` |
| `REPAIRS` | any member | `OK n`, and a line `collection fragment` for each that involves them |
| `STATUS collection fragment` | any member | `OK replacement rebuilt/wanted progress` |
| `MISSING collection fragment` | any member | `OK run…`, the wanted stripes that aren't rebuilt, as in `OK 2 7-9` |
| `OFFER collection fragment cost` | the keeper of a surviving fragment | `OK`, and then see below |
| `GET collection fragment stripe` | the replacement | `OK size`, that many bytes and a newline |
| `KEPT collection fragment` | the replacement, who becomes its keeper | `OK` |

In `REGISTER`, a data fragment is `name@keeper`, and a parity is `name@keeper=part^part…`, whose parts
are earlier fragments. `size` is the bytes in each fragment, so pad short ones with zeros. Stripes are
counted from 0, and the last may be short. `SUMS` has a hex SHA-256 for each fragment's piece of that
stripe, in the order they were registered. In the other requests, `fragment` is the lost one.

**Helping.** After `OFFER`, the library stays connected and silent until the server sends:

- `SEND stripe size`. Within a minute, answer `PIECE size`, the bytes and a newline, or `SKIP` if that
  stripe can't be read. The reply is `OK`, `ERR checksum`, or `ERR late` if it's no longer needed.
- `DONE`. It's no longer needed, and can make other requests.

To leave, hang up. To change a cost, offer again on a new connection. A library that stays
chosen is sent its `SEND` again there, but has only the rest of its minute. When a minute is up, the
server hangs up and replans.

| Progress | Meaning |
|-|-|
| `calling` | It's waiting for libraries to call in. |
| `collecting cost a^b…` | Those fragments are chosen, and that's the cost of the rest of this stripe. |
| `insufficient` | What's on offer can't determine the fragment. It goes on when enough call in. |
| `unrecoverable` | Nor could all of the surviving fragments. That may not be final (NOTES.md). |
| `mismatch` | A set of helpers has failed, since its good pieces added up to the wrong checksum, and no other is left to try. It goes on when an offer makes another set possible. |
| `rebuilt` | Every stripe can be downloaded. Each can be as soon as it's rebuilt. |

**Limits.** A collection has up to 64 fragments, of which 1 to 16 are parities, and up to 1,048,576
stripes of up to 1 MiB. A name is 1 to 64 letters, digits, `-`, `_` or `.`, and a cost is 0 to 10^12.
Once 64 sets of helpers have failed for a stripe, the server only tries those that leave out a
fragment that all the failed sets share. That gets past one wrong piece, but maybe not past two.
A library can curate 1,000 collections, and have reported 100 repairs that are still open.
The server takes one connection for each 4 MiB of its memory limit (`STET_MEMORY`) at most, and each
open repair may hold a piece of every helper's in memory.

## What's proved

The proofs hold for any layout and costs, and any order of offers, departures, losses and uploads.
They're about calls that return, so they don't rule out a panic, and they take the store's tables on
trust.

**The plan** ([src/planner.stet](src/planner.stet), [src/collection.stet](src/collection.stet))

- A repair solves the equations of the layout that was registered, and those say just that each
  parity is the exclusive-or of its named parts.
- The chosen helpers determine the lost fragment whatever the collection holds. Without any one of
  them, the rest wouldn't.
- They aren't a set that has failed for this stripe. Of the available sets that determine it, have no
  redundant helper and haven't failed, none costs less, counting pieces that have arrived as free, and
  none that costs the same needs fewer uploads. After 64 failures, that's within the limit above.
- If the parities were made properly, the chosen helpers' original pieces add up to the lost stripe,
  byte for byte. So a set only fails if it has a wrong piece, or the stripe's own checksum is wrong.

**A repair's progress** ([src/round.stet](src/round.stet), [src/rounds.stet](src/rounds.stet))

- The wait for libraries ends when the last survivor calls in, or when a helper's connection says that
  the time is up, and it doesn't start again until the server does. No offer ends it sooner, and while
  any library is waiting, nothing moves that time.
- From then on, if what's available determines the stripe, some library that has offered is due to
  upload it. The one exception is a `mismatch`, when a set has failed and none is left to try.
  Helpers are told the stripe's true size, and the stripes cover the whole fragment.
- If just one helper's piece is wrong, and the others on offer determine the stripe, there's no
  `mismatch`, however many sets have failed. That's proved of one step at a time, and the whole run
  to a rebuilt stripe is tested.
- `STATUS`, `GET` and `KEPT` say `insufficient`, `unrecoverable` or `mismatch` only when it's true,
  unless the disk has damaged a saved stripe.
- A skip or a departure withdraws that library's offer, and no other offer for that repair.
- A good piece is kept until its stripe is rebuilt, and a set is added up as soon as it's all here.
  No departure, skip, damaged piece, new offer, second loss or mismatch drops a piece or forgets a
  failure, and no piece that's held is asked for again. A cancellation or a restart drops both, and
  the next stripe starts with neither.
- A library is only asked when it's chosen, and its deadline is a minute from then. A new offer keeps
  that deadline if the library stays chosen and the minute isn't up. When a library is dropped at its
  deadline, those who take over are asked in the same change. That a connection is really ended at its
  deadline is only tested.
- A piece is late only if its stripe is finished or its connection has lost its place. A late one
  changes nothing, and nor does the end of a connection whose offer was replaced.

**The saved data,** through every change that the server makes
([src/integrity.stet](src/integrity.stet))

- Each stripe that's counted as rebuilt is saved and matches its checksum.
- A library keeps or replaces one fragment of a collection at most.
- An open repair's count never goes back, and its replacement never changes.
- Recorded checksums and layouts never change, and a fragment only passes to its replacement, once
  it's rebuilt.

The last two are also checked at each save. The first two are proved from an empty server on, and data
that's already on the disk isn't searched for a breach, except that a collection's keepers are checked
as it's read.

**Who may do what** ([src/repairs.stet](src/repairs.stet), [src/privacy.stet](src/privacy.stet))

- `SUMS`, `LOST`, `CANCEL`, `OFFER`, `GET` and `KEPT` succeed only for the libraries in the table
  above. That the caller is the library that signed in is proved for `GET`, and tested for the rest.
- The replacement is never refused a stripe that's counted as rebuilt, unless the disk has damaged it
  or can't be read.
- What any other library gets from `GET`, `STATUS`, `SHOW` or `REPAIRS`, even as a refusal, doesn't
  depend on a rebuilt stripe's bytes. For the other requests that's only tested, and timing isn't
  covered.

**Checked on every call,** with a proof that the check can't be skipped: a piece is used only if it
matches its checksum, a stripe counts as rebuilt only if it matches, the bytes that are fetched for a
`GET` match again, and a new repair's id isn't in use.

**Only tested:** parsing, and the words and bytes of replies; the cost and the names that `STATUS`
shows; sign-in; that a proper `REGISTER`, `SUMS`, `LOST` or `KEPT` is accepted; that `LOST` lets that
fragment's keeper go from other repairs; that each connection reports its events, wakes for its duty and
keeps time; that a stripe is settled in good time when every set fails; quotas; that a closed repair's
stripes are removed; clients that act at the same time; and that confirmed writes survive a crash, a
power failure or a full disk.
[src/layouts.tests](src/layouts.tests) checks which layouts of six fragments are accepted, and runs
the whole server against a plain model on generated ones, with helpers that leave, skip and send
damaged pieces, wrong fragments, second losses and power failures.
[src/deadlines.tests](src/deadlines.tests) does the same for each helper's minute.
