# Repairs From Nearby Fragments

A TCP server that rebuilds a lost fragment of a preserved collection. Member libraries each keep one
fragment, which is plain data or the exclusive-or of other fragments. When one is lost, the others
call in with their upload costs. The server picks the cheapest sufficient helpers, collects and
checks their pieces stripe by stripe, replans if one drops out, and serves the result to the
replacement library.

## Running it

    stet build
    MEMBERS=ann:example-token-of-ann,bo:example-token-of-bo tmp/main --listen 127.0.0.1:9000

`MEMBERS` lists each library's name and token. Make real tokens from 16 random bytes. `--data DIR` is
where it saves (`data` by default), and `--call-in 30s` is how long a helper waits for the others.
Nothing is encrypted, so put it behind a TLS proxy or on a private network.

To watch a whole repair, in which a helper hangs up:

    PROGRAM=tmp/main PORT=9001 test/demo.sh

This is the heart of what that prints. The parity `p` is `a^b`, and `q` is `a^b^c`.

    ann > LOST atlas a fay
    bo  > OFFER atlas a 1
    cy  > OFFER atlas a 2
    di  > OFFER atlas a 4
    ed  > OFFER atlas a 8
    bo  < SEND 0 4
    di  < SEND 0 4
    bo  > PIECE 4
    bo  > 1234
    di hangs up
    cy  < SEND 0 4
    ed  < SEND 0 4
    fay > STATUS atlas a
    fay < OK fay 0/1 collecting 10 b^c^q

## The protocol

A request is one line of words, and its reply is `OK …` or `ERR word`.
[src/rejection.stet](src/rejection.stet) explains the words, apart from `token` (a wrong one), `busy`
(try later) and `down` (the server can't use its disk or memory, and the request may or may not have
been saved). It closes the connection after those three, after `syntax`, and after five idle minutes.

| Request | Who | Reply |
|-|-|-|
| `HELLO token` | everyone, first | `OK library` |
| `REGISTER collection size stripe-size fragment…` | any member, who becomes its curator | `OK stripes` |
| `SUMS collection stripe sha256…` | the curator, for each stripe in order | `OK` |
| `SHOW collection` | any member | `OK curator size stripe-size recorded/stripes fragment…` |
| `LOST collection fragment replacement` | the curator, or that fragment's keeper | `OK` |
| `CANCEL collection fragment` | the curator, or whoever sent `LOST` | `OK` |
| `REPAIRS` | any member | `OK n`, and a line `collection fragment` for each that involves them |
| `STATUS collection fragment` | any member | `OK replacement rebuilt/stripes progress` |
| `OFFER collection fragment cost` | the keeper of a surviving fragment | `OK`, and then see below |
| `GET collection fragment stripe` | the replacement | `OK size`, that many bytes and a newline |
| `KEPT collection fragment` | the replacement, who becomes its keeper | `OK` |

In `REGISTER`, a data fragment is `name@keeper`, and a parity is `name@keeper=part^part…`, whose parts
are earlier fragments. `size` is the bytes in each fragment, so pad short ones with zeros. Stripes are
counted from 0, and the last may be short. `SUMS` has a hex SHA-256 for each fragment's piece of that
stripe, in the order they were registered. In the other requests, `fragment` is the lost one.

**Helping.** After `OFFER`, the library stays connected and silent until the server sends:

- `SEND stripe size`. Within a minute, answer `PIECE size`, the bytes and a newline, or `SKIP` if that
  stripe can't be read. The reply is `OK`, `ERR checksum`, or `ERR late` if it's no longer needed.
- `DONE`. It's no longer needed, and can make other requests.

To leave, hang up. To change a cost, offer again on a new connection.

| Progress | Meaning |
|-|-|
| `calling` | It's waiting for libraries to call in. |
| `collecting cost a^b…` | Those fragments are chosen, and that's the cost of the rest of this stripe. |
| `insufficient` | What's on offer can't determine the fragment. It goes on when enough call in. |
| `unrecoverable` | Nor could all of the surviving fragments. |
| `mismatch` | Good pieces added up to a stripe with the wrong checksum, so the curator's record is at fault. |
| `rebuilt` | Every stripe can be downloaded. Each can be as soon as it's rebuilt. |

**Limits.** A collection has up to 64 fragments, of which 1 to 16 are parities, and up to 1,048,576
stripes of up to 1 MiB. A name is 1 to 64 letters, digits, `-`, `_` or `.`, and a cost is 0 to 10^12.
A library can curate 1,000 collections, and have reported 100 repairs that are still open.

## What's proved

For any parity equations, costs and order of offers, departures and uploads:

- The chosen helpers determine the lost fragment whatever the collection holds, and their
  exclusive-or is that fragment.
- Without any one of them, the rest wouldn't determine it.
- No available set that determines it costs less, counting pieces that have arrived as free.
- A plan is found to be impossible only if the available fragments really don't determine it.
- A helper's leaving keeps the pieces that have arrived. A repair never needs a piece that it already
  holds, or one that isn't on offer.

Turning a registered layout into those equations, and passing each connection's events to the plan
and its needs back, are only tested.

**Checked on every call,** with a proof that the check can't be skipped: a piece is used only if it
matches its checksum, a stripe counts as rebuilt only if it matches, and the bytes that are fetched
for a `GET` match again and are for that repair's replacement. Every save also checks that no recorded
checksum changes.

**Only tested:** parsing and replies, sign-in and the other permissions, timeouts, quotas, the
exclusive-or of the pieces' bytes, clients that act at the same time, and that confirmed writes
survive a crash, a power failure or a full disk.
