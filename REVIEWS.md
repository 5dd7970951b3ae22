# Reviews

## 2027-01-09, of ae05bca

Two bugs, both when the server's own disk damages a saved row. With a sound disk I found none, and
no wrong bytes were ever served. The layout below is `a@ann b@bo p@cy=a^b`.

### 1. One damaged byte in a saved stripe stops the server, and every restart too

**Input.** Register `c` with 100 stripes of 1 MiB of random bytes, which is enough for the first ones
to reach `store/*.table` in the data folder. `ann` sends `LOST c a fay`, and `bo` and `cy` upload it
all. Find the bytes of `a`'s stripe 3 in a `.table` file, and flip one bit, with the server running
or stopped. Then `fay` sends `GET c a 3`, and the curator sends `CANCEL c a`.

**Right answer.** `ERR mismatch`, since NOTES.md says that `GET` "says `mismatch` if the disk has
damaged it since it was saved". Then `OK`, and the server goes on, so that a new `LOST` can rebuild
the fragment. Canceling is the only way to get that stripe again: `STATUS` still says
`100/100 rebuilt`, and `DAMAGED c a 3` is `ERR exists`.

**What it did.** `GET` was `ERR down`. `CANCEL` was `OK`, and then the whole server ended with exit
code 101 and `Panic … "the task gave up"`. Three restarts each ended the same way within 0.2 s,
with no request sent. So every other collection and repair is out of reach as well. `KEPT` does the
same, even if `fay` had downloaded every stripe before the damage. Without the flipped bit, the same
`CANCEL` is harmless.

### 2. A damaged checksum cuts helpers off without a word, and holds up the later stripes

**Input.** Register `k` with 1,000 stripes of 4 random bytes. Rebuild 100 MiB of another collection,
so that `k`'s checksums reach `store/*.table`. Stop the server, find the 32 bytes of `b`'s checksum
for stripe 500 there, flip one bit, and start it. `ann` sends `LOST k a fay`, and `bo` and `cy` offer
and answer every `SEND` with a good piece.

**Right answer.** A helper hears `ERR down`, as README.md and NOTES.md say for a disk that can't be
used. The stripes whose checksums can be read are rebuilt, since a stuck stripe holds up no other
(rule 9).

**What it did.** At stripe 497, both connections were closed with no reply to `PIECE`, and the log
had a panic for each. `STATUS` was `OK fay 497/1000 insufficient`. Each new offer was asked for 497
again and cut off again, so no later stripe was asked for.

### For the owner to decide

README.md or NOTES.md names each of these, so I don't count them as bugs. I saw each happen.

- **Not every member can be named in `REDIRECT`,** though its ticket says so. `REDIRECT c a bo` is
  `ERR keeper`. If only keepers have room, the repair can't move. This is NOTES.md's open question.
- **A curator that keeps no fragment can read any fragment.** It sent `LOST c b` for a healthy one,
  naming itself, downloaded, and canceled. It also redirected `ann`'s repair to itself, downloaded,
  and redirected it back. Neither `STATUS` nor the log showed that afterwards.
- **`KEPT` needs no download.** `gus` sent it straight after a redirect. `SHOW` then had `a@gus`,
  though `gus` had nothing, and the server's copy was gone.
- **Stalled repairs can use up the memory, even with no helper connected.** With `STET_MEMORY=512M`,
  16 fragments and stripes of 1 MiB, two repairs in which one helper skipped everything were enough.
  An unrelated repair's uploads were then `ERR down`. `REDIRECT` and `CANCEL` still worked.
- **Two cheap helpers that never upload can keep a third from being asked.** Each offered again after
  its minute was up, and the third heard nothing in five minutes.
- **Sixteen bad stripes stop the rest.** With stripes 0 to 15 of 100 skipped, none was rebuilt, and
  `GET` of stripe 50 was `ERR pending`, though it wasn't on its way.
- **Two wrong parities can hide a sound one.** With three parities `a^x^y`, the two cheapest wrong,
  and six copies each of `x` and `y`, the stripe ended at `mismatch`.
- **One wrong checksum in `SUMS` blocks `KEPT` for good.** The repair stayed at `9/10 mismatch`.
- **One member can take every connection.** With `STET_MEMORY=128M`, 32 did it, and others got
  `ERR busy`.
- **A `GET` that had begun is answered after a redirect.** Of 40 that the former replacement had
  sent ahead without reading, it got one.

### What else I tried, on the built server

- 1,000 random layouts, with helpers that race, leave, skip and offer again, reports of damage,
  redirects and 121 kills, against a separate solver. Each stripe's bytes or refusal was right, only
  the current replacement was served, and no accepted piece was asked for twice without a restart.
- Strangers, malformed and overlong lines, odd names, the edges of runs and sizes, a short last
  stripe, and `REDIRECT`'s refusals. A helper that stands by for six minutes keeps its place.
- A second server on the same data (exit code 3), data reached through a link, and a journal that's
  cut short or has a flipped bit (exit code 4).
- 64 fragments with 16 parities took 32 ms a stripe. When every set failed for 16 stripes of 1 MiB,
  it settled in 10 s, and `STATUS` took 58 ms at worst. With 1,800 other helpers standing by, 2,000
  stripes took 2 s. A repair of 300 MiB finished with `STET_MEMORY=64M`.

I didn't try a full disk, a million stripes, an older build's data, or erasure within a day.
