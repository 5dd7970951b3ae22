# Reviews

## 2027-01-09, of ae05bca

Two bugs, both when the server's own disk damages a saved row. With a sound disk I found none, and
no wrong bytes were ever served. The layout below is `a@ann b@bo p@cy=a^b`.

### 1. One damaged byte in a saved stripe stops the server, and every restart too

**Input.** Register `c` with 100 stripes of 1 MiB of random bytes, which is enough for the first ones
to reach `store/*.table` in the data folder. `ann` sends `LOST c a fay`, and `bo` and `cy` upload it
all. Find the bytes of `a`'s stripe 3 in a `.table` file, and flip one bit, with the server running
or stopped. Then `fay` sends `GET c a 3`, and the curator sends `CANCEL c a`.

**Right answer.** `ERR mismatch`, since NOTES.md says that `GET` "says `mismatch` if the disk has
damaged it since it was saved". Then `OK`, and the server goes on, so that a new `LOST` can rebuild
the fragment. Canceling is the only way to get that stripe again: `STATUS` still says
`100/100 rebuilt`, and `DAMAGED c a 3` is `ERR exists`.

**What it did.** `GET` was `ERR down`. `CANCEL` was `OK`, and then the whole server ended with exit
code 101 and `Panic … "the task gave up"`. Three restarts each ended the same way within 0.2 s,
with no request sent. So every other collection and repair is out of reach as well. `KEPT` does the
same, even if `fay` had downloaded every stripe before the damage. Without the flipped bit, the same
`CANCEL` is harmless.

### 2. A damaged checksum cuts helpers off without a word, and holds up the later stripes

**Input.** Register `k` with 1,000 stripes of 4 random bytes. Rebuild 100 MiB of another collection,
so that `k`'s checksums reach `store/*.table`. Stop the server, find the 32 bytes of `b`'s checksum
for stripe 500 there, flip one bit, and start it. `ann` sends `LOST k a fay`, and `bo` and `cy` offer
and answer every `SEND` with a good piece.

**Right answer.** A helper hears `ERR down`, as README.md and NOTES.md say for a disk that can't be
used. The stripes whose checksums can be read are rebuilt, since a stuck stripe holds up no other
(rule 9).

**What it did.** At stripe 497, both connections were closed with no reply to `PIECE`, and the log
had a panic for each. `STATUS` was `OK fay 497/1000 insufficient`. Each new offer was asked for 497
again and cut off again, so no later stripe was asked for.

### For the owner to decide

README.md or NOTES.md names each of these, so I don't count them as bugs. I saw each happen.

- **Not every member can be named in `REDIRECT`,** though its ticket says so. `REDIRECT c a bo` is
  `ERR keeper`. If only keepers have room, the repair can't move. This is NOTES.md's open question.
- **A curator that keeps no fragment can read any fragment.** It sent `LOST c b` for a healthy one,
  naming itself, downloaded, and canceled. It also redirected `ann`'s repair to itself, downloaded,
  and redirected it back. Neither `STATUS` nor the log showed that afterwards.
- **`KEPT` needs no download.** `gus` sent it straight after a redirect. `SHOW` then had `a@gus`,
  though `gus` had nothing, and the server's copy was gone.
- **Stalled repairs can use up the memory, even with no helper connected.** With `STET_MEMORY=512M`,
  16 fragments and stripes of 1 MiB, two repairs in which one helper skipped everything were enough.
  An unrelated repair's uploads were then `ERR down`. `REDIRECT` and `CANCEL` still worked.
- **Two cheap helpers that never upload can keep a third from being asked.** Each offered again after
  its minute was up, and the third heard nothing in five minutes.
- **Sixteen bad stripes stop the rest.** With stripes 0 to 15 of 100 skipped, none was rebuilt, and
  `GET` of stripe 50 was `ERR pending`, though it wasn't on its way.
- **Two wrong parities can hide a sound one.** With three parities `a^x^y`, the two cheapest wrong,
  and six copies each of `x` and `y`, the stripe ended at `mismatch`.
- **One wrong checksum in `SUMS` blocks `KEPT` for good.** The repair stayed at `9/10 mismatch`.
- **One member can take every connection.** With `STET_MEMORY=128M`, 32 did it, and others got
  `ERR busy`.
- **A `GET` that had begun is answered after a redirect.** Of 40 that the former replacement had
  sent ahead without reading, it got one.

### What else I tried, on the built server

- 1,000 random layouts, with helpers that race, leave, skip and offer again, reports of damage,
  redirects and 121 kills, against a separate solver. Each stripe's bytes or refusal was right, only
  the current replacement was served, and no accepted piece was asked for twice without a restart.
- Strangers, malformed and overlong lines, odd names, the edges of runs and sizes, a short last
  stripe, and `REDIRECT`'s refusals. A helper that stands by for six minutes keeps its place.
- A second server on the same data (exit code 3), data reached through a link, and a journal that's
  cut short or has a flipped bit (exit code 4).
- 64 fragments with 16 parities took 32 ms a stripe. When every set failed for 16 stripes of 1 MiB,
  it settled in 10 s, and `STATUS` took 58 ms at worst. With 1,800 other helpers standing by, 2,000
  stripes took 2 s. A repair of 300 MiB finished with `STET_MEMORY=64M`.

I didn't try a full disk, a million stripes, an older build's data, or erasure within a day.

## 2027-01-09, of c682a10

A second look at the same code, where the review above didn't go. Two more bugs, of which the second
is minor. No wrong bytes were served, and no rebuilt stripe was lost.

### 1. A repair that has filled the memory never finishes, even when every helper is back

**Input.** Start the server with `STET_MEMORY=256M`. Register `c` with 19 data fragments, one parity
of them all, and 30 stripes of 1 MiB. Report the first fragment lost. All 19 survivors offer at 1.
Two of them answer `SKIP` for stripes 0 to 11, and every other answer is a good piece. Then all 19
hang up, offer again, and answer every `SEND` with a good piece. No other repair has a helper.

**Right answer.** At first `18/30 insufficient`, since just 12 stripes are stuck, and those hold up
no other until there are 16 (rule 9). After the new offers, `30/30 rebuilt`: README.md says that an
`insufficient` repair "goes on when enough call in", and so does rule 4. With `STET_MEMORY=2G`, those
are the answers. The repair does fit in 256 MB, since a stripe needs just 19 MiB.

**What it did.** 17 helpers got `ERR down`, and `STATUS` was `OK fay 0/30 insufficient`. After all 19
had offered again, two good pieces were `ERR down`, and `STATUS` was the same. Five rounds of offers
each ended that way, in both of two runs. The ways out are `CANCEL`, which throws away any rebuilt
stripes, and a restart of the server, after which the same offers finished the repair.

NOTES.md warns that "a few stalled repairs can get every upload refused", and the review above saw
that. But one repair is enough, and it stays stuck after the cause of the stall is gone. The same
happened with 16 fragments, and with four helpers skipping. It did recover when just one had skipped,
and in one run with 64 fragments and 1 GB.

### 2. Setting the clock back keeps a closed repair's stripes on the disk for days

**Input.** I saw this in a scene, which runs the real `main` on a simulated clock. With the helpers
in src/scene.tests: `wait(9h)`, `move_clock(-48h)`, `begin_repair()`, `upload_everything()`, and the
curator's `CANCEL maps a`. Then check `count_files_containing("old ")` every four hours.

**Right answer.** It's 0 within 24 hours. NOTES.md says that after `KEPT` or `CANCEL`, the server's
copy is "erased from the disk within a day".

**What it did.** The bytes were there for 56 hours. It was 32 hours with the clock set back a day,
and 164 with a year, as when a wrong date is corrected. With no change, or one hour, it was 8. A
restart erased them.

### For the owner to decide

- **If a curator that keeps a fragment leaves, nobody can repair that fragment.** `ann` registered
  `a@ann p@bo=a q@cy=a`, and was then taken out of `MEMBERS`. `LOST c a gus` was `ERR forbidden` for
  both survivors and for `gus`. So were `REDIRECT` and `CANCEL` of a repair that `ann` had opened for
  a replacement that had also left. That's by the rules, but a library that's gone for good is a
  likely way to lose a fragment. Somebody would have to be given a token in `ann`'s name.
- **A parity that was made wrongly can't be replaced by a sound one.** Its recorded checksums are
  those of the wrong bytes, so its repair ends at `mismatch`. The collection has to be registered
  again under a new name, as NOTES.md says.
- **Scattered damage makes a repair write far more than it rebuilds.** With seven helpers each
  damaged in 1,000 separate stripes, rebuilding 33,000 stripes of 4 bytes wrote 2.4 GB in 48 s. With
  no damage, 40,000 wrote 14 MB in 38 s.

### What else I tried

On the built server:

- Data from three older builds (9112cc2, a416bd4 and 48152a9), stopped or killed with repairs that
  were new, half done, rebuilt and canceled. The open ones could be redirected, finished and kept.
  Going back to the first two builds is refused, with exit code 4.
- A whole repair of 1,048,576 stripes of 1 KiB took under six minutes, and every download was right.
  Its stripes were removed within a minute of `KEPT`, while other writes took milliseconds.
- One repair of 8 GB in 256 MB of memory, and 100 repairs at once in 512 MB. 126 helpers at once,
  each taking 8 s over a piece. 7,000 `GET`s of 1 MiB that were sent ahead, in 64 MB.
- `SIGTERM` while 63 helpers were uploading, and writes that failed for a while in mid-repair.
- Odd values of `--call-in`, a `SEND` that's answered after 55 s by a helper that had waited over
  five minutes, and a server that's paused past a helper's minute.

In scenes: a disk that fills in mid-repair, a restart while it's full, and erasure with restarts or
kills every few hours. I didn't try a real full disk or a backup, or repeat the first review's two
bugs.
