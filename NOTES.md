# Notes

## Rules that must always hold
1. The libraries that are asked to upload are always enough to determine the stripe in hand.
2. No chosen helper is redundant, and no other sufficient choice that hasn't failed would cost less.
3. Nobody is ever served a stripe that doesn't match its recorded checksum.
4. If the available fragments can't determine a stripe, the server says so and never guesses. If
   they can, it doesn't give up while a set is left to try. So if just one fragment's piece of a
   stripe was made wrongly, and the others on offer determine the lost one, that stripe is rebuilt
   with nobody stepping in, within the limit of rule 9. A stripe whose checksums can't be read is
   passed over, since nothing could check it.
5. Nobody is asked for a stripe that isn't wanted, or that's reported damaged in their fragment. Nor
   are they asked again for a piece that has arrived, even after a mismatch or a departure, short of
   a restart or a canceled repair. When memory is short, and only then, the server may also give up
   the pieces of stripes that are set aside, and ask for them again. Their failures and skips stay.
6. A recorded checksum never changes. In whatever order stripes are rebuilt, each that's counted
   matches its own checksum, is saved, survives a crash, and stays counted until its repair is closed.
7. Only a repair's current replacement can download a rebuilt fragment, whoever has left.
8. A library keeps one fragment of a collection at most, so a replacement can't keep or be replacing
   another, whoever has left. It may be the library that lost this one.
9. A stuck stripe never holds up one that can be rebuilt, until 16 stripes are set aside. Then the
   server begins no new one, except the lowest missing. An unreadable stripe isn't one of the 16.
10. A redirect loses no rebuilt stripe, and costs no helper another upload.
11. Once it's answered `OK`, a redirect survives a crash, and nothing but another redirect changes
    that repair's replacement.
12. A damaged stripe or checksum on the server's disk never stops the server, leaves a request
    unanswered, or gets wrong bytes served. The one exception is damage to a block that the store
    reads as it opens. The next start then exits with code 4 and names the file, which the operator
    copies from a backup.
13. Stripes that are set aside never keep out the pieces of a stripe in hand, in any repair. So they
    never keep a repair from finishing once its helpers are back, if its stripe in hand fits.

## Other rules
- A loss is declared by the collection's curator or the fragment's keeper, who names the replacement.
  Nobody checks it, so a curator that keeps no fragment can name itself and read each in turn. With
  `REDIRECT` it can do so in a repair that the keeper opened, and no record of that is kept.
- When no library that may send `LOST`, `REDIRECT` or `CANCEL` for a fragment is still a member, the
  keeper of any other fragment may, even if its own is reported lost. The fragment's own keeper gains
  nothing, and nobody gains `DAMAGED` or `SUMS`. One that sends `LOST` is that repair's reporter like
  any other, even if the curator comes back.
- `REDIRECT` is judged for syntax and names, and then `stranger`, `missing`, `forbidden` and `keeper`,
  in that order, even if it names the current replacement.
- A redirect doesn't change who reported the loss, so that library can still cancel or redirect the
  repair, and it counts against their quota.
- Neither the former replacement nor the new one is told of a redirect. The former is free to replace
  another fragment at once. A `GET` that the server had already begun for it is still answered.
- `REDIRECT` is accepted when the server's disk is nearly full, as `KEPT` and `CANCEL` are.
- `DAMAGED` is judged for its syntax first, then for its range, and then as `LOST` is, with the keeper
  as the replacement. The 1,000 runs are counted as they're written, before any are merged.
- To add to a report of damage, or to turn it into a loss, cancel its repair and report it again.
- A damaged fragment is still a survivor in the collection's other repairs. Its keeper isn't asked for
  a stripe that's reported damaged until `KEPT` or `CANCEL`, even once that stripe is rebuilt. A
  request that was sent before the report can still be answered.
- Uploads begin once every surviving library has called in, or 30 seconds after the first did. The
  wait starts again only if all of them hang up. A library that calls in later is still considered.
- A cost is a whole number for uploading one stripe, in a unit that the members agree on. A piece
  that has arrived costs nothing more. One that's on its way counts in full, so a cheaper offer can
  set off more uploads of that stripe.
- `unrecoverable` speaks of the surviving fragments alone, less those that are damaged in that stripe,
  and isn't final. The stripe can still be rebuilt if the server holds a lost or damaged fragment's
  piece of it, or once another repair ends. During the wait for libraries, damage is left out of it.
- Members are trusted not to get in each other's way. One can take every connection, slow the server
  with wide `REGISTER`s, or fill the disk with checksums, which are never removed.
- An unfinished stripe's pieces never expire while there's memory for them. It's short once the
  server's data comes within 6 MiB of 70% of `STET_MEMORY`, or the store has none for a change. The
  stripe that's set aside with the most bytes then loses all of its pieces, and so on until there's
  room. That may include a piece whose library has since left or lost its fragment.
- A parity whose parts cancel out is refused, since it would be all zeros.
- A collection can't be changed or removed. To correct one, register it under a new name.
- Repeating `SUMS` with the same checksums is harmless.
- Of equally cheap plans, the one with the fewest uploads is chosen.
- Each new offer replans at once. A piece that was asked for under an older plan is still used, if it
  comes before its stripe is rebuilt, and its library hasn't offered again or lost its fragment. That
  holds for a stripe that's been set aside too.
- A library has one request at a time. If it has yet to answer for one stripe, it's asked for the next
  when it does, and that minute starts then.
- A helper's minute starts as it's first sent `SEND` for a stripe. While it stays chosen for that
  stripe, offering again doesn't restart the minute. When that's up, it's dropped and the server
  replans. It may offer again afterwards, and then has a new minute.
- A library that keeps timing out isn't passed over, since members are trusted. So two that take
  turns, and are cheaper than the rest, can keep a third from ever being asked.
- A library stays chosen through a new offer if it's chosen both just before and just after. One that
  hangs up first has left, and others are asked in its place.
- A library that skips a stripe, or sends a damaged piece, is passed over for that stripe only, or
  until it offers again, which clears its skips in every stripe.
- The server stays with a stripe until it's rebuilt or no longer workable, and then takes the lowest
  workable one. One that it leaves unfinished is set aside, even if nothing has arrived for it. One
  that was never workable isn't, so any number of those can be passed over.
- A set of helpers has failed for a stripe when its good pieces add up to the wrong checksum. Those
  pieces are kept and count as free, and the cheapest set that hasn't failed is chosen at once. If
  the lost fragment's own checksum is wrong, that may cost a piece from every helper.
- No offer, skip or departure makes the server forget a failure. Each stripe has its own.
- A helper gets `DONE` when every wanted stripe is rebuilt, the repair is canceled, its own fragment
  is reported lost, or it offers again on another connection.
- A restart keeps the repairs, what they want and what's rebuilt. It forgets the unfinished stripes'
  pieces, failures and skips, and which are unreadable, so helpers have to offer and upload again.
- If the server can't save what a helper sends, that helper gets `ERR down` and has to offer again.
- `GET` of a rebuilt stripe also says `mismatch` if the disk has damaged it or its checksum since it
  was saved. It still counts as rebuilt, so to get it again, cancel the repair and report it again.
- A repair finds that a stripe is `unreadable` when a piece of it arrives, so each such stripe costs
  one request to its helpers. Its other pieces are dropped, and it isn't tried again until a restart.
  It's still missing, so it can be the lowest missing stripe of rule 9.
- `KEPT` needs every wanted stripe to be rebuilt. The server doesn't check that they were downloaded.
- After `KEPT` or `CANCEL` the server's copy is removed, and it's erased from the disk within a day,
  unless one of the store's files is damaged (README.md).
