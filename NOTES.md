# Notes

## Open questions
- **Should a library that keeps timing out be passed over?** It isn't, since it may offer again and
  then has a new minute. One such library holds up a stripe for a minute. But two that take turns, and
  are cheaper than the rest, can keep a third from ever being asked. One that has been dropped could
  be chosen last for that stripe, which would be an exception to rule 2.

## Rules that must always hold
1. The libraries that are asked to upload are always enough to determine the missing fragment.
2. No chosen helper is redundant, and no other sufficient choice that hasn't failed would cost less.
3. Nobody is ever served a stripe that doesn't match its recorded checksum.
4. If the available fragments can't determine the missing one, the server says so and never
   guesses. If they can, it doesn't give up while a set is left to try. So if just one fragment's
   piece of a stripe was made wrongly, and the others on offer determine the lost one, that stripe
   is rebuilt with nobody stepping in.
5. Nobody is asked again for a piece that has arrived, even after a mismatch or a departure, short
   of a restart or a canceled repair.
6. A recorded checksum never changes. A stripe that's reported as rebuilt is saved, survives a crash,
   and stays counted until its repair is closed.
7. Only the replacement library can download a rebuilt fragment.
8. A library keeps one fragment of a collection at most, so a replacement can't keep or be replacing
   another. It may be the library that lost this one.

## Other rules
- A loss is declared by the collection's curator or the fragment's keeper, who names the replacement.
  Nobody checks it, so a curator that keeps no fragment can name itself and read each in turn.
- Uploads begin once every surviving library has called in, or 30 seconds after the first did. The
  wait starts again only if all of them hang up. A library that calls in later is still considered.
- A cost is a whole number for uploading one stripe, in a unit that the members agree on. A piece
  that has arrived costs nothing more. One that's on its way counts in full, so a cheaper offer can
  set off more uploads of that stripe.
- `unrecoverable` speaks of the surviving fragments alone, and isn't final. A repair can still finish
  if the server holds a lost fragment's piece of the last stripe, or once another repair ends.
- Members are trusted not to get in each other's way. One can take every connection, slow the server
  with wide `REGISTER`s, or fill the disk with checksums, which are never removed.
- An unfinished stripe's pieces never expire. They take up to 63 MiB of memory for each repair, so
  enough stalled repairs get every upload refused.
- A parity whose parts cancel out is refused, since it would be all zeros.
- A collection can't be changed or removed. To correct one, register it under a new name.
- Repeating `SUMS` with the same checksums is harmless.
- Of equally cheap plans, the one with the fewest uploads is chosen.
- Each new offer replans at once. A piece that was asked for under an older plan is still used, if it
  comes before its stripe is rebuilt, and its library hasn't offered again or lost its fragment.
- A helper's minute starts as it's first sent `SEND` for a stripe. While it stays chosen for that
  stripe, offering again doesn't restart the minute. When that's up, it's dropped and the server
  replans. It may offer again afterwards, and then has a new minute.
- A library stays chosen through a new offer if it's chosen both just before and just after. One that
  hangs up first has left, and others are asked in its place.
- A library that skips a stripe, or sends a damaged piece, is passed over for that stripe only, or
  until it offers again.
- Stripes are rebuilt in order, so one that can't be rebuilt holds up those after it.
- A set of helpers has failed for a stripe when its good pieces add up to the wrong checksum. Those
  pieces are kept and count as free, and the cheapest set that hasn't failed is chosen at once. If
  the lost fragment's own checksum is wrong, that may cost a piece from every helper.
- No offer, skip or departure makes the server forget a failure. The next stripe starts afresh.
- A helper gets `DONE` when the fragment is rebuilt, the repair is canceled, its own fragment is
  reported lost, or it offers again on another connection.
- A restart keeps the repairs and their rebuilt stripes. It forgets the unfinished stripe's pieces
  and failures, so helpers have to offer and upload again.
- If the server can't save what a helper sends, that helper gets `ERR down` and has to offer again.
- `GET` of a rebuilt stripe also says `mismatch` if the disk has damaged it since it was saved.
- `KEPT` needs every stripe to be rebuilt. The server doesn't check that they were downloaded.
- After `KEPT` or `CANCEL` the server's copy is removed, and it's erased from the disk within a day.
