# Notes

## Rules that must always hold
1. The libraries that are asked to upload are always enough to determine the stripe in hand.
2. No chosen helper is redundant, and no other sufficient choice that hasn't failed would cost less.
3. Nobody is ever served a stripe that doesn't match its recorded checksum.
4. If the available fragments can't determine a stripe, the server says so and never guesses. If
   they can, it doesn't give up while a set is left to try. So if just one fragment's piece of a
   stripe was made wrongly, and the others on offer determine the lost one, that stripe is rebuilt
   with nobody stepping in, within the limit of rule 9. A stripe whose checksums can't be read is
   passed over, since nothing could check it.
5. Nobody is asked for a stripe that isn't wanted, or that's reported damaged in their fragment. Nor
   are they asked again for a piece that has arrived, even after a mismatch or a departure, short of
   a restart, a canceled repair or rule 11.
6. A recorded checksum never changes. In whatever order stripes are rebuilt, each that's counted
   matches its own checksum, is saved, survives a crash, and stays counted until its repair is closed.
7. Only a repair's current replacement can download a rebuilt fragment, whoever has left.
8. A library keeps one fragment of a collection at most, so a replacement can't keep or be replacing
   another, whoever has left. It may be the library that lost this one.
9. A stuck stripe never holds up one that can be rebuilt, until 16 stripes are set aside. Then the
   server begins no new one, except the lowest missing. An unreadable stripe isn't one of the 16.
10. A redirect loses no rebuilt stripe, and costs no helper another upload. Once it's answered `OK`,
    it survives a crash, and nothing but another redirect changes that repair's replacement.
11. Stripes that are set aside never keep out the pieces of a stripe in hand, in any repair. So they
    never keep a repair from finishing once its helpers are back, if its stripe in hand fits. When
    memory is short, and only then, they may give up their pieces. Their failures and skips stay.
12. A corrupt stripe or checksum on the server's disk never stops the server, leaves a request
    unanswered, or gets wrong bytes served. The one exception is a corrupt block that the store reads
    as it opens. The next start then exits with code 4 and names the file, which the operator copies
    from a backup.

## Other rules
- Members are trusted. Nobody checks a report of a loss, and no record of a redirect is kept, so a
  curator that keeps no fragment can name itself and read each in turn. Any member can take every
  connection, or fill the disk with checksums, which are never removed.
- A collection can't be changed or removed. To correct one, register it under a new name. Repeating
  `SUMS` with the same checksums is harmless.
- A parity whose parts cancel out is refused, since it would be all zeros.
- To add to a report of damage, or to turn it into a loss, cancel its repair and report it again.
- `DAMAGED` is judged for its syntax first, then for its range, and then as `LOST` is, with the keeper
  as the replacement. The 1,000 runs are counted as they're written, before any are merged.
- `REDIRECT` is judged for syntax and names, and then `stranger`, `missing`, `forbidden` and `keeper`,
  in that order, even if it names the current replacement.
- Neither replacement is told of a redirect, and a `GET` that the server had already begun for the
  former one is still answered.
- `REDIRECT`, `KEPT` and `CANCEL` are accepted when the server's disk is nearly full.
- Uploads begin once every surviving library has called in, or the `--call-in` time after the first
  did. The wait starts again only if all of them hang up during it.
- A cost is a whole number for uploading one stripe, in a unit that the members agree on. A piece
  that has arrived costs nothing more, and one that's on its way counts in full. Of equally cheap
  plans, the one with the fewest uploads is chosen.
- Each new offer replans at once, even after the wait, so a cheaper one can set off more uploads of a
  stripe. A piece that was asked for under an older plan, or before a report of damage, is still used
  if its stripe is still missing, and its library hasn't offered again or lost its fragment.
- When a set of helpers fails for a stripe, its pieces are kept, and the cheapest set that hasn't
  failed is chosen at once. If the lost fragment's own checksum is wrong, that may cost a piece from
  every helper. Each stripe has its own failures, and no offer, skip or departure clears them.
- `unrecoverable` isn't final. The stripe can still be rebuilt if the server holds a lost or damaged
  fragment's piece of it, or once another repair ends. During the wait for libraries, damage is left
  out of it.
- A helper gets `DONE` when every wanted stripe is rebuilt, the repair is canceled, its own fragment
  is reported lost, or it offers again on another connection.
- Pieces never expire while there's memory for them. It's short once the server's data comes within
  6 MiB of 70% of `STET_MEMORY`, or the store has none for a change. The stripe that's set aside with
  the most bytes then loses all of its pieces, and so on until there's room. That may include a piece
  whose library has since left or lost its fragment.
- A restart keeps the repairs, what they want and what's rebuilt. It forgets the offers, and the
  unfinished stripes' pieces, failures and skips, so helpers have to offer and upload again.
- After `KEPT` or `CANCEL` the server's copy is removed, and it's erased from the disk within a day,
  unless one of the store's files is corrupt (README.md).
